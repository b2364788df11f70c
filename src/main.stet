// decay report [--csv] FILE...
// decay average [--csv] FILE...
// decay unpack FILE
//
// Reads room decay records, and checks each packed one against the old C unpacker.
import cli
import glue
import io
import printf
import system
import ./average { find_mismatch }
import ./checked { Disagreement, read_record }
import ./format
import ./listing { BadLine, is_listing, list_levels, may_begin_listing, read_listing }
import ./old_unpacker
import ./record { BadHeader, Record, first_record, may_begin_record }
import ./report { report, report_average }
import ./sheet

// Reads packed measurements of how sound fades in a room. report and average also take what unpack
// prints, and with --csv they print the times for a spreadsheet.
type Command =
  | report(files: Files, Options)   // estimate each band's time to fade by 60 dB
  | average(files: Files, Options)  // do the same for the mean of repeated measurements
  | unpack(file: cli.File)          // print every level, in tenths of a decibel

type Files = List<cli.File> where it.size > 0

data Options {
  csv: Bool,  // print the times as comma-separated lines, for a spreadsheet
}

Command is cli.Cli

// With several files, the highest code is the exit code.
table Outcome | code: u8 {
  intact      | 0
  damaged     | 1
  unreadable  | 2
  mismatched  | 2
  output_lost | 3
  disagreed   | 4
}

// How a command reads a file. `unpack` has to match the old unpacker, which reads it all, but an
// estimate mustn't use another record's levels.
table Reading | takes_listings: Bool | stops_at_next_record: Bool {
  to_report   | true                 | true
  to_unpack   | false                | false
}

// A record is shown only if it has passed the comparison with the old unpacker, or is a listing's.
claim before report(shown) {
  (last read_record returned checked and checked == shown)
    or (last read_listing returned listed and listed == shown)
}

claim before sheet.report_lines(_, shown) {
  (last read_record returned checked and checked == shown)
    or (last read_listing returned listed and listed == shown)
}

claim before average.average(averaged) {
  every record in averaged { was_read(record) }
}

spec fn was_read(record: Record) -> Bool {
  (any read_record returned checked { checked == record })
    or (any read_listing returned listed { listed == record })
}

claim before read_listing(text) { text.starts_with("interval_us") }
claim before list_levels(shown) { last read_record returned checked and checked == shown }
claim never uses record.unpack except [read_record]

// No file's name can break a sheet's line in two.
claim before sheet.report_lines(name, _) { not name.has('\n') and not name.has('\r') }

fn main() -> u8 {
  // Whatever happens later, no file's outcome is hidden by a lower code.
  claim every print_file(_, _, _) returned outcome { outcome.code <= result }
  claim every collect_file(_, _) returned outcome { outcome.code <= result }

  command = cli.read<Command>("decay") catch e { return cli.report(e) }
  match command {
    :report(files, options) => report_all(files, options)
    :average(files, options) => average_all(files, options)
    :unpack(file) => print_file(file, :to_unpack, list_levels).code
  }
}

fn report_all(files: [cli.File], options: Options) -> u8 {
  // No file is left out while there's somewhere to print it.
  claim print_file.calls.size == files.size or print_file returned :output_lost

  var worst = Outcome.intact.code, has_printed = false
  for file in files {
    title = printf.replace_control_chars("{file}")
    is_first = not has_printed
    outcome = print_file(file, :to_report, record => report_text(title, record, options, is_first))
    if outcome is :intact | :damaged { has_printed = true }
    worst = max(worst, outcome.code)
    if outcome is :output_lost { break }
  }

  worst
}

// A sheet's header comes with the first record that's printed, so refused files alone get none.
fn report_text(title: Str, record: Record, options: Options, is_first: Bool) -> Text {
  if not options.csv { return "{title}\n{report(record)}\n" }
  lines = sheet.report_lines(title, record)
  if is_first { sheet.report_header + lines } else { lines }
}

fn average_all(files: Files, options: Options) -> u8 {
  // There's no table or sheet if any file is refused, or differs from the first.
  claim before average.average(averaged) {
    averaged.size == files.size
      and load.calls.size == files.size
      and load never failed
      and every record in averaged {
        record.interval_us == averaged[0].interval_us
          and record.bands.map(band => band.hz) == averaged[0].bands.map(band => band.hz)
      }
  }

  var records = List<Record>(), worst = Outcome.intact.code
  for file in files { worst = max(worst, collect_file(file, edit records).code) }
  if records.size < files.size { return worst }
  print_average(files, records, options) catch outcome { return max(worst, outcome.code) }
  worst
}

// Adds the file's record to the others, unless it's refused.
fn collect_file(file: cli.File, edit records: List<Record>) -> Outcome {
  claim if result is :intact { was_read_intact() }

  (record, unread_bytes) = load(file, :to_report) catch refusal { return refusal }
  outcome = check_damage(file, record, unread_bytes)
  records.push(record)
  outcome
}

fn print_average(files: [cli.File], records: [Record], options: Options) {
  for at, record in records {
    if find_mismatch(records[0], record) is some(mismatch) {
      fail complain(:mismatched, "{files[at]}: {mismatch.message}")
    }
  }

  if options.csv {
    return print(sheet.average_header + sheet.average_lines(records))
  }

  noun = if files.size == 1 { "file" } else { "files" }
  print("average of {files.size} {noun}\n{report_average(records)}\n")
}

// Prints the file's record as `render` shows it.
fn print_file(file: cli.File, reading: Reading, render: fn(Record) -> Text) -> Outcome {
  claim before io.write_stdout(_) {
    read_record returned _ or (reading is :to_report and read_listing returned _)
  }

  claim if result is :intact { was_read_intact() }

  (record, unread_bytes) = load(file, reading) catch refusal { return refusal }
  print(render(record)) catch outcome { return outcome }
  check_damage(file, record, unread_bytes)
}

// Returns what `decode` does, or says why the file is refused, and fails with that outcome.
fn load(file: cli.File, reading: Reading) -> (Record, Int) {
  decode(read_file(file.path(), reading), reading) catch e {
    fail match e {
      io.Error(error) => complain(:unreadable, "{error.unquoted()}")
      BadHeader(_) => complain(:unreadable, "{file}: not a decay record, or its header is damaged")
      BadLine(line) => complain(:unreadable, "{file}: line {line.number}: expected {line.expected}")
      glue.LibraryError(error) => complain(:unreadable, "{file}: old unpacker: {error.message}")
      Disagreement(what) =>
        complain(:disagreed, "{file}: the unpackers disagree on {describe(what)}")
    }
  }
}

fn print(text: Str) {
  io.write_stdout(text) catch e { fail complain(:output_lost, "output was lost: {e}") }
}

fn check_damage(file: cli.File, record: Record, unread_bytes: Int) -> Outcome {
  lost = record.bands.sum(band => band.lost_count())
  skipped = record.skipped_bytes + unread_bytes
  if lost == 0 and skipped == 0 { return :intact }
  losses = "{lost.with_noun("level", "levels")} lost"
  skips = "{skipped.with_noun("byte", "bytes")} skipped"
  complain(:damaged, "{file}: damaged, with {losses} and {skips}")
}

spec fn was_read_intact() -> Bool {
  any read_file returned contents {
    (any read_record(given) returned checked { given == contents and is_intact(checked) })
      or (any read_listing(given) returned listed { given == contents and is_intact(listed) })
  }
}

spec fn is_intact(record: Record) -> Bool {
  record.skipped_bytes == 0 and every band in record.bands { not band.levels.has(none) }
}

// Returns all of a file's bytes, or just enough of them to refuse it.
fn read_file(path: Path, reading: Reading) -> List<u8> {
  claim if succeeds
      and (format.has_header(result) or (reading.takes_listings and is_listing(result))) {
    last io.File.read_more returned false
      or any io.File.read_all returned contents { contents == result }
  }

  file = io.open(path)
  var bytes = List<u8>()
  while file.read_more(bytes.size, edit bytes) and reading.may_take(bytes) {
    // `read_all` notices a file that's rewritten meanwhile, but it can't start a pipe again.
    if file.stat().kind is :file { return file.read_all() }
  }

  bytes
}

fn Reading.may_take(self, beginning: [u8]) -> Bool {
  may_begin_record(beginning) or (@takes_listings and may_begin_listing(beginning))
}

// Returns the record, and how many bytes after it were left unread.
fn decode(bytes: [u8], reading: Reading) -> (Record, Int) {
  if reading.takes_listings and is_listing(bytes) { return (read_listing(bytes), 0) }
  wanted = if reading.stops_at_next_record { first_record(bytes) } else { bytes }
  (read_record(wanted), bytes.size - wanted.size)
}

fn complain(outcome: Outcome, message: Str) -> Outcome {
  Log.line("decay: {system.unquoted_line(message)}")
  outcome
}

fn describe(disagreement: Disagreement) -> Text {
  :level(mismatch) = disagreement else return "the header"
  ours = if mismatch.ours is some(level) { "{level}" } else { "lost" }
  theirs = if mismatch.theirs != old_unpacker.lost { "{mismatch.theirs}" } else { "lost" }
  "level {mismatch.index} at {mismatch.hz} Hz (new: {ours}, old: {theirs})"
}
