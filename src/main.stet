// decay report FILE...
// decay unpack FILE
//
// Reads room decay records, and checks each against the old C unpacker.
import cli
import glue
import io
import printf
import system
import ./checked { Disagreement, read_record }
import ./listing { list_levels }
import ./old_unpacker
import ./record { BadHeader, Record, first_record }
import ./report { report }

// Reads packed measurements of how sound fades in a room.
type Command =
  | report(files: Files)    // estimate each band's time to fade by 60 dB
  | unpack(file: cli.File)  // print every level, in tenths of a decibel

type Files = List<cli.File> where it.size > 0

Command is cli.Cli

// With several files, the highest code is the exit code.
table Outcome | code: u8 {
  intact      | 0
  damaged     | 1
  unreadable  | 2
  output_lost | 3
  disagreed   | 4
}

// How much of a file is unpacked. A listing has to match the old unpacker's, which reads it all,
// but an estimate mustn't use another record's levels.
type Extent = whole_file | first_record

// Only a record that has passed the comparison with the old unpacker is shown.
claim before report(shown) { last read_record returned checked and checked == shown }
claim before list_levels(shown) { last read_record returned checked and checked == shown }
claim never uses record.unpack except [read_record]

fn main() -> u8 {
  // Whatever happens later, no file's outcome is hidden by a lower code.
  claim every print_file(_, _, _) returned outcome { outcome.code <= result }

  command = cli.read<Command>("decay") catch e { return cli.report(e) }
  match command {
    :report(files) => report_all(files)
    :unpack(file) => print_file(file, :whole_file, list_levels).code
  }
}

fn report_all(files: [cli.File]) -> u8 {
  // No file is left out while there's somewhere to print it.
  claim print_file.calls.size == files.size or print_file returned :output_lost

  var worst = Outcome.intact.code
  for file in files {
    title = printf.replace_control_chars("{file}")
    outcome = print_file(file, :first_record, record => "{title}\n{report(record)}\n")
    worst = max(worst, outcome.code)
    if outcome is :output_lost { break }
  }

  worst
}

// Prints the file's record as `render` shows it.
fn print_file(file: cli.File, extent: Extent, render: fn(Record) -> Text) -> Outcome {
  claim before io.write_stdout(_) { read_record returned _ }
  claim if result is :intact {
    any read_record(given) returned checked {
      (any io.read returned contents { contents == given })
        and checked.skipped_bytes == 0
        and every band in checked.bands { not band.levels.has(none) }
    }
  }

  (record, unread_bytes) = {
    bytes = io.read(file.path())
    wanted = if extent is :first_record { first_record(bytes) } else { bytes[..] }
    (read_record(wanted), bytes.size - wanted.size)
  } catch e {
    return match e {
      io.Error(error) => complain(:unreadable, "{error.unquoted()}")
      BadHeader(_) => complain(:unreadable, "{file}: not a decay record, or its header is damaged")
      glue.LibraryError(error) => complain(:unreadable, "{file}: old unpacker: {error.message}")
      Disagreement(what) =>
        complain(:disagreed, "{file}: the unpackers disagree on {describe(what)}")
    }
  }

  io.write_stdout(render(record)) catch e { return complain(:output_lost, "output was lost: {e}") }
  lost = record.bands.sum(band => band.lost_count())
  skipped = record.skipped_bytes + unread_bytes
  if lost == 0 and skipped == 0 { return :intact }
  losses = "{lost.with_noun("level", "levels")} lost"
  skips = "{skipped.with_noun("byte", "bytes")} skipped"
  complain(:damaged, "{file}: damaged, with {losses} and {skips}")
}

fn complain(outcome: Outcome, message: Str) -> Outcome {
  Log.line("decay: {system.unquoted_line(message)}")
  outcome
}

fn describe(disagreement: Disagreement) -> Text {
  :level(mismatch) = disagreement else return "the header"
  ours = if mismatch.ours is some(level) { "{level}" } else { "lost" }
  theirs = if mismatch.theirs != old_unpacker.lost { "{mismatch.theirs}" } else { "lost" }
  "level {mismatch.index} at {mismatch.hz} Hz (new: {ours}, old: {theirs})"
}
