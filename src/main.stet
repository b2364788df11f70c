// decay report FILE...
// decay unpack FILE
//
// Reads room decay records, and checks each against the old C unpacker.
import cli
import glue
import io
import printf
import system
import ./checked { Disagreement, read_record }
import ./listing { list_levels }
import ./old_unpacker
import ./record { BadHeader, Record }
import ./report { report }

// Reads packed measurements of how sound fades in a room.
type Command =
  | report(files: Files)    // estimate each band's time to fade by 60 dB
  | unpack(file: cli.File)  // print every level, in tenths of a decibel

type Files = List<cli.File> where it.size > 0

Command is cli.Cli

// With several files, the highest code is the exit code.
table Outcome | code: u8 {
  intact      | 0
  damaged     | 1
  unreadable  | 2
  output_lost | 3
  disagreed   | 4
}

// Only a record that has passed the comparison with the old unpacker is shown.
claim before report(shown) { last read_record returned checked and checked == shown }
claim before list_levels(shown) { last read_record returned checked and checked == shown }
claim never uses record.unpack except [read_record]

fn main() -> u8 {
  // Whatever happens later, no file's outcome is hidden by a lower code.
  claim every print_file(_, _) returned outcome { outcome.code <= result }

  command = cli.read<Command>("decay") catch e { return cli.report(e) }
  match command {
    :report(files) => report_all(files)
    :unpack(file) => print_file(file, list_levels).code
  }
}

fn report_all(files: [cli.File]) -> u8 {
  // No file is left out while there's somewhere to print it.
  claim print_file.calls.size == files.size or print_file returned :output_lost

  var worst = Outcome.intact.code
  for file in files {
    title = printf.replace_control_chars("{file}")
    outcome = print_file(file, record => "{title}\n{report(record)}\n")
    worst = max(worst, outcome.code)
    if outcome is :output_lost { break }
  }

  worst
}

// Prints the file's record as `render` shows it.
fn print_file(file: cli.File, render: fn(Record) -> Text) -> Outcome {
  claim before io.write_stdout(_) { read_record returned _ }
  claim if result is :intact {
    any read_record(_) returned checked {
      checked.skipped_bytes == 0 and every band in checked.bands { not band.levels.has(none) }
    }
  }

  record = read_record(io.read(file.path())) catch e {
    return match e {
      io.Error(error) => complain(:unreadable, "{error.unquoted()}")
      BadHeader(_) => complain(:unreadable, "{file}: not a decay record, or its header is damaged")
      glue.LibraryError(error) => complain(:unreadable, "{file}: old unpacker: {error.message}")
      Disagreement(what) =>
        complain(:disagreed, "{file}: the unpackers disagree on {describe(what)}")
    }
  }

  io.write_stdout(render(record)) catch e { return complain(:output_lost, "output was lost: {e}") }
  lost = record.bands.sum(band => band.lost_count())
  if lost == 0 and record.skipped_bytes == 0 { return :intact }
  losses = "{lost.with_noun("level", "levels")} lost"
  skips = "{record.skipped_bytes.with_noun("byte", "bytes")} skipped"
  complain(:damaged, "{file}: damaged, with {losses} and {skips}")
}

fn complain(outcome: Outcome, message: Str) -> Outcome {
  Log.line("decay: {system.unquoted_line(message)}")
  outcome
}

fn describe(disagreement: Disagreement) -> Text {
  :level(mismatch) = disagreement else return "the header"
  ours = if mismatch.ours is some(level) { "{level}" } else { "lost" }
  theirs = if mismatch.theirs != old_unpacker.lost { "{mismatch.theirs}" } else { "lost" }
  "level {mismatch.index} at {mismatch.hz} Hz (new: {ours}, old: {theirs})"
}
