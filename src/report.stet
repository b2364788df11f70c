// Shows the estimates and rejected bands of a record, or of an average of several, as a table.
import unicode { Align }
import ./average { Average, average, average_ignores_order, unusable_message }
import ./decay { Verdict, analyze }
import ./record { Band, Record }

table Column | title: Str | align: Align {
  frequency  | "Hz"       | :right
  lost       | "lost"     | :right
  cutoff     | "cutoff s" | :right
  noise      | "noise dB" | :right
  range      | "range dB" | :right
  decay_time | "T60 s"    | :right
  basis      | "basis"    | :left
}

const unknown = "-"

pub fn report(record: Record) -> Text {
  unicode.format_table(rows(record), Column.all.map(column => column.align))
}

fn rows(record: Record) -> List<List<Text>> {
  // No band is left out, and each row is its own band's.
  claim result.size == 1 + record.bands.size
  claim every at, band in record.bands { result[1 + at] == row(band, record.interval_us) }

  var lines = List<List<Text>>()
  lines.push(Column.all.map(column => "{column.title}"))
  for band in record.bands { lines.push(row(band, record.interval_us)) }
  lines
}

pub fn row(band: Band, interval_us: u32) -> List<Text> {
  claim result.size == 7
  claim cell(result, :frequency) == "{band.hz}"
  claim cell(result, :lost) == "{band.levels.count(level => level is none)}"

  // A band shows its estimate, or else no time and the reason why.
  claim match analyze(band.levels, interval_us).verdict {
    :estimated(estimate) => cell(result, :decay_time) == estimate.seconds.to_fixed(3)
    :rejected(reason) =>
      cell(result, :decay_time) == "-" and cell(result, :basis) == "rejected: {reason.message}"
  }

  // A decay that was found to be curved is never shown unmarked.
  claim if analyze(band.levels, interval_us).curved_t20 is some(seconds) {
    cell(result, :basis).ends_with(", curved: T20 {seconds.to_fixed(3)}")
  }

  found = analyze(band.levels, interval_us)
  Column.all.map(column => match column {
    :frequency => "{band.hz}"
    :lost => "{band.lost_count()}"
    :cutoff => found.cutoff.map(cutoff => time_of(cutoff.index, interval_us)) else unknown
    :noise => found.noise.map(noise => decibels(noise)) else unknown
    :range => found.range().map(decibels) else unknown
    :decay_time => decay_time(found.verdict)
    :basis => basis(found.verdict, interval_us) + mark(found.curved_t20)
  })
}

spec fn cell(cells: [Text], column: Column) -> Str { cells.get(Int(column)) else "" }

pub fn report_average(records: [Record]) -> Text {
  alignments = widened(Column.all.map(column => column.align), used: :right, spread: :right)
  unicode.format_table(average_rows(records), alignments)
}

// The order of the files never changes the table.
pub proof fn table_ignores_order(records: [Record], shuffled: [Record]) {
  require is_permutation(records, shuffled)
  require average(records) returns _, average(shuffled) returns _
  require average_rows(records) returns _, average_rows(shuffled) returns _
  claim report_average(records) == report_average(shuffled)

  average_ignores_order(records, shuffled)
  prove every at, band in records[0].bands { band.hz == shuffled[0].bands[at].hz }
}

fn average_rows(records: [Record]) -> List<List<Text>> {
  // No band is left out, and each row is its own band's.
  claim result.size == 1 + records[0].bands.size and result[0] == average_titles()
  claim every at, band in records[0].bands {
    result[1 + at] == average_row(band.hz, average(records)[at], records[0].interval_us)
  }

  first = records[0]
  var lines = List<List<Text>>()
  lines.push(average_titles())
  for at, combined in average(records) {
    lines.push(average_row(first.bands[at].hz, combined, first.interval_us))
  }

  lines
}

fn average_titles() -> List<Text> {
  widened(Column.all.map(column => "{column.title}"), used: "used", spread: "spread s")
}

pub fn average_row(hz: u16, combined: Average, interval_us: u32) -> List<Text> {
  claim result.size == 9

  // Apart from `used` and `spread s`, a mean has just the row that `report` would give it.
  claim if combined is :mean(mean) {
    result[1] == "{mean.used}"
      and result[..1] + result[2..7] + result[8..]
        == row(Band { hz, levels: mean.levels }, interval_us)
  }

  claim if combined is :unusable(_) {
    result[0] == "{hz}"
      and result[1] == "0"
      and result[8].starts_with("rejected: ")
      and every figure in result[2..8] { figure == "-" }
  }

  match combined {
    :mean(mean) => {
      cells = row(Band { hz, levels: mean.levels }, interval_us)
      widened(cells, used: "{mean.used}", spread: mean.spread?.to_fixed(3) else unknown)
    }
    :unusable(reason) => {
      cells: List<Text> = Column.all.map(column => match column {
        :frequency => "{hz}"
        :basis => "rejected: {unusable_message(reason)}"
        else => unknown
      })

      widened(cells, used: "0", spread: unknown)
    }
  }
}

// Adds an average's two columns to a report's.
fn widened<T>(take cells: List<T>, take used: T, take spread: T) -> List<T> {
  cells.insert(Int(Column.decay_time) + 1, spread)
  cells.insert(Int(Column.frequency) + 1, used)
  cells
}

fn decay_time(verdict: Verdict) -> Text {
  if verdict is :estimated(estimate) { estimate.seconds.to_fixed(3) } else { unknown }
}

fn basis(verdict: Verdict, interval_us: u32) -> Text {
  match verdict {
    :estimated(estimate) => {
      stretch = "{time_of(estimate.first, interval_us)}-{time_of(estimate.last, interval_us)} s"
      "{estimate.method.label} over {stretch}, r2 {estimate.r_squared.to_fixed(3)}"
    }
    :rejected(reason) => "rejected: {reason.message}"
  }
}

fn mark(curved_t20: F64?) -> Text {
  if curved_t20 is some(seconds) { ", curved: T20 {seconds.to_fixed(3)}" } else { "" }
}

fn time_of(index: Size, interval_us: u32) -> Text { (F64(index * interval_us) / 1e6).to_fixed(3) }
fn decibels(tenths: Int) -> Text { (F64(tenths) / 10.0).to_fixed(1) }

expect [-2000, -5, 0, 349].map(decibels) == ["-200.0", "-0.5", "0.0", "34.9"]
expect time_of(65_534, u32.max_value()) == "281466386.711"
