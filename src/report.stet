// Shows the estimates and rejected bands of a record, or of an average of several, as a table.
import unicode { Align }
import ./average { Average, average, average_ignores_order }
import ./decay { analyze }
import ./finding { Finding, seconds_text }
import ./record { Band, Record }

pub table Column | title: Str | align: Align {
  frequency      | "Hz"       | :right
  used           | "used"     | :right
  lost           | "lost"     | :right
  cutoff         | "cutoff s" | :right
  noise          | "noise dB" | :right
  range          | "range dB" | :right
  decay_time     | "T60 s"    | :right
  spread         | "spread s" | :right
  basis          | "basis"    | :left
}

const report_columns: List<Column> = [
  :frequency,
  :lost,
  :cutoff,
  :noise,
  :range,
  :decay_time,
  :basis,
]

const average_columns: List<Column> = [
  :frequency,
  :used,
  :lost,
  :cutoff,
  :noise,
  :range,
  :decay_time,
  :spread,
  :basis,
]

pub fn report(record: Record) -> Text {
  unicode.format_table(rows(record), report_columns.map(column => column.align))
}

fn rows(record: Record) -> List<List<Text>> {
  // No band is left out, and each row is its own band's.
  claim result.size == 1 + record.bands.size
  claim every at, band in record.bands { result[1 + at] == row(band, record.interval_us) }

  var lines = List<List<Text>>()
  lines.push(titles(report_columns))
  for band in record.bands { lines.push(row(band, record.interval_us)) }
  lines
}

pub fn row(band: Band, interval_us: u32) -> List<Text> {
  claim result.size == report_columns.size
  claim cell(result, :frequency) == "{band.hz}"
  claim cell(result, :lost) == "{band.levels.count(level => level is none)}"

  // A band shows its estimate, or else no time and the reason why.
  claim match analyze(band.levels, interval_us).verdict {
    :estimated(estimate) => cell(result, :decay_time) == estimate.seconds.to_fixed(3)
    :rejected(reason) =>
      cell(result, :decay_time) == "-" and cell(result, :basis) == "rejected: {reason.message}"
  }

  // A decay that was found to be curved is never shown unmarked.
  claim if analyze(band.levels, interval_us).curved_t20 is some(seconds) {
    cell(result, :basis).ends_with(", curved: T20 {seconds.to_fixed(3)}")
  }

  cells_of(Finding.of_band(band, interval_us), report_columns, interval_us)
}

pub fn report_average(records: [Record]) -> Text {
  unicode.format_table(average_rows(records), average_columns.map(column => column.align))
}

// The order of the files never changes the table.
pub proof fn table_ignores_order(records: [Record], shuffled: [Record]) {
  require is_permutation(records, shuffled)
  require average(records) returns _, average(shuffled) returns _
  require average_rows(records) returns _, average_rows(shuffled) returns _
  claim report_average(records) == report_average(shuffled)

  average_ignores_order(records, shuffled)
  prove every at, band in records[0].bands { band.hz == shuffled[0].bands[at].hz }
}

fn average_rows(records: [Record]) -> List<List<Text>> {
  // No band is left out, and each row is its own band's.
  claim result.size == 1 + records[0].bands.size and result[0] == titles(average_columns)
  claim every at, band in records[0].bands {
    result[1 + at] == average_row(band.hz, average(records)[at], records[0].interval_us)
  }

  first = records[0]
  var lines = List<List<Text>>()
  lines.push(titles(average_columns))
  for at, combined in average(records) {
    lines.push(average_row(first.bands[at].hz, combined, first.interval_us))
  }

  lines
}

pub fn average_row(hz: u16, combined: Average, interval_us: u32) -> List<Text> {
  claim result.size == average_columns.size

  // Apart from `used` and `spread s`, a mean has just the row that `report` would give it.
  claim if combined is :mean(mean) { average_cell(result, :used) == "{mean.used}" }
  claim if combined is :mean(mean)
      and row(Band { hz, levels: mean.levels }, interval_us) returns reported {
    every column in report_columns { average_cell(result, column) == cell(reported, column) }
  }

  claim if combined is :unusable(_) {
    every column in average_columns {
      shown = average_cell(result, column)
      match column {
        :frequency => shown == "{hz}"
        :used => shown == "0"
        :basis => shown.starts_with("rejected: ")
        else => shown == "-"
      }
    }
  }

  cells_of(Finding.of_average(hz, combined, interval_us), average_columns, interval_us)
}

fn titles(columns: [Column]) -> List<Text> { columns.map(column => "{column.title}") }

fn cells_of(found: Finding, columns: [Column], interval_us: u32) -> List<Text> {
  columns.map(column => column.text_of(found, interval_us) else "-")
}

fn Column.text_of(self, found: Finding, interval_us: u32) -> Text? {
  match self {
    :frequency => found.hz
    :used => found.used
    :lost => found.lost
    :cutoff => time_of(try found.analysis?.cutoff?.index, interval_us)
    :noise => decibels(try found.analysis?.noise)
    :range => decibels(try found.analysis?.range())
    :decay_time => found.time
    :spread => found.spread
    :basis => basis(found, interval_us)
  }
}

fn basis(found: Finding, interval_us: u32) -> Text {
  some(:estimated(estimate)) = found.analysis?.verdict else {
    reason = found.note else panic("a band with no time has a reason")
    return "rejected: {reason}"
  }

  stretch = "{time_of(estimate.first, interval_us)}-{time_of(estimate.last, interval_us)} s"
  fit = "{estimate.method.label} over {stretch}, r2 {estimate.r_squared.to_fixed(3)}"
  if found.note is some(mark) { fit + ", {mark}" } else { fit }
}

fn time_of(index: Size, interval_us: u32) -> Text { seconds_text(F64(index * interval_us) / 1e6) }
fn decibels(tenths: Int) -> Text { (F64(tenths) / 10.0).to_fixed(1) }

// These return the cell that's under a column's title.
pub spec fn cell(cells: [Text], column: Column) -> Str {
  at = report_columns.find(column) else return ""
  cells.get(at) else ""
}

pub spec fn average_cell(cells: [Text], column: Column) -> Str {
  at = average_columns.find(column) else return ""
  cells.get(at) else ""
}

expect [-2000, -5, 0, 349].map(decibels) == ["-200.0", "-0.5", "0.0", "34.9"]
expect time_of(65_534, u32.max_value()) == "281466386.711"
