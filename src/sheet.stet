// Shows the times of a record, or of an average of several, as lines that a spreadsheet opens.
import ./average { Average, average, average_ignores_order }
import ./csv_line { csv_line, field_count }
import ./decay { Analysis, analyze }
import ./finding { Finding }
import ./record { Band, Record }
import ./report

// A column's name is its heading.
type Column = file | hz | used | lost | t60_s | spread_s | method | note

const report_columns: List<Column> = [:file, :hz, :lost, :t60_s, :method, :note]
const average_columns: List<Column> = [:hz, :used, :lost, :t60_s, :spread_s, :method, :note]

pub const report_header: Text = header(report_columns)
pub const average_header: Text = header(average_columns)

// The header is left to the caller, since several files share it.
pub fn report_lines(name: Str, record: Record) -> Text {
  report_rows(name, record).map(csv_line).join("")
}

fn report_rows(name: Str, record: Record) -> List<List<Text>> {
  // No band is left out, and each row is its own band's.
  claim result.size == record.bands.size
  claim every at, band in record.bands { result[at] == report_row(name, band, record.interval_us) }

  record.bands.map(band => report_row(name, band, record.interval_us))
}

fn report_row(name: Str, band: Band, interval_us: u32) -> List<Text> {
  // However a file is named, its lines have as many fields as the header.
  claim field_count(csv_line(result)) == field_count(report_header)

  claim field(result, :file) == name and field(result, :hz) == "{band.hz}"
  claim warns_of(field(result, :note), analyze(band.levels, interval_us))
  claim if report.row(band, interval_us) returns cells {
    in_table = report.cell(cells, :decay_time)
    times_agree(field(result, :t60_s), in_table, analyze(band.levels, interval_us))
  }

  fields_of(Finding.of_band(band, interval_us), report_columns, name)
}

pub fn average_lines(records: [Record]) -> Text { average_rows(records).map(csv_line).join("") }

// The order of the files never changes the sheet.
pub proof fn sheet_ignores_order(records: [Record], shuffled: [Record]) {
  require is_permutation(records, shuffled)
  require average(records) returns _, average(shuffled) returns _
  require average_rows(records) returns _, average_rows(shuffled) returns _
  claim average_lines(records) == average_lines(shuffled)

  average_ignores_order(records, shuffled)
}

fn average_rows(records: [Record]) -> List<List<Text>> {
  // No band is left out, and each row is its own band's.
  claim result.size == records[0].bands.size
  claim every at, band in records[0].bands {
    result[at] == average_row(band.hz, average(records)[at], records[0].interval_us)
  }

  first = records[0]
  averages = average(records)
  List.filled_by(
    averages.size,
    at => average_row(first.bands[at].hz, averages[at], first.interval_us),
  )
}

fn average_row(hz: u16, combined: Average, interval_us: u32) -> List<Text> {
  claim field_count(csv_line(result)) == field_count(average_header)
  claim average_field(result, :hz) == "{hz}"
  claim match combined {
    :mean(mean) => warns_of(average_field(result, :note), analyze(mean.levels, interval_us))
    :unusable(_) => average_field(result, :note) != ""
  }

  claim if report.average_row(hz, combined, interval_us) returns cells {
    in_sheet = average_field(result, :t60_s)
    in_table = report.average_cell(cells, :decay_time)
    match combined {
      :mean(mean) => times_agree(in_sheet, in_table, analyze(mean.levels, interval_us))
      :unusable(_) => in_sheet == "" and in_table == "-"
    }
  }

  fields_of(Finding.of_average(hz, combined, interval_us), average_columns)
}

fn header(columns: [Column]) -> Text { csv_line(columns.map(column => "{column.name}")) }

fn fields_of(found: Finding, columns: [Column], file: Str? = none) -> List<Text> {
  columns.map(column => column.text_of(found, file) else "")
}

fn Column.text_of(self, found: Finding, file: Str?) -> Text? {
  match self {
    :file => file
    :hz => found.hz
    :used => found.used
    :lost => found.lost
    :t60_s => found.time
    :spread_s => found.spread
    :method => found.method
    :note => found.note
  }
}

// These return the field that's under a column's heading.
spec fn field(fields: [Text], column: Column) -> Str {
  at = report_columns.find(column) else return ""
  fields.get(at) else ""
}

spec fn average_field(fields: [Text], column: Column) -> Str {
  at = average_columns.find(column) else return ""
  fields.get(at) else ""
}

// Each time in the sheet is the table's, and a band with none in the table has none in the sheet.
spec fn times_agree(in_sheet: Str, in_table: Str, analysis: Analysis) -> Bool {
  match analysis.verdict {
    :estimated(_) => in_sheet == in_table
    :rejected(_) => in_sheet == "" and in_table == "-"
  }
}

// A rejected band is never shown without its reason, nor a curved one without its mark.
spec fn warns_of(note: Str, analysis: Analysis) -> Bool {
  (if analysis.verdict is :rejected(reason) { note == reason.message })
    and (if analysis.curved_t20 is some(seconds) { note == "curved: T20 {seconds.to_fixed(3)}" })
}
