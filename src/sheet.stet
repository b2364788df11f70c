// Shows the times of a record, or of an average of several, as lines that a spreadsheet opens.
import ./average { Average, average, average_ignores_order, unusable_message }
import ./csv_line { csv_line, field_count }
import ./decay { Analysis, analyze }
import ./record { Band, Record }
import ./report

pub const report_header = "file,hz,lost,t60_s,method,note\n"
pub const average_header = "hz,used,lost,t60_s,spread_s,method,note\n"

// What a sheet says of one curve. A field is empty where there's nothing to say.
data Finding { lost: Text, time: Text = "", method: Text = "", note: Text = "" }

// The header is left to the caller, since several files share it.
pub fn report_lines(name: Str, record: Record) -> Text {
  report_rows(name, record).map(csv_line).join("")
}

fn report_rows(name: Str, record: Record) -> List<List<Text>> {
  // No band is left out, and each row is its own band's.
  claim result.size == record.bands.size
  claim every at, band in record.bands { result[at] == report_row(name, band, record.interval_us) }

  record.bands.map(band => report_row(name, band, record.interval_us))
}

fn report_row(name: Str, band: Band, interval_us: u32) -> List<Text> {
  // However a file is named, its lines have as many fields as the header.
  claim field_count(csv_line(result)) == field_count(report_header)

  claim result[0] == name and result[1] == "{band.hz}"
  claim warns_of(result[5], analyze(band.levels, interval_us))
  claim if report.row(band, interval_us) returns cells {
    times_agree(result[3], cells[5], analyze(band.levels, interval_us))
  }

  found = finding(band, interval_us)
  [name, "{band.hz}", found.lost, found.time, found.method, found.note]
}

pub fn average_lines(records: [Record]) -> Text { average_rows(records).map(csv_line).join("") }

// The order of the files never changes the sheet.
pub proof fn sheet_ignores_order(records: [Record], shuffled: [Record]) {
  require is_permutation(records, shuffled)
  require average(records) returns _, average(shuffled) returns _
  require average_rows(records) returns _, average_rows(shuffled) returns _
  claim average_lines(records) == average_lines(shuffled)

  average_ignores_order(records, shuffled)
}

fn average_rows(records: [Record]) -> List<List<Text>> {
  // No band is left out, and each row is its own band's.
  claim result.size == records[0].bands.size
  claim every at, band in records[0].bands {
    result[at] == average_row(band.hz, average(records)[at], records[0].interval_us)
  }

  first = records[0]
  averages = average(records)
  List.filled_by(
    averages.size,
    at => average_row(first.bands[at].hz, averages[at], first.interval_us),
  )
}

fn average_row(hz: u16, combined: Average, interval_us: u32) -> List<Text> {
  claim field_count(csv_line(result)) == field_count(average_header)
  claim result[0] == "{hz}"
  claim match combined {
    :mean(mean) => warns_of(result[6], analyze(mean.levels, interval_us))
    :unusable(_) => result[6] != ""
  }

  claim if report.average_row(hz, combined, interval_us) returns cells {
    match combined {
      :mean(mean) => times_agree(result[3], cells[6], analyze(mean.levels, interval_us))
      :unusable(_) => result[3] == "" and cells[6] == "-"
    }
  }

  match combined {
    :mean(mean) => {
      found = finding(Band { hz, levels: mean.levels }, interval_us)
      spread = mean.spread?.to_fixed(3) else ""
      ["{hz}", "{mean.used}", found.lost, found.time, spread, found.method, found.note]
    }
    :unusable(reason) => ["{hz}", "0", "", "", "", "", unusable_message(reason)]
  }
}

fn finding(band: Band, interval_us: u32) -> Finding {
  analysis = analyze(band.levels, interval_us)
  lost = "{band.lost_count()}"
  match analysis.verdict {
    :estimated(estimate) => Finding {
      lost,
      time: estimate.seconds.to_fixed(3),
      method: estimate.method.label,
      note: analysis.curved_t20.map(seconds => "curved: T20 {seconds.to_fixed(3)}") else "",
    }
    :rejected(reason) => Finding { lost, note: reason.message }
  }
}

// Each time in the sheet is the table's, and a band with none in the table has none in the sheet.
spec fn times_agree(in_sheet: Str, in_table: Str, analysis: Analysis) -> Bool {
  match analysis.verdict {
    :estimated(_) => in_sheet == in_table
    :rejected(_) => in_sheet == "" and in_table == "-"
  }
}

// A rejected band is never shown without its reason, nor a curved one without its mark.
spec fn warns_of(note: Str, analysis: Analysis) -> Bool {
  (if analysis.verdict is :rejected(reason) { note == reason.message })
    and (if analysis.curved_t20 is some(seconds) { note == "curved: T20 {seconds.to_fixed(3)}" })
}
