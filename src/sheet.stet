// Shows the times of a record, or of an average of several, as lines that a spreadsheet opens.
import ./average { Average, average, unusable_message }
import ./csv_line { csv_line }
import ./decay { analyze }
import ./record { Band, Record }

pub const report_header = "file,hz,lost,t60_s,method,note\n"
pub const average_header = "hz,used,lost,t60_s,spread_s,method,note\n"

// What a sheet says of one curve. A field is empty where there's nothing to say.
data Finding { lost: Text, time: Text = "", method: Text = "", note: Text = "" }

// The header is left to the caller, since several files share it.
pub fn report_lines(name: Str, record: Record) -> Text {
  report_rows(name, record).map(csv_line).join("")
}

fn report_rows(name: Str, record: Record) -> List<List<Text>> {
  record.bands.map(band => {
    found = finding(band, record.interval_us)
    [name, "{band.hz}", found.lost, found.time, found.method, found.note]
  })
}

pub fn average_lines(records: [Record]) -> Text { average_rows(records).map(csv_line).join("") }

fn average_rows(records: [Record]) -> List<List<Text>> {
  first = records[0]
  averages = average(records)
  List.filled_by(
    averages.size,
    at => average_row(first.bands[at].hz, averages[at], first.interval_us),
  )
}

fn average_row(hz: u16, combined: Average, interval_us: u32) -> List<Text> {
  match combined {
    :mean(mean) => {
      found = finding(Band { hz, levels: mean.levels }, interval_us)
      spread = mean.spread?.to_fixed(3) else ""
      ["{hz}", "{mean.used}", found.lost, found.time, spread, found.method, found.note]
    }
    :unusable(reason) => ["{hz}", "0", "", "", "", "", unusable_message(reason)]
  }
}

fn finding(band: Band, interval_us: u32) -> Finding {
  analysis = analyze(band.levels, interval_us)
  lost = "{band.lost_count()}"
  match analysis.verdict {
    :estimated(estimate) => Finding {
      lost,
      time: estimate.seconds.to_fixed(3),
      method: estimate.method.label,
      note: analysis.curved_t20.map(seconds => "curved: T20 {seconds.to_fixed(3)}") else "",
    }
    :rejected(reason) => Finding { lost, note: reason.message }
  }
}
