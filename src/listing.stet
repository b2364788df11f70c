// Writes a record's levels in the text form that the old tools use.
import ./record { Record }

pub fn list_levels(record: Record) -> Text {
  var text = "interval_us {record.interval_us}\nhz"
  for band in record.bands { text.add(" {band.hz}") }
  text.push('\n')

  // A record has at least one band, and they're all of the same length.
  for index in 0..record.bands[0].levels.size {
    for column, band in record.bands {
      if column > 0 { text.push(' ') }
      if band.levels[index] is some(level) { text.add_int(level) } else { text.push('?') }
    }

    text.push('\n')
  }

  text
}
