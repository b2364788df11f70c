import random
import ./report { report, report_average }
import ./rooms { Room }
import ./samples { Few, Variety, curves_of_every_verdict, record_of }

// Copies a table's rows as a person would, keeping the figures in these columns and then the
// method and the note from the basis, which follows the last of them.
fn copied_from(shown: Str, columns: [Int]) -> List<Text> {
  shown.lines()[1..].map(line => {
    words = line.words().list()
    figures = columns.map(column => if words[column] == "-" { "" } else { words[column] })
    basis = words[columns[columns.size - 1] + 1..]
    (method, note) = match basis {
      ["rejected:", ..] => ("", basis[1..])
      else => (basis[0], basis[6..])
    }

    "{figures.join(",")},{method},{note.join(" ")}\n"
  })
}

// Only the first record is reported.
fn expect_tables_copied(records: [Record]) {
  reported = copied_from(report(records[0]), [0, 1, 5])
  expect report_lines("hall", records[0]) == reported.map(line => "hall,{line}").join("")
  expect average_lines(records) == copied_from(report_average(records), [0, 1, 2, 6, 7]).join("")
}

test "a sheet agrees with the table for every kind of verdict" {
  curved = Room { seconds: 0.8 }.levels_over(Room { seconds: 2.4, steady_db: 70.0 })

  // The longest interval gives times of over a million seconds, and the shortest gives 0.000.
  interval_us = each(u32(1), rooms.interval_us, u32.max_value())
  bands = (curves_of_every_verdict() + [curved]).map(levels => Band { hz: 16_000, levels })
  record = Record { interval_us, bands, skipped_bytes: 0 }
  expect report(record).contains("curved")
  expect_tables_copied([record, record])
}

// These curves may be weak, ragged, fast or curved, and most have a gap.
const variety = Variety {
  most_seconds: 0.42,
  least_steady_db: 60.0,
  most_ripple_db: 4.0,
  may_bend: true,
  gap_share: 0.95,
  longest_gap: 19,
}

test "a sheet agrees with the table for any rooms" (files: Few, frequencies: [u16; 4], seed: u64) {
  var rng = random.new(seed)
  expect_tables_copied(List.filled_by(files, _ => {
    bands = frequencies.map(hz => Band {
      hz,
      levels: variety.random_curve(edit rng, length: 200, source_off: 20),
    })

    Record { interval_us: rooms.interval_us, bands, skipped_bytes: 0 }
  }))
}

test "a mean that's rejected keeps its spread" {
  curves = [Room {}.levels_with(130, 160, none), Room { seconds: 1.6 }.levels_with(160, 190, none)]
  records = curves.map(levels => record_of([levels]))
  expect average_lines(records) == "100,2,60,,0.071,,damage hides the decay\n"
}
