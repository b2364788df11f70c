import random
import ./levels { Level }
import ./report { report, report_average }
import ./rooms { Room }

// Copies a table's rows as a person would, keeping the figures in these columns and then the
// method and the note from the basis, which follows the last of them.
fn copied_from(shown: Str, columns: [Int]) -> List<Text> {
  shown.lines()[1..].map(line => {
    words = line.words().list()
    figures = columns.map(column => if words[column] == "-" { "" } else { words[column] })
    basis = words[columns[columns.size - 1] + 1..]
    (method, note) = match basis {
      ["rejected:", ..] => ("", basis[1..])
      else => (basis[0], basis[6..])
    }

    "{figures.join(",")},{method},{note.join(" ")}\n"
  })
}

// Only the first record is reported.
fn expect_tables_copied(records: [Record]) {
  reported = copied_from(report(records[0]), [0, 1, 5])
  expect report_lines("hall", records[0]) == reported.map(line => "hall,{line}").join("")
  expect average_lines(records) == copied_from(report_average(records), [0, 1, 2, 6, 7]).join("")
}

test "a sheet agrees with the table for every kind of verdict" {
  curves: List<List<Level?>> = [
    Room {}.levels(),
    Room { seconds: 0.8 }.levels_over(Room { seconds: 2.4, steady_db: 70.0 }),
    Room {}.levels_with(230, 330, none),
    Room { length: 29 }.levels(),
    Room {}.levels_with(0, 1000, none),
    Room { steady_db: 0.0 }.levels(),
    Room {}.levels_with(100, 101, none),
    Room { noise_db: 55.1 }.levels(),
    Room {}.levels_with(140, 220, none),
    Room { seconds: 0.04 }.levels(),
    Room {}.levels_with(250, 252, 1100),
  ]

  // The longest interval gives times of over a million seconds, and the shortest gives 0.000.
  interval_us = each(u32(1), rooms.interval_us, u32.max_value())
  bands = curves.map(levels => Band { hz: 16_000, levels })
  record = Record { interval_us, bands, skipped_bytes: 0 }
  expect report(record).contains("curved")
  expect_tables_copied([record, record])
}

// Returns a curve that may be weak, ragged, fast or curved, or have a gap.
fn random_curve(edit rng: random.Rng) -> List<Level?> {
  room = Room {
    seconds: 0.02 + 0.4 * rng.float(),
    steady_db: 60.0 + 40.0 * rng.float(),
    ripple_db: 4.0 * rng.float(),
    seed: u64(rng.below(1000)),
    source_off: 20,
    length: 200,
  }

  var levels = room.levels_over(Room { ..room, seconds: 0.8, steady_db: 80.0 * rng.float() })
  gap = rng.below(180)
  for index in gap..gap + rng.below(20) { levels[index] = none }
  levels
}

type Few = Int where 1 <= it <= 5

test "a sheet agrees with the table for any rooms" (files: Few, frequencies: [u16; 4], seed: u64) {
  var rng = random.new(seed)
  expect_tables_copied(List.filled_by(files, _ => {
    bands = frequencies.map(hz => Band { hz, levels: random_curve(edit rng) })
    Record { interval_us: rooms.interval_us, bands, skipped_bytes: 0 }
  }))
}

test "a mean that's rejected keeps its spread" {
  curves = [Room {}.levels_with(130, 160, none), Room { seconds: 1.6 }.levels_with(160, 190, none)]
  records = curves.map(levels => {
    Record { interval_us: rooms.interval_us, bands: [Band { hz: 100, levels }], skipped_bytes: 0 }
  })

  expect average_lines(records) == "100,2,60,,0.071,,damage hides the decay\n"
}
