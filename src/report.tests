import ./levels { Level }
import ./rooms { Room }
import ./samples { curves_of_every_verdict, record_of }

test "every kind of verdict is shown, with the measures that were found" {
  curves = curves_of_every_verdict()
  bands = List.filled_by(curves.size, at => Band { hz: u16(1000 - 100 * at), levels: curves[at] })
  expect report(Record { interval_us: 10_000, bands, skipped_bytes: 0 }) == """
      Hz  lost  cutoff s  noise dB  range dB  T60 s  basis
    1000     0     1.000      30.0      60.0  3.000  T30 over 1.250-2.740 s, r2 1.000
     900   100     1.000      30.0      60.0  3.000  T20 over 1.250-2.240 s, r2 1.000
     800     0         -         -         -      -  rejected: the record is too short
     700  1000         -         -         -      -  rejected: damage hides the noise
     600     0         -      30.0         -      -  rejected: no decay stands out from the noise
     500     1         -      30.0         -      -  rejected: damage may hide the cutoff
     400     0     1.000      55.1      34.9      -  rejected: less than 35 dB above the noise
     300    80     1.000      30.0      60.0      -  rejected: damage hides the decay
     200     0     1.000      30.0      60.0      -  rejected: too few levels in the decay
     100     0     1.000      30.0      60.0      -  rejected: the decay isn't straight

    """
}

test "an average shows how many curves it used, and their spread even if the mean is rejected" {
  (short, weak) = (Room { length: 29 }.levels(), Room { noise_db: 60.0 }.levels())
  pairs = [
    [Room {}.levels(), Room { steady_db: 84.0 }.levels()],
    [weak, Room {}.levels()],
    [Room {}.levels_with(130, 160, none), Room { seconds: 1.6 }.levels_with(160, 190, none)],
    [weak, weak],
    [weak, short],
  ]

  records = List.filled_by(2, file => record_of(pairs.map(pair => pair[file])))
  expect report_average(records) == """
     Hz  used  lost  cutoff s  noise dB  range dB  T60 s  spread s  basis
    100     2     0     0.500      30.0      58.0  1.500     0.000  T30 over 0.625-1.370 s, r2 1.000
    101     1     0     0.500      30.0      60.0  1.500         -  T30 over 0.625-1.370 s, r2 1.000
    102     2    60     0.500      30.0      60.0      -     0.071  rejected: damage hides the decay
    103     0     -         -         -         -      -         -  rejected: less than 35 dB above the noise
    104     0     -         -         -         -      -         -  rejected: no curve is usable

    """
}

// The first band ends 300 levels before its file's cutoff, and the other file starts 100 before.
test "an empty mean is too short" {
  (early, late) =
    (Room {}.levels_with(500, 1000, 0), Room { source_off: 800, seconds: 0.2 }.levels())
  records = [late, early].map(levels => {
    bands = [Band { hz: 1, levels: early }, Band { hz: 2, levels }, Band { hz: 3, levels }]
    Record { interval_us: rooms.interval_us, bands, skipped_bytes: 0 }
  })

  expect average_rows(records)[1]
    == ["1", "2", "0", "-", "-", "-", "-", "0.000", "rejected: the record is too short"]
}

// For a curve that never rises, returns the least-squares fall for each interval, from 5 dB below
// 90 dB down to `bottom`, as an exact fraction. Returns none if that's fewer than 5 levels.
fn exact_fall(levels: [Int], bottom: Int) -> (i128, i128)? {
  stretch = levels.filter(level => bottom < level <= 850)
  count = stretch.size
  var moment = 0
  for at, level in stretch { moment += (count - 1 - 2 * at) * level }
  if count < 5 { none } else { (i128(6 * moment), i128(count * (count * count - 1))) }
}

type Step = Int where 5 <= it <= 60
type Bend = Int where 550 <= it <= 800

test "a T30 is marked just when it's over 10% longer than the T20" (first: Step, bend: Bend) {
  for second in 5..=60 {
    var levels = List.filled(20, 900), level = 900
    while levels.size < 200 {
      level = max(level - if level > bend { first } else { second }, 300)
      levels.push(level)
    }

    cells = row(Band { hz: 500, levels: levels.map(tenths => Level.of(tenths)) }, 50_000)
    shown = cells[report_columns.find(:basis) else panic("a report has a basis")]
    mark = shown.cut_text(", curved: T20 ").1
    if shown.starts_with("T30")
        and exact_fall(levels, 650) is some(t20)
        and exact_fall(levels, 550) is some(t30)
        and 10 * t20.0 * t30.1 > 11 * t30.0 * t20.1 {
      expect mark?.to_float() is some(seconds)
        and (seconds - 30.0 * F64(t20.1) / F64(t20.0)).abs() < 0.000501
    } else {
      expect mark is none
    }
  }
}
