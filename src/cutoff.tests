import ./curve { surviving_points }
import ./rooms { with_gap }

test "a decay's pace is that of its first 20 dB, or of their second half if that's slower" {
  cutoff = Cutoff { index: 0, steady_level: 900 }
  expect cutoff.time_to_fall(surviving_points([900, 880, 860, 801, 800, 701, 700, 0, 0]), 100) == 3
  expect cutoff.time_to_fall(surviving_points([900, 900, 801, 800, 760, 730, 701, 700, 0, 0]), 100)
    == 4
  expect cutoff.time_to_fall(surviving_points([900, 800, 701, 701, 701]), 100) is none
}

// A band with a gap within 5 levels of its cutoff is rejected before its pace is needed.
test "a gap doesn't change the pace of a steady fall" (offset: u8, size: u8) {
  from = 6 + Int(offset)
  levels = with_gap(List.filled_by(600, index => Level.of(900 - 2 * index)), from, from + size)
  expect Cutoff { index: 0, steady_level: 900 }.time_to_fall(surviving_points(levels), 100) == 50
}
