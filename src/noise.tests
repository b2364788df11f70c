import ./curve { surviving_points }

// A band of 30 levels, which is at 90 dB until this ending.
fn noise_of(ending: [Level?]) -> Level? {
  loud: List<Level?> = List.filled(30 - ending.size, 900)
  background_noise(surviving_points(loud + ending), 30)
}

test "steady noise is measured exactly" (level: Level) {
  expect noise_of([level, level, level]) == level
}

test "noise is averaged by energy" { expect noise_of([200, 300, 200]) == 260 }

test "earlier levels make up for lost ones, but only within the last third" {
  quiet: List<Level?> = [300, 300, 300]
  expect noise_of(quiet + List.filled(7, none)) == 300
  expect noise_of(quiet + List.filled(8, none)) is none
  expect noise_of(List.filled(30, none)) is none
}
