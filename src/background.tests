import ./curve { surviving_points }

// A band of 30 levels, which is at 90 dB until this ending.
fn background_of(ending: [Level?]) -> Level? {
  loud: List<Level?> = List.filled(30 - ending.size, 900)
  find_background(surviving_points(loud + ending), 30)
}

test "a steady background is measured exactly" (level: Level) {
  expect background_of([level, level, level]) == level
}

test "the background is averaged by energy" { expect background_of([200, 300, 200]) == 260 }

test "earlier levels make up for lost ones, but only within the last third" {
  quiet: List<Level?> = [300, 300, 300]
  expect background_of(quiet + List.filled(7, none)) == 300
  expect background_of(quiet + List.filled(8, none)) is none
  expect background_of(List.filled(30, none)) is none
}

test "the background is the level of the last tenth, no more and no less" {
  var levels: List<Level?> = List.filled(100, 200)
  levels[89] = 900
  levels[90] = 300
  expect find_background(surviving_points(levels), 100) == 228
}

test "padding starts with a drop of 10 dB or more" {
  expect without_padding([410, 400, 300, 300]) == [410, 400]
  expect without_padding([410, 399, 300, 300]) == [410, 399, 300, 300]
}

test "padding never changes, though some of it may be lost" {
  expect without_padding([400, 0, none, 0, none]) == [400]
  expect without_padding([400, 0, 0, 1]) == [400, 0, 0, 1]
}

test "a drop across a gap starts padding too" {
  expect without_padding([400, none, 300, 300]) == [400, none]
  expect without_padding([399, none, 300, 300]) == [399, none, 300, 300]
}

test "a flat ending is the background only if the curve has come to its level gradually" {
  expect without_padding([301, 300, 900, 300]) == [301, 300, 900, 300]
  expect without_padding([0, 900, 0, 600, 0, 0]) == [0, 900, 0, 600]
}
