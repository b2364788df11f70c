import ./curve { surviving_points }

// Falls by 0.1 dB at each index, from 90 dB to 3 dB above a background of 30 dB, and then has that
// background. Each hold is a level, and how many more indexes it lasts for.
fn decay_with(holds: [(Int, Int)]) -> List<Level?> {
  var levels = List<Level?>()
  for level in reverse 331..=900 {
    extra = holds.sum(((held, length)) => if held == level { length } else { 0 })
    levels.grow_by(1 + extra, Level.of(level))
  }

  levels + List.filled(100, Level.of(300))
}

// From each of these indexes, the decay is low for a while, and then climbs back by this much.
fn swing_with_dips(starts: [Int], length: Int, climb: Int) -> Int? {
  var levels = decay_with([])
  for start in starts {
    for index in start..start + length { levels[index] = Level.of(899 - index - climb) }
  }

  swing_if_ragged(surviving_points(levels), bottom: 300)
}

test "a decay is ragged if it climbs back by 3 dB in two of its thirds" {
  expect swing_with_dips([100, each(300, 500)], length: 10, climb: 30) == 30
  expect swing_with_dips([100, 300, 500], length: 10, climb: 29) is none
  expect swing_with_dips([50, 100], length: 10, climb: 100) is none
  expect swing_if_ragged([], bottom: 300) is none
}

test "clicks and dropouts don't make a decay ragged, and nor does its background" {
  expect swing_with_dips([100, 300, 500], length: 2, climb: each(-200, 200)) is none

  background = List.filled_by(5000, index => Level.of(270 + 10 * (index % 8)))
  expect swing_if_ragged(surviving_points(decay_with([]) + background), bottom: 300) is none
}

test "a fall ends once no more than a third of its levels are over 3 dB above the bottom" {
  expect down_to(surviving_points([900, 330, 331, 330]), bottom: 300).size == 3
  expect down_to(surviving_points([900, 330, 330, 331]), bottom: 300).size == 1
}

fn lingering_with(holds: [(Int, Int)]) -> Level? {
  cutoff = Cutoff { index: 0, steady_level: 900 }
  pauses = holds.map(hold => Level(hold.0))
  lingering_level(surviving_points(decay_with(holds)), cutoff, pauses, bottom: 300)
}

// 161 levels are within 8 dB anyway, and 16 dB take 160 elsewhere.
test "a decay lingers if it's over 1.8 times as slow within 8 dB of a pause" {
  expect lingering_with([(600, 127)]) == 600
  expect lingering_with([(600, 126)]) is none
}

test "a waver doesn't hide the floor below it" {
  expect lingering_with([(750, 50), (500, 300)]) == 500
}

test "a long floor doesn't hide a shorter, louder one" {
  expect lingering_with([(700, 130), (450, 3000)]) == 700
}
