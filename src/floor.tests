import ./curve { surviving_points }
import ./rooms { Room, with_gap }

// Unless it's given another time, a room fades by 0.2 dB at each index after 100. So its blocks
// have 50 levels, and start at 101.
fn floor_of(levels: [Level?]) -> Level? {
  later = surviving_points(levels).filter(point => point.index > 100)
  find_floor(later, Cutoff { index: 100, steady_level: 900 }, background: 300)
}

test "a clean decay levels off at its noise" {
  noise: Level = each(300, 450, 600)
  room = Room { seconds: F64(each(1..=25)) / 10.0, noise_db: F64(noise) / 10.0 }
  expect floor_of(room.levels()) == noise
}

test "a decay has no floor if it's still falling when the record ends" {
  expect floor_of(Room { length: each(101, 200, 350) }.levels()) is none
}

// The first three blocks have medians of 84.8, 74.8 and 64.8 dB. This level fills the fourth, which
// ends the record.
fn floor_with_last_block(level: Level) -> Level? {
  floor_of(Room { length: 301 }.levels_with(251, 301, level))
}

test "a decay has stopped if it falls by less than 1 dB in a block" {
  expect floor_with_last_block(639) == 639
  expect floor_with_last_block(638) is none
}

test "a rise of 10 dB is another sound, and not a floor" {
  expect floor_with_last_block(747) == 648
  expect floor_with_last_block(748) is none
}

test "a block has at least 10 levels" {
  room = Room { seconds: 0.05, noise_db: 60.0 }
  expect floor_of(room.levels()[..122]) == 600
  expect floor_of(room.levels()[..121]) is none
}

// The level at 250 is 60 dB, and twice the room's own fall is 0.4 dB for each interval.
test "a break is a drop of 10 dB more than twice the room's own" {
  expect floor_with_last_block(496) == 600
  expect floor_with_last_block(497) is none

  (level, expected) = each((Level(460), Level.of(600)), (461, none))
  levels = with_gap(Room { length: 301 }.levels_with(251, 301, level), 251, 260)
  expect floor_of(levels) == expected
}

test "a gap that ends 20 dB down doesn't excuse a drop that's too sudden" {
  levels = with_gap(Room {}.levels_with(190, 1000, 300), 190, 200)
  expect floor_of(levels) == 722
}

test "a drop from within 5 dB of the steady level isn't a break" {
  expect floor_of(Room {}.levels_with(125, 1000, 300)) == 300
  expect floor_of(Room {}.levels_with(126, 1000, 300)) == 850
}

test "a source that comes back after a dropout isn't a floor" {
  expect floor_of(Room { source_off: 200 }.levels_with(101, 104, 300)) is none
}

test "the end of a short, later sound isn't a break" {
  expect floor_of(Room {}.levels_with(400, 403, 750)) == 300
}

test "a ragged decay still breaks off, and still ends at another sound" {
  room = Room { ripple_db: 3.0, seed: u64(each(0..10)) }
  expect floor_of(room.levels_with(250, 1000, 300)) is some(broken) and 570 <= broken <= 630
  expect floor_of(room.levels_with(340, 800, 700)) is none
}

test "a ragged decay's floor is found under 3 dB above the background" {
  room = Room { noise_db: 32.0, ripple_db: 3.0, seed: u64(each(0..10)) }
  expect floor_of(room.levels_with(850, 1000, 300)) is some(floor) and 300 < floor <= 330
}
