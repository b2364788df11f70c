import ./curve { surviving_points }
import ./levels { Level }
import ./rooms { Room, with_level }

pub fn track_of(points: [Point]) -> Track {
  Track { points, background: 300, interval_us: rooms.interval_us }
}

pub fn cutoff_of(levels: [Level?]) -> Cutoff? {
  points = surviving_points(levels)
  find_source(track_of(points))?.cutoff
}

test "a click in the noise isn't taken for the source" {
  expect cutoff_of(Room {}.levels_with(700, 702, 1100)) == Cutoff { index: 100, steady_level: 900 }
}

test "nor is a click at the start of the record, or beside a gap" {
  at = each(0, 598, 632)
  levels = with_level(Room { source_on: 50 }.levels_with(600, 632, none), at, at + 2, 1100)
  expect cutoff_of(levels) == Cutoff { index: 100, steady_level: 900 }
}

// A quarter of a second is 50 levels.
test "a sound gives way to a softer one only if it's on for under a quarter of a second" {
  (source_off, index) = each((649, 100), (650, 650))
  loud = Room { seconds: 0.3, steady_db: 98.0, source_on: 600, source_off }
  expect cutoff_of(Room {}.levels_over(loud))?.index == index
}

test "a bang only gives way to a long sound that's over halfway up to it from the background" {
  (steady_db, source_off, index) = each((60.1, 50, 50), (60.0, 50, 505), (80.0, 49, 505))
  hum = Room { seconds: 0.1, steady_db, source_off }
  expect cutoff_of(hum.levels_over(Room { source_on: 500, source_off: 505 }))?.index == index
}

test "the breaks between knocks don't make them one long sound" {
  var levels = Room {}.levels()
  for index in 500..800 {
    if index % 60 < 6 { levels[index] = 980 }
  }

  expect cutoff_of(levels) == Cutoff { index: 100, steady_level: 900 }
}

test "a short return is only a knock if it's over 5 dB louder, and falls faster" {
  (steady_db, seconds, index) = each((95.1, 1.4, 100), (95.0, 1.4, 305), (95.1, 1.5, 305))
  later = Room { seconds, steady_db, source_on: 300, source_off: 305 }
  expect cutoff_of(Room {}.levels_over(later))?.index == index
}

test "a source that comes back with a pop has still come back" {
  end = each(360..397)
  levels = with_level(Room { source_off: 400 }.levels_with(340, end, 300), end, end + 4, 980)
  expect cutoff_of(levels) is some(cutoff) and cutoff.index >= end
}

test "after a knock, the louder of two long bursts is still measured" {
  (loud, soft) = (Room {}.levels_with(700, 706, 980), Room { steady_db: 88.0 }.levels())
  expect cutoff_of(loud + soft)?.index == 100
  expect cutoff_of(soft + loud)?.index == 1100
}

test "a sound has to peak 10 dB above the background" {
  silent = Room { steady_db: 0.0 }
  expect cutoff_of(silent.levels_with(50, 101, 400)) == Cutoff { index: 100, steady_level: 400 }
  expect cutoff_of(silent.levels_with(50, 101, 399)) is none
}

test "noise alone, or a sound that never stops, has no cutoff" {
  expect cutoff_of([]) is none
  expect cutoff_of(Room { steady_db: 0.0, ripple_db: 4.0 }.levels()) is none
  expect cutoff_of(Room { source_off: 1000 }.levels()) is none
}
