import ./curve { surviving_points }
import ./rooms { Room, with_gap, with_level }
import ./source { cutoff_of, track_of }

test "a clean cutoff is found exactly, however long the source was on" {
  source_on = each(0, 250)
  source_off = source_on + each(0, 3, 200)
  room = Room { seconds: each(0.3, 1.5, 3.0), source_on, source_off }
  expect cutoff_of(room.levels()) == Cutoff { index: source_off, steady_level: 900 }
}

test "a rippled sound's cutoff is found to within 50 ms and 1.5 dB" {
  room = Room { ripple_db: 3.0, seed: u64(each(0..100)) }
  expect cutoff_of(room.levels()) is some(cutoff)
    and 90 <= cutoff.index <= 110
    and 885 <= cutoff.steady_level <= 915
}

test "a slow build-up isn't part of the steady level" {
  var levels = Room {}.levels_with(90, 93, 901)
  for index in 0..45 { levels[index] = Level.of(675 + 5 * index) }
  expect cutoff_of(levels) == Cutoff { index: 100, steady_level: 900 }
}

test "a bend more than 25 dB down doesn't move the cutoff" {
  expect cutoff_of(Room {}.levels_with(226, 600, 648)) == Cutoff { index: 100, steady_level: 900 }
}

test "a sound ends once it's over 25 dB down, or over halfway to the background" {
  (steady_db, quiet) = each((90.0, Level(650)), (60.0, 450))
  room = Room { steady_db, source_off: 1500, length: 2000 }
  expect cutoff_of(room.levels_with(60, 160, quiet)) is some(cutoff) and cutoff.index >= 1500
  expect cutoff_of(room.levels_with(60, 160, Level.of(quiet - 1)))?.index == 59
}

// Half a second is 100 levels.
test "a break of half a second separates two sounds, and a shorter one doesn't" {
  room = Room { source_off: 400 }
  expect cutoff_of(room.levels_with(200, 299, 300)) == Cutoff { index: 400, steady_level: 900 }
  expect cutoff_of(room.levels_with(200, 300, 300)) == Cutoff { index: 199, steady_level: 900 }
}

// The first sound is over 25 dB down at 226.
test "a break counts from where the sound has faded" {
  (source_on, index) = each((325, 500), (326, 100))
  second = Room { steady_db: 88.0, source_on, source_off: 500 }
  expect cutoff_of(Room {}.levels_over(second))?.index == index
}

test "a sound has to come back to within 5 dB" {
  (steady_db, index) = each((85.0, 300), (84.9, 199))
  later = Room { steady_db, source_on: 220, source_off: 300 }
  expect cutoff_of(List.filled(200, Level.of(900)) + later.levels()[200..])?.index == index
}

test "a click isn't a return" {
  expect cutoff_of(Room {}.levels_with(300, 302, 900))?.index == 100
  expect cutoff_of(Room {}.levels_with(300, 303, 900))?.index == 302
}

test "a sound comes back from any number of breaks" {
  var levels = Room { source_off: 600 }.levels()
  for index in 60..590 {
    if index % 60 < 50 { levels[index] = 300 }
  }

  expect cutoff_of(levels) == Cutoff { index: 600, steady_level: 900 }
}

test "a gap counts toward a break, unless the sound may have come back in it" {
  (gap_end, index) = each((340, 199), (350, 500))
  levels = with_gap(Room { source_off: 500 }.levels_with(200, 350, 300), 220, gap_end)
  expect cutoff_of(levels)?.index == index
}

// The room is 20 dB down at 200, so it hasn't faded. The second sound stops dead.
test "a sound has to stay out of a dip for a quarter of a second to be back from it" {
  (source_off, back) = each((249, Position.of(200)), (248, none))
  second = Room { seconds: 0.001, steady_db: 88.0, source_on: 200, source_off }
  faded = Position(source_off + 1)
  sound = Sound { onset: 0, corner: 100, faded, steady_level: 900, scatter: 0, on_us: 500_000 }
  expect sound.end_of_dip(track_of(surviving_points(Room {}.levels_over(second)))) == back
}

test "a sound that comes back and never stops has no cutoff" {
  expect cutoff_of(Room { source_off: 1000 }.levels_with(900, 990, 300)) is none
}

test "a sound's first level is a click only if it's over 3 dB above the smoothed peak" {
  impulse = Room { source_on: 50, source_off: 50 }  // Its third level, 89.6 dB, is that peak.
  expect cutoff_of(impulse.levels_with(50, 51, 926))?.steady_level == 926
  expect cutoff_of(impulse.levels_with(50, 51, 927))?.steady_level == 896
}

test "a bump or a dropout doesn't change the steady level" {
  expect cutoff_of(Room {}.levels_with(80, 90, 1000))?.steady_level == 900
  expect cutoff_of(Room {}.levels_with(50, 52, 300))?.steady_level == 900
}

test "a sound fades from its steady level if its peak is over 3 dB above that" {
  (peak, faded) = each((Level(930), 211), (931, 226))
  points = surviving_points(Room {}.levels_with(10, 13, peak))
  expect sound_at(track_of(points), 10)?.faded == Position(faded)
}

test "a bang while the source is on isn't its cutoff" {
  from = each(100, 200, 300)
  levels = Room { source_off: 400 }.levels_with(from, from + 3, 1100)
  expect cutoff_of(levels) is some(cutoff)
    and 398 <= cutoff.index <= 400
    and cutoff.steady_level == 900
}

test "an uneven sound is fitted past its fade, but not into the background or for over 0.3 s" {
  points = surviving_points(Room {}.levels())
  track = track_of(points)
  expect end_of_fit(track, 226, deep: 650) == 226
  expect end_of_fit(track, 226, deep: 600) == 251
  expect end_of_fit(track, 226, deep: 400) == 286
  expect end_of_fit(Track { ..track, background: 600 }, 226, deep: 400) == 251
  expect end_of_fit(Track { ..track, points: points[..230] }, 226, deep: 400) == 229
}

test "a dropout doesn't move the cutoff" {
  expect cutoff_of(Room {}.levels_with(95, 97, 0)) == Cutoff { index: 100, steady_level: 900 }
}

test "no one or two levels move the cutoff by over 25 ms, or the steady level by over 0.5 dB" (
  level: Level,
) {
  width = each(1, 2)
  room = Room { seconds: each(0.3, 1.5), length: 300 }
  whole = room.levels()
  for at in 0..=room.length - width {
    expect cutoff_of(with_level(whole, at, at + width, level)) is some(cutoff)
      and 95 <= cutoff.index <= 105
      and 895 <= cutoff.steady_level <= 905
  }
}
