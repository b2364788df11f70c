// Tells a ragged decay's wavers from a floor that it settles at. Levels are in tenths of a decibel.
//
// A decay is followed down to a `bottom`. That's the band's background, or else a floor that has
// been found above it.
import ./curve { Point, median, without_outlier }
import ./cutoff { Cutoff }
import ./levels { Level }

// A decay that climbs back this far, in two or more of its thirds, is ragged.
const least_swing = 30

// A level within this of the bottom isn't clear of it.
const bottom_margin = 30

// A decay lingers at a level if each decibel near it takes over this much of the time that the
// others do.
const lingering_percent = 180
const near_margin = 80

// Returns how far a decay climbs back, in at least two of its thirds, on its way down to the
// bottom. Returns none if that's too little for it to be ragged.
pub fn swing_if_ragged(later: [Point], bottom: Level) -> Int? {
  decay = down_to(later, bottom)
  swing = median(List.filled_by(3, third => {
    largest_climb(decay[decay.size * third / 3..decay.size * (third + 1) / 3])
  }))

  if swing >= least_swing { swing } else { none }
}

fn largest_climb(points: [Point]) -> Int {
  var lowest = Int.max_value(), climb = 0
  for point in points {
    level = Int(without_outlier(point).level)
    lowest = min(lowest, level)
    climb = max(climb, level - lowest)
  }

  climb
}

pub fn is_clear_of(level: Level, bottom: Level) -> Bool { level - bottom > bottom_margin }

// Returns the points before a decay is at the bottom, which is once no more than a third of its
// levels are clear of it. So a dip doesn't end the decay, and later peaks don't prolong it.
fn down_to(later: [Point], bottom: Level) -> [Point] {
  var end: Size = 0, score = 0, best_score = 0
  for at, point in later {
    score += if is_clear_of(point.level, bottom) { 2 } else { -1 }
    if score > best_score {
      end = at + 1
      best_score = score
    }
  }

  later[..end]
}

// Returns the loudest of the pauses at which the decay lingers on its way down to the bottom.
pub fn lingering_level(later: [Point], cutoff: Cutoff, pauses: [Level], bottom: Level) -> Level? {
  decay = down_to(later, bottom)
  levels = decay.map(point => point.level).sorted()
  fall = cutoff.steady_level - bottom - bottom_margin
  found = pauses.filter(pause => is_clear_of(pause, bottom) and lingers_at(pause, levels, fall))
  loudest = try found.max()

  // A long floor can hide a shorter, louder one, so the way down to it is searched too.
  lingering_level(decay, cutoff, pauses, loudest) else loudest
}

fn lingers_at(pause: Level, sorted_levels: [Level], fall: Int) -> Bool {
  near = sorted_levels.partition_point(level => level <= pause + near_margin)
    - sorted_levels.partition_point(level => level < pause - near_margin)
  near_fall = 2 * near_margin
  100 * near * (fall - near_fall) > lingering_percent * (sorted_levels.size - near) * near_fall
}
