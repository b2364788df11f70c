// Finds how low a decay gets, since the end of its record can be quieter than the noise that it
// sank into. Levels are in tenths of a decibel.
import ./curve { Point, median }
import ./cutoff { Cutoff }
import ./levels { Level }

// A decay is followed in blocks, each as long as this fall takes.
const block_fall = 100
const least_block_levels = 10

// It has stopped if a block's median isn't this far below the one before.
const least_progress = 10

// A rise of this much is another sound, and a sudden drop of this much is a break in the recording.
const least_jump = 100

// A level within this of the steady one is the source's own, which may stop dead, or come back.
const steady_margin = 50

// Returns the level at which the points after a cutoff level off or break off. Returns none if they
// fall until the record ends, or until another sound starts.
pub fn find_floor(later: [Point], cutoff: Cutoff) -> Level? {
  pace = max(try cutoff.time_to_fall(later, block_fall), 1)
  block_size = max(pace, least_block_levels)
  medians = later.chunks(block_size).map(block => median(block.map(point => point.level)))
  falling = count_falling(medians)
  decay = later.first_items((falling + 1) * block_size)
  if find_break(decay, cutoff, pace) is some(level) { return level }

  (last, next) = (medians[falling - 1], try medians.get(falling))
  if next - last >= least_jump or is_near_steady(last, cutoff) { return none }

  // What's left of the sound can still add 0.1 dB, and then the following block shows that.
  floor = min(last, next)
  if medians.get(falling + 1) is some(level) and level == floor - 1 { level } else { floor }
}

fn is_near_steady(level: Level, cutoff: Cutoff) -> Bool {
  cutoff.steady_level - level < steady_margin
}

// Returns how many blocks come before the first in which the decay has stopped.
fn count_falling(medians: [Level]) -> Size {
  for at in 1..medians.size {
    if medians[at - 1] - medians[at] < least_progress { return at }
  }

  medians.size
}

// Returns the level before the first drop that's too sudden for a room that falls by `block_fall`
// in `pace` intervals, even allowing for twice that speed. The end of another sound isn't one.
fn find_break(decay: [Point], cutoff: Cutoff, pace: Int) -> Level? {
  var lowest = cutoff.steady_level
  for at in 1..decay.size {
    (before, after) = (decay[at - 1], decay[at])
    level = before.smoothed
    lowest = min(lowest, level)
    if is_near_steady(level, cutoff) or level - lowest >= least_jump { continue }

    own_fall = 2 * block_fall * (after.index - before.index) / pace
    if level - after.smoothed >= least_jump + own_fall { return level }
  }

  none
}
