// Finds how low a decay gets, since the end of its record can be quieter than the noise that it
// sank into. Levels are in tenths of a decibel.
import ./curve { Point, median }
import ./cutoff { Cutoff }
import ./levels { Level }

// A decay is followed in blocks, each as long as this fall takes.
const block_fall = 100
const least_block_levels = 10

// It has stopped if a block's median isn't this far below the one before.
const least_progress = 10

// A rise of this much is another sound, and a sudden drop of this much is a break in the recording.
const least_jump = 100

// A level within this of the steady one is the source's own, which may stop dead, or come back.
const steady_margin = 50

// The points after a cutoff, in a room that falls by `block_fall` in `pace` intervals.
type Blocks { points: [Point], cutoff: Cutoff, pace: Int, block_size: Int, medians: List<Level> }

// Returns the level at which the points after a cutoff level off or break off. Returns none if they
// fall until the record ends, or until another sound starts.
pub fn find_floor(later: [Point], cutoff: Cutoff) -> Level? {
  pace = max(try cutoff.time_to_fall(later, block_fall), 1)
  block_size = max(pace, least_block_levels)
  medians = later.chunks(block_size).map(median_level)
  blocks = Blocks { points: later, cutoff, pace, block_size, medians }
  blocks.smooth_floor()
}

fn Blocks.smooth_floor(self) -> Level? {
  falling = @count_until(has_stopped)
  @find_break(falling + 1) else @stop_level(falling)
}

fn Blocks.first(self, count: Size) -> [Point] { @points.first_items(count * @block_size) }

// Returns how many blocks come before the end. `is_end` gets the medians on either side of it.
fn Blocks.count_until(self, is_end: fn(Level, Level) -> Bool) -> Size {
  for at in 1..@medians.size {
    if is_end(@medians[at - 1], @medians[at]) { return at }
  }

  @medians.size
}

fn has_stopped(last: Level, next: Level) -> Bool { last - next < least_progress }

fn Blocks.is_near_steady(self, level: Level) -> Bool {
  @cutoff.steady_level - level < steady_margin
}

// Returns the level of a decay that has stopped after this many blocks.
fn Blocks.stop_level(self, falling: Size) -> Level? {
  (last, next) = (@medians[falling - 1], try @medians.get(falling))
  if next - last >= least_jump or @is_near_steady(last) { return none }

  // What's left of the sound can still add 0.1 dB, and then the following block shows that.
  floor = min(last, next)
  if @medians.get(falling + 1) is some(level) and level == floor - 1 { level } else { floor }
}

// Returns the level before the first drop, in the first `count` blocks, that's too sudden for the
// room, even allowing for twice its speed. The end of another sound isn't one.
fn Blocks.find_break(self, count: Size) -> Level? {
  decay = @first(count)
  var lowest = @cutoff.steady_level
  for at in 1..decay.size {
    (before, after) = (decay[at - 1], decay[at])
    level = before.smoothed
    lowest = min(lowest, level)
    if @is_near_steady(level) or level - lowest >= least_jump { continue }

    own_fall = 2 * block_fall * (after.index - before.index) / @pace
    if level - after.smoothed >= least_jump + own_fall { return level }
  }

  none
}

fn median_level(points: [Point]) -> Level { median(points.map(point => point.level)) }
