// Finds a decay's floor, which is how low it gets. That can be above the band's background, as when
// a fan stops before the record ends. Levels are in tenths of a decibel.
import ./curve { Point, median }
import ./cutoff { Cutoff }
import ./levels { Level }
import ./ragged { is_clear_of, lingering_level, swing_if_ragged }

// A decay is followed in blocks, each as long as this fall takes.
const block_fall = 100
const least_block_levels = 10

// It has stopped if a block's median isn't this far below the one before.
const least_progress = 10

// A rise of this much is another sound, and a sudden drop of this much is a break in the recording.
const least_jump = 100

// A level within this of the steady one is the source's own, which may stop dead, or come back.
const steady_margin = 50

// A ragged decay has paused if a block falls by less than this much of its swing.
const pause_percent = 25

// A break in a ragged decay is at least this many times its median step from one level to the next.
const least_break_steps = 4

// The points after a cutoff, in a room that falls by `block_fall` in `pace` intervals.
type Blocks { points: [Point], cutoff: Cutoff, pace: Int, block_size: Int, medians: List<Level> }

// Returns the level at which the points after a cutoff level off or break off. Returns none if they
// fall until the record ends, or until another sound starts.
pub fn find_floor(later: [Point], cutoff: Cutoff, background: Level) -> Level? {
  pace = max(try cutoff.time_to_fall(later, block_fall), 1)
  block_size = max(pace, least_block_levels)
  medians = later.chunks(block_size).map(median_level)
  blocks = Blocks { points: later, cutoff, pace, block_size, medians }
  match swing_if_ragged(later, background) {
    some(swing) => blocks.ragged_floor(swing, background)
    none => blocks.smooth_floor()
  }
}

fn Blocks.smooth_floor(self) -> Level? {
  falling = @count_until(has_stopped)
  @find_break(falling + 1) else @stop_level(falling)
}

// A ragged decay often stops for a block or two, and then goes on, so a stop alone isn't a floor.
// It can end in three ways, and it has only the range down to the highest of them.
fn Blocks.ragged_floor(self, swing: Int, background: Level) -> Level? {
  before_next_sound = @count_until((last, next) => next - last >= max(least_jump, swing))
  before_background = @count_until((last, next) => {
    has_stopped(last, next) and not is_clear_of(min(last, next), background)
  })

  falling = min(before_next_sound, before_background)

  // It may settle at a loud sound, such as a fan's. Only the time that it spends there tells that
  // from a waver.
  pauses = @pauses(falling, max(least_progress, swing * pause_percent / 100))
  lingering = lingering_level(@first(before_next_sound), @cutoff, pauses, background)

  // The recording may break off in mid-decay, which leaves no time to linger.
  broken = @find_break(falling + 1, least_break_steps * median_step(@first(falling + 1)))

  // It may stop within 3 dB of the background, where `lingering_level` doesn't look. That little
  // can still decide whether a band has enough range.
  held = @held_level(falling)

  [lingering, broken, held].filter_map(level => level).max()
}

fn Blocks.first(self, count: Size) -> [Point] { @points.first_items(count * @block_size) }

// Returns how many blocks come before the end. `is_end` gets the medians on either side of it.
fn Blocks.count_until(self, is_end: fn(Level, Level) -> Bool) -> Size {
  for at in 1..@medians.size {
    if is_end(@medians[at - 1], @medians[at]) { return at }
  }

  @medians.size
}

fn has_stopped(last: Level, next: Level) -> Bool { last - next < least_progress }

fn Blocks.is_near_steady(self, level: Level) -> Bool {
  @cutoff.steady_level - level < steady_margin
}

// Returns the level of a decay that has stopped after this many blocks.
fn Blocks.stop_level(self, falling: Size) -> Level? {
  (last, next) = (@medians[falling - 1], try @medians.get(falling))
  if next - last >= least_jump or @is_near_steady(last) { return none }

  // What's left of the sound can still add 0.1 dB, and then the following block shows that.
  floor = min(last, next)
  if @medians.get(falling + 1) is some(level) and level == floor - 1 { level } else { floor }
}

// Returns the stop's level, or the median over as many blocks again, if the decay goes on to that.
fn Blocks.held_level(self, falling: Size) -> Level? {
  stop = try @stop_level(falling)
  min(stop, median_level(@first(2 * falling)[falling * @block_size..]))
}

// Returns the levels at which the first `count` blocks fall by less than `least_fall`.
fn Blocks.pauses(self, count: Size, least_fall: Int) -> List<Level> {
  var levels = List<Level>()
  for at in 1..count {
    (last, next) = (@medians[at - 1], @medians[at])
    if last - next < least_fall and not @is_near_steady(last) { levels.push(min(last, next)) }
  }

  levels
}

// Returns the level before the first drop, in the first `count` blocks, that's too sudden for the
// room, even allowing for twice its speed. The end of another sound isn't one.
fn Blocks.find_break(self, count: Size, least_drop: Int = 0) -> Level? {
  decay = @first(count)
  var lowest = @cutoff.steady_level
  for at in 1..decay.size {
    (before, after) = (decay[at - 1], decay[at])
    level = before.smoothed
    lowest = min(lowest, level)
    if @is_near_steady(level) or level - lowest >= least_jump { continue }

    own_fall = 2 * block_fall * (after.index - before.index) / @pace
    if level - after.smoothed >= max(least_jump + own_fall, least_drop) { return level }
  }

  none
}

fn median_level(points: [Point]) -> Level { median(points.map(point => point.level)) }

fn median_step(points: [Point]) -> Int {
  require points.size >= 2

  median(List.filled_by(points.size - 1, at => (points[at + 1].level - points[at].level).abs()))
}
