// Finds where a sound starts, fades and comes back. Levels are in tenths of a decibel, and are the
// smoothed ones, so a click is never a return.
import ./curve { Point }
import ./levels { Level }

// A sound has faded once it's over this far down, or over halfway to the background.
const fade_depth = 250

// It has come back if it's within this of its steady level again, in less than this time.
pub const return_margin = 50
const least_break_us = 500_000

// A band's curve, without the levels that it lost.
pub data Track { points: [Point], background: Level, interval_us: u32 }

// A place in a track's points. Unlike a record's index, it skips lost levels, so it isn't a time.
pub type Position = distinct Int

pub fn Track.point(self, at: Position) -> Point { @points[Int(at)] }

// The position after the last point.
pub fn Track.end(self) -> Position { Position(@points.size) }

// This includes both ends.
pub fn Track.span(self, first: Position, last: Position) -> [Point] {
  @points[Int(first)..=Int(last)]
}

// Returns a shorter track, whose positions are also this one's.
pub fn Track.before(self, end: Position) -> Track { Track { ..self, points: @points[..Int(end)] } }

pub fn Track.peak(self) -> Position? { Position(try @points.find_max_by(point => point.smoothed)) }

// Returns the positions that are above `level`, loudest first.
pub fn Track.all_above(self, level: Int) -> List<Position> {
  above = List.filled_by(@points.size, at => at).filter(at => @points[at].smoothed > level)
  above.sorted_by(at => -@points[at].smoothed).map(at => Position(at))
}

// A sound at `level` has faded once it's below this.
pub fn Track.quiet_level(self, level: Int) -> Int {
  max(level - fade_depth, (level + @background).floor_div(2))
}

pub fn Track.first_below(self, from: Position, level: Int) -> Position? {
  from + Position(try @points[Int(from)..].find_where(point => point.smoothed < level))
}

// Returns where the curve last rose to `level`, up to `at`.
pub fn Track.last_rise(self, at: Position, level: Int) -> Position {
  below = @points[..Int(at)].find_last_where(point => point.smoothed < level) else return 0
  Position(below + 1)
}

// Returns where a sound at `level` is next heard at about that level.
pub fn Track.next_loud(self, from: Position, level: Int) -> Position? {
  least = level - return_margin
  from + Position(try @points[Int(from)..].find_where(point => point.smoothed >= least))
}

pub fn Track.last_loud(self, before: Position, level: Int) -> Position? {
  least = level - return_margin
  Position(try @points[..Int(before)].find_last_where(point => point.smoothed >= least))
}

pub fn Track.us_between(self, from: Position, to: Position) -> Int {
  (@point(to).index - @point(from).index) * @interval_us
}

// What's heard at the end of a gap may have begun at its start, so this returns that index.
pub fn Track.earliest_index(self, at: Position) -> Size {
  if at == 0 { 0 } else { @point(at - 1).index + 1 }
}

// Says whether a sound at `level` fades after `from`, and too long before `back` to be coming back.
fn Track.has_long_break(self, from: Position, back: Position, level: Int) -> Bool {
  quiet = @quiet_level(level)
  faded =
    @points[Int(from)..Int(back)].first_where(point => point.smoothed < quiet) else return false
  (@earliest_index(back) - faded.index) * @interval_us >= least_break_us
}

// Returns where a sound comes back from its next fall below `low`, if it does.
pub fn Track.next_return(self, from: Position, steady: Int, low: Int) -> Position? {
  fallen = try @first_below(from, min(low, steady - return_margin))
  back = try @next_loud(fallen, steady)
  if @has_long_break(fallen, back, steady) { none } else { back }
}

// If a sound at `level` is coming back at `risen`, returns where it left off.
pub fn Track.left_off(self, risen: Position, level: Int) -> Position? {
  last = try @last_loud(risen, level)
  if @has_long_break(last, risen, level) { none } else { last }
}
