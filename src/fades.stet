// Finds where a sound starts, fades and comes back. Levels are in tenths of a decibel, and are the
// smoothed ones, so a click is never a return.
import ./curve { Point }
import ./levels { Level }

// A sound has faded once it's over this far down, or over halfway to the background.
const fade_depth = 250

// It has come back if it's within this of its steady level again, in less than this time.
pub const return_margin = 50
const least_break_us = 500_000

// A band's curve. Its methods take and return positions in `points`, which skip the lost levels.
pub data Track { points: [Point], background: Level, interval_us: u32 }

// A sound at `level` has faded once it's below this.
pub fn Track.quiet_level(self, level: Int) -> Int {
  max(level - fade_depth, (level + @background).floor_div(2))
}

pub fn Track.first_below(self, from: Size, level: Int) -> Size? {
  from + try @points[from..].find_where(point => point.smoothed < level)
}

// Returns where the curve last rose to `level`, up to `at`.
pub fn Track.last_rise(self, at: Size, level: Int) -> Size {
  below = @points[..at].find_last_where(point => point.smoothed < level) else return 0
  below + 1
}

// Returns where a sound at `level` is next heard at about that level.
pub fn Track.next_loud(self, from: Size, level: Int) -> Size? {
  from + try @points[from..].find_where(point => point.smoothed >= level - return_margin)
}

pub fn Track.last_loud(self, before: Size, level: Int) -> Size? {
  @points[..before].find_last_where(point => point.smoothed >= level - return_margin)
}

pub fn Track.us_between(self, from: Size, to: Size) -> Int {
  (@points[to].index - @points[from].index) * @interval_us
}

// What's heard at the end of a gap may have begun at its start, so this returns that index.
pub fn Track.earliest_index(self, at: Size) -> Size {
  if at == 0 { 0 } else { @points[at - 1].index + 1 }
}

// Says whether a sound at `level` fades after `from`, and too long before `back` to be coming back.
fn Track.has_long_break(self, from: Size, back: Size, level: Int) -> Bool {
  quiet = @quiet_level(level)
  faded = @points[from..back].first_where(point => point.smoothed < quiet) else return false
  (@earliest_index(back) - faded.index) * @interval_us >= least_break_us
}

// Returns where a sound comes back from its next fall below `low`, if it does.
pub fn Track.next_return(self, from: Size, steady: Int, low: Int) -> Size? {
  fallen = try @first_below(from, min(low, steady - return_margin))
  back = try @next_loud(fallen, steady)
  if @has_long_break(fallen, back, steady) { none } else { back }
}

// If a sound at `level` is coming back at `onset`, returns where it left off.
pub fn Track.left_off(self, onset: Size, level: Int) -> Size? {
  last = try @last_loud(onset, level)
  if @has_long_break(last, onset, level) { none } else { last }
}
