// Measures one sound, through any short breaks in it. Levels are in tenths of a decibel.
import ./corner { find_corner }
import ./curve { Point, is_in_order, median, without_outlier }
import ./cutoff { Cutoff }
import ./levels { Level }
import ./track { Position, Track }

// A sound that's closer than this to the background can't be told from it.
const least_signal = 100

// A sound that's on for less than this may be a knock.
const least_source_us = 250_000

// A sound with no scatter that falls by more than this has dipped, even if it hasn't faded.
const dip_depth = 100

// A peak that's further than this above the steady level makes a sound uneven.
const peak_margin = 30

// An uneven sound's troughs may be up to this many times as deep as its scatter.
const trough_scatters = 12

// An uneven sound is followed for no longer than this after it fades, since it may level off.
const most_overrun_us = 300_000

// One sound on a track, with any short breaks in it.
pub type Sound {
  pub readonly onset: Position,   // Where its first part rises.
  pub readonly corner: Position,  // Where its last part starts to fall.
  pub readonly faded: Position,   // Where it fades after that.
  pub readonly steady_level: Level,
  scatter: Int,  // The median distance of its levels from the steady level.
  on_us: Int,    // How long it was on for, or may have been in its gaps.
}

pub fn Sound.cutoff(self, track: Track) -> Cutoff {
  Cutoff { index: track.point(@corner).index, steady_level: @steady_level }
}

pub fn Sound.fall_us(self, track: Track) -> Int { track.us_between(@corner, @faded) }

pub fn Sound.is_long(self) -> Bool { @on_us >= least_source_us }

// What a sound is taken to be, until measuring it shows otherwise.
data Guess {
  peak: Position,
  level: Int,             // Its fade is measured from this.
  trough_depth: Int = 0,  // How far it may dip while the source is on, if it's uneven.
  resumed: Position = 0,  // Its last part starts no sooner than this.
}

// Returns the sound that has this peak. Its steady level says where it ends, and where it ends says
// what that level is, so it's measured again until they agree.
pub fn sound_at(track: Track, peak: Position) -> Sound? {
  claim if result is some(found) { found.has_ended(track) }
  claim terminates

  var guess = Guess { peak, level: track.point(peak).smoothed }
  if guess.level - track.background < least_signal { return none }

  loop {
    // Each new guess either has a lower level, which stays above the background, or has the same
    // level and resumes later in the track.
    decreases (guess.level - track.background, Int(track.end()) - Int(guess.resumed))

    sound = try measure(track, guess)

    // The background itself would pass for the return of a sound as faint as this.
    if sound.steady_level - track.background < least_signal { return sound }

    if guess.level - sound.steady_level > peak_margin {
      guess.level = sound.steady_level
      guess.trough_depth = trough_scatters * sound.scatter
      continue
    }

    guess.resumed =
      sound.last_return(track, guess.level) else sound.end_of_dip(track) else return sound
  }
}

// Returns where the sound comes back from the last of the short breaks that follow its cutoff. It
// was measured as a sound at `level`, and so may have been taken to fade sooner than it does.
fn Sound.last_return(self, track: Track, level: Int) -> Position? {
  require @is_within(track)
  claim if result is some(back) { back > @corner } else { @has_ended(track) }

  steady = Int(@steady_level)
  quiet = track.quiet_level(max(level, steady))
  var last = try track.next_return(@corner + 1, steady, quiet)
  while track.next_return(last, steady, quiet) is some(back) { last = back }
  last
}

// A long dip pulls the corner ahead of it. This returns where the sound is back from such a dip,
// unless it's only back for as long as a knock.
fn Sound.end_of_dip(self, track: Track) -> Position? {
  claim if result is some(back) { back > @corner }

  steady = Int(@steady_level)
  low = steady - dip_depth - trough_scatters * @scatter
  risen = track.last_rise(try track.last_loud(@faded, steady), low)
  if risen <= @corner + 1 { return none }

  back = try track.next_loud(risen, steady)
  fallen = try track.first_below(back, low)
  if track.us_between(back, fallen) < least_source_us { none } else { back }
}

// Measures a sound as far as its next fade. The corner is fitted to the part that ends there.
fn measure(track: Track, guess: Guess) -> Sound? {
  claim if result is some(found) { found.is_within(track) and found.corner >= guess.resumed }

  quiet = track.quiet_level(guess.level)
  in_last_part = max(guess.peak, guess.resumed)
  risen = max(track.last_rise(in_last_part, quiet), guess.resumed)
  faded = try track.first_below(in_last_part, quiet)
  built_up = risen + Position(build_up(track.span(risen, faded)))

  fitted = track.span(built_up, end_of_fit(track, faded, quiet - guess.trough_depth))
  corner =
    built_up + Position(find_corner(fitted.map(without_outlier), before: Int(faded - built_up)))

  // The steady level comes from every part, since one part of an uneven sound may be just a crest.
  (onset, earlier) = earlier_parts(track, risen, guess.level)
  levels = track.span(built_up, corner).map(heard_level) + earlier
  steady_level = median(levels)
  scatter = median(levels.map(level => Int(level - steady_level).abs()))

  in_breaks = Int(risen - onset) - earlier.size
  intervals_on = track.point(corner).index - track.earliest_index(onset) - in_breaks
  Sound { onset, corner, faded, steady_level, scatter, on_us: intervals_on * track.interval_us }
}

fn heard_level(point: Point) -> Level { without_outlier(point).level }

// Follows a sound at `level` back through its breaks, from the part that starts at `risen`. Returns
// where its first part starts, and the levels of the parts before `risen`.
fn earlier_parts(track: Track, risen: Position, level: Int) -> (Position, List<Level>) {
  quiet = track.quiet_level(level)
  var first = risen, heard = List<Level>()
  while track.left_off(first, level) is some(last) {
    first = track.last_rise(last, quiet)
    for point in track.span(first, last) { heard.push(heard_level(point)) }
  }

  (first, heard)
}

// The peak may be a bump on the steady level, so the build-up ends at the usual level before it.
fn build_up(points: [Point]) -> Size {
  peak_at = points.find_max_by(point => point.smoothed) else panic("a sound has a level")
  rise = points[..=peak_at]
  usual = median(rise.map(point => point.smoothed))
  rise.find_where(point => point.smoothed >= usual) else panic("the median is one of them")
}

// An even sound's fit ends where it fades, so that a bend lower down can't move the cutoff. An
// uneven one fades in a trough, with too little of its fall behind it, so it's followed to `deep`.
fn end_of_fit(track: Track, faded: Position, deep: Int) -> Position {
  var last = faded
  while track.point(last).smoothed >= max(deep, Int(track.background))
      and last + 1 < track.end()
      and track.us_between(faded, last + 1) <= most_overrun_us {
    last += 1
  }

  last
}

pub fn Sound.is_within(self, track: Track) -> Bool { 0 <= @corner < track.end() }

pub spec fn Sound.has_ended(self, track: Track) -> Bool {
  @is_within(track) and is_last_fall(track, @cutoff(track))
}

// The sound doesn't come back after this cutoff, unless it's too faint to follow.
pub spec fn is_last_fall(track: Track, cutoff: Cutoff) -> Bool {
  if is_in_order(track.points) and cutoff.steady_level - track.background >= least_signal {
    stays_away(track.points, cutoff, track.background, track.interval_us)
  } else {
    true
  }
}

// For half a second after the sound first fades from this cutoff, it isn't back within 5 dB.
pub spec fn stays_away(
  points: [Point],
  cutoff: Cutoff,
  background: Level,
  interval_us: u32,
) -> Bool {
  faded = points.find_where(point => has_faded(point, cutoff, background)) else return true
  every at in faded..points.size {
    if (points[at].index - points[faded].index) * interval_us < 500_000 {
      points[at].smoothed < cutoff.steady_level - 50
    }
  }
}

spec fn has_faded(point: Point, cutoff: Cutoff, background: Level) -> Bool {
  steady = Int(cutoff.steady_level)
  point.index > cutoff.index
    and (point.smoothed < steady - 250 or point.smoothed < (steady + background).floor_div(2))
}
