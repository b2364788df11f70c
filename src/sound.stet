// Measures one sound, through any short breaks in it. Levels are in tenths of a decibel.
import ./corner { find_corner }
import ./curve { Point, is_in_order, median, without_outlier }
import ./cutoff { Cutoff }
import ./fades { Track }
import ./levels { Level }

// A sound that's closer than this to the background can't be told from it.
const least_signal = 100

// A sound that's on for less than this may be a knock.
const least_source_us = 250_000

// A smooth sound that falls by more than this has dipped, even if it hasn't faded.
const dip_depth = 100

// A peak that's further than this above the steady level makes a sound uneven.
const peak_margin = 30

// An uneven sound's troughs may be up to this many times as deep as its scatter.
const trough_scatters = 12

// An uneven sound is followed for no longer than this after it fades, since it may level off.
const most_overrun_us = 300_000

// One sound, with any short breaks in it. Positions are those of its track.
pub type Sound {
  pub readonly cutoff: Cutoff,
  pub readonly start: Size,   // Its first index, or the first of a gap that it comes out of.
  length: Int,                // How many intervals it was on for, or may have been in its gaps.
  pub readonly corner: Size,  // The position of its cutoff.
  pub readonly faded: Size,   // The position where it fades after that.
  scatter: Int,               // The median distance of its levels from the steady level.
}

pub fn Sound.onset(self, track: Track) -> Size {
  track.points.partition_point(point => point.index < @start)
}

pub fn Sound.fall_us(self, track: Track) -> Int { track.us_between(@corner, @faded) }

pub fn Sound.is_long(self, interval_us: u32) -> Bool { @length * interval_us >= least_source_us }

// Returns the sound that has this peak. Its steady level says where it ends, and where it ends says
// what that level is, so it's measured again until they agree.
pub fn sound_at(track: Track, peak_at: Size) -> Sound? {
  claim if result is some(found) { found.has_ended(track) and found.is_on(track) }

  var level = Int(track.points[peak_at].smoothed)
  if level - track.background < least_signal { return none }

  var resumed: Size = 0, trough = 0
  loop {
    sound = try measure(track, max(peak_at, resumed), resumed, level, trough)
    steady = Int(sound.cutoff.steady_level)

    // The background itself would pass for the return of a sound as faint as this.
    if steady - track.background < least_signal { return sound }

    if level - steady > peak_margin {
      level = steady
      trough = trough_scatters * sound.scatter
      continue
    }

    resumed = sound.last_return(track, level) else sound.end_of_dip(track) else return sound
  }
}

// Returns where the sound comes back from the last of the short breaks that follow its cutoff. It
// was measured as a sound at `level`, and so may have been taken to fade sooner than it does.
fn Sound.last_return(self, track: Track, level: Int) -> Size? {
  require @is_on(track)
  claim if result is none { @has_ended(track) }

  steady = Int(@cutoff.steady_level)
  quiet = track.quiet_level(max(level, steady))
  var last = try track.next_return(@corner + 1, steady, quiet)
  while track.next_return(last, steady, quiet) is some(back) { last = back }
  last
}

// A long dip pulls the corner ahead of it. This returns where the sound is back from such a dip,
// unless it's only back for as long as a knock.
fn Sound.end_of_dip(self, track: Track) -> Size? {
  steady = Int(@cutoff.steady_level)
  low = steady - dip_depth - trough_scatters * @scatter
  risen = track.last_rise(try track.last_loud(@faded, steady), low)
  if risen <= @corner + 1 { return none }

  back = try track.next_loud(risen, steady)
  fallen = try track.first_below(back, low)
  if track.us_between(back, fallen) < least_source_us { none } else { back }
}

// Measures the sound at about `level` that's heard at `at`, as far as its next fade. The corner is
// fitted to its last part, which starts no sooner than `resumed`.
fn measure(track: Track, at: Size, resumed: Size, level: Int, trough: Int) -> Sound? {
  claim if result is some(found) { found.is_on(track) }

  points = track.points
  quiet = track.quiet_level(level)
  var onset = max(track.last_rise(at, quiet), resumed)
  faded = try track.first_below(at, quiet)
  built_up = onset + build_up(points[onset..=faded])

  fitted = points[built_up..=end_of_fit(track, faded, quiet - trough)].map(without_outlier)
  corner = built_up + find_corner(fitted, before: faded - built_up)

  // The steady level comes from every part, since one part of an uneven sound may be just a crest.
  var heard = copy points[built_up..=corner]
  var in_breaks = 0
  while track.left_off(onset, level) is some(last) {
    in_breaks += onset - last - 1
    onset = track.last_rise(last, quiet)
    heard.extend(points[onset..=last])
  }

  levels = heard.map(point => without_outlier(point).level)
  cutoff = Cutoff { index: points[corner].index, steady_level: median(levels) }
  scatter = median(levels.map(other => Int(other - cutoff.steady_level).abs()))
  start = track.earliest_index(onset)
  Sound { cutoff, start, length: cutoff.index - start - in_breaks, corner, faded, scatter }
}

// The peak may be a bump on the steady level, so the build-up ends at the usual level before it.
fn build_up(points: [Point]) -> Size {
  peak_at = points.find_max_by(point => point.smoothed) else panic("a sound has a level")
  rise = points[..=peak_at]
  usual = median(rise.map(point => point.smoothed))
  rise.find_where(point => point.smoothed >= usual) else panic("the median is one of them")
}

// An even sound's fit ends where it fades, so that a bend lower down can't move the cutoff. An
// uneven one fades in a trough, with too little of its fall behind it, so it's followed to `deep`.
fn end_of_fit(track: Track, faded: Size, deep: Int) -> Size {
  var last = faded
  while track.points[last].smoothed >= max(deep, Int(track.background))
      and last + 1 < track.points.size
      and track.us_between(faded, last + 1) <= most_overrun_us {
    last += 1
  }

  last
}

fn Sound.is_on(self, track: Track) -> Bool { track.points.get(@corner)?.index == @cutoff.index }

pub spec fn Sound.has_ended(self, track: Track) -> Bool {
  if is_in_order(track.points) and @cutoff.steady_level - track.background >= least_signal {
    stays_away(track.points, @cutoff, track.background, track.interval_us)
  } else {
    true
  }
}

// For half a second after the sound first fades from this cutoff, it isn't back within 5 dB.
pub spec fn stays_away(
  points: [Point],
  cutoff: Cutoff,
  background: Level,
  interval_us: u32,
) -> Bool {
  faded = points.find_where(point => has_faded(point, cutoff, background)) else return true
  every at in faded..points.size {
    if (points[at].index - points[faded].index) * interval_us < 500_000 {
      points[at].smoothed < cutoff.steady_level - 50
    }
  }
}

spec fn has_faded(point: Point, cutoff: Cutoff, background: Level) -> Bool {
  steady = Int(cutoff.steady_level)
  point.index > cutoff.index
    and (point.smoothed < steady - 250 or point.smoothed < (steady + background).floor_div(2))
}
