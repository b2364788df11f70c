// Finds the moment when the source was switched off. Levels are in tenths of a decibel.
import ./curve { Point, is_in_order, mean_level, median }
import ./fades { Track, return_margin }
import ./levels { Level }

// A sound that's closer than this to the background can't be told from it.
const least_signal = 100

// A sound that's on for less than this may be a knock.
const least_source_us = 250_000

// A smooth sound that falls by more than this has dipped, even if it hasn't faded.
const dip_depth = 100

// A peak that's further than this above the steady level makes a sound uneven.
const peak_margin = 30

// An uneven sound's troughs may be up to this many times as deep as its scatter.
const trough_scatters = 12

// An uneven sound is followed for no longer than this after it fades, since it may level off.
const most_overrun_us = 300_000

// A level that's further than this from its smoothed one is a click or a dropout.
const outlier_margin = 30

// `steady_level` is the level while the source was on.
pub data Cutoff { index: Size, steady_level: Level }

// Returns how many intervals a fall of this size takes, at the pace of the decay's first 20 dB, or
// none if it never gets that far. Near the source a decay starts with a sudden drop, so if the last
// 10 dB of those were slower, this goes by them.
pub fn Cutoff.time_to_fall(self, decay: [Point], fall: Int) -> Int? {
  at_10_db = try @first_down_by(decay, 100)
  at_20_db = try @first_down_by(decay, 200)
  max((at_20_db - @index) * fall / 200, (at_20_db - at_10_db) * fall / 100)
}

// Returns the first index at which the decay has fallen this far. Across a gap it's taken to fall
// evenly, since the gap's end would make it seem slower than it is.
fn Cutoff.first_down_by(self, decay: [Point], fall: Int) -> Int? {
  target = @steady_level - fall
  at = try decay.find_where(point => point.smoothed <= target)
  if at == 0 { return decay[0].index }

  (above, below) = (decay[at - 1], decay[at])
  intervals = below.index - above.index
  above.index + (intervals * (above.smoothed - target)).ceil_div(above.smoothed - below.smoothed)
}

// One sound, with any short breaks in it. Positions are those of its track.
pub type Sound {
  pub readonly cutoff: Cutoff,
  pub readonly start: Size,  // Its first index, or the first of a gap that it comes out of.
  length: Int,               // How many intervals it was on for, or may have been in its gaps.
  corner: Size,              // The position of its cutoff.
  faded: Size,               // The position where it fades after that.
  scatter: Int,              // The median distance of its levels from the steady level.
}

// Returns the loudest sound that isn't a knock, or none if no sound stands out and then fades.
pub fn find_source(track: Track) -> Sound? {
  claim if result is some(found) {
    found.has_ended(track) or is_followed_by_louder(track.points, found.cutoff)
  }

  peak_at = try track.points.find_max_by(point => point.smoothed)
  loudest = try sound_at(track, peak_at)
  if loudest.is_long(track.interval_us) { return loudest }

  halfway = (Int(track.points[peak_at].smoothed) + track.background).floor_div(2)
  long = loudest_long_sound(track, halfway) else return loudest
  if long.cutoff.steady_level <= halfway { return loudest }
  long.without_knock(track, loudest) else long
}

// A knock soon after a fade passes for the sound's return. This returns what came before it, if the
// knock is too loud to be the source, and falls too fast for the fall before it to be a dropout.
fn Sound.without_knock(self, track: Track, knock: Sound) -> Sound? {
  claim if result is some(found) and is_in_order(track.points) {
    is_followed_by_louder(track.points, found.cutoff)
  }

  onset = knock.onset(track)
  if not (onset <= @corner < knock.faded) { return none }

  earlier = Track { ..track, points: track.points[..onset] }
  peak_at = try earlier.points.find_max_by(point => point.smoothed)
  knock_peak = try track.points[onset..knock.faded].max_by(point => point.smoothed)
  if knock_peak.smoothed - earlier.points[peak_at].smoothed <= return_margin { return none }

  sound = try sound_at(earlier, peak_at)
  is_slower = sound.fall_us(track) > knock.fall_us(track)
  if sound.is_long(track.interval_us) and is_slower { sound } else { none }
}

fn Sound.onset(self, track: Track) -> Size {
  track.points.partition_point(point => point.index < @start)
}

fn Sound.fall_us(self, track: Track) -> Int { track.us_between(@corner, @faded) }

fn Sound.is_long(self, interval_us: u32) -> Bool { @length * interval_us >= least_source_us }

// Tries the sounds that peak above `least`, loudest first, until one is long or never fades.
fn loudest_long_sound(track: Track, least: Int) -> Sound? {
  claim if result is some(found) { found.has_ended(track) }

  points = track.points
  peaks = List.filled_by(points.size, at => at).filter(at => points[at].smoothed > least)
  var is_tried = List.filled(points.size, false)
  for peak_at in peaks.sorted_by(at => -points[at].smoothed) {
    if is_tried[peak_at] { continue }
    sound = try sound_at(track, peak_at)
    if sound.is_long(track.interval_us) { return sound }

    for at in min(sound.onset(track), peak_at)..sound.faded { is_tried[at] = true }
  }

  none
}

// Returns the sound that has this peak. Its steady level says where it ends, and where it ends says
// what that level is, so it's measured again until they agree.
fn sound_at(track: Track, peak_at: Size) -> Sound? {
  claim if result is some(found) { found.has_ended(track) and found.is_on(track) }

  var level = Int(track.points[peak_at].smoothed)
  if level - track.background < least_signal { return none }

  var resumed: Size = 0, trough = 0
  loop {
    sound = try measure(track, max(peak_at, resumed), resumed, level, trough)
    steady = Int(sound.cutoff.steady_level)

    // The background itself would pass for the return of a sound as faint as this.
    if steady - track.background < least_signal { return sound }

    if level - steady > peak_margin {
      level = steady
      trough = trough_scatters * sound.scatter
      continue
    }

    resumed = sound.last_return(track, level) else sound.end_of_dip(track) else return sound
  }
}

// Returns where the sound comes back from the last of the short breaks that follow its cutoff. It
// was measured as a sound at `level`, and so may have been taken to fade sooner than it does.
fn Sound.last_return(self, track: Track, level: Int) -> Size? {
  require @is_on(track)
  claim if result is none { @has_ended(track) }

  steady = Int(@cutoff.steady_level)
  quiet = track.quiet_level(max(level, steady))
  var last = try track.next_return(@corner + 1, steady, quiet)
  while track.next_return(last, steady, quiet) is some(back) { last = back }
  last
}

// A long dip pulls the corner ahead of it. This returns where the sound is back from such a dip,
// unless it's only back for as long as a knock.
fn Sound.end_of_dip(self, track: Track) -> Size? {
  steady = Int(@cutoff.steady_level)
  low = steady - dip_depth - trough_scatters * @scatter
  risen = track.last_rise(try track.last_loud(@faded, steady), low)
  if risen <= @corner + 1 { return none }

  back = try track.next_loud(risen, steady)
  fallen = try track.first_below(back, low)
  if track.us_between(back, fallen) < least_source_us { none } else { back }
}

// Measures the sound at about `level` that's heard at `at`, as far as its next fade. The corner is
// fitted to its last part, which starts no sooner than `resumed`.
fn measure(track: Track, at: Size, resumed: Size, level: Int, trough: Int) -> Sound? {
  claim if result is some(found) { found.is_on(track) }

  points = track.points
  quiet = track.quiet_level(level)
  var onset = max(track.last_rise(at, quiet), resumed)
  faded = try track.first_below(at, quiet)
  built_up = onset + build_up(points[onset..=faded])

  fitted = points[built_up..=end_of_fit(track, faded, quiet - trough)].map(without_outlier)
  corner = built_up + find_corner(fitted, before: faded - built_up)

  // The steady level comes from every part, since one part of an uneven sound may be just a crest.
  var heard = copy points[built_up..=corner]
  var in_breaks = 0
  while track.left_off(onset, level) is some(last) {
    in_breaks += onset - last - 1
    onset = track.last_rise(last, quiet)
    heard.extend(points[onset..=last])
  }

  levels = heard.map(point => without_outlier(point).level)
  cutoff = Cutoff { index: points[corner].index, steady_level: median(levels) }
  scatter = median(levels.map(other => Int(other - cutoff.steady_level).abs()))
  start = track.earliest_index(onset)
  Sound { cutoff, start, length: cutoff.index - start - in_breaks, corner, faded, scatter }
}

// The peak may be a bump on the steady level, so the build-up ends at the usual level before it.
fn build_up(points: [Point]) -> Size {
  peak_at = points.find_max_by(point => point.smoothed) else panic("a sound has a level")
  rise = points[..=peak_at]
  usual = median(rise.map(point => point.smoothed))
  rise.find_where(point => point.smoothed >= usual) else panic("the median is one of them")
}

// An even sound's fit ends where it fades, so that a bend lower down can't move the cutoff. An
// uneven one fades in a trough, with too little of its fall behind it, so it's followed to `deep`.
fn end_of_fit(track: Track, faded: Size, deep: Int) -> Size {
  var last = faded
  while track.points[last].smoothed >= max(deep, Int(track.background))
      and last + 1 < track.points.size
      and track.us_between(faded, last + 1) <= most_overrun_us {
    last += 1
  }

  last
}

// A click or a dropout would otherwise pull the corner, or pass for a short sound's steady level.
pub fn without_outlier(point: Point) -> Point {
  is_outlier = (point.level - point.smoothed).abs() > outlier_margin
  if is_outlier { Point { ..point, level: point.smoothed } } else { point }
}

// Fits a level line that turns into a falling one, by least squares, and returns the position of
// the corner that fits best, of those less than `before`.
//
// In the sums, x is a point's time since the corner, or 0 before it, and y is its level above the
// mean. Moving the corner back adds the same amount to every later x, so one pass tries them all.
fn find_corner(points: [Point], before: Int) -> Size {
  require not points.is_empty()

  mean = mean_level(points)
  var later_count = 0.0, later_y = 0.0, sum_x = 0.0, sum_xx = 0.0, sum_xy = 0.0
  var best: Size = 0, best_score = 0.0
  for corner in reverse 0..points.size - 1 {
    next = points[corner + 1]
    shift = F64(next.index - points[corner].index)
    later_count += 1.0
    later_y += F64(next.level) - mean
    sum_xx += shift * (2.0 * sum_x + shift * later_count)
    sum_x += shift * later_count
    sum_xy += shift * later_y

    score = -sum_xy / (sum_xx - sum_x * sum_x / F64(points.size)).sqrt()
    if corner < before and score > best_score {
      best = corner
      best_score = score
    }
  }

  best
}

fn Sound.is_on(self, track: Track) -> Bool { track.points.get(@corner)?.index == @cutoff.index }

// Something after this cutoff is over 5 dB louder than everything up to it.
pub spec fn is_followed_by_louder(points: [Point], cutoff: Cutoff) -> Bool {
  any later in points {
    every point in points {
      if point.index <= cutoff.index { later.smoothed > point.smoothed + 50 }
    }
  }
}

spec fn Sound.has_ended(self, track: Track) -> Bool {
  if is_in_order(track.points) and @cutoff.steady_level - track.background >= least_signal {
    stays_away(track.points, @cutoff, track.background, track.interval_us)
  } else {
    true
  }
}

// For half a second after the sound first fades from this cutoff, it isn't back within 5 dB.
pub spec fn stays_away(
  points: [Point],
  cutoff: Cutoff,
  background: Level,
  interval_us: u32,
) -> Bool {
  faded = points.find_where(point => has_faded(point, cutoff, background)) else return true
  every at in faded..points.size {
    if (points[at].index - points[faded].index) * interval_us < 500_000 {
      points[at].smoothed < cutoff.steady_level - 50
    }
  }
}

spec fn has_faded(point: Point, cutoff: Cutoff, background: Level) -> Bool {
  steady = Int(cutoff.steady_level)
  point.index > cutoff.index
    and (point.smoothed < steady - 250 or point.smoothed < (steady + background).floor_div(2))
}
