// Finds the moment when the source was switched off. Levels are in tenths of a decibel.
import ./curve { Point, mean_level, median }
import ./levels { Level }

// A sound that's closer than this to the noise can't be told from it.
const least_signal = 100

// The search follows the decay this far, so that a bend lower down can't move the cutoff.
const search_depth = 250

// A level that's further than this from its smoothed one is a click or a dropout.
const outlier_margin = 30

// `steady_level` is the level while the source was on.
pub data Cutoff { index: Size, steady_level: Level }

// Returns the end of the loudest sound, or none if no sound stands out and then fades.
pub fn find_cutoff(points: [Point], noise: Level) -> Cutoff? {
  sound = try loudest_sound(points, noise)
  corner = find_corner(sound)
  steady_level = median(sound[..=corner].map(point => point.level))
  Cutoff { index: sound[corner].index, steady_level }
}

// For half a second after the sound first fades from this cutoff, it isn't back within 5 dB.
pub spec fn stays_away(points: [Point], cutoff: Cutoff, noise: Level, interval_us: u32) -> Bool {
  faded = points.find_where(point => has_faded(point, cutoff, noise)) else return true
  every at in faded..points.size {
    if (points[at].index - points[faded].index) * interval_us < 500_000 {
      points[at].smoothed < cutoff.steady_level - 50
    }
  }
}

spec fn has_faded(point: Point, cutoff: Cutoff, noise: Level) -> Bool {
  steady = Int(cutoff.steady_level)
  point.index > cutoff.index
    and (point.smoothed < steady - 250 or point.smoothed < (steady + noise).floor_div(2))
}

// Returns how many intervals a fall of this size takes, at the pace of the decay's first 20 dB, or
// none if it never gets that far. Near the source a decay starts with a sudden drop, so if the last
// 10 dB of those were slower, this goes by them.
pub fn Cutoff.time_to_fall(self, decay: [Point], fall: Int) -> Int? {
  at_10_db = try @first_down_by(decay, 100)
  at_20_db = try @first_down_by(decay, 200)
  max((at_20_db - @index) * fall / 200, (at_20_db - at_10_db) * fall / 100)
}

// Returns the first index at which the decay has fallen this far. Across a gap it's taken to fall
// evenly, since the gap's end would make it seem slower than it is.
fn Cutoff.first_down_by(self, decay: [Point], fall: Int) -> Int? {
  target = @steady_level - fall
  at = try decay.find_where(point => point.smoothed <= target)
  if at == 0 { return decay[0].index }

  (above, below) = (decay[at - 1], decay[at])
  intervals = below.index - above.index
  above.index + (intervals * (above.smoothed - target)).ceil_div(above.smoothed - below.smoothed)
}

// Returns the points from when that sound has built up until it's well into its decay.
fn loudest_sound(points: [Point], noise: Level) -> List<Point>? {
  peak_at = try points.find_max_by(point => point.smoothed)
  peak = Int(points[peak_at].smoothed)
  if peak - noise < least_signal { return none }

  quiet = max(peak - search_depth, (peak + noise).floor_div(2))
  last = peak_at + try points[peak_at..].find_where(point => point.smoothed < quiet)
  quiet_before = points[..peak_at].find_last_where(point => point.smoothed < quiet)
  onset = if quiet_before is some(at) { at + 1 } else { 0 }

  // The peak may be a bump on the steady level, so the build-up ends at the usual level before it.
  rise = points[onset..=peak_at]
  usual = median(rise.map(point => point.smoothed))
  build_up =
    rise.find_where(point => point.smoothed >= usual) else panic("the median is one of them")
  points[onset + build_up..=last].map(without_outlier)
}

// A click or a dropout would otherwise pull the corner, or pass for a short sound's steady level.
pub fn without_outlier(point: Point) -> Point {
  is_outlier = (point.level - point.smoothed).abs() > outlier_margin
  if is_outlier { Point { ..point, level: point.smoothed } } else { point }
}

// Fits a level line that turns into a falling one, by least squares, and returns the position of
// the corner that fits best.
//
// In the sums, x is a point's time since the corner, or 0 before it, and y is its level above the
// mean. Moving the corner back adds the same amount to every later x, so one pass tries them all.
fn find_corner(points: [Point]) -> Size {
  require not points.is_empty()

  mean = mean_level(points)
  var later_count = 0.0, later_y = 0.0, sum_x = 0.0, sum_xx = 0.0, sum_xy = 0.0
  var best: Size = 0, best_score = 0.0
  for corner in reverse 0..points.size - 1 {
    next = points[corner + 1]
    shift = F64(next.index - points[corner].index)
    later_count += 1.0
    later_y += F64(next.level) - mean
    sum_xx += shift * (2.0 * sum_x + shift * later_count)
    sum_x += shift * later_count
    sum_xy += shift * later_y

    score = -sum_xy / (sum_xx - sum_x * sum_x / F64(points.size)).sqrt()
    if score > best_score {
      best = corner
      best_score = score
    }
  }

  best
}
