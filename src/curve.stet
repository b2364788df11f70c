// The levels of a band that survived, and the measures that are taken of them.
import ./levels { Level }

// A level that's further than this from its smoothed one is a click or a dropout.
const outlier_margin = 30

// `smoothed` is the median of the five surviving levels around this one, which a click or a dropout
// of one or two levels doesn't move. It's for finding the parts of a curve, and no estimate is
// fitted to it.
pub data Point { index: Size, level: Level, smoothed: Level }

// The slope is in tenths of a decibel for each interval. `r_squared` is 1 for a perfect fit.
pub data Line { slope: F64, r_squared: F64 }

pub fn surviving_points(levels: [Level?]) -> List<Point> {
  // Nothing stands in for a lost level, and no level moves in time.
  claim every point in result {
    point.index < levels.size and levels[point.index] == point.level
  }

  // Every level that survived is there, once and in order.
  claim every index in 0..levels.size {
    if levels[index] is not none {
      any point in result { point.index == index }
    }
  }

  claim is_in_order(result)
  claim every at, point in result { surviving_count(levels[..point.index]) == at }

  survivors = levels.filter_map(level => level)
  var points = List<Point>()
  points.reserve(survivors.size)
  for index, entry in levels {
    level = entry else continue
    points.push(Point { index, level, smoothed: median(five_around(survivors, points.size)) })
  }

  points
}

pub spec fn is_in_order(points: [Point]) -> Bool {
  every later in 0..points.size {
    every earlier in 0..later { points[earlier].index < points[later].index }
  }
}

pub spec fn surviving_count(levels: [Level?]) -> Int { levels.count(level => level is not none) }

// At either end this shifts inward, since a click could be the median of fewer than five.
fn five_around(levels: [Level], at: Size) -> [Level] {
  levels.first_items(max(at + 3, 5)).last_items(5)
}

// Takes out a click or a dropout, which could pull a corner, or pass for a steady level or a swing.
pub fn without_outlier(point: Point) -> Point {
  is_outlier = (point.level - point.smoothed).abs() > outlier_margin
  if is_outlier { Point { ..point, level: point.smoothed } } else { point }
}

// Of two middle values, this is the lower.
pub fn median<T: Ordered + Copy>(take values: List<T>) -> T {
  require not values.is_empty()

  values.sort()
  values[(values.size - 1) / 2]
}

pub fn mean_level(points: [Point]) -> F64 {
  require not points.is_empty()

  F64(points.sum(point => Int(point.level))) / F64(points.size)
}

// Returns the level of the mean energy, to the nearest tenth of a decibel.
pub fn mean_by_energy(levels: [Level]) -> Level {
  require not levels.is_empty()

  energy = levels.sum(level => F64(10).pow(F64(level) / 100.0)) / F64(levels.size)
  tenths = (100.0 * energy.log10()).round().to_int() else panic("a level's energy is above zero")
  Level.of(tenths) else panic("a mean of levels is a level")
}

// Returns how many points come before a falling curve passes the threshold. A ragged curve passes
// it several times. Ending a stretch at one of those would choose its end points by their errors
// and tilt the line, so this counts the points that are above.
//
// The count ends once `settling` points in a row aren't above. Any that rise after that belong to
// another sound.
pub fn crossing(points: [Point], threshold: Int, settling: Int) -> Size {
  claim result <= points.size

  var above: Size = 0, below_in_a_row = 0
  for point in points {
    if point.level > threshold {
      above += 1
      below_in_a_row = 0
    } else {
      below_in_a_row += 1
      if below_in_a_row >= settling { break }
    }
  }

  above
}

// Fits a line by least squares. Returns none if the levels are all the same.
pub fn fit_line(points: [Point]) -> Line? {
  require points.size >= 2

  middle_index = F64(points.sum(point => point.index)) / F64(points.size)
  middle_level = mean_level(points)
  var sum_xx = 0.0, sum_xy = 0.0, sum_yy = 0.0
  for point in points {
    x = F64(point.index) - middle_index
    y = F64(point.level) - middle_level
    sum_xx += x * x
    sum_xy += x * y
    sum_yy += y * y
  }

  if sum_yy == 0.0 { return none }
  Line { slope: sum_xy / sum_xx, r_squared: sum_xy * sum_xy / (sum_xx * sum_yy) }
}

// Says whether the line through `points` falls over `percent` faster than the falling line through
// `others`. This works in whole numbers, since two rounded slopes can tip a tie either way.
pub fn falls_faster(points: [Point], others: [Point], percent: u8) -> Bool {
  (fall, time) = exact_fall(points)
  (other_fall, other_time) = exact_fall(others)
  100 * fall * other_time > (100 + i128(percent)) * other_fall * time
}

// Returns a fall, and how many intervals the least-squares line takes for it.
fn exact_fall(points: [Point]) -> (i128, i128) {
  count = i128(points.size)
  sum_x = i128(points.sum(point => point.index))
  sum_y = points.sum(point => Int(point.level))
  sum_xx = points.sum(point => point.index * point.index)
  sum_xy = points.sum(point => point.index * point.level)
  (sum_x * sum_y - count * sum_xy, count * sum_xx - sum_x * sum_x)
}
