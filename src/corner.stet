// Fits the corner where a steady sound turns into its decay.
import ./curve { Point, mean_level }

// Fits a level line that turns into a falling one, by least squares, and returns the position of
// the corner that fits best, of those less than `before`.
//
// In the sums, x is a point's time since the corner, or 0 before it, and y is its level above the
// mean. Moving the corner back adds the same amount to every later x, so one pass tries them all.
pub fn find_corner(points: [Point], before: Int) -> Size {
  require not points.is_empty()

  mean = mean_level(points)
  var later_count = 0.0, later_y = 0.0, sum_x = 0.0, sum_xx = 0.0, sum_xy = 0.0
  var best: Size = 0, best_score = 0.0
  for corner in reverse 0..points.size - 1 {
    next = points[corner + 1]
    shift = F64(next.index - points[corner].index)
    later_count += 1.0
    later_y += F64(next.level) - mean
    sum_xx += shift * (2.0 * sum_x + shift * later_count)
    sum_x += shift * later_count
    sum_xy += shift * later_y

    score = -sum_xy / (sum_xx - sum_x * sum_x / F64(points.size)).sqrt()
    if corner < before and score > best_score {
      best = corner
      best_score = score
    }
  }

  best
}
