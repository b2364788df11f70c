expect surviving_points([none, 7, none, 9]).map(point => point.index) == [1, 3]
expect surviving_points([5, 5, 5, 900, 900, 5, 5, 5]).all(point => point.smoothed == 5)
expect surviving_points([900, 900, 5, 5, 5, 900, 900]).all(point => point.smoothed == 5)
expect surviving_points([5, 5, none, none, 900, 900, 5]).all(point => point.smoothed == 5)

expect surviving_points([5, 5, 5, 900, 900, 900, 5, 5, 5])
  .all(point => point.smoothed == point.level)

expect mean_by_energy([900, 840]) == 880
expect mean_by_energy([-900, -840]) == -860
expect mean_by_energy([2000, -2000, -2000]) == 1952

test "equal levels are their own mean" {
  count = each(1, 3, 100)
  for level in -2000..=2000 {
    expect mean_by_energy(List.filled(count, Level(level))) == level
  }
}

expect crossing([], 0, 2) == 0
expect crossing(surviving_points([30, 20, 10, 0]), 15, 2) == 2
expect crossing(surviving_points([30, 14, 25, 10, 16, 0]), 15, 2) == 3
expect crossing(surviving_points([30, 14, 25, 10, 15, 16]), 15, 2) == 2

expect fit_line(surviving_points([4, 4, 4])) is none
expect fit_line(surviving_points([0, 2, 1])) == Line { slope: 0.5, r_squared: 0.25 }

test "a gap doesn't steepen the line" {
  expect fit_line(surviving_points([50, 40, none, none, 10, 0]))
    == Line { slope: -10.0, r_squared: 1.0 }
}

test "the longest and steepest lines can be compared" {
  points = surviving_points(List.filled(32_767, Level.of(2000)) + List.filled(32_768, -2000))
  expect falls_faster(points[10_000..55_535], points, 10)
  expect not falls_faster(points, points, 10)
}
