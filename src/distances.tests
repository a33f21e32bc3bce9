import ./helpers { points }

test "the curve is straight between breakpoints, and flat beyond them" {
  breakpoints = points([(100, 0), (400, 1), (900, 10)])
  expect [0, 100, 200, 300, 400, 650, 900, 1000].map(raw => pressure_at(raw, breakpoints))
    == [0, 0, 0.333333, 0.666667, 1, 5.5, 10, 10]
}

test "the largest error shows scatter, on either side of the curve" {
  run = points([(0, 0), (490, 5), (505, 5), (505, 5), (1000, 10)])
  breakpoints = points([(0, 0), (500, 5), (1000, 10)])
  expect largest_error(run, breakpoints) == 0.1
  expect largest_error(run[2..], breakpoints) == 0.05
  expect largest_error(breakpoints, breakpoints) == 0
}

test "the largest error is exact for the widest ranges" {
  limit = 1_000_000_000_000
  widest = points([(-limit, -1_000_000_000_000), (limit, 1_000_000_000_000)])
  expect largest_error(points([(limit - 1, 999_999_999_999.000001)]), widest) == 0.000001
  expect largest_error(points([(limit, -1_000_000_000_000)]), widest) == 2_000_000_000_000
}

test "the worst reading is the furthest, then the lowest in counts, then in pressure" {
  line = points([(0, 0), (1000, 10)])
  run = points([(100, 1.4), (600, 5.5), (500, 5.5), (500, 4.5), (700, 7.5)])
  expect worst_reading(each(run, run.reversed()), line) == Point { raw: 500, pressure: 4.5 }
}
