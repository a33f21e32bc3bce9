import ./model
import ./helpers { gauge, modeled, points, widest_gauge }

test "the line goes through the first and last breakpoints, whatever the end segments do" {
  noisy = points([(800, 2), (801, 3), (3199, 7), (3200, 8)])
  expect extended(noisy, gauge((0, 4000), (0, 10)))
    == points([(0, 0)]) + noisy + points([(4000, 10)])
}

test "an end that's already at the sensor's counts gets no row" {
  whole = points([(0, 1), (4000, 9)])
  expect extended(whole, gauge((0, 4000), (0, 10))) == whole
  expect extended(whole, gauge((0, 4001), (0, 10))) == whole + points([(4001, 9.002)])
  expect extended(whole, gauge((-1, 4000), (0, 10))) == points([(-1, 0.998)]) + whole
}

test "a half goes to the higher pressure, on either side of zero" {
  middle = points([(100, -0.5), (300, 0.500001)])
  expect extended(middle, gauge((0, 400), (-2, 2)))
    == points([(0, -1)]) + middle + points([(400, 1.000002)])
}

test "a line that leaves the declared pressures stops at the last count that's in range" {
  middle = points([(1000, 2), (3000, 8)])
  expect extended(middle, gauge((0, 4095), (0, 10)))
    == points([(334, 0.002)]) + middle + points([(3666, 9.998)])
  expect extended(middle, gauge((0, 4095), each((2, 8), (1.997001, 8.002999)))) == middle
}

test "it's the rounded pressure that has to be in range" {
  middle = points([(100, -0.5), (300, 0.500001)])
  expect extended(middle, gauge((0, 400), (-1, 1.000001)))
    == points([(0, -1)]) + middle + points([(399, 0.995001)])
}

test "the steepest and the flattest lines are exact in the widest ranges" {
  limit = 1_000_000_000_000
  widest = widest_gauge()
  steep = points([(0, 0), (1, 1_000_000_000_000)])
  expect extended(steep, widest) == points([(-1, -1_000_000_000_000)]) + steep

  flat = points([(1 - limit, 0), (limit - 1, 0.000001)])
  expect extended(flat, widest) == points([(-limit, 0)]) + flat + points([(limit, 0.000001)])
}

type Gap = Int where 0 <= it <= 9
type Step = Int where 1 <= it <= 9

// A table's place in one of its sensor's ranges.
data Extent { below: Gap, span: Step, above: Gap }

// Steps of a few millionths make halves common.
test "any table is extended as a plain model does it" (raw: Extent, pressure: Extent) {
  (raw_scale, pressure_scale) =
    each((1, 1), (7, 1), (1, 7), (49_999_999_999, 49_999_999_999_999_999))
  at = [
    (-raw.below, -pressure.below),
    (0, 0),
    (raw.span, pressure.span),
    (raw.span + raw.above, pressure.span + pressure.above),
  ].map(((counts, units)) => Point {
    raw: (counts - 3) * raw_scale,
    pressure: Millionths.units((units - 3) * pressure_scale),
  })

  sensor = gauge((at[0].raw, at[3].raw), (at[0].pressure, at[3].pressure))
  expect modeled(extended(at[1..3], sensor))
    == model.extended(modeled(at[1..3]), (modeled(at)[0], modeled(at)[3]))
}
