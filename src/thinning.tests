import ./model
import ./helpers { modeled, points }

fn table_for(readings: [Point], limit: MaxBreakpoints?) -> List<Point> {
  thinned(pooling.breakpoints(readings), readings, limit)
}

const bend = points([(0, 0), (1000, 4), (2000, 7), (3000, 9), (4000, 10)])
const straight = points([(0, 0), (1000, 2.5), (2000, 5), (3000, 7.5), (4000, 10)])

test "a fit that's small enough is kept whole, even if it's straight" {
  expect table_for(straight, each(none, some(5), some(1024))) == straight
}

test "the breakpoint that's furthest from the curve is added, or the lowest on a tie" {
  expect table_for(bend, 2) == points([(0, 0), (4000, 10)])
  expect table_for(bend, 3) == points([(0, 0), (2000, 7), (4000, 10)])
  expect table_for(bend[..4], 3) == points([(0, 0), (1000, 4), (3000, 9)])
}

test "a breakpoint that doesn't lower the largest error is left out" {
  expect table_for(bend, 4) == table_for(bend, 3)
  expect table_for(straight, 4) == points([(0, 0), (4000, 10)])
}

test "a candidate that's worse than the one before may lead to a better one" {
  wavy = points([(0, 0), (500, 0.5), (1000, 6), (1500, 8), (2000, 9), (2500, 10)])
  expect table_for(wavy, 3) == points([(0, 0), (2500, 10)])
  expect table_for(wavy, 4) == points([(0, 0), (500, 0.5), (1000, 6), (2500, 10)])
}

test "candidates are judged by the readings, and not by the fit" {
  pooled = points([(0, 0), (800, 0), (1400, 3), (2400, 5.5), (3400, 7.5)])
  expect table_for(pooled, 3) == points([(400, 0), (3400, 7.5)])
}

test "the worst reading may be beyond either end, where no added breakpoint helps" {
  low_stray = points([(0, 1), (10, 0), (20, 0), (30, 0), (500, 5.5), (750, 7.75), (1000, 10)])
  high_stray =
    low_stray.map(point => Point { raw: 1000 - point.raw, pressure: 10 - point.pressure })
  expect table_for(low_stray, 3) == points([(15, 0.25), (1000, 10)])
  expect table_for(high_stray, 3) == points([(0, 0), (985, 9.75)])
}

type Step = Int where 0 <= it <= 4
type Noise = Int where -2 <= it <= 2
data Stride { raw: Step, pressure: Step, noise: Noise }

// Steps of a few millionths make ties and rounding common, and the noise makes pools.
test "any sweep is thinned as a plain model does it, at every limit" (strides: List<Stride>) {
  (raw_scale, pressure_scale) = each((1, 1), (7, 1), (1_000_000_000, 999_999_999_999_999))
  var raw = 0, units = 0, readings = List<Point>()
  for stride in strides.first_items(40) {
    raw += stride.raw * raw_scale
    units += stride.pressure * pressure_scale
    readings.insert(0, Point { raw, pressure: Millionths.units(units + stride.noise) })
  }

  fit = pooling.breakpoints(readings)
  for limit in 2..=fit.size {
    expect modeled(thinned(fit, readings, limit))
      == model.thinned(modeled(fit), modeled(readings), limit)
  }
}
