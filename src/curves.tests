import ./helpers { gauge, points }

test "a run up and down, with noisy counts, is accepted" {
  run = points([(100, 0), (498, 5), (900, 10), (506, 5), (102, 0)])
  expect fit(gauge(), run).rows == points([(101, 0), (502, 5), (900, 10)])
}

test "the smallest fall in pressure is rejected" {
  run = points([(100, 0), (500, 5), (501, 4.999999), (900, 10)])
  expect fit(gauge(), run) fails Rejection.doubles_back(from, to) and [from, to] == run[1..3]
}

test "a saturated sensor is rejected" {
  expect fit(gauge(), points([(100, 0), (1000, 9), (1000, 10)])) fails :doubles_back(_, _)
}

test "a sensor whose counts fall with pressure is rejected" {
  expect fit(gauge(allowed_dip: 1), points([(900, 0), (500, 5), (100, 10)])) fails :doubles_back(
    _, _,
  )
}

test "a dip is averaged out up to the allowed size, and no further" {
  run = points([(100, 0), (500, 5), (502, 4.5), (900, 10)])
  expect fit(gauge(allowed_dip: 0.5), run).rows == points([(100, 0), (501, 4.75), (900, 10)])
  expect fit(gauge(allowed_dip: 0.499999), run) fails :doubles_back(_, _)
}

test "small dips that add up to a large one are rejected" {
  run = points([(100, 0), (500, 5), (510, 4.6), (520, 4.2), (900, 10)])
  expect fit(gauge(allowed_dip: 0.5), run) fails :doubles_back(_, _)
}

test "the ends of the declared range are in it, and nothing beyond them is" {
  ends = points([(0, -1), (1000, 10)])
  expect fit(gauge(), ends).rows == ends

  strays = points([(-1, -1), (0, -1.000001), (1001, 10), (1000, 10.000001)])
  stray = strays[each(0..4)]
  expect fit(gauge(allowed_dip: 1), ends + [stray]) fails Rejection.out_of_range(found)
    and found == stray
}

test "a curve needs two breakpoints" {
  expect fit(gauge(), []) fails :no_readings
  expect fit(gauge(), points([(100, 1)])) fails :never_rises
  expect fit(gauge(), points([(100, 1), (900, 1)])) fails :never_rises
  expect fit(gauge(allowed_dip: 1), points([(100, 1), (100, 2)])) fails :never_rises
}

test "a rise that's smaller than the allowed dip is accepted, unless the run ends no higher" {
  rising = points([(100, 1), (900, 1.000001)])
  expect fit(gauge(allowed_dip: 5), rising).rows == rising
  expect fit(gauge(allowed_dip: 1), points([(100, 1), (400, 0), (600, 2), (900, 1)])).rows.size == 2
  expect fit(gauge(allowed_dip: 1), points([(100, 1), (400, 1.5), (900, 0.5)])) fails :never_rises
}

type Small = Int where 0 <= it <= 6

// Values a few millionths apart make ties and rounding common.
test "any run is rejected for a real reason, or gives a rising curve within it" (
  pairs: List<(Small, Small)>,
  dip: Small,
) {
  run = pairs.map(((raw, units)) => Point { raw, pressure: Millionths.units(units) })
  has_reversal =
    run.any(a => run.any(b => a.raw <= b.raw and a.pressure.units > b.pressure.units + dip))
  curve = fit(gauge(allowed_dip: Millionths.units(dip)), run) catch rejection {
    expect (rejection is :doubles_back(_, _)) == has_reversal
    if rejection is :never_rises and dip == 0 {
      expect run.all(reading => reading.pressure == run[0].pressure)
    }

    return
  }

  expect not has_reversal
  for i, point in curve.rows {
    expect run.any(low => low.raw <= point.raw) and run.any(high => high.raw >= point.raw)
    expect run.any(low => low.pressure <= point.pressure)
    expect run.any(high => high.pressure >= point.pressure)
    for later in curve.rows[i + 1..] {
      expect point.raw < later.raw and point.pressure <= later.pressure
    }
  }

  expect fit(curve.sensor, run.reversed()).rows == curve.rows
}

test "a thinned table that meets the tolerance is accepted, even if the whole fit wouldn't be" {
  sensor = Sensor { ..gauge(), tolerance: 1 }
  run = points([(0, 0), (400, 4), (500, 4), (501, 6), (1000, 10)])
  expect fit(sensor, run, Shape { max_breakpoints: 2 }).rows == points([(0, 0), (1000, 10)])
  expect fit(sensor, run) fails :out_of_tolerance(_)
}
