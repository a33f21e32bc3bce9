// Turns readings into rising breakpoints by centered isotonic regression. Neighboring readings that
// don't rise are pooled, and each pool becomes one breakpoint, at its mean.
import ./sensors { Millionths, Point, Sensor }

type Count = Int where it >= 1

// A running mean. It keeps the exact sum, so that rounding errors can't build up.
type Mean { count: Count, sum: i128, rounded: Int }
  claim is_nearest(@rounded, @sum, @count)

// A half rounds up.
spec fn is_nearest(rounded: Int, sum: Int, count: Int) -> Bool {
  (2 * rounded - 1) * count <= 2 * sum < (2 * rounded + 1) * count
}

fn Mean.of_one(value: Int) -> Mean { Mean { count: 1, sum: value, rounded: value } }

fn Mean.merged_with(self, other: Mean) -> Mean {
  claim min(@rounded, other.rounded) <= result.rounded <= max(@rounded, other.rounded)

  count = @count + other.count
  sum = @sum + other.sum
  Mean { count, sum, rounded: Int((2 * sum + count).floor_div(2 * i128(count))) }
}

type Pool { raw: Mean, pressure: Mean }

fn Pool.of_reading(reading: Point) -> Pool {
  Pool { raw: Mean.of_one(reading.raw), pressure: Mean.of_one(reading.pressure.units) }
}

fn Pool.merged_with(self, other: Pool) -> Pool {
  Pool { raw: @raw.merged_with(other.raw), pressure: @pressure.merged_with(other.pressure) }
}

fn Pool.center(self) -> Point {
  Point { raw: @raw.rounded, pressure: Millionths.units(@pressure.rounded) }
}

// The rounded means are compared, since those are what the table will hold.
fn Pool.rises_to(self, next: Pool) -> Bool {
  @raw.rounded < next.raw.rounded and @pressure.rounded < next.pressure.rounded
}

spec fn is_within(pool: Pool, sensor: Sensor) -> Bool {
  sensor.min_raw <= pool.raw.rounded <= sensor.max_raw
    and sensor.min_pressure.units <= pool.pressure.rounded <= sensor.max_pressure.units
}

// Sorts by raw counts. Among equal counts the highest pressure comes first, so that such readings
// never rise, and end up in one pool.
pub fn in_fitting_order(readings: [Point]) -> List<Point> {
  claim is_permutation(result, readings)
  claim every i in 0..result.size {
    every j in i..result.size {
      result[i].raw < result[j].raw
        or (result[i].raw == result[j].raw and result[i].pressure >= result[j].pressure)
    }
  }

  readings.sorted_by(reading => (reading.raw, -reading.pressure.units))
}

pub fn breakpoints(readings: [Point]) -> List<Point> {
  claim every i in 1..result.size {
    result[i - 1].raw < result[i].raw and result[i - 1].pressure < result[i].pressure
  }

  claim every sensor: Sensor {
    if readings.all(reading => sensor.covers(reading)) { result.all(point => sensor.covers(point)) }
  }

  claim result.is_empty() == readings.is_empty()

  // The curve starts no higher than its first reading, and ends no lower than its last.
  claim if not readings.is_empty() {
    ordered = in_fitting_order(readings)
    result[0].pressure <= ordered[0].pressure
      and result[result.size - 1].pressure >= ordered[ordered.size - 1].pressure
  }

  ordered = in_fitting_order(readings)
  var pools = List<Pool>()
  for at, reading in ordered {
    invariant if at > 0 {
      pools[0].pressure.rounded <= ordered[0].pressure.units
        and pools[pools.size - 1].pressure.rounded >= ordered[at - 1].pressure.units
        and pools[pools.size - 1].raw.rounded <= ordered[at - 1].raw
    }

    invariant every i in 1..pools.size { pools[i - 1].rises_to(pools[i]) }
    invariant every sensor: Sensor {
      if readings.all(each => sensor.covers(each)) {
        every done in pools { is_within(done, sensor) }
      }
    }

    var pool = Pool.of_reading(reading)
    while pools.last() is some(previous) and not previous.rises_to(pool) {
      invariant pool.raw.rounded <= reading.raw and pool.pressure.rounded >= reading.pressure.units
      invariant (pools.first() else pool).pressure.rounded <= ordered[0].pressure.units
      invariant if pools.last() is some(below) {
        below.raw.rounded < pool.raw.rounded
          or (below.raw.rounded == pool.raw.rounded
            and below.pressure.rounded >= pool.pressure.rounded)
      }

      pool = pool.merged_with(previous)
      _ = pools.pop()
    }

    pools.push(pool)
  }

  pools.map(pool => pool.center())
}
