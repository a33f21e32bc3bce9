// Turns readings into rising breakpoints by centered isotonic regression. Neighboring readings that
// don't rise are pooled, and each pool becomes one breakpoint, at its mean.
import ./sensors { Millionths, Point }

type Pool { count: Int, raw_sum: i128, pressure_sum: i128 }

fn Pool.of_reading(reading: Point) -> Pool {
  Pool { count: 1, raw_sum: reading.raw, pressure_sum: reading.pressure.units }
}

fn Pool.merged_with(self, other: Pool) -> Pool {
  Pool {
    count: @count + other.count,
    raw_sum: @raw_sum + other.raw_sum,
    pressure_sum: @pressure_sum + other.pressure_sum,
  }
}

fn Pool.mean(self) -> Point {
  Point {
    raw: rounded_mean(@raw_sum, @count),
    pressure: Millionths.units(rounded_mean(@pressure_sum, @count)),
  }
}

// A half rounds away from zero.
fn rounded_mean(sum: i128, count: Int) -> Int {
  half = count / 2
  Int(if sum >= 0 { (sum + half) / count } else { -((half - sum) / count) })
}

fn rises(from: Point, to: Point) -> Bool { from.raw < to.raw and from.pressure < to.pressure }

// Sorts by raw counts. Among equal counts the highest pressure comes first, so that such readings
// never rise, and end up in one pool.
pub fn in_fitting_order(readings: [Point]) -> List<Point> {
  readings.sorted_by(reading => (reading.raw, -reading.pressure.units))
}

pub fn breakpoints(readings: [Point]) -> List<Point> {
  var pools = List<Pool>()
  for reading in in_fitting_order(readings) {
    var pool = Pool.of_reading(reading)

    // The rounded means are compared, since those are what the table will hold.
    while pools.last() is some(previous) and not rises(previous.mean(), pool.mean()) {
      pool = pool.merged_with(previous)
      _ = pools.pop()
    }

    pools.push(pool)
  }

  pools.map(pool => pool.mean())
}
