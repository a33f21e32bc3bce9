// Decides whether a sensor's readings give a curve that may be uploaded.
import ./pooling
import ./sensors { Counts, Dip, Millionths, Point, Sensor }

// An accepted fit. Only `fit` makes one, and nothing else can be uploaded.
pub type Curve { pub readonly sensor: Sensor, pub readonly breakpoints: List<Point> }
  claim @breakpoints.size >= 2
  claim every i in 1..@breakpoints.size {
    @breakpoints[i - 1].raw < @breakpoints[i].raw
      and @breakpoints[i - 1].pressure <= @breakpoints[i].pressure
  }
  claim every point in @breakpoints { is_in_range(point, @sensor) }

spec fn is_in_range(point: Point, sensor: Sensor) -> Bool {
  sensor.min_raw <= point.raw <= sensor.max_raw
    and sensor.min_pressure <= point.pressure <= sensor.max_pressure
}

pub type Rejection =
  | no_readings
  | out_of_range(Point)
  | doubles_back(from: Point, to: Point)
  | never_rises

spec fn is_reversal(from: Point, to: Point, allowed_dip: Dip) -> Bool {
  from.raw <= to.raw and from.pressure - to.pressure > allowed_dip
}

spec fn never_reverses(readings: [Point], allowed_dip: Dip) -> Bool {
  every from in readings {
    every to in readings { not is_reversal(from, to, allowed_dip) }
  }
}

// Finds two readings between which the pressure falls too far. Each reading is compared with the
// highest so far, and not with its neighbor, so that small dips can't add up to a large one.
fn find_reversal(readings: [Point], allowed_dip: Dip) -> (Point, Point)? {
  claim if result is some((from, to)) {
    readings.has(from) and readings.has(to) and is_reversal(from, to, allowed_dip)
  } else {
    never_reverses(readings, allowed_dip)
  }

  ordered = pooling.in_fitting_order(readings)
  var peak = try ordered.first()
  for at, reading in ordered {
    invariant any i in 0..max(at, 1) { ordered[i] == peak }
    invariant every i in 0..at { ordered[i].pressure <= peak.pressure }
    invariant every j in 0..at {
      every i in 0..j { ordered[i].pressure - ordered[j].pressure <= allowed_dip }
    }

    if peak.pressure - reading.pressure > allowed_dip { return (peak, reading) }
    if reading.pressure > peak.pressure { peak = reading }
  }

  none
}

pub fn fit(sensor: Sensor, readings: [Point]) -> Curve {
  claim if succeeds { result.sensor == sensor }
  claim if succeeds { never_reverses(readings, sensor.allowed_dip) }

  claim if fails Rejection.doubles_back(from, to) {
    readings.has(from) and readings.has(to) and is_reversal(from, to, sensor.allowed_dip)
  }

  claim if fails Rejection.out_of_range(stray) {
    readings.has(stray) and not is_in_range(stray, sensor)
  }

  if readings.is_empty() { fail Rejection.no_readings }
  if readings.first_where(reading => not sensor.covers(reading)) is some(stray) {
    fail Rejection.out_of_range(stray)
  }

  if find_reversal(readings, sensor.allowed_dip) is some((from, to)) {
    fail Rejection.doubles_back(from, to)
  }

  breakpoints = pooling.breakpoints(readings)
  if breakpoints.size < 2 { fail Rejection.never_rises }
  Curve { sensor, breakpoints }
}

// Follows the line between the two nearest breakpoints. The curve is flat beyond its ends.
fn Curve.pressure_at(self, raw: Counts) -> Millionths {
  next = @breakpoints.partition_point(point => point.raw < raw)
  if next == 0 { return @breakpoints[0].pressure }
  low = @breakpoints[next - 1]
  high = @breakpoints.get(next) else return low.pressure
  rise = (high.pressure - low.pressure).mul_div(raw - low.raw, high.raw - low.raw, :half_up)
    else panic("a part of a segment's rise is no larger than all of it")
  low.pressure + rise
}

// Returns how far the curve is from the reading that it fits worst.
pub fn Curve.largest_error(self, readings: [Point]) -> Millionths {
  readings.map(reading => (@pressure_at(reading.raw) - reading.pressure).abs()).max() else 0
}
