// Decides whether a sensor's readings give a curve that may be uploaded.
import ./distances { distance, largest_error, worst_reading }
import ./pooling
import ./sensors { Dip, Millionths, Point, PressureSpan, RawSpan, Sensor }
import ./shapes { Shape }
import ./thinning { thinned }

// An accepted fit. Only `fit` makes one, and nothing else can be uploaded.
pub type Curve {
  pub readonly sensor: Sensor,
  pub readonly rows: List<Point>,          // its table, after any thinning and extending
  pub readonly fitted_count: Int,          // how many breakpoints there were before thinning
  pub readonly added_count: Int,           // how many of the rows came from extending
  pub readonly largest_error: Millionths,  // the most that the rows miss a reading by
}
  claim @rows.size >= 2
  claim every i in 1..@rows.size {
    @rows[i - 1].raw < @rows[i].raw and @rows[i - 1].pressure <= @rows[i].pressure
  }
  claim every point in @rows { is_in_range(point, @sensor) }
  claim spans_enough(@rows, @sensor)

spec fn is_in_range(point: Point, sensor: Sensor) -> Bool {
  sensor.min_raw <= point.raw <= sensor.max_raw
    and sensor.min_pressure <= point.pressure <= sensor.max_pressure
}

spec fn raw_span_of(points: [Point]) -> Int {
  if points.is_empty() { 0 } else { points[points.size - 1].raw - points[0].raw }
}

// In millionths.
spec fn pressure_span_of(points: [Point]) -> Int {
  if points.is_empty() {
    0
  } else {
    points[points.size - 1].pressure.units - points[0].pressure.units
  }
}

spec fn spans_enough(points: [Point], sensor: Sensor) -> Bool {
  raw_span_of(points) >= sensor.min_raw_span
    and pressure_span_of(points) >= sensor.min_pressure_span.units
}

pub type Rejection =
  | no_readings
  | out_of_range(Point)
  | doubles_back(from: Point, to: Point)
  | never_rises
  | narrow_in_counts(span: Int, minimum: RawSpan)
  | narrow_in_pressure(span: Millionths, minimum: PressureSpan)
  | out_of_tolerance(Miss)

pub data Miss {
  reading: Point,
  error: Millionths,
  tolerance: PressureSpan,
  enough_breakpoints: Int?,  // the size of the whole fit, if that would have met the tolerance
}

spec fn is_reversal(from: Point, to: Point, allowed_dip: Dip) -> Bool {
  from.raw <= to.raw and from.pressure - to.pressure > allowed_dip
}

spec fn never_reverses(readings: [Point], allowed_dip: Dip) -> Bool {
  every from in readings {
    every to in readings { not is_reversal(from, to, allowed_dip) }
  }
}

// A reading at the highest counts has no more pressure than one at the lowest counts.
spec fn ends_no_higher(readings: [Point]) -> Bool {
  any first in readings {
    any last in readings {
      last.pressure <= first.pressure
        and every reading in readings { first.raw <= reading.raw <= last.raw }
    }
  }
}

pub spec fn meets_tolerance(breakpoints: [Point], readings: [Point], sensor: Sensor) -> Bool {
  tolerance = sensor.tolerance else return true
  distances.form_a_curve(breakpoints)
    and every reading in readings { distance(reading, breakpoints) <= tolerance }
}

// Nothing is wrong with these readings, so the engineer expects a table if it meets the tolerance.
spec fn is_sound(readings: [Point], sensor: Sensor) -> Bool {
  not readings.is_empty()
    and (every reading in readings { is_in_range(reading, sensor) })
    and never_reverses(readings, sensor.allowed_dip)
    and not ends_no_higher(readings)
    and spans_enough(pooling.breakpoints(readings), sensor)
}

// Finds two readings between which the pressure falls too far. Each reading is compared with the
// highest so far, and not with its neighbor, so that small dips can't add up to a large one.
fn find_reversal(readings: [Point], allowed_dip: Dip) -> (Point, Point)? {
  claim if result is some((from, to)) {
    readings.has(from) and readings.has(to) and is_reversal(from, to, allowed_dip)
  } else {
    never_reverses(readings, allowed_dip)
  }

  ordered = pooling.in_fitting_order(readings)
  var peak = try ordered.first()
  for at, reading in ordered {
    invariant any i in 0..max(at, 1) { ordered[i] == peak }
    invariant every i in 0..at { ordered[i].pressure <= peak.pressure }
    invariant every j in 0..at {
      every i in 0..j { ordered[i].pressure - ordered[j].pressure <= allowed_dip }
    }

    if peak.pressure - reading.pressure > allowed_dip { return (peak, reading) }
    if reading.pressure > peak.pressure { peak = reading }
  }

  none
}

pub fn fit(sensor: Sensor, readings: [Point], shape: Shape = Shape {}) -> Curve {
  claim if succeeds { result.sensor == sensor }
  claim if succeeds {
    kept = thinned(pooling.breakpoints(readings), readings, shape.room_for_fit())
    result.rows == shape.rows(kept, sensor)
      and result.fitted_count == pooling.breakpoints(readings).size
      and result.added_count == result.rows.size - kept.size
      and result.largest_error == largest_error(readings, result.rows)
  }

  // Added rows can't make up for a narrow span.
  claim if succeeds { spans_enough(pooling.breakpoints(readings), sensor) }

  claim if succeeds and shape.max_breakpoints is some(most) { result.rows.size <= most }
  claim if succeeds { meets_tolerance(result.rows, readings, sensor) }
  claim if succeeds { never_reverses(readings, sensor.allowed_dip) }
  claim if succeeds {
    every reading in readings { is_in_range(reading, sensor) }
  }

  claim if is_sound(readings, sensor) {
    kept = thinned(pooling.breakpoints(readings), readings, shape.room_for_fit())
    succeeds == meets_tolerance(shape.rows(kept, sensor), readings, sensor)
  }

  // A sensor that's stuck at one pressure never gets a table.
  claim if succeeds {
    any reading in readings { reading.pressure != readings[0].pressure }
  }

  // Nor does one whose readings all fit in a range that's narrower than its minimums.
  claim if succeeds {
    every bounds: Sensor {
      if readings.all(reading => bounds.covers(reading)) {
        bounds.max_raw - bounds.min_raw >= sensor.min_raw_span
          and bounds.max_pressure - bounds.min_pressure >= sensor.min_pressure_span
      }
    }
  }

  claim (fails Rejection.no_readings) == readings.is_empty()
  claim if fails Rejection.never_rises { ends_no_higher(readings) }

  // A real rise is never mistaken for none. With no allowed dip, all the pressures are the same.
  claim if fails Rejection.never_rises {
    every low in readings {
      every high in readings {
        high.pressure.units - low.pressure.units <= 2 * sensor.allowed_dip.units
      }
    }
  }

  claim if fails Rejection.doubles_back(from, to) {
    readings.has(from) and readings.has(to) and is_reversal(from, to, sensor.allowed_dip)
  }

  claim if fails Rejection.out_of_range(stray) {
    readings.has(stray) and not is_in_range(stray, sensor)
  }

  // A span is only the reason if none above applies, and counts come before pressure.
  claim if fails Rejection.narrow_in_counts(_, _) or fails Rejection.narrow_in_pressure(_, _) {
    (every reading in readings { is_in_range(reading, sensor) })
      and never_reverses(readings, sensor.allowed_dip)
      and pooling.breakpoints(readings).size >= 2
  }

  claim if fails Rejection.narrow_in_counts(span, minimum) {
    span == raw_span_of(pooling.breakpoints(readings))
      and minimum == sensor.min_raw_span
      and span < minimum
  }

  claim if fails Rejection.narrow_in_pressure(span, minimum) {
    span.units == pressure_span_of(pooling.breakpoints(readings))
      and minimum == sensor.min_pressure_span
      and span < minimum
      and raw_span_of(pooling.breakpoints(readings)) >= sensor.min_raw_span
  }

  // The tolerance comes last, and its reason is true of the table that would have been uploaded.
  claim if fails Rejection.out_of_tolerance(miss) {
    fitted = pooling.breakpoints(readings)
    rows = shape.rows(thinned(fitted, readings, shape.room_for_fit()), sensor)
    (every reading in readings { is_in_range(reading, sensor) })
      and never_reverses(readings, sensor.allowed_dip)
      and fitted.size >= 2
      and spans_enough(fitted, sensor)
      and readings.has(miss.reading)
      and (every reading in readings { distances.is_no_worse(reading, miss.reading, rows) })
      and miss.error == distance(miss.reading, rows)
      and sensor.tolerance == miss.tolerance
      and miss.error > miss.tolerance
      and miss.enough_breakpoints
        == if meets_tolerance(shape.rows(fitted, sensor), readings, sensor) {
          fitted.size
        } else {
          none
        }
  }

  if readings.is_empty() { fail Rejection.no_readings }
  if readings.first_where(reading => not sensor.covers(reading)) is some(stray) {
    fail Rejection.out_of_range(stray)
  }

  if find_reversal(readings, sensor.allowed_dip) is some((from, to)) {
    fail Rejection.doubles_back(from, to)
  }

  fitted = pooling.breakpoints(readings)
  if fitted.size < 2 { fail Rejection.never_rises }

  (first, last) = (fitted[0], fitted[fitted.size - 1])
  (raw_span, pressure_span) = (last.raw - first.raw, last.pressure - first.pressure)
  if raw_span < sensor.min_raw_span {
    fail Rejection.narrow_in_counts(raw_span, sensor.min_raw_span)
  }

  if pressure_span < sensor.min_pressure_span {
    fail Rejection.narrow_in_pressure(pressure_span, sensor.min_pressure_span)
  }

  // If the readings had only one pressure, a range of just that pressure would cover the curve.
  spec stuck = Sensor {
    ..sensor,
    min_pressure: readings[0].pressure,
    max_pressure: readings[0].pressure,
  }

  prove not (stuck.covers(fitted[0]) and stuck.covers(fitted[1]))
  prove not readings.all(reading => stuck.covers(reading))

  kept = thinned(fitted, readings, shape.room_for_fit())
  rows = shape.rows(kept, sensor)
  error = largest_error(readings, rows)
  if sensor.tolerance is some(tolerance) and error > tolerance {
    reading = worst_reading(readings, rows)
    is_size_to_blame = largest_error(readings, shape.rows(fitted, sensor)) <= tolerance
    fail Rejection.out_of_tolerance(Miss {
      reading,
      error: distance(reading, rows),
      tolerance,
      enough_breakpoints: if is_size_to_blame { fitted.size } else { none },
    })
  }

  Curve {
    sensor,
    rows,
    fitted_count: fitted.size,
    added_count: rows.size - kept.size,
    largest_error: error,
  }
}
