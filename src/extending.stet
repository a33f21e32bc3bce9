// Carries a table on past its ends, along the line through its first and last breakpoints.
import ./distances { form_a_curve }
import ./sensors { Counts, Millionths, Point, Sensor }

spec fn rises(first: Point, last: Point) -> Bool {
  first.raw < last.raw and first.pressure < last.pressure
}

pub spec fn can_extend(breakpoints: [Point], sensor: Sensor) -> Bool {
  form_a_curve(breakpoints)
    and rises(breakpoints[0], breakpoints[breakpoints.size - 1])
    and every point in breakpoints { sensor.covers(point) }
}

// `units` is the line's pressure at these counts, to the nearest millionth. A half goes higher.
spec fn is_on_line(raw: Int, units: Int, first: Point, last: Point) -> Bool {
  width = last.raw - first.raw
  height = last.pressure.units - first.pressure.units
  -width < 2 * ((units - first.pressure.units) * width - height * (raw - first.raw)) <= width
}

// At these counts, the line's pressure rounds to one that the sensor's range allows.
spec fn stays_in_range(raw: Int, first: Point, last: Point, sensor: Sensor) -> Bool {
  width = last.raw - first.raw
  rise = (last.pressure.units - first.pressure.units) * (raw - first.raw)
  (2 * (sensor.min_pressure.units - first.pressure.units) - 1) * width
    <= 2 * rise
    < (2 * (sensor.max_pressure.units - first.pressure.units) + 1) * width
}

// The rows are the breakpoints, as they were, with at most one more before and one more after.
spec fn only_adds_ends(rows: [Point], breakpoints: [Point]) -> Bool {
  any start in 0..=1 {
    end = start + breakpoints.size
    end <= rows.size <= end + 1 and rows[start..end] == breakpoints
  }
}

fn point_on_line(raw: Counts, first: Point, last: Point) -> Point {
  proved require rises(first, last)
  proved require any sensor: Sensor { stays_in_range(raw, first, last, sensor) }
  claim result.raw == raw and is_on_line(raw, result.pressure.units, first, last)
  claim if raw < first.raw { result.pressure <= first.pressure }
  claim if raw > last.raw { result.pressure >= last.pressure }
  claim every sensor: Sensor {
    if stays_in_range(raw, first, last, sensor) {
      sensor.min_pressure <= result.pressure <= sensor.max_pressure
    }
  }

  claim never panics

  width = i128(last.raw - first.raw)
  height = i128(last.pressure.units - first.pressure.units)
  rise = (2 * height * (raw - first.raw) + width).floor_div(2 * width)
  Point { raw, pressure: Millionths.units(Int(first.pressure.units + rise)) }
}

// Returns the lowest and highest of a sensor's counts at which the line's rounded pressure is in
// range. That allows half a millionth below the range, and just under half above it.
fn reach_of_line(first: Point, last: Point, sensor: Sensor) -> (Counts, Counts) {
  proved require rises(first, last) and sensor.covers(first) and sensor.covers(last)
  claim sensor.min_raw <= result.0 <= first.raw and last.raw <= result.1 <= sensor.max_raw
  claim every raw in sensor.min_raw..=sensor.max_raw {
    (result.0 <= raw <= result.1) == stays_in_range(raw, first, last, sensor)
  }

  width = i128(last.raw - first.raw)
  height = i128(last.pressure.units - first.pressure.units)
  room_below = i128(first.pressure.units - sensor.min_pressure.units)
  room_above = i128(sensor.max_pressure.units - last.pressure.units)
  lowest = first.raw - (2 * room_below + 1) * width / (2 * height)
  highest = last.raw + ((2 * room_above + 1) * width - 1) / (2 * height)
  (Int(max(lowest, sensor.min_raw)), Int(min(highest, sensor.max_raw)))
}

// Adds a row at each end of the sensor's counts. No value may be out of range, so if the line
// leaves the sensor's pressures sooner, the row goes there instead.
pub fn extended(breakpoints: [Point], sensor: Sensor) -> List<Point> {
  proved require can_extend(breakpoints, sensor)
  claim only_adds_ends(result, breakpoints) and form_a_curve(result)
  claim every row in result { sensor.covers(row) }

  // Both ends are on the line, and between them are just the counts at which it's in range.
  claim every end in [result[0], result[result.size - 1]] {
    is_on_line(end.raw, end.pressure.units, breakpoints[0], breakpoints[breakpoints.size - 1])
  }

  claim every raw in sensor.min_raw..=sensor.max_raw {
    (result[0].raw <= raw <= result[result.size - 1].raw)
      == stays_in_range(raw, breakpoints[0], breakpoints[breakpoints.size - 1], sensor)
  }

  claim never panics

  (first, last) = (breakpoints[0], breakpoints[breakpoints.size - 1])
  (lowest, highest) = reach_of_line(first, last, sensor)
  var rows = List<Point>()
  if lowest < first.raw { rows.push(point_on_line(lowest, first, last)) }
  rows.extend(breakpoints)
  if highest > last.raw { rows.push(point_on_line(highest, first, last)) }
  rows
}
