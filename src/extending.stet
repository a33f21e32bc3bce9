// Carries a table on past its ends, along the line through its first and last breakpoints.
import ./sensors { Counts, Millionths, Point, Sensor }

// A half rounds to the higher pressure.
fn point_on_line(raw: Counts, first: Point, last: Point) -> Point {
  width = i128(last.raw - first.raw)
  height = i128(last.pressure.units - first.pressure.units)
  rise = (2 * height * (raw - first.raw) + width).floor_div(2 * width)
  Point { raw, pressure: Millionths.units(Int(first.pressure.units + rise)) }
}

// Returns the lowest and highest of a sensor's counts at which the line's rounded pressure is in
// range. That allows half a millionth below the range, and just under half above it.
fn reach_of_line(first: Point, last: Point, sensor: Sensor) -> (Counts, Counts) {
  width = i128(last.raw - first.raw)
  height = i128(last.pressure.units - first.pressure.units)
  room_below = i128(first.pressure.units - sensor.min_pressure.units)
  room_above = i128(sensor.max_pressure.units - last.pressure.units)
  lowest = first.raw - (2 * room_below + 1) * width / (2 * height)
  highest = last.raw + ((2 * room_above + 1) * width - 1) / (2 * height)
  (Int(max(lowest, sensor.min_raw)), Int(min(highest, sensor.max_raw)))
}

// Adds a row at each end of the sensor's counts. No value may be out of range, so if the line
// leaves the sensor's pressures sooner, the row goes there instead.
pub fn extended(breakpoints: [Point], sensor: Sensor) -> List<Point> {
  (first, last) = (breakpoints[0], breakpoints[breakpoints.size - 1])
  (lowest, highest) = reach_of_line(first, last, sensor)
  var rows = List<Point>()
  if lowest < first.raw { rows.push(point_on_line(lowest, first, last)) }
  rows.extend(breakpoints)
  if highest > last.raw { rows.push(point_on_line(highest, first, last)) }
  rows
}
