// Measures how far points are from the curve through some breakpoints.
import ./sensors { Counts, Millionths, Point }

// The breakpoints give one pressure for any counts, and it never falls.
pub spec fn form_a_curve(breakpoints: [Point]) -> Bool {
  not breakpoints.is_empty() and every i in 0..breakpoints.size {
    every j in i + 1..breakpoints.size {
      breakpoints[i].raw < breakpoints[j].raw and breakpoints[i].pressure <= breakpoints[j].pressure
    }
  }
}

// The point is within half a millionth of the straight line from `low` to `high`.
spec fn is_on_line(raw: Counts, pressure: Millionths, low: Point, high: Point) -> Bool {
  width = high.raw - low.raw
  height = high.pressure.units - low.pressure.units
  miss = (pressure.units - low.pressure.units) * width - height * (raw - low.raw)
  -width <= 2 * miss <= width
}

spec fn is_on_curve(raw: Counts, pressure: Millionths, points: [Point]) -> Bool {
  not points.is_empty()
    and ((raw <= points[0].raw and pressure == points[0].pressure)
      or (raw > points[points.size - 1].raw and pressure == points[points.size - 1].pressure)
      or any i in 1..points.size {
        points[i - 1].raw < raw <= points[i].raw
          and is_on_line(raw, pressure, points[i - 1], points[i])
      })
}

// Follows the line between the two nearest breakpoints. The curve is flat beyond its ends.
fn pressure_at(raw: Counts, breakpoints: [Point]) -> Millionths {
  proved require form_a_curve(breakpoints)
  claim is_on_curve(raw, result, breakpoints)
  claim breakpoints[0].pressure <= result <= breakpoints[breakpoints.size - 1].pressure
  claim never panics

  next = breakpoints.partition_point(point => point.raw < raw)
  if next == 0 { return breakpoints[0].pressure }
  low = breakpoints[next - 1]
  high = breakpoints.get(next) else return low.pressure
  rise = (high.pressure - low.pressure).mul_div(raw - low.raw, high.raw - low.raw, :half_up)
    else panic("a part of a segment's rise is no larger than all of it")
  low.pressure + rise
}

pub fn distance(point: Point, breakpoints: [Point]) -> Millionths {
  proved require form_a_curve(breakpoints)
  claim result.units == (pressure_at(point.raw, breakpoints).units - point.pressure.units).abs()
  claim never panics

  (pressure_at(point.raw, breakpoints) - point.pressure).abs()
}

// Returns how far the curve is from the reading that it fits worst.
pub fn largest_error(readings: [Point], breakpoints: [Point]) -> Millionths {
  proved require form_a_curve(breakpoints)
  claim every reading in readings { distance(reading, breakpoints) <= result }
  claim readings.is_empty() or any reading in readings { distance(reading, breakpoints) == result }
  claim never panics

  readings.map(reading => distance(reading, breakpoints)).max() else 0
}

// On a tie, the worse reading is the lower in counts, and then in pressure.
pub spec fn is_no_worse(reading: Point, worst: Point, breakpoints: [Point]) -> Bool {
  form_a_curve(breakpoints)
    and (distance(reading, breakpoints) < distance(worst, breakpoints)
      or (distance(reading, breakpoints) == distance(worst, breakpoints)
        and (worst.raw, worst.pressure) <= (reading.raw, reading.pressure)))
}

pub fn worst_reading(readings: [Point], breakpoints: [Point]) -> Point {
  proved require form_a_curve(breakpoints) and not readings.is_empty()
  claim readings.has(result)
  claim every reading in readings { is_no_worse(reading, result, breakpoints) }

  readings.min_by(reading => (-distance(reading, breakpoints), reading.raw, reading.pressure))
    else panic("there's a reading")
}
