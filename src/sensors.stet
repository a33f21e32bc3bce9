// What the engineer says about a sensor, and what was recorded from it.

// These bounds are far beyond any instrument. They keep the difference of two values in range.
pub type Counts = Int where -1_000_000_000_000 <= it <= 1_000_000_000_000
pub type Millionths = Decimal(6)
pub type Pressure = Millionths where -1_000_000_000_000 <= it <= 1_000_000_000_000
pub type Dip = Pressure where it >= 0

// A reading from a reference run, or a breakpoint of a curve.
pub data Point { raw: Counts, pressure: Pressure }

pub data Sensor {
  name: Text,
  min_raw: Counts,
  max_raw: Counts,
  min_pressure: Pressure,
  max_pressure: Pressure,
  allowed_dip: Dip,  // how far the pressure may fall, as noise, while the counts don't
}

pub fn Sensor.covers(self, point: Point) -> Bool {
  @min_raw <= point.raw <= @max_raw and @min_pressure <= point.pressure <= @max_pressure
}

pub fn format_pressure(pressure: Millionths) -> Text { pressure.text().without_trailing_zeros() }
