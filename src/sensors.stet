// What the engineer says about a sensor, and what was recorded from it.
part proofs/pressure_text

import csv
import format

pub type Name = Text where not it.is_empty(), "can't be blank"

// These bounds are far beyond any instrument. They keep the difference of two values in range.
pub type Counts = Int where -1_000_000_000_000 <= it <= 1_000_000_000_000
pub type Millionths = Decimal(6)
pub type Pressure = Millionths where -1_000_000_000_000 <= it <= 1_000_000_000_000
pub type Dip = Pressure where it >= 0

// A span may be as wide as a whole range, which can be more than any one value.
pub type RawSpan = Int where it >= 0
pub type PressureSpan = Millionths where it >= 0

// By itself, csv refuses a positive exponent in a Decimal's cell, and instruments log those.
pub Millionths is csv.Csv {
  fn put_to(self, edit out: csv.Out, _: format.Levels) { out.put_text(@text()) }

  fn get_from<I: format.Reader of csv.In>(edit input: I, _: format.Levels) -> Millionths? {
    cell = try input.text_to_read()
    input.read_or_unfit(Millionths.read(cell), if cell.is_empty() { no_number } else { bad_number })
  }
}

const bad_number = "must be a number with at most 6 decimal places"
const no_number = "is empty, but {bad_number}"

// A reading from a reference run, or a breakpoint of a curve.
pub data Point { raw: Counts, pressure: Pressure }

pub data Sensor {
  name: Text,
  min_raw: Counts,
  max_raw: Counts,
  min_pressure: Pressure,
  max_pressure: Pressure,
  allowed_dip: Dip,       // how far the pressure may fall, as noise, while the counts don't
  min_raw_span: RawSpan,  // the least that a table may span, from its first breakpoint to its last
  min_pressure_span: PressureSpan,
  tolerance: PressureSpan? = none,  // the most that a table may miss a reading by
}

pub fn Sensor.covers(self, point: Point) -> Bool {
  @min_raw <= point.raw <= @max_raw and @min_pressure <= point.pressure <= @max_pressure
}

spec fn is_digits(text: [u8]) -> Bool {
  text.size > 0 and every c in text { '0' <= c <= '9' }
}

// The millionths in a number such as 12 or 12.5, which has at most six decimal places.
spec fn unsigned_millionths(text: [u8]) -> Int? {
  (whole, after_point) = text.cut('.')
  fraction = after_point else "0"
  if not is_digits(whole) or not is_digits(fraction) or fraction.size > 6 { return none }
  value_of_digits(whole, 10) * 1_000_000
    + value_of_digits(fraction + repeated_byte('0', 6 - fraction.size), 10)
}

// How the gateway or the engineer reads a pressure, such as -0.5.
pub spec fn spells_pressure(text: [u8], pressure: Millionths) -> Bool {
  if pressure < 0 {
    text.starts_with("-") and unsigned_millionths(text[1..]) == -pressure.units
  } else {
    unsigned_millionths(text) == pressure.units
  }
}

pub fn format_pressure(pressure: Millionths) -> Text {
  claim spells_pressure(result, pressure)
  claim not result.has(',') and not result.has('\n')

  full = pressure.text()
  proof pressure_has_six_places(pressure)
  short = full.without_trailing_zeros()
  proof pressure_reads_back(pressure, short)
  short
}
