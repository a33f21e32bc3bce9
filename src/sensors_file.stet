// Reads the sensors file, which gives each sensor its limits.
import csv
import ./csv_files { InvalidCsv, for_each_row, is_one_line }
import ./sensors { Counts, Dip, Millionths, Name, Pressure, PressureSpan, RawSpan, Sensor }

pub type InvalidSensors = no_sensors | declared_twice(name: Text, line: Int)

pub InvalidSensors is Shown {
  fn text(self) -> LogLine {
    match self {
      :no_sensors => "it declares no sensors"
      :declared_twice(name, line) => "line {line}: {name} is declared twice"
    }
  }
}

// A tolerance as it's written: a pressure, or a percentage of the pressure range's width.
data Tolerance { amount: Millionths, is_percentage: Bool }

Tolerance is Shown {
  fn text(self) -> Text {
    if @is_percentage { "{@amount}%" } else { "{@amount}" }
  }
}

Tolerance is FromText {
  misfit = "must be a pressure or a percentage, with at most 6 decimal places"

  fn read(text: Str) -> Tolerance? {
    number = text.trim_suffix("%").trim_end()
    Tolerance { amount: try Millionths.read(number), is_percentage: text.ends_with("%") }
  }
}

fn Tolerance.is_within(self, width: Millionths) -> Bool {
  0 <= @amount <= if @is_percentage { 100 } else { width }
}

fn Tolerance.as_pressure(self, width: Millionths) -> PressureSpan {
  if not @is_percentage { return @amount }
  width.mul_div(@amount.units, 100_000_000, :down) else panic("it's no more than the width")
}

data SensorRow {
  sensor: Name,
  min_raw: Counts,
  max_raw: Counts,
  min_pressure: Pressure,
  max_pressure: Pressure,
  allowed_dip: Dip?,
  min_raw_span: RawSpan?,
  min_pressure_span: PressureSpan?,
  tolerance: Tolerance?,
}
  where min_raw < max_raw, "min_raw must be below max_raw",
    min_pressure < max_pressure, "min_pressure must be below max_pressure",
    (min_raw_span else 0) <= max_raw - min_raw, "min_raw_span can't be wider than its range",
    (min_pressure_span else 0) <= max_pressure - min_pressure,
    "min_pressure_span can't be wider than its range",
    tolerance?.is_within(max_pressure - min_pressure) else true,
    "tolerance must be from 0 to 100% of its range's width"

SensorRow is csv.Csv

const optional_columns: [Str] = ["allowed_dip", "min_raw_span", "min_pressure_span", "tolerance"]

// Without a declared minimum, it's the least whole number that's a hundredth of the width or more.
spec fn is_minimum_span(minimum: Int, declared: Int?, width: Int) -> Bool {
  0 <= minimum <= width
    and if declared is some(given) {
      minimum == given
    } else {
      100 * (minimum - 1) < width <= 100 * minimum
    }
}

// In millionths. A percentage of the width is rounded down.
spec fn is_tolerance(tolerance: Int?, declared: Tolerance?, width: Int) -> Bool {
  given = declared else return tolerance is none
  allowed = tolerance else return false
  0 <= allowed <= width
    and if given.is_percentage {
      100_000_000 * allowed <= given.amount.units * width < 100_000_000 * (allowed + 1)
    } else {
      allowed == given.amount.units
    }
}

spec fn declares(row: SensorRow, sensor: Sensor) -> Bool {
  sensor.name == row.sensor
    and (sensor.min_raw, sensor.max_raw) == (row.min_raw, row.max_raw)
    and (sensor.min_pressure, sensor.max_pressure) == (row.min_pressure, row.max_pressure)
    and sensor.allowed_dip == (row.allowed_dip else 0)
    and is_minimum_span(sensor.min_raw_span, row.min_raw_span, row.max_raw - row.min_raw)
    and is_minimum_span(
      sensor.min_pressure_span.units,
      row.min_pressure_span?.units,
      row.max_pressure.units - row.min_pressure.units,
    )
    and is_tolerance(
      sensor.tolerance?.units,
      row.tolerance,
      row.max_pressure.units - row.min_pressure.units,
    )
}

fn declared_by(row: SensorRow) -> Sensor {
  claim declares(row, result)

  width = row.max_pressure - row.min_pressure
  Sensor {
    name: row.sensor,
    min_raw: row.min_raw,
    max_raw: row.max_raw,
    min_pressure: row.min_pressure,
    max_pressure: row.max_pressure,
    allowed_dip: row.allowed_dip else 0,
    min_raw_span: row.min_raw_span else (row.max_raw - row.min_raw).ceil_div(100),
    min_pressure_span: row.min_pressure_span else width.div(100, :ceiling),
    tolerance: row.tolerance?.as_pressure(width),
  }
}

// Returns the sensors by name, in the order of their rows.
pub fn read(contents: [u8]) -> Map<Text, Sensor> {
  // Each row gives one sensor its limits, and there are no other sensors.
  claim if succeeds {
    every csv.Reader.decode<SensorRow>(_, _) returned row {
      result.get(row.sensor) is some(sensor) and declares(row, sensor)
    }
  }

  claim if succeeds { result.size == csv.Reader.decode<SensorRow>.calls.size }
  claim if succeeds {
    every name, sensor in result { sensor.name == name }
  }

  claim before csv.Reader.decode<SensorRow>(reader, _) { is_one_line(reader.row) }

  text = contents.utf8() else fail InvalidCsv.not_utf8
  var sensors = Map<Text, Sensor>()
  for_each_row<SensorRow>(text, optional_columns, (row, line) => {
    if sensors.has(row.sensor) { fail InvalidSensors.declared_twice(row.sensor, line) }
    sensors[row.sensor] = declared_by(row)
  })

  if sensors.is_empty() { fail InvalidSensors.no_sensors }
  sensors
}
