// Reads the sensors file and the run files, which are CSV.
import csv
import ./csv_files { for_each_row, is_one_line }
import ./near_misses { plain_form }
import ./sensors { Counts, Dip, Millionths, Point, Pressure, PressureSpan, RawSpan, Sensor }

pub type Rack {
  pub readonly sensors: Map<Text, Sensor>,
  // These may include names that the sensors file doesn't declare.
  pub readonly readings: Map<Text, List<Point>> = Map(),
  // The first declared name that has each plain form.
  names_by_plain_form: Map<Text, Text>,
}
  claim every name, sensor in @sensors { sensor.name == name }
  claim every name, _ in @sensors { @names_by_plain_form.has(plain_form(name)) }
  claim every plain, name in @names_by_plain_form {
    @sensors.has(name) and plain_form(name) == plain
  }

  // No sensor is fitted while some of its readings are kept under a slip for its name.
  claim every name, _ in @readings {
    @sensors.has(name) or every declared, _ in @sensors { plain_form(declared) != plain_form(name) }
  }

pub spec fn Rack.readings_of(self, name: Str) -> [Point] { @readings.get(name) else [] }

pub type InvalidFile =
  | not_utf8
  | cut_off
  | no_sensors
  | no_readings
  | declared_twice(name: Text, line: Int)
  | mistyped_name(name: Text, declared: Text, line: Int)

pub InvalidFile is Shown {
  fn text(self) -> LogLine {
    match self {
      :not_utf8 => "it isn't UTF-8 text"
      :cut_off => "it may be cut off in the middle of a line; if it's complete, add a line break"
      :no_sensors => "it declares no sensors"
      :no_readings => "it has no readings"
      :declared_twice(name, line) => "line {line}: {name} is declared twice"
      :mistyped_name(name, declared, line) =>
        "line {line}: {name} isn't in the sensors file, but looks like {declared}"
    }
  }
}

type Name = Text where not it.is_empty(), "can't be blank"

// A tolerance as it's written: a pressure, or a percentage of the pressure range's width.
data Tolerance { amount: Millionths, is_percentage: Bool }

Tolerance is Shown {
  fn text(self) -> Text {
    if @is_percentage { "{@amount}%" } else { "{@amount}" }
  }
}

Tolerance is FromText {
  misfit = "must be a pressure or a percentage, with at most 6 decimal places"

  fn read(text: Str) -> Tolerance? {
    number = text.trim_suffix("%").trim_end()
    Tolerance { amount: try Millionths.read(number), is_percentage: text.ends_with("%") }
  }
}

fn Tolerance.is_within(self, width: Millionths) -> Bool {
  0 <= @amount <= if @is_percentage { 100 } else { width }
}

fn Tolerance.as_pressure(self, width: Millionths) -> PressureSpan {
  if not @is_percentage { return @amount }
  width.mul_div(@amount.units, 100_000_000, :down) else panic("it's no more than the width")
}

data SensorRow {
  sensor: Name,
  min_raw: Counts,
  max_raw: Counts,
  min_pressure: Pressure,
  max_pressure: Pressure,
  allowed_dip: Dip?,
  min_raw_span: RawSpan?,
  min_pressure_span: PressureSpan?,
  tolerance: Tolerance?,
}
  where min_raw < max_raw, "min_raw must be below max_raw",
    min_pressure < max_pressure, "min_pressure must be below max_pressure",
    (min_raw_span else 0) <= max_raw - min_raw, "min_raw_span can't be wider than its range",
    (min_pressure_span else 0) <= max_pressure - min_pressure,
    "min_pressure_span can't be wider than its range",
    tolerance?.is_within(max_pressure - min_pressure) else true,
    "tolerance must be from 0 to 100% of its range's width"

SensorRow is csv.Csv

const optional_columns: [Str] = ["allowed_dip", "min_raw_span", "min_pressure_span", "tolerance"]

data RunRow { sensor: Name, raw: Counts, pressure: Pressure }
RunRow is csv.Csv

// Without a declared minimum, it's the least whole number that's a hundredth of the width or more.
spec fn is_minimum_span(minimum: Int, declared: Int?, width: Int) -> Bool {
  0 <= minimum <= width
    and if declared is some(given) {
      minimum == given
    } else {
      100 * (minimum - 1) < width <= 100 * minimum
    }
}

// In millionths. A percentage of the width is rounded down.
spec fn is_tolerance(tolerance: Int?, declared: Tolerance?, width: Int) -> Bool {
  given = declared else return tolerance is none
  allowed = tolerance else return false
  0 <= allowed <= width
    and if given.is_percentage {
      100_000_000 * allowed <= given.amount.units * width < 100_000_000 * (allowed + 1)
    } else {
      allowed == given.amount.units
    }
}

spec fn declares(row: SensorRow, sensor: Sensor) -> Bool {
  sensor.name == row.sensor
    and (sensor.min_raw, sensor.max_raw) == (row.min_raw, row.max_raw)
    and (sensor.min_pressure, sensor.max_pressure) == (row.min_pressure, row.max_pressure)
    and sensor.allowed_dip == (row.allowed_dip else 0)
    and is_minimum_span(sensor.min_raw_span, row.min_raw_span, row.max_raw - row.min_raw)
    and is_minimum_span(
      sensor.min_pressure_span.units,
      row.min_pressure_span?.units,
      row.max_pressure.units - row.min_pressure.units,
    )
    and is_tolerance(
      sensor.tolerance?.units,
      row.tolerance,
      row.max_pressure.units - row.min_pressure.units,
    )
}

pub fn Rack.parse(sensors_csv: [u8]) -> Rack {
  // Each row gives one sensor its limits, and there are no other sensors.
  claim if succeeds {
    every csv.Reader.decode<SensorRow>(_, _) returned row {
      result.sensors.get(row.sensor) is some(sensor) and declares(row, sensor)
    }
  }

  claim if succeeds {
    result.sensors.size == csv.Reader.decode<SensorRow>.calls.size
  }

  claim if succeeds { result.readings.is_empty() }
  claim before csv.Reader.decode<SensorRow>(reader, _) { is_one_line(reader.row) }

  text = sensors_csv.utf8() else fail InvalidFile.not_utf8
  var sensors = Map<Text, Sensor>()
  for_each_row<SensorRow>(text, optional_columns, (row, line) => {
    if sensors.has(row.sensor) { fail InvalidFile.declared_twice(row.sensor, line) }
    width = row.max_pressure - row.min_pressure
    sensors[row.sensor] = Sensor {
      name: row.sensor,
      min_raw: row.min_raw,
      max_raw: row.max_raw,
      min_pressure: row.min_pressure,
      max_pressure: row.max_pressure,
      allowed_dip: row.allowed_dip else 0,
      min_raw_span: row.min_raw_span else (row.max_raw - row.min_raw).ceil_div(100),
      min_pressure_span: row.min_pressure_span else width.div(100, :ceiling),
      tolerance: row.tolerance?.as_pressure(width),
    }
  })

  if sensors.is_empty() { fail InvalidFile.no_sensors }

  var names_by_plain_form = Map<Text, Text>()
  for name, _ in sensors {
    _ = names_by_plain_form.get_or_insert(plain_form(name), name)
  }

  Rack { sensors, names_by_plain_form }
}

spec fn rows_so_far() -> [RunRow] {
  csv.Reader.decode<RunRow>.calls.filter_map(call => call.result)
}

spec fn readings_in(rows: [RunRow], name: Str) -> [Point] {
  rows.filter(row => row.sensor == name).map(row => Point { raw: row.raw, pressure: row.pressure })
}

fn Rack.check_name(self, name: Str, line: Int) {
  if not @sensors.has(name) and @names_by_plain_form.get(plain_form(name)) is some(declared) {
    fail InvalidFile.mistyped_name(name, declared, line)
  }
}

pub fn Rack.add_run(edit self, run_csv: [u8]) {
  // Each sensor gains the readings in the rows that name it, and no others.
  claim if succeeds {
    every name: Text {
      @readings_of(name) == (old self).readings_of(name) + readings_in(rows_so_far(), name)
    }
  }

  // A name is only taken for a slip if it's undeclared, and looks like one that's declared.
  claim if fails InvalidFile.mistyped_name(name, declared, _) {
    not @sensors.has(name) and @sensors.has(declared) and plain_form(name) == plain_form(declared)
  }

  claim identical(@sensors, old @sensors)
  claim before csv.Reader.decode<RunRow>(reader, _) { is_one_line(reader.row) }

  // A cut may fall inside a character, which doesn't mean that the encoding is wrong.
  text = run_csv.trim_partial_char().utf8() else fail InvalidFile.not_utf8
  if not run_csv.ends_with("\n") { fail InvalidFile.cut_off }

  var is_empty = true
  for_each_row<RunRow>(text, optional_columns: [], handle: (row, line) => {
    if not @readings.has(row.sensor) { @check_name(row.sensor, line) }
    @readings.get_or_insert(row.sensor, []).push(Point { raw: row.raw, pressure: row.pressure })
    is_empty = false
  })

  if is_empty { fail InvalidFile.no_readings }
}

// Returns the declared sensors in order, and then any others that have readings.
pub fn Rack.names(self) -> List<Text> {
  claim result.all_distinct(name => name)
  claim every name: Text {
    result.has(name) == (@sensors.has(name) or @readings.has(name))
  }

  claim @sensors.keys().is_prefix_of(result)

  @sensors.keys() + @readings.keys().filter(name => not @sensors.has(name))
}
