// The sensors that were declared, and the readings that the runs give them.
import csv
import ./csv_files { is_one_line }
import ./near_misses { plain_form }
import ./run_file { RunRow }
import ./sensors { Point, Sensor }
import ./sensors_file

pub type Rack {
  pub readonly sensors: Map<Text, Sensor>,
  // These may include names that the sensors file doesn't declare.
  pub readonly readings: Map<Text, List<Point>> = Map(),
  // The first declared name that has each plain form.
  names_by_plain_form: Map<Text, Text>,
}
  claim every name, sensor in @sensors { sensor.name == name }
  claim every name, _ in @sensors { @names_by_plain_form.has(plain_form(name)) }
  claim every plain, name in @names_by_plain_form {
    @sensors.has(name) and plain_form(name) == plain
  }

  // No sensor is fitted while some of its readings are kept under a slip for its name.
  claim every name, _ in @readings {
    @sensors.has(name) or every declared, _ in @sensors { plain_form(declared) != plain_form(name) }
  }

pub spec fn Rack.readings_of(self, name: Str) -> [Point] { @readings.get(name) else [] }

pub data MistypedName { name: Text, declared: Text, line: Int }

pub MistypedName is Shown {
  fn text(self) -> LogLine {
    "line {@line}: {@name} isn't in the sensors file, but looks like {@declared}"
  }
}

pub fn Rack.parse(sensors_csv: [u8]) -> Rack {
  claim sensors_file.read.calls.size == 1
  claim if succeeds {
    last sensors_file.read(sensors_csv) returned declared and identical(result.sensors, declared)
  }

  claim if succeeds { result.readings.is_empty() }

  sensors = sensors_file.read(sensors_csv)
  var names_by_plain_form = Map<Text, Text>()
  for name, _ in sensors {
    _ = names_by_plain_form.get_or_insert(plain_form(name), name)
  }

  Rack { sensors, names_by_plain_form }
}

fn Rack.check_name(self, name: Str, line: Int) {
  if not @sensors.has(name) and @names_by_plain_form.get(plain_form(name)) is some(declared) {
    fail MistypedName { name, declared, line }
  }
}

pub fn Rack.add_run(edit self, run_csv: [u8]) {
  // Each sensor gains the readings in the rows that name it, and no others.
  claim if succeeds {
    every name: Text {
      @readings_of(name) == (old self).readings_of(name) + run_file.readings_so_far(name)
    }
  }

  // A name is only taken for a slip if it's undeclared, and looks like one that's declared.
  claim if fails MistypedName { name, declared, .. } {
    not @sensors.has(name) and @sensors.has(declared) and plain_form(name) == plain_form(declared)
  }

  claim identical(@sensors, old @sensors)
  claim before csv.Reader.decode<RunRow>(reader, _) { is_one_line(reader.row) }

  run_file.for_each_reading(run_csv, (name, reading, line) => {
    if not @readings.has(name) { @check_name(name, line) }
    @readings.get_or_insert(name, []).push(reading)
  })
}

// Returns the declared sensors in order, and then any others that have readings.
pub fn Rack.names(self) -> List<Text> {
  claim result.all_distinct(name => name)
  claim every name: Text {
    result.has(name) == (@sensors.has(name) or @readings.has(name))
  }

  claim @sensors.keys().is_prefix_of(result)

  @sensors.keys() + @readings.keys().filter(name => not @sensors.has(name))
}
