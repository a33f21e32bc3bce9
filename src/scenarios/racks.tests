// The files that the scenarios give to the command.

pub const sensor_columns = "sensor,min_raw,max_raw,min_pressure,max_pressure"
pub const run_columns = "sensor,raw,pressure"

// Each file's name and contents. They're sensors.csv, run1.csv, run2.csv and so on.
pub data RackFiles { files: List<(Text, List<u8>)> }

// Use this if a test is about how the files are written, and otherwise `rack_of`.
pub fn RackFiles.new(sensors_csv: [u8], runs: [[u8]]) -> RackFiles {
  var files: List<(Text, List<u8>)> = [("sensors.csv", copy sensors_csv)]
  for at, run in runs { files.push(("run{at + 1}.csv", copy run)) }
  RackFiles { files }
}

// A sensor's cells, and its readings. Those are `raw,pressure`, and are separated by spaces.
pub data Gauge {
  name: Text,
  readings: Text,
  ranges: Text = "0,4095,0,10",
  allowed_dip: Text = "",
  min_raw_span: Text = "",
  min_pressure_span: Text = "",
  tolerance: Text = "",
}

fn Gauge.optional_cells(self) -> Map<Text, Text> {
  Map.of_pairs([
    ("allowed_dip", @allowed_dip),
    ("min_raw_span", @min_raw_span),
    ("min_pressure_span", @min_pressure_span),
    ("tolerance", @tolerance),
  ])
}

// The sensors file only has the optional columns that some gauge fills.
pub fn rack_of(gauges: [Gauge]) -> RackFiles {
  columns = gauges[0].optional_cells()
    .keys()
    .filter(column => gauges.any(gauge => gauge.optional_cells()[column] != ""))
  var sensors_csv = ([sensor_columns] + columns).join(",") + "\n", run_csv = "{run_columns}\n"
  for gauge in gauges {
    cells = [gauge.name, gauge.ranges] + columns.map(column => gauge.optional_cells()[column])
    sensors_csv.add("{cells.join(",")}\n")
    for reading in gauge.readings.words() { run_csv.add("{gauge.name},{reading}\n") }
  }

  RackFiles(sensors_csv, [run_csv])
}

// The sensors are S0, S1 and so on.
pub fn sound_rack(sensor_count: Int) -> RackFiles {
  rack_of(List.filled_by(sensor_count, i => Gauge { name: "S{i}", readings: "400,0 3600,10" }))
}

// A and C are sound, and B doubles back.
pub fn mixed_rack() -> RackFiles {
  up = "{run_columns}\nA,100,0\nA,496,5\nA,900,10\nB,100,0\nB,600,5\nB,550,10\nC,0,0\n"
  down = "{run_columns}\nA,504,5\nC,800,7.5\n"
  RackFiles("{sensor_columns}\nA,0,1000,0,10\nB,0,1000,0,10\nC,0,1000,0,10\n", [up, down])
}

// The table file that each of that rack's sound sensors should get.
pub const mixed_rack_tables: Map<Text, Text> = Map.of_pairs([
  ("A", "raw,pressure\n100,0\n500,5\n900,10\n"),
  ("C", "raw,pressure\n0,0\n800,7.5\n"),
])
