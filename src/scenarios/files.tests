// How the files are read, and which mistakes in them stop the run before anything is sent.
import server/scenarios { CommandResult, Peers, peer_address, run_command }
import ./commands { dry_run, push, refusal_in, with_rack }
import ./fake_gateway { FakeGateway }
import ./racks { RackFiles, run_columns, sensor_columns, sound_rack }

with scenarios, Peers = FakeGateway {}

const one_sensor = "{sensor_columns}\nA,0,4095,0,10\n"
const two_sensors = "{one_sensor}B,0,4095,0,10\n"
const run_of_a = "{run_columns}\nA,410,0\nA,3686,9\n"
const run_of_b = "{run_columns}\nB,400,0\nB,3700,10\n"

const stray_quote = "a cell holds a line break, so look for a stray quote"
const cut_off = "it may be cut off in the middle of a line; if it's complete, add a line break"

fn refusal_of(sensors_csv: [u8], runs: [[u8]]) -> Text {
  refusal_in(push(RackFiles(sensors_csv, runs)))
}

test "columns may come in any order, and names are reported in the order that they came" {
  sensors_csv = "\u{feff}Max_Raw, Sensor ,min_raw,unit,min_pressure,max_pressure,unit\n"
    + "4095,PT-2,0,counts,0,10,bar\n4095,PT-10,0,counts,0,10,bar\n4095,PT-1,0,counts,0,10,bar\n"
  up = "{run_columns}\nZED,410,0\nPT-1,410,0\nPT-1,2040,5\nPT-1,3686,10\nPT-2,400,0\nPT-2,3600,10\n"
  down = "Pressure,Raw,Sensor\r\n5,2051,PT-1\r\n1,700,AUX\r\n0,411, PT-1 \r\n"
  expect dry_run(RackFiles(sensors_csv, [up, down]), "--show-tables") == CommandResult {
    exit_code: 1,
    stdout: """
      PT-2   accepted  2 breakpoints, largest error 0
          400,0
          3600,10
      PT-10  rejected  it has no readings
      PT-1   accepted  3 breakpoints, largest error 0.018349
          411,0
          2046,5
          3686,10
      ZED    rejected  it isn't in the sensors file
      AUX    rejected  it isn't in the sensors file
      2 accepted, 3 rejected

      """,
  }
}

// ## Mistakes

test "a mistake in the last run file stops every sensor's push" {
  expect refusal_of(two_sensors, [run_of_b, "{run_columns}\nA,1,1\nA,x,1\n"])
    == "calpush: \"run2.csv\": raw: must be a whole number, on line 3\n"
}

test "a run file has to be given, and every one has to exist" {
  with_rack(sound_rack(1), _ => {
    command = "--gateway {peer_address("gateway")} sensors.csv"
    _ = refusal_in(run_command(command))
    expect refusal_in(run_command("{command} run1.csv gone.csv"))
      == "calpush: \"gone.csv\": no such file or folder\n"
  })
}

test "every run file has to have a reading" {
  expect refusal_of(one_sensor, [run_of_a, "{run_columns}\n"])
    == "calpush: \"run2.csv\": it has no readings\n"
}

test "a sensor can't be declared twice, even with the same limits" {
  expect refusal_of("{two_sensors}A,0,4095,0,10\n", [run_of_a])
    == "calpush: \"sensors.csv\": line 4: A is declared twice\n"
}

test "a minimum span that no table could reach is a mistake in the file" {
  expect refusal_of("{sensor_columns},min_pressure_span\nA,0,4095,-1,9,10.000001\n", [run_of_a])
    == "calpush: \"sensors.csv\": min_pressure_span can't be wider than its range, on line 2\n"
}

test "a tolerance over 100% is a mistake in the file" {
  expect refusal_of("{sensor_columns},tolerance\nA,0,4095,0,10,100.000001%\n", [run_of_a])
    == "calpush: \"sensors.csv\": tolerance must be from 0 to 100% of its range's width, on line 2\n"
}

// ## Quotes

test "ditto marks can't give a sensor another's reading" {
  run_csv = "sensor,note,raw,pressure\nA,up,410,0\nB,up,400,0\nA,\",3686,10\nB,\",3000,10\n"
  expect refusal_of(two_sensors, [run_csv]) == "calpush: \"run1.csv\": line 4: {stray_quote}\n"
}

test "ditto marks can't give a sensor another's limits" {
  sensors_csv = "sensor,note,min_raw,max_raw,min_pressure,max_pressure\n"
    + "A,\",0,4095,0,10\nB,\",0,65535,0,100\n"
  expect refusal_of(sensors_csv, ["{run_columns}\nA,410,0\nA,5000,60\n"])
    == "calpush: \"sensors.csv\": line 2: {stray_quote}\n"
}

test "quoted cells on one line are read, and the sensors file needs no final line break" {
  run_csv = "{run_columns},note\r\nA,410,0,\"1/4\"\" port, left\"\r\nA,3686,10,\"\"\"\"\r\n\r\n"
    + "B,400,0,\"\"\"\"\r\n\"B\",3700,10,\r\n"
  expect dry_run(RackFiles(two_sensors.trim_end(), [run_csv])) == CommandResult {
    stdout: """
      A  accepted  2 breakpoints, largest error 0
      B  accepted  2 breakpoints, largest error 0
      2 accepted, 0 rejected

      """,
  }
}

// ## Files that were cut off

test "a run file that's cut off in its last number stops every sensor's push" {
  expect refusal_of(two_sensors, [run_of_b, "{run_columns}\nA,410,0\nA,3686,1"])
    == "calpush: \"run2.csv\": {cut_off}\n"
}

test "wherever a run file is cut in a line, it's said to be cut off, and nothing is sent" {
  ending = each("\n", "\r\n")
  whole = "\u{feff}note,{run_columns}{ending}\"20 °C\",A,410,0{ending}{ending},A,3686,10.0{ending}"
  start = whole.bytes[..each(0..whole.size)]
  if start.ends_with("\n") { return }  // Such a cut can't be noticed.
  expect refusal_of(two_sensors, [run_of_b, start]) == "calpush: \"run2.csv\": {cut_off}\n"
}

test "a file that isn't UTF-8 isn't mistaken for one that's cut off" {
  utf16: List<u8> = [0xff, 0xfe, 'A', 0, '\n', 0]
  expect refusal_of(two_sensors, [run_of_a, utf16])
    == "calpush: \"run2.csv\": it isn't UTF-8 text\n"
  expect refusal_of(utf16, [run_of_a]) == "calpush: \"sensors.csv\": it isn't UTF-8 text\n"
}

// ## Mistyped names and headings

test "a mistyped name can't put a partial table live" {
  expect refusal_of(one_sensor, ["{run_columns}\nA,410,0\nA,1000,2\na,2000,5\na,3686,10\n"])
    == "calpush: \"run1.csv\": line 4: a isn't in the sensors file, but looks like A\n"
}

test "a no-break space after a name can't hide a reading that doubles back" {
  first_run = "{run_columns}\nPT-101,410,0\nPT-101,2000,5\nPT-101,3686,10\n"
  second_run = "{run_columns}\nPT-101,1000,2\nPT-101\u{a0},2500,4\n"
  message = refusal_of("{sensor_columns}\nPT-101,0,4095,0,10\n", [first_run, second_run])
  expect message.starts_with("calpush: \"run2.csv\": line 3: ")
  expect message.ends_with(" isn't in the sensors file, but looks like PT-101\n")
}

test "a misspelled heading can't turn the tolerance off" {
  (heading, shown) = each(("tolerence", "tolerence"), ("tolerance (%)", `"tolerance (%)"`))
  uneven_run = "{run_columns}\nA,410,0\nA,2000,4\nA,2100,4\nA,3031,8\n"
  expect refusal_of("{sensor_columns},{heading}\nA,0,4095,0,10,0.001\n", [uneven_run])
    == "calpush: \"sensors.csv\": the heading {shown} looks like tolerance, which is missing\n"
}

test "a heading with a unit can't turn a minimum span off" {
  sensors_csv = "{sensor_columns},Min pressure span (bar)\nA,0,4095,0,10,9\n"
  expect refusal_of(sensors_csv, ["{run_columns}\nA,410,0\nA,1065,2\n"])
    == `calpush: "sensors.csv": the heading "Min pressure span (bar)" looks like min_pressure_span`
      + ", which is missing\n"
}

test "a heading may look like a column that's there, and a run's may look like any" {
  sensors_csv = "{sensor_columns},tolerance_class,tolerance\nA,0,4095,0,10,B,0.001\n"
  run_csv = "{run_columns},allowed dip\nA,410,0,\nA,2000,4,\nA,2100,4,\nA,3031,8,\n"
  expect dry_run(RackFiles(sensors_csv, [run_csv])) == CommandResult {
    exit_code: 1,
    stdout: """
      A  rejected  its table misses pressure 4 at 2100 counts by 0.203874, and its tolerance is 0.001
      0 accepted, 1 rejected

      """,
  }
}

test "declared names may look alike, and other names and headings are no mistake" {
  sensors_csv =
    "{sensor_columns},span,clearance\nPT-101,0,4095,0,10,10,2\npt_101,0,4095,0,10,10,2\n"
  run_csv = "{run_columns}\nPT-101,410,0\nPT-101,3686,10\npt_101,400,0\npt_101,3000,8\n"
    + "PT-102,405,0\nPT-102,3690,10\n"
  expect dry_run(RackFiles(sensors_csv, [run_csv]), "--show-tables") == CommandResult {
    exit_code: 1,
    stdout: """
      PT-101  accepted  2 breakpoints, largest error 0
          410,0
          3686,10
      pt_101  accepted  2 breakpoints, largest error 0
          400,0
          3000,8
      PT-102  rejected  it isn't in the sensors file
      2 accepted, 1 rejected

      """,
  }
}

// ## Exponents

test "pressures are read as instruments log them, and shown without an exponent" {
  sensors_csv = "{sensor_columns},allowed_dip,min_pressure_span,tolerance\n"
    + "EVEN,0,4095,-1E+00,9e0,0E+00,1E1,3.125E-02\nDOWN,0,4095,0,1.0E+001,,,3.12499e-1 %\n"
  run_csv = "{run_columns}\nEVEN,400,-1.00000E+00\nEVEN,2010,+4.00000E+00\nEVEN,1990,4e0\n"
    + "EVEN,3600,+9.00000000E+00\nDOWN,400,+0.00000E+00\nDOWN,2010,5.00000E+00\n"
    + "DOWN,1990,0.05E2\nDOWN,3600,+1.00000E+01\n"
  expect dry_run(RackFiles(sensors_csv, [run_csv]), "--show-tables") == CommandResult {
    exit_code: 1,
    stdout: """
      EVEN  accepted  3 breakpoints, largest error 0.03125
          400,-1
          2000,4
          3600,9
      DOWN  rejected  its table misses pressure 5 at 1990 counts by 0.03125, and its tolerance is 0.031249
      1 accepted, 1 rejected

      """,
  }
}

test "a pressure with an exponent is never rounded" {
  expect refusal_of(one_sensor, ["{run_columns}\nA,410,0\nA,3686,9.9999999E+00\n"])
    == "calpush: \"run1.csv\": pressure: must be a number with at most 6 decimal places, on line 3\n"
}

test "counts with an exponent are refused, even if they're whole" {
  expect refusal_of(one_sensor, ["{run_columns}\nA,410,0\nA,3.686E+03,1.0E+01\n"])
    == "calpush: \"run1.csv\": raw: must be a whole number, on line 3\n"
}
