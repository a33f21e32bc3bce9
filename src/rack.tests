import ./helpers { points }

pub const header = "sensor,min_raw,max_raw,min_pressure,max_pressure"
pub const widest_range = "-1000000000000,1000000000000"

pub fn problem_in_sensors(text: Str) -> Text {
  _ = Rack.parse(text) catch e { return "{e}" }
  ""
}

pub fn problem_in_run(text: Str) -> Text {
  var rack = Rack.parse("{header}\nA,0,9,0,9\n")
  rack.add_run(text) catch e { return "{e}" }
  ""
}

test "runs are joined by sensor, and undeclared names come last" {
  var rack = Rack.parse("{header}\nB,0,9,0,9\nA,0,9,0,9\n")
  rack.add_run("sensor,raw,pressure\nC,7,7\nA,1,0.5\n")
  rack.add_run("\u{feff}Time, Pressure, Raw, Sensor\r\n09:00, 2.5, 3, A\r\n")
  expect rack.readings.get("A") == points([(1, 0.5), (3, 2.5)])
  expect rack.names() == ["B", "A", "C"]
}

test "names that are nearly alike keep their own limits and readings" {
  var rack = Rack.parse("{header}\na,0,1,0,1\nA,0,2,0,2\n\"A,1\",0,3,0,3\n")
  rack.add_run("sensor,raw,pressure\n\"A,1\",3,3\nA,2,2\na,1,1\n A ,2,2\n")
  expect rack.names() == ["a", "A", "A,1"]
  expect rack.sensors.values().map(sensor => Int(sensor.max_raw)) == [1, 2, 3]
  expect rack.readings.values() == [points([(3, 3)]), points([(2, 2), (2, 2)]), points([(1, 1)])]
}

test "a slip is said to look like the first such name that's declared" {
  var rack = Rack.parse("{header}\nPT-102,0,9,0,9\npt_101,0,9,0,9\nPT-101,0,9,0,9\n")
  slip = each("PT101", "pt-101", "PT 101", "PT-101\u{200b}", "\u{feff}PT-101")
  expect rack.add_run(
    "sensor,raw,pressure\nPT-101,1,1\nPT-1O1,1,1\n\n{slip},2,2\n"
  ) fails MistypedName { declared: "pt_101", line: 5, .. }
}
