import ./helpers { points }

pub const header = "sensor,min_raw,max_raw,min_pressure,max_pressure"

pub fn problem_in_sensors(text: Str) -> Text {
  _ = Rack.parse(text) catch e { return "{e}" }
  ""
}

pub fn problem_in_run(text: Str) -> Text {
  var rack = Rack.parse("{header}\nA,0,9,0,9\n")
  rack.add_run(text) catch e { return "{e}" }
  ""
}

test "a sensor is read with its ranges" {
  rack = Rack.parse("{header},allowed_dip\nA,-5,4095,-1,10.5,0.02\n")
  expect rack.sensors.values() == [
    Sensor {
      name: "A",
      min_raw: -5,
      max_raw: 4095,
      min_pressure: -1,
      max_pressure: 10.5,
      allowed_dip: 0.02,
      min_raw_span: 41,
      min_pressure_span: 0.115,
    },
  ]
}

test "no dip is allowed unless one is declared" {
  rack = Rack.parse(each("{header}\nA,0,9,0,9\n", "{header},allowed_dip\nA,0,9,0,9,\n"))
  expect rack.sensors.get("A")?.allowed_dip == 0
}

const header_with_spans = "{header},min_raw_span,min_pressure_span"

fn minimum_spans(sensors_csv: Str) -> (RawSpan, PressureSpan) {
  rack = Rack.parse(sensors_csv)
  (rack.sensors["A"].min_raw_span, rack.sensors["A"].min_pressure_span)
}

test "a minimum span that isn't given is a hundredth of its range, rounded up" {
  (heading, blanks) = each((header, ""), (header_with_spans, ",,"), (header_with_spans, ", , "))
  expect minimum_spans("{heading}\nA,0,4095,0,10{blanks}\n") == (41, 0.1)
  expect minimum_spans("{heading}\nA,-1000,1000,-1,0{blanks}\n") == (20, 0.01)
  expect minimum_spans("{heading}\nA,-1000,1001,-1,0.000001{blanks}\n") == (21, 0.010001)
  expect minimum_spans("{heading}\nA,0,1,0,0.000001{blanks}\n") == (1, 0.000001)
}

test "a minimum span may be anything from 0 to the width of its range" {
  expect minimum_spans("{header_with_spans}\nA,0,4095,0,10,0,0\n") == (0, 0)
  expect minimum_spans("{header},min_pressure_span\nA,0,4095,-1,9,10\n") == (41, 10)

  (limit, width) = (1_000_000_000_000, 2_000_000_000_000)
  widest = "A,{-limit},{limit},{-limit},{limit},{width},{width}"
  expect minimum_spans("{header_with_spans}\n{widest}\n") == (width, 2_000_000_000_000)
}

test "a minimum span outside its range's width is a mistake that names its column" {
  (spans, problem) = each(
    ("-1,", "min_raw_span: must be at least 0"),
    ("1.5,", "min_raw_span: must be a whole number"),
    ("4101,", "min_raw_span can't be wider than its range"),
    (",-0.000001", "min_pressure_span: must be at least 0"),
    (",10.000001", "min_pressure_span can't be wider than its range"),
  )
  expect problem_in_sensors("{header_with_spans}\nA,-5,4095,-1,9,{spans}\n")
    == "{problem}, on line 2"
}

fn tolerance_of(pressure_range: Str, cell: Str) -> PressureSpan? {
  Rack.parse("{header},tolerance\nA,0,9,{pressure_range},{cell}\n").sensors["A"].tolerance
}

const widest_range = "-1000000000000,1000000000000"

test tolerance_of {
  "-1,9", ""                    => none
  "-1,9", " "                   => none
  "-1,9", "0"                   => 0
  "-1,9", "0.05"                => 0.05
  "-1,9", "10"                  => 10
  "-1,9", "0%"                  => 0
  "-1,9", "0.25%"               => 0.025
  "-1,9", " 0.25 % "            => 0.025
  "-1,9", "0.312499 %"          => 0.031249
  "-1,9", "0.000009%"           => 0
  "-1,9", "100%"                => 10
  "-1,9", "1e-3"                => 0.001
  "-1,9", "1.5E-03"             => 0.0015
  "-1,9", "1E0%"                => 0.1
  widest_range, "2000000000000" => 2_000_000_000_000
  widest_range, "99.999999%"    => 1_999_999_980_000
}

test "a sensors file needn't have a column for the tolerance" {
  expect Rack.parse("{header}\nA,0,9,0,9\n").sensors["A"].tolerance is none
}

test "a tolerance that's unreadable is a mistake that names its column" {
  cell = each("tight", "%", "5%%", "%5", "1 0", "±1", "0.1234567", "0.1234567%", "1e-7", "1E%")
  expect problem_in_sensors("{header},tolerance\nA,0,9,-1,9,{cell}\n")
    == "tolerance: must be a pressure or a percentage, with at most 6 decimal places, on line 2"
}

test "a tolerance can't be negative or wider than its range, even if rounding would hide that" {
  cell = each("-0.000001", "-0.000001%", "10.000001", "100.000001%")
  expect problem_in_sensors("{header},tolerance\nA,0,9,-1,9,{cell}\n")
    == "tolerance must be from 0 to 100% of its range's width, on line 2"
}

test "runs are joined by sensor, and undeclared names come last" {
  var rack = Rack.parse("{header}\nB,0,9,0,9\nA,0,9,0,9\n")
  rack.add_run("sensor,raw,pressure\nC,7,7\nA,1,0.5\n")
  rack.add_run("\u{feff}Time, Pressure, Raw, Sensor\r\n09:00, 2.5, 3, A\r\n")
  expect rack.readings.get("A") == points([(1, 0.5), (3, 2.5)])
  expect rack.names() == ["B", "A", "C"]
}

test "names that are nearly alike keep their own limits and readings" {
  var rack = Rack.parse("{header}\na,0,1,0,1\nA,0,2,0,2\n\"A,1\",0,3,0,3\n")
  rack.add_run("sensor,raw,pressure\n\"A,1\",3,3\nA,2,2\na,1,1\n A ,2,2\n")
  expect rack.names() == ["a", "A", "A,1"]
  expect rack.sensors.values().map(sensor => Int(sensor.max_raw)) == [1, 2, 3]
  expect rack.readings.values() == [points([(3, 3)]), points([(2, 2), (2, 2)]), points([(1, 1)])]
}

test "a slip is said to look like the first such name that's declared" {
  var rack = Rack.parse("{header}\nPT-102,0,9,0,9\npt_101,0,9,0,9\nPT-101,0,9,0,9\n")
  slip = each("PT101", "pt-101", "PT 101", "PT-101\u{200b}", "\u{feff}PT-101")
  expect rack.add_run(
    "sensor,raw,pressure\nPT-101,1,1\nPT-1O1,1,1\n\n{slip},2,2\n"
  ) fails InvalidFile.mistyped_name(_, "pt_101", 5)
}

test "a mistake in the sensors file says what and where" {
  expect problem_in_sensors("") == "it declares no sensors"
  expect problem_in_sensors("{header}\nA,0,9,0,9\nA,0,9,0,9\n") == "line 3: A is declared twice"
  expect problem_in_sensors("{header}\nA,9,9,0,9\n") == "min_raw must be below max_raw, on line 2"
  expect problem_in_sensors("{header}\nA,0,9,9,0\n")
    == "min_pressure must be below max_pressure, on line 2"
  expect problem_in_sensors("{header}\n,0,9,0,9\n") == "sensor: can't be blank, on line 2"
  expect problem_in_sensors("{header},allowed_dip\nA,0,9,0,9,-1\n")
    == "allowed_dip: must be at least 0, on line 2"
}

test "a mistake in a run file says what and where" {
  columns = "sensor,raw,pressure"
  expect problem_in_run(each("\n", "not a run\n", "{columns}\n")) == "it has no readings"
  expect problem_in_run(each("", "not a run", columns))
    == "it may be cut off in the middle of a line; if it's complete, add a line break"
  expect problem_in_run("sensor,raw\nA,1\n")
    == "pressure: there's no column with this name, on line 2"
  expect problem_in_run("{columns},Raw\nA,1,1,2\n").contains("line 1")
  expect problem_in_run("{columns}\nA,1.5,1\n") == "raw: must be a whole number, on line 2"
  expect problem_in_run("{columns}\nA,1, \n")
    == "pressure: is empty, but must be a number with at most 6 decimal places, on line 2"
  expect problem_in_run("{columns}\nA,1000000000001,1\n")
    == "raw: must be -1000000000000 to 1000000000000, on line 2"
}

test "a pressure that can't be held exactly is refused" {
  pressure =
    each("NaN", "0.1234567", "1e-7", "1e-999", "1e999", "1e0001", "1e", "e1", "1e1.0", "1 e1")
  expect problem_in_run("sensor,raw,pressure\nA,1,{pressure}\n")
    == "pressure: must be a number with at most 6 decimal places, on line 2"
}

fn pressure_of(cell: Str) -> Pressure {
  var rack = Rack.parse("{header}\nA,0,9,0,9\n")
  rack.add_run("sensor,raw,pressure\nA,1,{cell}\n")
  rack.readings["A"][0].pressure
}

test pressure_of {
  "1e3"                      => 1000
  " 5.00000E+00 "            => 5
  "9.99990E-01"              => 0.99999
  "-1E+012"                  => -1_000_000_000_000
  "9.99999999999999999E11"   => 999_999_999_999.999999
  "0e999"                    => 0
  "0.{"0".repeat(998)}1e999" => 1
  "1{"0".repeat(999)}e-999"  => 1
}

test "a pressure is at most 10^12 either way, however it's written" {
  cell = each("1000000000000.000001", "-1.000000000000000001E+12")
  problem = "must be -1000000000000 to 1000000000000, on line 2"
  expect problem_in_run("sensor,raw,pressure\nA,1,{cell}\n") == "pressure: {problem}"
  expect problem_in_sensors("{header}\nA,0,9,{cell},9\n") == "min_pressure: {problem}"
  expect problem_in_sensors("{header}\nA,0,9,0,{cell}\n") == "max_pressure: {problem}"
  expect problem_in_sensors("{header},allowed_dip\nA,0,9,0,9,{cell}\n") == "allowed_dip: {problem}"
}

test "counts can't have an exponent" {
  expect problem_in_run("sensor,raw,pressure\nA,{each("4e3", "4.0E+03", "40e-1")},1\n")
    == "raw: must be a whole number, on line 2"
}

type Digit = Int where 0 <= it <= 9
type Digits = List<Digit> where it.size <= 8
type Sign = Text where it is "" | "+" | "-"
type Power = Int where 0 <= it <= 14
type Width = Int where 1 <= it <= 3

data Scientific {
  sign: Sign,
  whole: Digits,
  fraction: Digits,
  is_capital: Bool,
  power_sign: Sign,
  power: Power,
  power_width: Width,
} where whole.size + fraction.size > 0

fn joined(digits: [Digit]) -> Text { digits.map(digit => "{digit}").join("") }

fn Scientific.logged(self) -> Text {
  "{@sign}{joined(@whole)}{if @fraction.is_empty() { "" } else { "." }}{joined(@fraction)}"
    + "{if @is_capital { "E" } else { "e" }}{@power_sign}{@power.zero_pad(@power_width)}"
}

// Pads the digits with zeros on both sides, and moves the point.
fn Scientific.written_out(self) -> Text {
  zeros = "0".repeat(@power + 1)
  digits = "{zeros}{joined(@whole)}{joined(@fraction)}{zeros}"
  point = zeros.size + @whole.size + if @power_sign == "-" { -@power } else { @power }
  "{@sign}{digits[..point]}.{digits[point..]}"
}

// Returns what was read from the two files, or else the mistake in one of them.
fn read_both(limits: Str, reading: Str) -> (List<Sensor>, List<Point>, Text) {
  {
    var rack = Rack.parse("{header},allowed_dip,min_pressure_span,tolerance\nA,0,9,{limits}\n")
    rack.add_run("sensor,raw,pressure\nA,1,{reading}\n")
    (rack.sensors.values(), rack.readings["A"], "")
  } catch e {
    ([], [], "{e}")
  }
}

test "in any cell, a pressure with an exponent means the number written out" (number: Scientific) {
  (limits, reading) = each(
    ("#,1000000000000,,,", "1"),
    ("-1000000000000,#,,,", "1"),
    ("{widest_range},#,,", "1"),
    ("{widest_range},,#,", "1"),
    ("{widest_range},,,#", "1"),
    ("{widest_range},,,#%", "1"),
    ("{widest_range},,,", "#"),
  )
  (logged, written_out) = (number.logged(), number.written_out())
  expect read_both(limits.replace("#", logged), reading.replace("#", logged))
    == read_both(limits.replace("#", written_out), reading.replace("#", written_out))
}
