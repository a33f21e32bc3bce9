import ./rack { header, problem_in_sensors, widest_range }

test "a sensor is read with its ranges" {
  declared = read("{header},allowed_dip\nA,-5,4095,-1,10.5,0.02\n")
  expect declared.values() == [
    Sensor {
      name: "A",
      min_raw: -5,
      max_raw: 4095,
      min_pressure: -1,
      max_pressure: 10.5,
      allowed_dip: 0.02,
      min_raw_span: 41,
      min_pressure_span: 0.115,
    },
  ]
}

test "no dip is allowed unless one is declared" {
  declared = read(each("{header}\nA,0,9,0,9\n", "{header},allowed_dip\nA,0,9,0,9,\n"))
  expect declared.get("A")?.allowed_dip == 0
}

test "a mistake in the sensors file says what and where" {
  expect problem_in_sensors("") == "it declares no sensors"
  expect problem_in_sensors("{header}\nA,0,9,0,9\nA,0,9,0,9\n") == "line 3: A is declared twice"
  expect problem_in_sensors("{header}\nA,9,9,0,9\n") == "min_raw must be below max_raw, on line 2"
  expect problem_in_sensors("{header}\nA,0,9,9,0\n")
    == "min_pressure must be below max_pressure, on line 2"
  expect problem_in_sensors("{header}\n,0,9,0,9\n") == "sensor: can't be blank, on line 2"
  expect problem_in_sensors("{header},allowed_dip\nA,0,9,0,9,-1\n")
    == "allowed_dip: must be at least 0, on line 2"
}

// ## Minimum spans

const header_with_spans = "{header},min_raw_span,min_pressure_span"

fn minimum_spans(sensors_csv: Str) -> (RawSpan, PressureSpan) {
  sensor = read(sensors_csv)["A"]
  (sensor.min_raw_span, sensor.min_pressure_span)
}

test "a minimum span that isn't given is a hundredth of its range, rounded up" {
  (heading, blanks) = each((header, ""), (header_with_spans, ",,"), (header_with_spans, ", , "))
  expect minimum_spans("{heading}\nA,0,4095,0,10{blanks}\n") == (41, 0.1)
  expect minimum_spans("{heading}\nA,-1000,1000,-1,0{blanks}\n") == (20, 0.01)
  expect minimum_spans("{heading}\nA,-1000,1001,-1,0.000001{blanks}\n") == (21, 0.010001)
  expect minimum_spans("{heading}\nA,0,1,0,0.000001{blanks}\n") == (1, 0.000001)
}

test "a minimum span may be anything from 0 to the width of its range" {
  expect minimum_spans("{header_with_spans}\nA,0,4095,0,10,0,0\n") == (0, 0)
  expect minimum_spans("{header},min_pressure_span\nA,0,4095,-1,9,10\n") == (41, 10)

  (limit, width) = (1_000_000_000_000, 2_000_000_000_000)
  widest = "A,{-limit},{limit},{-limit},{limit},{width},{width}"
  expect minimum_spans("{header_with_spans}\n{widest}\n") == (width, 2_000_000_000_000)
}

test "a minimum span outside its range's width is a mistake that names its column" {
  (spans, problem) = each(
    ("-1,", "min_raw_span: must be at least 0"),
    ("1.5,", "min_raw_span: must be a whole number"),
    ("4101,", "min_raw_span can't be wider than its range"),
    (",-0.000001", "min_pressure_span: must be at least 0"),
    (",10.000001", "min_pressure_span can't be wider than its range"),
  )
  expect problem_in_sensors("{header_with_spans}\nA,-5,4095,-1,9,{spans}\n")
    == "{problem}, on line 2"
}

// ## Tolerance

fn tolerance_of(pressure_range: Str, cell: Str) -> PressureSpan? {
  read("{header},tolerance\nA,0,9,{pressure_range},{cell}\n")["A"].tolerance
}

test tolerance_of {
  "-1,9", ""                    => none
  "-1,9", " "                   => none
  "-1,9", "0"                   => 0
  "-1,9", "0.05"                => 0.05
  "-1,9", "10"                  => 10
  "-1,9", "0%"                  => 0
  "-1,9", "0.25%"               => 0.025
  "-1,9", " 0.25 % "            => 0.025
  "-1,9", "0.312499 %"          => 0.031249
  "-1,9", "0.000009%"           => 0
  "-1,9", "100%"                => 10
  "-1,9", "1e-3"                => 0.001
  "-1,9", "1.5E-03"             => 0.0015
  "-1,9", "1E0%"                => 0.1
  widest_range, "2000000000000" => 2_000_000_000_000
  widest_range, "99.999999%"    => 1_999_999_980_000
}

test "a sensors file needn't have a column for the tolerance" {
  expect read("{header}\nA,0,9,0,9\n")["A"].tolerance is none
}

test "a tolerance that's unreadable is a mistake that names its column" {
  cell = each("tight", "%", "5%%", "%5", "1 0", "±1", "0.1234567", "0.1234567%", "1e-7", "1E%")
  expect problem_in_sensors("{header},tolerance\nA,0,9,-1,9,{cell}\n")
    == "tolerance: must be a pressure or a percentage, with at most 6 decimal places, on line 2"
}

test "a tolerance can't be negative or wider than its range, even if rounding would hide that" {
  cell = each("-0.000001", "-0.000001%", "10.000001", "100.000001%")
  expect problem_in_sensors("{header},tolerance\nA,0,9,-1,9,{cell}\n")
    == "tolerance must be from 0 to 100% of its range's width, on line 2"
}
