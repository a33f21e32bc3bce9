// How a pressure is read from a cell, in either kind of file.
import ./rack { Rack, header, problem_in_run, problem_in_sensors, widest_range }

fn pressure_of(cell: Str) -> Pressure {
  var rack = Rack.parse("{header}\nA,0,9,0,9\n")
  rack.add_run("sensor,raw,pressure\nA,1,{cell}\n")
  rack.readings["A"][0].pressure
}

test pressure_of {
  "1e3"                      => 1000
  " 5.00000E+00 "            => 5
  "9.99990E-01"              => 0.99999
  "-1E+012"                  => -1_000_000_000_000
  "9.99999999999999999E11"   => 999_999_999_999.999999
  "0e999"                    => 0
  "0.{"0".repeat(998)}1e999" => 1
  "1{"0".repeat(999)}e-999"  => 1
}

test "a pressure that can't be held exactly is refused" {
  pressure =
    each("NaN", "0.1234567", "1e-7", "1e-999", "1e999", "1e0001", "1e", "e1", "1e1.0", "1 e1")
  expect problem_in_run("sensor,raw,pressure\nA,1,{pressure}\n")
    == "pressure: must be a number with at most 6 decimal places, on line 2"
}

test "a pressure is at most 10^12 either way, however it's written" {
  cell = each("1000000000000.000001", "-1.000000000000000001E+12")
  problem = "must be -1000000000000 to 1000000000000, on line 2"
  expect problem_in_run("sensor,raw,pressure\nA,1,{cell}\n") == "pressure: {problem}"
  expect problem_in_sensors("{header}\nA,0,9,{cell},9\n") == "min_pressure: {problem}"
  expect problem_in_sensors("{header}\nA,0,9,0,{cell}\n") == "max_pressure: {problem}"
  expect problem_in_sensors("{header},allowed_dip\nA,0,9,0,9,{cell}\n") == "allowed_dip: {problem}"
}

// ## Generated exponents

type Digit = Int where 0 <= it <= 9
type Digits = List<Digit> where it.size <= 8
type Sign = Text where it is "" | "+" | "-"
type Power = Int where 0 <= it <= 14
type Width = Int where 1 <= it <= 3

data Scientific {
  sign: Sign,
  whole: Digits,
  fraction: Digits,
  is_capital: Bool,
  power_sign: Sign,
  power: Power,
  power_width: Width,
} where whole.size + fraction.size > 0

fn joined(digits: [Digit]) -> Text { digits.map(digit => "{digit}").join("") }

fn Scientific.logged(self) -> Text {
  "{@sign}{joined(@whole)}{if @fraction.is_empty() { "" } else { "." }}{joined(@fraction)}"
    + "{if @is_capital { "E" } else { "e" }}{@power_sign}{@power.zero_pad(@power_width)}"
}

// Pads the digits with zeros on both sides, and moves the point.
fn Scientific.written_out(self) -> Text {
  zeros = "0".repeat(@power + 1)
  digits = "{zeros}{joined(@whole)}{joined(@fraction)}{zeros}"
  point = zeros.size + @whole.size + if @power_sign == "-" { -@power } else { @power }
  "{@sign}{digits[..point]}.{digits[point..]}"
}

// Returns what was read from the two files, or else the mistake in one of them.
fn read_both(limits: Str, reading: Str) -> (List<Sensor>, List<Point>, Text) {
  {
    var rack = Rack.parse("{header},allowed_dip,min_pressure_span,tolerance\nA,0,9,{limits}\n")
    rack.add_run("sensor,raw,pressure\nA,1,{reading}\n")
    (rack.sensors.values(), rack.readings["A"], "")
  } catch e {
    ([], [], "{e}")
  }
}

test "in any cell, a pressure with an exponent means the number written out" (number: Scientific) {
  (limits, reading) = each(
    ("#,1000000000000,,,", "1"),
    ("-1000000000000,#,,,", "1"),
    ("{widest_range},#,,", "1"),
    ("{widest_range},,#,", "1"),
    ("{widest_range},,,#", "1"),
    ("{widest_range},,,#%", "1"),
    ("{widest_range},,,", "#"),
  )
  (logged, written_out) = (number.logged(), number.written_out())
  expect read_both(limits.replace("#", logged), reading.replace("#", logged))
    == read_both(limits.replace("#", written_out), reading.replace("#", written_out))
}
