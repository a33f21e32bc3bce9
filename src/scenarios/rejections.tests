// Which fits are rejected, and the reasons that the report gives.
import server/scenarios { CommandResult, Peers }
import ./commands { dry_run, push }
import ./fake_gateway { FakeGateway }
import ./racks { Gauge, RackFiles, rack_of, run_columns, sensor_columns }

with scenarios, Peers = FakeGateway {}

// ## Readings

test "a stray reading, a single one, none at all and an undeclared name each give their reason" {
  sensors_csv = "{sensor_columns}\nA,0,1000,0,10\nB,0,1000,0,10\nC,0,1000,0,10\n"
  run_csv = "{run_columns}\nA,0,0\nA,900,10.5\nB,1,1\nD\u{1b}E,1,1\n"
  expect dry_run(RackFiles(sensors_csv, [run_csv])) == CommandResult {
    exit_code: 1,
    stdout: """
      A    rejected  pressure 10.5 at 900 counts is outside its declared range
      B    rejected  its readings don't rise, so there's only one breakpoint
      C    rejected  it has no readings
      D\u{fffd}E  rejected  it isn't in the sensors file
      0 accepted, 4 rejected

      """,
  }
}

test "a fall is averaged out up to the allowed dip, and beyond that the fit doubles back" {
  dipping = "100,0 500,5 502,4.5 900,10"
  rack = rack_of([
    Gauge { name: "EVEN", readings: dipping, allowed_dip: "0.5" },
    Gauge { name: "OVER", readings: dipping, allowed_dip: "0.499999" },
    Gauge { name: "STEP", readings: "100,0 500,5 510,4.6 520,4.2 900,10", allowed_dip: "0.5" },
    Gauge { name: "FULL", readings: "100,0 4095,9 4095,10" },
    Gauge {
      name: "HALF",
      readings: "-2,-1 -1,-1 1,0.000002 2,0.000001",
      ranges: "-10,10,-1,1",
      allowed_dip: "0.000001",
    },
  ])
  expect dry_run(rack, "--show-tables") == CommandResult {
    exit_code: 1,
    stdout: """
      EVEN  accepted  3 breakpoints, largest error 0.263158
          100,0
          501,4.75
          900,10
      OVER  rejected  it doubles back from pressure 5 at 500 counts to pressure 4.5 at 502 counts
      STEP  rejected  it doubles back from pressure 5 at 500 counts to pressure 4.2 at 520 counts
      FULL  rejected  it doubles back from pressure 10 at 4095 counts to pressure 9 at 4095 counts
      HALF  accepted  2 breakpoints, largest error 0.333334
          -1,-1
          2,0.000002
      2 accepted, 3 rejected

      """,
  }
}

// ## Minimum spans

test "neither a dead sensor nor noise at one pressure goes live" {
  rack = rack_of([
    Gauge { name: "A", readings: "410,0 411,10" },
    Gauge { name: "B", readings: "2040,5 2043,5.002" },
  ])
  expect push(rack) == CommandResult {
    exit_code: 1,
    stdout: """
      A  rejected  its table's span of counts is 1, and must be at least 41
      B  rejected  its table's span of counts is 3, and must be at least 41
      0 updated, 2 rejected, 0 failed

      """,
  }

  expect Peers.arrivals.is_empty()
}

test "a table has to span a hundredth of each range, and equal is enough" {
  rack = rack_of([
    Gauge { name: "DEAD", readings: "410,0 411,10" },
    Gauge { name: "BOTH", readings: "2040,5 2043,5.002" },
    Gauge { name: "FLAT", readings: "2040,5 2140,5.002" },
    Gauge { name: "EDGE", readings: "100,1 141,1.1" },
    Gauge { name: "NEAR", readings: "100,1 140,1.1" },
  ])
  expect dry_run(rack) == CommandResult {
    exit_code: 1,
    stdout: """
      DEAD  rejected  its table's span of counts is 1, and must be at least 41
      BOTH  rejected  its table's span of counts is 3, and must be at least 41
      FLAT  rejected  its table's span of pressure is 0.002, and must be at least 0.1
      EDGE  accepted  2 breakpoints, largest error 0
      NEAR  rejected  its table's span of counts is 40, and must be at least 41
      1 accepted, 4 rejected

      """,
  }
}

test "a sensor may declare its own minimum spans, and 0 turns a check off" {
  rack = rack_of([
    Gauge { name: "PART", readings: "410,0 1230,2.5", min_pressure_span: "9" },
    Gauge { name: "WEAK", readings: "410,0 3409,10", min_raw_span: "3000" },
    Gauge {
      name: "FULL",
      readings: "410,0 3410,10",
      min_raw_span: "3000",
      min_pressure_span: "10",
    },
    Gauge {
      name: "TINY",
      readings: "410,0 411,0.000001",
      min_raw_span: "0",
      min_pressure_span: "0",
    },
    Gauge { name: "VACU", readings: "-10,-0.01 11,0", ranges: "-1000,1001,-1,0.000001" },
  ])
  expect dry_run(rack) == CommandResult {
    exit_code: 1,
    stdout: """
      PART  rejected  its table's span of pressure is 2.5, and must be at least 9
      WEAK  rejected  its table's span of counts is 2999, and must be at least 3000
      FULL  accepted  2 breakpoints, largest error 0
      TINY  accepted  2 breakpoints, largest error 0
      VACU  rejected  its table's span of pressure is 0.01, and must be at least 0.010001
      2 accepted, 3 rejected

      """,
  }
}

test "a span is that of the pooled table, and every other reason comes first" {
  rack = rack_of([
    Gauge { name: "POOL", readings: "400,0 420,0 3400,10 3416,10", min_raw_span: "3000" },
    Gauge { name: "BACK", readings: "410,5 411,4", min_raw_span: "3000" },
    Gauge { name: "SAME", readings: "410,5 411,5", min_raw_span: "3000" },
    Gauge { name: "OVER", readings: "410,9 411,11", min_raw_span: "3000" },
  ])
  expect dry_run(rack) == CommandResult {
    exit_code: 1,
    stdout: """
      POOL  rejected  its table's span of counts is 2998, and must be at least 3000
      BACK  rejected  it doubles back from pressure 5 at 410 counts to pressure 4 at 411 counts
      SAME  rejected  its readings don't rise, so there's only one breakpoint
      OVER  rejected  pressure 11 at 411 counts is outside its declared range
      0 accepted, 4 rejected

      """,
  }
}

// ## Tolerance

test "an error equal to the tolerance is enough, and a table that misses it isn't shown" {
  scattered = "400,0 2010,5 1990,5 3600,10"
  rack = rack_of([
    Gauge { name: "EVEN", readings: scattered, tolerance: "0.03125" },
    Gauge { name: "OVER", readings: scattered, tolerance: "0.031249" },
    Gauge { name: "NONE", readings: scattered },
    Gauge { name: "ZERO", readings: scattered, tolerance: "0" },
    Gauge { name: "TRUE", readings: "400,0 3600,10", tolerance: "0" },
  ])
  expect dry_run(rack, "--show-tables") == CommandResult {
    exit_code: 1,
    stdout: """
      EVEN  accepted  3 breakpoints, largest error 0.03125
          400,0
          2000,5
          3600,10
      OVER  rejected  its table misses pressure 5 at 1990 counts by 0.03125, and its tolerance is 0.031249
      NONE  accepted  3 breakpoints, largest error 0.03125
          400,0
          2000,5
          3600,10
      ZERO  rejected  its table misses pressure 5 at 1990 counts by 0.03125, and its tolerance is 0
      TRUE  accepted  2 breakpoints, largest error 0
          400,0
          3600,10
      3 accepted, 2 rejected

      """,
  }
}

test "a percentage is rounded down, and the reason names the lowest of the worst readings" {
  (readings, ranges) = ("400,-1 2010,4 1990,4 3600,9", "0,4095,-1,9")
  rack = rack_of([
    Gauge { name: "EVEN", readings, ranges, tolerance: "0.3125%" },
    Gauge { name: "DOWN", readings, ranges, tolerance: "0.312499 %" },
    Gauge { name: "WIDE", readings, ranges, tolerance: "100%" },
    Gauge {
      name: "PAIR",
      readings: "400,0 2000,5.1 2000,4.9 3600,10",
      allowed_dip: "0.2",
      tolerance: "0.5%",
    },
  ])
  expect dry_run(rack) == CommandResult {
    exit_code: 1,
    stdout: """
      EVEN  accepted  3 breakpoints, largest error 0.03125
      DOWN  rejected  its table misses pressure 4 at 1990 counts by 0.03125, and its tolerance is 0.031249
      WIDE  accepted  3 breakpoints, largest error 0.03125
      PAIR  rejected  its table misses pressure 4.9 at 2000 counts by 0.1, and its tolerance is 0.05
      2 accepted, 2 rejected

      """,
  }
}
