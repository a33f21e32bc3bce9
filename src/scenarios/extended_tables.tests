// Tables under --extend.
import server/scenarios { CommandResult, Peers }
import ./commands { dry_run, push }
import ./fake_gateway { FakeGateway }
import ./racks { Gauge, rack_of }

with scenarios, Peers = FakeGateway {}

const ten_bar = "0,4000,0,10"
const partial = "800,2 2000,5.2 3200,8"
const scattered_end = "800,2 2000,5.2 3180,8 3220,8"

test "a row is added at each end that falls short, and only with --extend" {
  rack = rack_of([
    Gauge { name: "BOTH", readings: partial, ranges: ten_bar },
    Gauge { name: "HIGH", readings: "0,0 1000,2.6 2000,4.8", ranges: ten_bar },
    Gauge { name: "FULL", readings: "0,0 2000,5.5 4000,10", ranges: ten_bar },
    Gauge { name: "BACK", readings: "800,2 2000,5 2400,4.5 3200,8", ranges: ten_bar },
  ])
  expect dry_run(rack, "--extend --show-tables") == CommandResult {
    exit_code: 1,
    stdout: """
      BOTH  accepted  3 breakpoints and 2 added, largest error 0
          0,0
          800,2
          2000,5.2
          3200,8
          4000,10
      HIGH  accepted  3 breakpoints and 1 added, largest error 0
          0,0
          1000,2.6
          2000,4.8
          4000,9.6
      FULL  accepted  3 breakpoints, largest error 0
          0,0
          2000,5.5
          4000,10
      BACK  rejected  it doubles back from pressure 5 at 2000 counts to pressure 4.5 at 2400 counts
      3 accepted, 1 rejected

      """,
  }

  expect dry_run(rack, "--show-tables") == CommandResult {
    exit_code: 1,
    stdout: """
      BOTH  accepted  3 breakpoints, largest error 0
          800,2
          2000,5.2
          3200,8
      HIGH  accepted  3 breakpoints, largest error 0
          0,0
          1000,2.6
          2000,4.8
      FULL  accepted  3 breakpoints, largest error 0
          0,0
          2000,5.5
          4000,10
      BACK  rejected  it doubles back from pressure 5 at 2000 counts to pressure 4.5 at 2400 counts
      3 accepted, 1 rejected

      """,
  }
}

test "an added pressure is rounded to a millionth, with a half going higher" {
  rack = rack_of([
    Gauge { name: "THIRD", readings: "100,1 400,2", ranges: "0,1100,0,5" },
    Gauge { name: "MINUS", readings: "-100,-0.5 300,1.500001", ranges: "-300,300,-2,2" },
    Gauge { name: "HALVE", readings: "100,-0.5 300,0.500001", ranges: "0,400,-2,2" },
  ])
  expect dry_run(rack, "--extend --show-tables") == CommandResult {
    stdout: """
      THIRD  accepted  2 breakpoints and 2 added, largest error 0
          0,0.666667
          100,1
          400,2
          1100,4.333333
      MINUS  accepted  2 breakpoints and 1 added, largest error 0
          -300,-1.5
          -100,-0.5
          300,1.500001
      HALVE  accepted  2 breakpoints and 2 added, largest error 0
          0,-1
          100,-0.5
          300,0.500001
          400,1.000002
      3 accepted, 0 rejected

      """,
  }
}

test "a table stops short where its line leaves the declared pressures" {
  widest = "-1000000000000,1000000000000"
  rack = rack_of([
    Gauge { name: "STOP", readings: "410,0 3031,8" },
    Gauge { name: "BOTH", readings: "1000,2 3000,8" },
    Gauge { name: "NONE", readings: "1000,2 3000,8", ranges: "0,4095,1.997001,8.002999" },
    Gauge { name: "HUGE", readings: "0,0 100000000000,300000000000", ranges: "{widest},{widest}" },
  ])
  expect dry_run(rack, "--extend --show-tables") == CommandResult {
    stdout: """
      STOP  accepted  2 breakpoints and 1 added, largest error 0
          410,0
          3031,8
          3686,9.999237
      BOTH  accepted  2 breakpoints and 2 added, largest error 0
          334,0.002
          1000,2
          3000,8
          3666,9.998
      NONE  accepted  2 breakpoints, largest error 0
          1000,2
          3000,8
      HUGE  accepted  2 breakpoints and 2 added, largest error 0
          -333333333333,-999999999999
          0,0
          100000000000,300000000000
          333333333333,999999999999
      4 accepted, 0 rejected

      """,
  }
}

test "two rows are set aside before thinning, even if neither is needed" {
  rack = rack_of([
    Gauge { name: "BEND", readings: "1000,0 2000,4 3000,7 4000,9 5000,10", ranges: "0,6000,-5,15" },
    Gauge { name: "FITS", readings: partial, ranges: ten_bar },
    Gauge { name: "FULL", readings: "0,0 1000,4 2000,7 3000,9 4000,10", ranges: ten_bar },
  ])
  expect dry_run(rack, "--extend --max-breakpoints 5 --show-tables") == CommandResult {
    stdout: """
      BEND  accepted  3 breakpoints of 5 and 2 added, largest error 0.5
          0,-2.5
          1000,0
          3000,7
          5000,10
          6000,12.5
      FITS  accepted  3 breakpoints and 2 added, largest error 0
          0,0
          800,2
          2000,5.2
          3200,8
          4000,10
      FULL  accepted  3 breakpoints of 5, largest error 0.5
          0,0
          2000,7
          4000,10
      3 accepted, 0 rejected

      """,
  }
}

test "the tolerance is judged after extending, and the spans before" {
  rack = rack_of([
    Gauge { name: "OVER", readings: scattered_end, ranges: ten_bar, tolerance: "0.048" },
    Gauge { name: "EVEN", readings: scattered_end, ranges: ten_bar, tolerance: "0.05" },
    Gauge { name: "DEAD", readings: "2000,5 2020,5.05", ranges: ten_bar },
  ])
  expect dry_run(rack, "--extend") == CommandResult {
    exit_code: 1,
    stdout: """
      OVER  rejected  its table misses pressure 8 at 3220 counts by 0.05, and its tolerance is 0.048
      EVEN  accepted  3 breakpoints and 2 added, largest error 0.05
      DEAD  rejected  its table's span of counts is 20, and must be at least 40
      1 accepted, 2 rejected

      """,
  }
}

test "the size is only to blame if the whole fit, extended, would meet the tolerance" {
  rack = rack_of([
    Gauge { name: "SIZE", readings: scattered_end, ranges: ten_bar, tolerance: "0.1" },
    Gauge { name: "ENDS", readings: scattered_end, ranges: ten_bar, tolerance: "0.048" },
    Gauge { name: "LINE", readings: "800,2 2000,5 3200,8", ranges: ten_bar, tolerance: "0" },
  ])
  expect dry_run(rack, "--extend --max-breakpoints 4") == CommandResult {
    exit_code: 1,
    stdout: """
      SIZE  rejected  its table misses pressure 5.2 at 2000 counts by 0.2, and its tolerance is 0.1; all 3 breakpoints would meet it
      ENDS  rejected  its table misses pressure 5.2 at 2000 counts by 0.2, and its tolerance is 0.048
      LINE  accepted  2 breakpoints of 3 and 2 added, largest error 0
      1 accepted, 2 rejected

      """,
  }
}

test "it's the extended table that goes live, and it stays within the declared pressures" {
  rack = rack_of([
    Gauge { name: "BOTH", readings: partial, ranges: ten_bar },
    Gauge { name: "STOP", readings: "410,0 2000,5 3031,8" },
  ])
  expect push(rack, "--extend --max-breakpoints 4") == CommandResult {
    stdout: """
      BOTH  updated   table t1, 2 breakpoints of 3 and 2 added, largest error 0.2
      STOP  updated   table t2, 2 breakpoints of 3 and 1 added, largest error 0.14689
      2 updated, 0 rejected, 0 failed

      """,
  }

  expect Peers.active_files["BOTH"] == "raw,pressure\n0,0\n800,2\n3200,8\n4000,10\n"
  expect Peers.active_files["STOP"] == "raw,pressure\n410,0\n3031,8\n3686,9.999237\n"
}
