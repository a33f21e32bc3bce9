// Tables under --max-breakpoints, and the rows that --show-tables gives for them.
import server/scenarios { CommandResult, Peers }
import ./commands { dry_run, push }
import ./fake_gateway { FakeGateway }
import ./racks { Gauge, rack_of }

with scenarios, Peers = FakeGateway {}

const bend = "0,0 1000,4 2000,7 3000,9 4000,10"
const pooled = "0,0 800,0 1400,3 2400,5.5 3400,7.5"
const wavy = "0,0 500,0.5 1000,6 1500,8 2000,9 2500,10"

test "the report gives a thinned table's size and error, and the size of its fit" {
  rack = rack_of([
    Gauge { name: "BEND", readings: bend },
    Gauge { name: "KNEE", readings: "0,0 1000,5 2000,8 3000,9.25 4000,10" },
    Gauge { name: "WAVY", readings: wavy },
  ])
  expect dry_run(rack, "--max-breakpoints 4") == CommandResult {
    stdout: """
      BEND  accepted  3 breakpoints of 5, largest error 0.5
      KNEE  accepted  4 breakpoints of 5, largest error 0.25
      WAVY  accepted  4 breakpoints of 6, largest error 0.666667
      3 accepted, 0 rejected

      """,
  }
}

test "it's the thinned table that goes live" {
  (limit, summary, rows) = each(
    (2, "2 breakpoints of 5, largest error 2", "0,0\n4000,10"),
    (3, "3 breakpoints of 5, largest error 0.5", "0,0\n2000,7\n4000,10"),
    (1024, "5 breakpoints, largest error 0", bend.replace(" ", "\n")),
  )
  expect push(rack_of([Gauge { name: "A", readings: bend }]), "--max-breakpoints {limit}")
    == CommandResult {
      stdout: "A  updated   table t1, {summary}\n1 updated, 0 rejected, 0 failed\n",
    }

  expect Peers.active_files["A"] == "raw,pressure\n{rows}\n"
}

test "the thinned table is held to the tolerance, and the reason says if the size is to blame" {
  rack = rack_of([
    Gauge { name: "BEND", readings: bend, tolerance: "5%" },
    Gauge { name: "SIZE", readings: bend, tolerance: "0.4" },
    Gauge { name: "POOL", readings: pooled, tolerance: "1" },
    Gauge { name: "POOR", readings: pooled, tolerance: "0.9" },
    Gauge { name: "DEAD", readings: "400,0 404,0 420,10", tolerance: "0" },
  ])
  expect dry_run(rack, "--max-breakpoints 3") == CommandResult {
    exit_code: 1,
    stdout: """
      BEND  accepted  3 breakpoints of 5, largest error 0.5
      SIZE  rejected  its table misses pressure 4 at 1000 counts by 0.5, and its tolerance is 0.4; all 5 breakpoints would meet it
      POOL  accepted  2 breakpoints of 4, largest error 1
      POOR  rejected  its table misses pressure 0 at 800 counts by 1, and its tolerance is 0.9
      DEAD  rejected  its table's span of counts is 18, and must be at least 41
      2 accepted, 3 rejected

      """,
  }

  expect push(rack, "--max-breakpoints 3").exit_code == 1
  expect Peers.tables.values().map(uploaded => uploaded.sensor) == ["BEND", "POOL"]
}

test "a thinned table may meet a tolerance that its whole fit would miss" {
  readings = "0,0 400,4 500,4 501,6 1000,10"
  rack = rack_of([Gauge { name: "A", readings, ranges: "0,1000,0,10", tolerance: "1" }])
  expect dry_run(rack, "--max-breakpoints 2 --show-tables") == CommandResult {
    stdout: """
      A  accepted  2 breakpoints of 4, largest error 1
          0,0
          1000,10
      1 accepted, 0 rejected

      """,
  }
}

test "a dry run shows each accepted table's rows, and none for a rejected one" {
  rack = rack_of([
    Gauge { name: "BEND", readings: bend },
    Gauge { name: "BACK", readings: "0,0 1000,5 2000,4 3000,9 4000,10" },
    Gauge { name: "FITS", readings: "0,0 2000,5 4000,10" },
    Gauge { name: "LINE", readings: "0,0 1000,2.5 2000,5 3000,7.5 4000,10" },
  ])
  expect dry_run(rack, "--max-breakpoints 3 --show-tables") == CommandResult {
    exit_code: 1,
    stdout: """
      BEND  accepted  3 breakpoints of 5, largest error 0.5
          0,0
          2000,7
          4000,10
      BACK  rejected  it doubles back from pressure 5 at 1000 counts to pressure 4 at 2000 counts
      FITS  accepted  3 breakpoints, largest error 0
          0,0
          2000,5
          4000,10
      LINE  accepted  2 breakpoints of 5, largest error 0
          0,0
          4000,10
      3 accepted, 1 rejected

      """,
  }
}

test "the rows show which breakpoints were kept" {
  rack = rack_of([
    Gauge { name: "TIED", readings: "0,0 1000,4 2000,7 3000,9" },
    Gauge { name: "WAVY", readings: wavy },
    Gauge { name: "POOL", readings: pooled },
  ])
  expect dry_run(rack, "--max-breakpoints 3 --show-tables") == CommandResult {
    stdout: """
      TIED  accepted  3 breakpoints of 4, largest error 0.5
          0,0
          1000,4
          3000,9
      WAVY  accepted  2 breakpoints of 6, largest error 2
          0,0
          2500,10
      POOL  accepted  2 breakpoints of 4, largest error 1
          400,0
          3400,7.5
      3 accepted, 0 rejected

      """,
  }
}
