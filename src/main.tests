// The command's main job, on a simulated machine with a fake gateway. The other tests of the whole
// command are in scenarios/, by topic.
import server/scenarios { CommandResult, Peers }
import ./scenarios/commands { push, with_mixed_rack }
import ./scenarios/fake_gateway { FakeGateway }
import ./scenarios/racks { Gauge, mixed_rack_tables, rack_of }

with scenarios, Peers = FakeGateway {}

// Only this file can name `main`, so the tests in scenarios/ reach it through here.
pub fn with_main_installed(files: [(Str, [u8])], scene: fn()) {
  scenarios.run(main, autostart: false, files: files, scene)
}

test "accepted curves become active, and a rejected one is never sent" {
  with_mixed_rack(calpush => {
    expect calpush.push() == CommandResult {
      exit_code: 1,
      stdout: """
        A  updated   table t1, 3 breakpoints, largest error 0.05
        B  rejected  it doubles back from pressure 10 at 550 counts to pressure 5 at 600 counts
        C  updated   table t2, 2 breakpoints, largest error 0
        2 updated, 1 rejected, 0 failed

        """,
    }

    expect Peers.active_files == mixed_rack_tables
  })
}

test "the exit code is 0 if every sensor is updated" {
  rack = rack_of([Gauge { name: "rack 1/../é", readings: "0,0 9,9", ranges: "0,9,0,9" }])
  expect push(rack).exit_code == 0
  expect Peers.active_files.keys() == ["rack 1/../é"]
}

test "a dry run fits each sensor to all of its runs, and sends nothing" {
  with_mixed_rack(calpush => {
    expect calpush.push("--dry-run") == CommandResult {
      exit_code: 1,
      stdout: """
        A  accepted  3 breakpoints, largest error 0.05
        B  rejected  it doubles back from pressure 10 at 550 counts to pressure 5 at 600 counts
        C  accepted  2 breakpoints, largest error 0
        2 accepted, 1 rejected

        """,
    }

    expect Peers.tables.is_empty()
  })
}
