// These tests run the real main on a simulated machine, against a fake gateway.
import server/scenarios { CommandResult, Peers, peer_address, run_command, write_file }
import ./model { ModelRack }
import ./scenarios/fake_gateway { FakeGateway, Fault }

with scenarios
with Peers = FakeGateway {}

// ## Running the command

// Only this file can name `main`, so the tests in scenarios/ reach it through here.
pub fn with_main_installed(files: [(Str, [u8])], scene: fn()) {
  scenarios.run(main, autostart: false, files: files, scene)
}

const header = "sensor,min_raw,max_raw,min_pressure,max_pressure"
const columns = "sensor,raw,pressure"

// A and C are sound, and B doubles back.
fn with_rack(scene: fn()) {
  files: [(Str, [u8])] = [
    ("sensors.csv", "{header}\nA,0,1000,0,10\nB,0,1000,0,10\nC,0,1000,0,10\n"),
    ("up.csv", "{columns}\nA,100,0\nA,496,5\nA,900,10\nB,100,0\nB,600,5\nB,550,10\nC,0,0\n"),
    ("down.csv", "{columns}\nA,504,5\nC,800,7.5\n"),
  ]
  _ = peer_address("gateway")  // This creates the peer, so that a test can set its behavior.
  with_main_installed(files, scene)
  expect Peers.tables.all((_, uploaded) => uploaded.sensor != "B")
}

const file_for_a = "raw,pressure\n100,0\n500,5\n900,10\n"
const file_for_c = "raw,pressure\n0,0\n800,7.5\n"

fn push(arguments: Str = "sensors.csv up.csv down.csv") -> CommandResult {
  run_command("--gateway {peer_address("gateway")} {arguments}")
}

// ## Tests

test "accepted curves become active, and a rejected one is never sent" {
  with_rack(() => {
    expect push() == CommandResult {
      exit_code: 1,
      stdout: """
        A  updated   table t1, 3 breakpoints, largest error 0.05
        B  rejected  it doubles back from pressure 10 at 550 counts to pressure 5 at 600 counts
        C  updated   table t2, 2 breakpoints, largest error 0
        2 updated, 1 rejected, 0 failed

        """,
    }

    expect Peers.active_files == Map.of_pairs([("A", file_for_a), ("C", file_for_c)])
  })
}

test "the exit code is 0 if every sensor is updated" {
  with_rack(() => {
    write_file("one.csv", "{header}\nrack 1/../é,0,9,0,9\n")
    write_file("run.csv", "{columns}\nrack 1/../é,0,0\nrack 1/../é,9,9\n")
    expect push("one.csv run.csv").exit_code == 0
    expect Peers.active_files.keys() == ["rack 1/../é"]
  })
}

test "a dry run fits each sensor to all of its runs, and sends nothing" {
  with_rack(() => {
    expect push("--dry-run sensors.csv up.csv down.csv") == CommandResult {
      exit_code: 1,
      stdout: """
        A  accepted  3 breakpoints, largest error 0.05
        B  rejected  it doubles back from pressure 10 at 550 counts to pressure 5 at 600 counts
        C  accepted  2 breakpoints, largest error 0
        2 accepted, 1 rejected

        """,
    }

    expect Peers.tables.is_empty()
  })
}

// ## Generated racks

// Returns a sensor's status and how the rest of its line begins, and checks what the gateway has.
fn check_sensor(rack: ModelRack, name: model.Name, is_dry_run: Bool) -> (Text, Text) {
  uploads = Peers.tables.entry_list().filter(entry => entry.value.sensor == name.name)
  active_file = Peers.active_files.get(name.name)
  fitted = rack.fit(name) catch rejection {
    expect uploads.is_empty() and active_file is none
    return ("rejected", rejection.reason)
  }

  if is_dry_run { return ("accepted", "{fitted.summary}\n") }

  fault = Peers.faults.get(name.name)
  expect uploads.map(entry => entry.value.file)
    == if fault == :refuses_upload { [] } else { [fitted.file] }
  expect active_file
    == if fault is none | some(:loses_activation_reply) { fitted.file } else { none }
  match fault {
    none => ("updated", "table {uploads[0].key}, {fitted.summary}\n")
    some(:refuses_upload | :damages_file) => ("failed", "unchanged, as the upload wasn't confirmed")
    some(:refuses_activation) => ("failed", "unchanged, as table {uploads[0].key} wasn't activated")
    some(:refuses_activation_with_200 | :loses_activation_reply) =>
      ("failed", "check the gateway, as table {uploads[0].key} may")
  }
}

test "any rack's report, exit code and tables match a plain model" (
  rack: ModelRack,
  faults: List<(model.Name, Fault)>,
  shows_tables: Bool,
) {
  is_dry_run = each(true, false)
  for (name, fault) in faults.first_items(2) { Peers.set_fault(name.name, fault) }
  with_rack(() => {
    write_file("sensors.csv", rack.sensors_file())
    write_file("up.csv", rack.run_file(rack.first_run))
    write_file("down.csv", rack.run_file(rack.second_run))
    var arguments = "sensors.csv up.csv down.csv{rack.options()}"
    if is_dry_run { arguments.add(" --dry-run") }
    if shows_tables { arguments.add(" --show-tables") }
    run = push(arguments)

    names = rack.names()
    lines = run.stdout.lines().filter(line => not line.starts_with(" "))
    expect lines.size == names.size + 1 and run.stderr == ""
    if is_dry_run { expect Peers.arrivals.is_empty() }

    var counts = Map.of(["accepted", "updated", "rejected", "failed"], status => ("{status}", 0))
    var whole_report = ""
    for at, name in names {
      (status, details) = check_sensor(rack, name, is_dry_run)
      expect "{lines[at]}\n".starts_with("{name.name}  {status.pad_end(8)}  {details}")
      counts.increment(status)

      whole_report.add("{lines[at]}\n")
      if shows_tables and status is "accepted" | "updated" {
        for row in rack.fit(name).file.lines()[1..] { whole_report.add("    {row}\n") }
      }
    }

    expect run.stdout == "{whole_report}{lines[names.size]}\n"
    expect lines[names.size]
      == if is_dry_run {
        "{counts["accepted"]} accepted, {counts["rejected"]} rejected"
      } else {
        "{counts["updated"]} updated, {counts["rejected"]} rejected, {counts["failed"]} failed"
      }

    expect run.exit_code == if counts["failed"] > 0 { 3 } else { min(counts["rejected"], 1) }
  })
}
