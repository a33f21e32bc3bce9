// Generated racks and faults, run through the whole command and compared with ../model.tests.
import server/scenarios { Peers }
import ../model { ModelRack }
import ./commands { push }
import ./fake_gateway { FakeGateway, Fault }
import ./racks { RackFiles }

with scenarios, Peers = FakeGateway {}

// Returns a sensor's status and how the rest of its line begins, and checks what the gateway has.
fn check_sensor(rack: ModelRack, name: model.Name, is_dry_run: Bool) -> (Text, Text) {
  uploads = Peers.tables.entry_list().filter(entry => entry.value.sensor == name.name)
  active_file = Peers.active_files.get(name.name)
  fitted = rack.fit(name) catch rejection {
    expect uploads.is_empty() and active_file is none
    return ("rejected", rejection.reason)
  }

  if is_dry_run { return ("accepted", "{fitted.summary}\n") }

  fault = Peers.faults.get(name.name)
  expect uploads.map(entry => entry.value.file)
    == if fault == :refuses_upload { [] } else { [fitted.file] }
  expect active_file
    == if fault is none | some(:loses_activation_reply) { fitted.file } else { none }
  match fault {
    none => ("updated", "table {uploads[0].key}, {fitted.summary}\n")
    some(:refuses_upload | :damages_file) => ("failed", "unchanged, as the upload wasn't confirmed")
    some(:refuses_activation) => ("failed", "unchanged, as table {uploads[0].key} wasn't activated")
    some(:refuses_activation_with_200 | :loses_activation_reply) =>
      ("failed", "check the gateway, as table {uploads[0].key} may")
  }
}

test "any rack's report, exit code and tables match a plain model" (
  rack: ModelRack,
  faults: List<(model.Name, Fault)>,
  shows_tables: Bool,
) {
  is_dry_run = each(true, false)
  for (name, fault) in faults.first_items(2) { Peers.set_fault(name.name, fault) }
  var options = rack.options()
  if is_dry_run { options.add(" --dry-run") }
  if shows_tables { options.add(" --show-tables") }
  (first_run, second_run) = (rack.run_file(rack.first_run), rack.run_file(rack.second_run))
  run = push(RackFiles(rack.sensors_file(), [first_run, second_run]), options)

  names = rack.names()
  lines = run.stdout.lines().filter(line => not line.starts_with(" "))
  expect lines.size == names.size + 1 and run.stderr == ""
  if is_dry_run { expect Peers.arrivals.is_empty() }

  var counts = Map.of(["accepted", "updated", "rejected", "failed"], status => ("{status}", 0))
  var whole_report = ""
  for at, name in names {
    (status, details) = check_sensor(rack, name, is_dry_run)
    expect "{lines[at]}\n".starts_with("{name.name}  {status.pad_end(8)}  {details}")
    counts.increment(status)

    whole_report.add("{lines[at]}\n")
    if shows_tables and status is "accepted" | "updated" {
      for row in rack.fit(name).file.lines()[1..] { whole_report.add("    {row}\n") }
    }
  }

  expect run.stdout == "{whole_report}{lines[names.size]}\n"
  expect lines[names.size]
    == if is_dry_run {
      "{counts["accepted"]} accepted, {counts["rejected"]} rejected"
    } else {
      "{counts["updated"]} updated, {counts["rejected"]} rejected, {counts["failed"]} failed"
    }

  expect run.exit_code == if counts["failed"] > 0 { 3 } else { min(counts["rejected"], 1) }
}
