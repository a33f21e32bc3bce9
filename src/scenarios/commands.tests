// The ways in which a scenario runs the command on a rack.
import server/scenarios {
  CommandResult, HostProcess, Peers, peer_address, run_command, start_command,
}
import ../main { with_main_installed }
import ./fake_gateway { FakeGateway }
import ./racks { RackFiles, mixed_rack }

with scenarios, Peers = FakeGateway {}

// The command, with a rack's files as its operands.
pub data Calpush { operands: Text }

pub fn Calpush.run(self, options: Str) -> CommandResult { run_command("{options} {@operands}") }

pub fn Calpush.push(self, options: Str = "") -> CommandResult {
  @run("--gateway {peer_address("gateway")} {options}")
}

pub fn Calpush.start_push(self, options: Str = "") -> HostProcess {
  start_command("--gateway {peer_address("gateway")} {options} {@operands}")
}

// Runs a scene, for a test that has more to do than run the command once.
pub fn with_rack(rack: RackFiles, scene: fn(Calpush)) {
  _ = peer_address("gateway")  // This creates the peer, so that the scene can set its behavior.
  calpush = Calpush { operands: rack.files.map(((name, _)) => name).join(" ") }
  with_main_installed(
    rack.files.map(((name, contents)) => (name[..], contents[..])),
    () => scene(calpush),
  )
}

// Whatever the scene does, the rejected fit mustn't reach the gateway.
pub fn with_mixed_rack(scene: fn(Calpush)) {
  with_rack(mixed_rack(), scene)
  expect Peers.tables.all((_, uploaded) => uploaded.sensor != "B")
}

pub fn dry_run(rack: RackFiles, options: Str = "") -> CommandResult {
  var run = CommandResult {}
  with_rack(rack, calpush => { run = calpush.run("--dry-run {options}") })
  run
}

pub fn push(rack: RackFiles, options: Str = "") -> CommandResult {
  var run = CommandResult {}
  with_rack(rack, calpush => { run = calpush.push(options) })
  run
}

// Expects exit code 2, no report and no request. Returns the message.
pub fn refusal_in(run: CommandResult) -> Text {
  expect run.exit_code == 2 and run.stdout == "" and Peers.arrivals.is_empty()
  run.stderr
}
