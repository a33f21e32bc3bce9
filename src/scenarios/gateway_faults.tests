// What the report says, and what the gateway is left with, when requests are refused or lost.
import tasks
import server/scenarios { Behavior, CommandResult, Peers, set_peer, set_peer_behavior, wait }
import ./commands { with_mixed_rack, with_rack }
import ./fake_gateway { FakeGateway }
import ./racks { mixed_rack_tables, sound_rack }

with scenarios, Peers = FakeGateway {}

fn expect_uploads_confirmed_first() {
  expect before Peers.respond(request) {
    request.route != ["POST", "activations"]
      or any Peers.respond(_) returned response {
        response.status == 201 and response.body.contains("\"{request.text_at("table_id")}\"")
      }
  }
}

// Compares each line of a report with the table that the gateway is really using.
fn expect_truthful(run: CommandResult) {
  for name, file in mixed_rack_tables {
    line = run.stdout.lines().first_where(line => line.starts_with("{name} ")) else continue
    if line.contains(" updated ") { expect Peers.active_files.get(name) == file }
    if line.contains(" unchanged, ") { expect not Peers.active_files.has(name) }
  }
}

test "a refused upload is reported with the gateway's reason, and the run goes on" {
  with_mixed_rack(calpush => {
    set_peer_behavior("gateway", Behavior {
      path: "/tables",
      response: :status(422),
      body: "locked\n",
    })

    run = calpush.push()
    reason = "unchanged, as the upload wasn't confirmed: the gateway answered 422 (locked)"
    expect run.exit_code == 3 and Peers.active_files.is_empty()
    expect run.stdout.lines()[0] == "A  failed    {reason}"
    expect run.stdout.lines()[2..] == ["C  failed    {reason}", "0 updated, 1 rejected, 2 failed"]
  })
}

test "a refused activation is reported as unchanged" {
  with_mixed_rack(calpush => {
    set_peer_behavior("gateway", Behavior {
      path: "/activations",
      response: :status(409),
      body: "",
    })

    run = calpush.push()
    expect run.exit_code == 3 and Peers.active_files.is_empty()
    expect run.stdout.lines()[0]
      == "A  failed    unchanged, as table t1 wasn't activated: the gateway answered 409"
  })
}

test "a 200 whose body doesn't confirm the activation isn't reported as updated" {
  body = each(`{"error": "table locked"}`, "<html>Sign in</html>", `{"table_id": "t7"}`)
  with_rack(sound_rack(1), calpush => {
    set_peer_behavior("gateway", Behavior { path: "/activations", response: :status(200), body })
    expect calpush.push() == CommandResult {
      exit_code: 3,
      stdout: "S0  failed    check the gateway, as table t1 may or may not be active: "
        + "the gateway answered 200 ({body})\n0 updated, 0 rejected, 1 failed\n",
    }
  })
}

test "an activation whose reply is lost isn't reported as unchanged" {
  with_mixed_rack(calpush => {
    set_peer_behavior("gateway", Behavior { path: "/activations", delay: 1m })
    run = calpush.push()
    expect run.exit_code == 3 and Peers.active_files.has("A")
    expect run.stdout.starts_with(
      "A  failed    check the gateway, as table t1 may or may not be active: "
    )
  })
}

test "whatever fails, an upload is confirmed before its activation, and the report is true" {
  with_mixed_rack(calpush => {
    run = simulate(() => calpush.push())
    wait(1m)  // Any request that's still on its way arrives.
    expect_truthful(run)

    expect calpush.push().stdout.ends_with("2 updated, 1 rejected, 0 failed\n")
    expect Peers.active_files == mixed_rack_tables
    expect_uploads_confirmed_first()
  })
}

test "a gateway that gets most requests wrong can't upset their order or the report's truth" {
  with_mixed_rack(calpush => {
    set_peer("gateway", :flaky(60))
    run = simulate(only: [], () => calpush.push())
    wait(1m)
    expect run.stdout.lines().size == 4
    expect_truthful(run)
    expect_uploads_confirmed_first()
  })
}

test "two runs at once each activate the tables that they uploaded" {
  with_mixed_rack(calpush => {
    runs = simulate(only: [], () => tasks.map_index(2, _ => calpush.push()))
    expect runs.all(run => run.stdout.ends_with("2 updated, 1 rejected, 0 failed\n"))
    expect Peers.active_files == mixed_rack_tables
    expect_uploads_confirmed_first()
  })
}
