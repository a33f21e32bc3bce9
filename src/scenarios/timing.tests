// Pushes over time: the rate, Ctrl-C, a suspended program and a gateway that asks for a pause.
import sim
import time
import server/scenarios { Behavior, Peers, set_peer_behavior, wait }
import ./commands { Calpush, with_mixed_rack, with_rack }
import ./fake_gateway { FakeGateway, Fault }
import ./racks { sound_rack }

with scenarios, Peers = FakeGateway {}

type Rate = Int where 1 <= it <= 5
type Millis = Int where 0 <= it <= 3000
type Seconds = Int where 0 <= it <= 250
type Hours = Int where -1 <= it <= 1

// A run is killed if it hasn't ended in time, and the next one starts after the gap.
data TimedRun { time_allowed_ms: Millis, gap_ms: Millis }
type TimedRuns = List<TimedRun> where 1 <= it.size <= 3

// With `clock_error`, it's asked for as a date, by a gateway whose clock is off by that much.
data AskedPause { seconds: Seconds, clock_error: Hours?, is_for_uploads: Bool }

fn ask_for(pause: AskedPause) {
  headers: List<(Text, Text)> = if pause.clock_error is some(hours) {
    date = Clock.now() + 1h * hours
    [("date", time.format_http(date)), ("retry-after", time.format_http(date + 1s * pause.seconds))]
  } else {
    [("retry-after", "{pause.seconds}")]
  }

  path = if pause.is_for_uploads { "/tables" } else { "/activations" }
  set_peer_behavior("gateway", Behavior { path, response: :status(429), headers })
}

// Pushes at the default rate, and suspends the program for a while.
fn suspended_push(calpush: Calpush, after: Duration, length: Duration) -> Text {
  process = calpush.start_push()
  wait(after)
  process.signal(:stop)
  wait(length)
  process.signal(:cont)
  expect process.wait_for_exit(1h) is not none
  process.stdout()
}

// ## The rate

test "a large rack is pushed at nearly the rate, and never above it" {
  (option, rate) = each(("", 2), ("--rate 1", 1), ("--rate 7", 7))
  with_rack(sound_rack(20), calpush => {
    expect calpush.push(option).exit_code == 0

    arrivals = Peers.arrivals
    expect arrivals.size == 40
    for i in rate..arrivals.size { expect arrivals[i] - arrivals[i - rate] > 1s }
    expect arrivals[39] - arrivals[0] < 46s / rate
  })
}

test "a run that follows straight after another doesn't exceed the rate" {
  with_rack(sound_rack(1), calpush => {
    for _ in 0..2 { expect calpush.push().exit_code == 0 }
    expect Peers.arrivals[2] - Peers.arrivals[0] > 1s
  })
}

test "however runs follow each other, the gateway never gets more than the rate" (
  rate: Rate,
  runs: TimedRuns,
  fault: Fault?,
) {
  if fault is some(chosen) { Peers.set_fault("S0", chosen) }
  with_rack(sound_rack(2), calpush => {
    for run in runs {
      process = calpush.start_push("--rate {rate}")
      if process.wait_for_exit(Duration.from_ms(run.time_allowed_ms)) is none {
        process.signal(:kill)
      }

      wait(Duration.from_ms(run.gap_ms))
    }

    expect calpush.push("--rate {rate}").stdout.lines()[1].starts_with("S1  updated")

    arrivals = Peers.arrivals
    for i in rate..arrivals.size { expect arrivals[i] - arrivals[i - rate] > 1s }
  })
}

// ## Ctrl-C

test "after Ctrl-C nothing more is sent, and the report is finished" {
  with_mixed_rack(calpush => {
    set_peer_behavior("gateway", Behavior { path: "/activations", delay: 5s })
    process = calpush.start_push()
    wait(2s)
    process.signal(:int)
    expect process.wait_for_exit(1s) == 130 and Peers.arrivals.size == 2

    lines = process.stdout().lines().map(line => "{line}")
    expect lines[0].starts_with("A  failed    check the gateway")
    expect lines[2..]
      == ["C  failed    unchanged, as the run was interrupted", "0 updated, 1 rejected, 2 failed"]
  })
}

test "a sensor that's still waiting for its turn at Ctrl-C says so" {
  with_mixed_rack(calpush => {
    process = calpush.start_push()
    wait(800ms)
    process.signal(:int)
    expect process.wait_for_exit(1s) == 130 and Peers.active_files.is_empty()
    expect process.stdout().lines()[0]
      == "A  failed    unchanged, as table t1 wasn't activated: not sent, as the run was interrupted"
  })
}

// ## Suspensions and pauses

test "a push that was suspended doesn't blame the gateway" {
  with_rack(sound_rack(3), calpush => {
    expect suspended_push(calpush, after: 2s, length: 125s) == """
      S0  updated   table t1, 2 breakpoints, largest error 0
      S1  failed    unchanged, as table t2 wasn't activated: not sent, as it couldn't get its turn within two minutes
      S2  updated   table t3, 2 breakpoints, largest error 0
      2 updated, 0 rejected, 1 failed

      """
  })
}

test "the gateway is only said to have asked for too long a pause if it did" (
  pause: AskedPause?,
  after_ms: Millis,
  suspended_seconds: Seconds,
) {
  // Otherwise the suspension can time out a read of the fake disk, before there's any report.
  sim.set_max_delay(0ms)
  with_rack(sound_rack(3), calpush => {
    if pause is some(asked) { ask_for(asked) }
    report = suspended_push(calpush, Duration.from_ms(after_ms), 1s * suspended_seconds)
    expect report.lines().size == 4
    if report.contains("asked") { expect pause is some(asked) and asked.seconds >= 120 }
  })
}

test "after the gateway asks for too long a pause, the remaining sensors fail at once, and say so" {
  with_mixed_rack(calpush => {
    ask_for(AskedPause { seconds: 121, clock_error: each(none, -1, 0, 1), is_for_uploads: true })
    began = Clock.monotonic()
    expect calpush.push().stdout.lines()[2]
      == "C  failed    unchanged, as the upload wasn't confirmed: "
        + "not sent, as the gateway asked for too long a pause"
    expect Peers.arrivals.size <= 1 and Clock.monotonic() - began < 5s
  })
}
