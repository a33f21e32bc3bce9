// These tests run the real main on a simulated machine.
import server/scenarios { CommandResult, run_command, write_file }

with scenarios

const header = "sensor,min_raw,max_raw,min_pressure,max_pressure"
const columns = "sensor,raw,pressure"

// A and C are sound, and B doubles back.
fn with_rack(scene: fn()) {
  files: [(Str, [u8])] = [
    ("sensors.csv", "{header}\nA,0,1000,0,10\nB,0,1000,0,10\nC,0,1000,0,10\n"),
    ("up.csv", "{columns}\nA,100,0\nA,496,5\nA,900,10\nB,100,0\nB,600,5\nB,550,10\nC,0,0\n"),
    ("down.csv", "{columns}\nA,504,5\nC,800,7.5\n"),
  ]
  scenarios.run(main, autostart: false, files: files, scene)
}

test "each sensor is fitted to all of its runs" {
  with_rack(() => {
    expect run_command("sensors.csv up.csv down.csv") == CommandResult {
      exit_code: 1,
      stdout: """
        A  accepted  3 breakpoints, largest error 0.05
        B  rejected  it doubles back from pressure 10 at 550 counts to pressure 5 at 600 counts
        C  accepted  2 breakpoints, largest error 0
        2 accepted, 1 rejected

        """,
    }
  })
}

test "every other rejection gives its reason" {
  with_rack(() => {
    write_file("odd.csv", "{columns}\nA,0,0\nA,900,10.5\nB,1,1\n\"D\nE\",1,1\n")
    expect run_command("sensors.csv odd.csv") == CommandResult {
      exit_code: 1,
      stdout: """
        A    rejected  pressure 10.5 at 900 counts is outside its declared range
        B    rejected  its readings don't rise, so there's only one breakpoint
        C    rejected  it has no readings
        D\u{fffd}E  rejected  it isn't in the sensors file
        0 accepted, 4 rejected

        """,
    }
  })
}

test "a mistake in any file stops the run" {
  with_rack(() => {
    write_file("bad.csv", "{columns}\nA,1,1\nA,x,1\n")
    expect run_command("sensors.csv up.csv bad.csv") == CommandResult {
      exit_code: 2,
      stderr: "calpush: \"bad.csv\": raw: must be a whole number, on line 3\n",
    }

    expect run_command("sensors.csv up.csv gone.csv")
      == CommandResult { exit_code: 2, stderr: "calpush: \"gone.csv\": no such file or folder\n" }
    expect run_command("sensors.csv").exit_code == 2
  })
}
