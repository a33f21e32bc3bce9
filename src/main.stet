import cli
import io
import system
import ./curves
import ./rack { Rack }
import ./report { FitSummary, Outcome, Status }

// Fits a calibration curve to each sensor's reference runs.
data Options { sensors_file: cli.File, run_files: RunFiles }

type RunFiles = List<cli.File> where it.size > 0

Options is cli.Cli { sensors_file as "SENSORS", run_files as "RUN" }

type BadInput { message: LogLine }

// Everything is read first, so that a mistake in any file stops the run before it has begun.
fn read_rack(options: Options) -> Rack {
  var loaded = parse_file(options.sensors_file, text => Rack.parse(text))
  for file in options.run_files { parse_file(file, text => loaded.add_run(text)) }
  loaded
}

fn parse_file<T: Owned, E: Shown>(file: cli.File, parse: fn(Str) -> T fails E) -> T {
  text = io.read_text(file.path()) catch e { fail BadInput { message: "{e}" } }
  parse(text) catch e {
    fail BadInput { message: "{file.path()}: {system.unquoted_line("{e}")}" }
  }
}

fn calibrate(loaded: Rack, name: Str) -> Outcome {
  sensor = loaded.sensors.get(name) else return :undeclared
  readings = loaded.readings.get(name) else []
  curve = curves.fit(sensor, readings) catch rejection { return :rejected(rejection) }
  :accepted(FitSummary {
    breakpoint_count: curve.breakpoints.size,
    largest_error: curve.largest_error(readings),
  })
}

fn calibrate_all(loaded: Rack) -> u8 {
  names = loaded.names()
  name_width = names.map(name => name.char_count()).max() else 0
  var statuses = List<Status>()
  for name in names {
    outcome = calibrate(loaded, name)
    Console.print(report.line(name, name_width, outcome))
    statuses.push(report.status_of(outcome))
  }

  Console.print(report.totals(statuses))
  report.exit_code(statuses)
}

fn main() -> u8 {
  options = cli.read<Options>("calpush") catch e { return cli.report(e) }
  loaded = read_rack(options) catch e { return io.report(2, "calpush: {e.message}") }
  calibrate_all(loaded)
}
