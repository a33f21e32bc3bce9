import cli
import client
import io
import settings
import sockets
import system
import tasks
import ./curves
import ./gateway { Gateway }
import ./rack { Rack }
import ./report { FitSummary, Outcome, Status }

// A rejected fit is never uploaded.
claim before Gateway.upload(_, curve) { last curves.fit returned curve }

// A table is activated only after the gateway has confirmed its upload.
claim before Gateway.activate(_, stored) { last Gateway.upload returned stored }

claim never uses network except [Gateway.upload, Gateway.activate]

// Every request is made for a sensor of the rack that was read, so `calibrate`'s claims cover it.
claim never uses network except [calibrate]
claim before calibrate(loaded, _, _) { last read_rack returned found and identical(found, loaded) }

// Fits a calibration curve to each sensor's reference runs, and pushes it to the gateway.
data Options {
  sensors_file: cli.File,  // CSV: sensor, min_raw, max_raw, min_pressure, max_pressure, allowed_dip
  run_files: RunFiles,  // CSV: sensor, raw, pressure
  gateway_url: cli.Setting?,  // the gateway's address
  rate: gateway.RequestsPerSecond = 2,  // the most requests to send in a second
  is_dry_run: Bool,  // fit and report, but send nothing
}

type RunFiles = List<cli.File> where it.size > 0

Options is cli.Cli {
  sensors_file as "SENSORS",
  run_files as "RUN",
  gateway_url as "--gateway URL",
  is_dry_run as "--dry-run"
}

type BadInput { message: LogLine }

// Everything is read first, so that a mistake in any file stops the run before it has begun.
fn read_rack(options: Options) -> Rack {
  claim if succeeds {
    Rack.add_run.calls.size == options.run_files.size and Rack.add_run never failed
  }

  var loaded = parse_file(options.sensors_file, text => Rack.parse(text))
  for file in options.run_files { parse_file(file, text => loaded.add_run(text)) }
  loaded
}

fn parse_file<T: Owned, E: Shown>(file: cli.File, parse: fn(Str) -> T fails E) -> T {
  text = io.read_text(file.path()) catch e { fail BadInput { message: "{e}" } }
  parse(text) catch e {
    fail BadInput { message: "{file.path()}: {system.unquoted_line("{e}")}" }
  }
}

// Returns none for a dry run.
fn chosen_gateway(options: Options) -> Gateway? {
  if options.is_dry_run { return none }
  address = options.gateway_url else fail BadInput { message: "give --gateway URL, or --dry-run" }
  url = settings.parse_url(address.setting())
    else fail BadInput { message: "--gateway must be an http or https URL" }
  gateway.at(url, options.rate) catch e { fail BadInput { message: "--gateway: {e}" } }
}

fn calibrate(loaded: Rack, name: Str, destination: Gateway?) -> Outcome {
  // What's pushed for a name is the fit of that sensor's own limits and readings.
  claim before curves.fit(sensor, readings) {
    loaded.sensors.get(name) == sensor and readings == loaded.readings_of(name)
  }

  claim before Gateway.upload(_, curve) {
    last curves.fit returned curve and curve.sensor.name == name
  }

  claim before Gateway.activate(_, stored) { stored.sensor == name }

  claim (result is :updated(_, _)) == Gateway.activate returned _
  claim if result is :interrupted | :upload_failed(_) | :rejected(_) | :undeclared {
    Gateway.activate never called
  }

  claim if destination is none {
    Gateway.upload never called and Gateway.activate never called
  }

  sensor = loaded.sensors.get(name) else return :undeclared
  readings = loaded.readings.get(name) else []
  curve = curves.fit(sensor, readings) catch rejection { return :rejected(rejection) }
  summary = FitSummary {
    breakpoint_count: curve.breakpoints.size,
    largest_error: curve.largest_error(readings),
  }

  target = destination else return :accepted(summary)
  if tasks.is_canceled() { return :interrupted }
  stored = target.upload(curve) catch failure { return :upload_failed(failure) }
  target.activate(stored) catch failure { return :activation_failed(failure, stored.id) }
  :updated(summary, stored.id)
}

// Each line is printed as soon as it's known, since a large rack takes minutes.
fn calibrate_all(loaded: Rack, destination: Gateway?) -> u8 {
  names = loaded.names()
  name_width = names.map(name => name.char_count()).max() else 0
  var statuses = List<Status>()
  for name in names {
    outcome = calibrate(loaded, name, destination)
    Console.print(report.line(name, name_width, outcome))
    statuses.push(report.status_of(outcome))
  }

  Console.print(report.totals(statuses, is_dry_run: destination is none))
  report.exit_code(statuses)
}

fn main() -> u8 {
  options = cli.read<Options>("calpush") catch e { return cli.report(e) }
  (destination, loaded) = (chosen_gateway(options), read_rack(options)) catch e {
    return io.report(2, "calpush: {e.message}")
  }

  // The pool is quiet because the report already says why a request failed.
  with gateway.Turns = gateway.limiter(options.rate), Http = client.new_pool(quiet: true) {
    // Ctrl-C stops the requests, but the report is still finished.
    (exit_code, received) =
      sockets.until_signal([:int, :term, :hup], 5s, () => calibrate_all(loaded, destination))
    if received is some(signal) { Signals.exit_with_signal(signal) }
    exit_code
  }
}
