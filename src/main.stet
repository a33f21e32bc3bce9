import cli
import client
import io
import settings
import sockets
import system
import tasks
import ./curves { Curve }
import ./distances { largest_error }
import ./gateway { Gateway }
import ./pacing
import ./pooling
import ./rack { Rack }
import ./report { Outcome, Status }
import ./sensors { Point }
import ./shapes { Shape }
import ./thinning { MaxBreakpoints }

// A rejected fit is never uploaded.
claim before Gateway.upload(_, curve) { last curves.fit returned curve }

// A table is activated only after the gateway has confirmed its upload.
claim before Gateway.activate(_, stored) { last Gateway.upload returned stored }

claim never uses network except [Gateway.upload, Gateway.activate]

// No request can skip its turn.
claim never uses network except [pacing.PacedClient.post]

// A dry run sends nothing.
claim before Gateway.upload(_, _) {
  any cli.read<Options>(_, _, _, _, _) returned options { not options.is_dry_run }
}

// No table is too large for the gateway.
claim before Gateway.upload(_, curve) {
  any cli.read<Options>(_, _, _, _, _) returned options {
    if options.max_breakpoints is some(most) { curve.rows.size <= most }
  }
}

// Every request is made for a sensor of the rack that was read, so `calibrate`'s claims cover it.
claim never uses network except [calibrate]

claim before calibrate(loaded, _, _, _) {
  last read_rack returned found and identical(found, loaded)
}

// Fits a calibration curve to each sensor's reference runs, and pushes it to the gateway.
data Options {
  // CSV: sensor, min_raw, max_raw, min_pressure, max_pressure, and optionally allowed_dip,
  // min_raw_span, min_pressure_span, tolerance. A sensor is rejected if its table misses a reading
  // by more than its tolerance, which is a pressure (0.05) or a percentage of its range (0.25%)
  sensors_file: cli.File,
  run_files: RunFiles,                 // CSV: sensor, raw, pressure
  gateway_url: cli.Setting?,           // the gateway's address
  rate: pacing.RequestsPerSecond = 2,  // the most requests to send in a second
  max_breakpoints: MaxBreakpoints?,    // thin each table to at most this many breakpoints
  // carry each table on to min_raw and max_raw, along the line through its first and last
  // breakpoints, or as far as that stays in the pressure range. The added rows are estimates, and
  // two of --max-breakpoints are set aside for them
  extends: Bool,
  is_dry_run: Bool,    // fit and report, but send nothing
  shows_tables: Bool,  // print each accepted or updated table's rows under its line
}
  where shapes.leaves_room(max_breakpoints, extends),
    "--max-breakpoints must be at least 4 with --extend"

type RunFiles = List<cli.File> where it.size > 0

Options is cli.Cli {
  sensors_file as "SENSORS",
  run_files as "RUN",
  gateway_url as "--gateway URL",
  extends as "--extend",
  is_dry_run as "--dry-run",
  shows_tables as "--show-tables"
}

fn Options.shape(self) -> Shape {
  claim result.max_breakpoints == @max_breakpoints and result.extends == @extends
  claim never panics

  Shape { max_breakpoints: @max_breakpoints, extends: @extends }
}

type BadInput { message: LogLine }

// Everything is read first, so that a mistake in any file stops the run before it has begun.
fn read_rack(options: Options) -> Rack {
  claim if succeeds {
    Rack.add_run.calls.size == options.run_files.size and Rack.add_run never failed
  }

  // Nothing is sent without a rack, and no run in one ends in the middle of a line.
  claim every Rack.add_run(_, run_csv) returned _ { run_csv.ends_with("\n") }
  claim before Rack.add_run(_, run_csv) { last io.read returned contents and contents == run_csv }

  var loaded = parse_file(options.sensors_file, contents => Rack.parse(contents))
  for file in options.run_files { parse_file(file, contents => loaded.add_run(contents)) }
  loaded
}

fn parse_file<T: Owned, E: Shown>(file: cli.File, parse: fn([u8]) -> T fails E) -> T {
  contents = io.read(file.path()) catch e { fail BadInput { message: "{e}" } }
  parse(contents) catch e {
    fail BadInput { message: "{file.path()}: {system.unquoted_line("{e}")}" }
  }
}

// Returns none for a dry run.
fn chosen_gateway(options: Options) -> Gateway? {
  if options.is_dry_run { return none }
  address = options.gateway_url else fail BadInput { message: "give --gateway URL, or --dry-run" }
  url = settings.parse_url(address.setting())
    else fail BadInput { message: "--gateway must be an http or https URL" }
  gateway.at(url, options.rate) catch e { fail BadInput { message: "--gateway: {e}" } }
}

// Apart from any rows that --extend puts beyond their ends, it has only fitted breakpoints.
spec fn invents_no_breakpoint(curve: Curve, readings: [Point], shape: Shape) -> Bool {
  (shape.extends or curve.added_count == 0) and any start in 0..=curve.added_count {
    kept = curve.rows[start..curve.rows.size - (curve.added_count - start)]
    thinning.is_taken_from(kept, pooling.breakpoints(readings))
  }
}

spec fn sent_nothing() -> Bool {
  Gateway.upload never called and Gateway.activate never called
}

// The rules that these claims name are those in NOTES.md.
fn calibrate(loaded: Rack, name: Str, destination: Gateway?, shape: Shape) -> Outcome {
  // Rule 3: what's pushed for a name is the fit of that sensor's own limits and readings.
  claim before curves.fit(sensor, readings, given) {
    loaded.sensors.get(name) == sensor and readings == loaded.readings_of(name) and given == shape
  }

  claim before Gateway.upload(_, curve) {
    last curves.fit returned curve and curve.sensor.name == name
  }

  claim before Gateway.activate(_, stored) { stored.sensor == name }

  // Rule 2: what's uploaded meets the declared tolerance.
  claim before Gateway.upload(_, curve) {
    loaded.sensors.get(name) is some(sensor)
      and curves.meets_tolerance(curve.rows, loaded.readings_of(name), sensor)
  }

  // Rule 4: it fits the gateway, and neither thinning nor extending has changed a breakpoint.
  claim before Gateway.upload(_, curve) {
    invents_no_breakpoint(curve, loaded.readings_of(name), shape)
      and if shape.max_breakpoints is some(most) { curve.rows.size <= most }
  }

  // Rule 7: no step is repeated, and each outcome says how far the steps really got.
  claim curves.fit.calls.size <= 1
    and Gateway.upload.calls.size <= 1
    and Gateway.activate.calls.size <= 1

  claim match result {
    :undeclared => not loaded.sensors.has(name) and sent_nothing()
    :rejected(reason) => curves.fit failed reason and sent_nothing()
    :accepted(curve) => curves.fit returned curve and sent_nothing()
    :interrupted => sent_nothing()
    :upload_failed(_) => Gateway.upload failed _ and Gateway.activate never called
    :activation_failed(failure, table_id) => last Gateway.upload returned stored
      and stored.id == table_id
      and (failure is :unknown(_) or Gateway.activate failed :not_done(_))
    :updated(curve, table_id) => last Gateway.upload(_, curve) returned stored
      and stored.id == table_id
      and last Gateway.activate(_, stored) returned _
  }

  // So does the word that the report gives it, which is always one that the totals count.
  claim match report.status_of(result) {
    :accepted => destination is none and curves.fit returned _
    :updated => destination is not none and Gateway.activate returned _
    :rejected => not loaded.sensors.has(name) or curves.fit failed _
    :failed => destination is not none and curves.fit returned _ and not Gateway.activate returned _
  }

  // And the error that it shows is that of the rows that it shows.
  claim if result is :accepted(curve) | :updated(curve, _) {
    curve.largest_error == largest_error(loaded.readings_of(name), curve.rows)
  }

  // A dry run sends nothing.
  claim if destination is none { sent_nothing() }

  sensor = loaded.sensors.get(name) else return :undeclared
  readings = loaded.readings.get(name) else []
  curve = curves.fit(sensor, readings, shape) catch rejection { return :rejected(rejection) }

  target = destination else return :accepted(curve)
  if tasks.is_canceled() { return :interrupted }
  stored = target.upload(curve) catch failure { return :upload_failed(failure) }
  target.activate(stored) catch failure { return :activation_failed(failure, stored.id) }
  :updated(curve, stored.id)
}

spec fn statuses_so_far() -> [Status] {
  calibrate.calls.filter_map(call => call.result).map(outcome => report.status_of(outcome))
}

// Each line is printed as soon as it's known, since a large rack takes minutes.
fn calibrate_all(loaded: Rack, destination: Gateway?, options: Options) -> u8 {
  // Each of the rack's names is calibrated once, in order.
  claim before calibrate(_, name, _, _) { loaded.names().get(calibrate.calls.size) == name }
  claim calibrate.calls.size == loaded.names().size
  claim before calibrate(_, _, _, shape) { shape == options.shape() }

  // The report is an entry for each of those outcomes, and then their totals.
  claim Console.print.calls.size == loaded.names().size + 1
  claim before Console.print(text) {
    if loaded.names().get(Console.print.calls.size) is some(name) {
      last calibrate(_, calibrated, _, _) returned outcome
        and calibrated == name
        and report.is_entry_for(text, name, outcome, options.shows_tables)
    } else {
      report.are_totals(text, statuses_so_far(), is_dry_run: destination is none)
    }
  }

  claim report.is_exit_code(result, statuses_so_far())

  // A push never exits with 0 while a sensor is left on its old table.
  claim if result == 0 and destination is not none {
    every calibrate(_, _, _, _) returned outcome { outcome is :updated(_, _) }
  }

  names = loaded.names()
  name_width = names.map(name => name.char_count()).max() else 0
  var statuses = List<Status>()
  for at, name in names {
    invariant calibrate.calls.size == at and Console.print.calls.size == at
    invariant statuses == statuses_so_far()
    invariant every calibrate(_, _, _, _) returned outcome {
      statuses.has(report.status_of(outcome))
        and (destination is none or outcome is not :accepted(_))
    }

    outcome = calibrate(loaded, name, destination, options.shape())
    Console.print(report.entry(name, name_width, outcome, options.shows_tables))
    statuses.push(report.status_of(outcome))
  }

  Console.print(report.totals(statuses, is_dry_run: destination is none))
  report.exit_code(statuses)
}

fn main() -> u8 {
  claim every calibrate_all(_, _, _) returned code { result == code }

  // Sound options and files always lead to a report.
  claim if chosen_gateway returned _ and read_rack returned _ { calibrate_all.calls.size == 1 }

  // Nothing but --dry-run makes a run a dry one, and the options for tables are passed on as given.
  claim before calibrate_all(_, destination, given) {
    last cli.read<Options>(_, _, _, _, _) returned options
      and (destination is none) == options.is_dry_run
      and given.shape() == options.shape()
      and given.shows_tables == options.shows_tables
  }

  options = cli.read<Options>("calpush") catch e { return cli.report(e) }
  (destination, loaded) = (chosen_gateway(options), read_rack(options)) catch e {
    return io.report(2, "calpush: {e.message}")
  }

  // The pool is quiet because the report already says why a request failed.
  with pacing.Turns = pacing.limiter(options.rate), Http = client.new_pool(quiet: true) {
    // Ctrl-C stops the requests, but the report is still finished.
    (exit_code, received) = sockets.until_signal(
      [:int, :term, :hup],
      5s,
      () => calibrate_all(loaded, destination, options),
    )
    if received is some(signal) { Signals.exit_with_signal(signal) }
    exit_code
  }
}
