// A small rack, and a slow, plain model of what should become of it. It shares no code with the
// program. No dip is allowed, so a sound run has one breakpoint for each pressure that it recorded.

// With few names and levels, readings often share a sensor and a pressure.
pub type Name = p | q | r | s
type Level = Int where -2 <= it <= 2

// Each sensor has its own scale, so one that got another's limits or readings would stand out. The
// pressures are in millionths.
table Scale | raw_step: Int   | pressure_step: Int      | lowest_level: Int {
  finest    | 4               | 1                       | -2
  ordinary  | 1000            | 2_500_000               | -2
  oversized | 7               | 30                      | -199  // A hundredth is about two levels.
  widest    | 499_999_999_998 | 499_999_999_999_999_999 | -2
}

// A minimum span, in levels. Without one, its cell is blank.
type Span = Int where 0 <= it <= 4
data Minimums { raw: Span?, pressure: Span? }

// In eighths of a level, or of a quarter of the range. A level is a quarter of most ranges.
type Eighths = Int where 0 <= it <= 8
type Tolerance = pressure(Eighths) | percentage(Eighths)

// The most noise takes the top level out of range, and ties two levels of the finest scale.
type Noise = Int where 0 <= it <= 4

data Row { name: Name, level: Level, noise: Noise }
type Run = List<Row> where 1 <= it.size <= 12
type Names = List<Name> where it.size >= 1
type Limit = Int where 2 <= it <= 4

pub data ModelRack {
  declared: Names,
  scales: [Scale; 4],
  minimums: [Minimums; 4],
  tolerances: [Tolerance?; 4],
  first_run: Run,
  second_run: Run,
  most_kept: Limit?,  // of the fit's own breakpoints
  extends: Bool,
}

pub fn ModelRack.options(self) -> Text {
  (flag, set_aside) = if @extends { (" --extend", 2) } else { ("", 0) }
  most = @most_kept else return flag
  "{flag} --max-breakpoints {most + set_aside}"
}

pub data Reading { raw: Int, pressure: Int }

fn ModelRack.reading(self, row: Row) -> Reading {
  scale = @scales[Int(row.name)]
  Reading { raw: row.level * scale.raw_step + row.noise, pressure: row.level * scale.pressure_step }
}

fn ModelRack.limits(self, name: Name) -> (Reading, Reading) {
  scale = @scales[Int(name)]
  low = Reading {
    raw: scale.lowest_level * scale.raw_step,
    pressure: scale.lowest_level * scale.pressure_step,
  }

  (low, @reading(Row { name, level: 2, noise: 3 }))
}

fn ModelRack.declared_spans(self, name: Name) -> (Int?, Int?) {
  (scale, minimums) = (@scales[Int(name)], @minimums[Int(name)])
  (
    minimums.raw.map(levels => levels * scale.raw_step),
    minimums.pressure.map(levels => levels * scale.pressure_step),
  )
}

fn ModelRack.least_spans(self, name: Name) -> Reading {
  (low, high) = @limits(name)
  (raw, pressure) = @declared_spans(name)
  Reading {
    raw: raw else ((high.raw - low.raw + 99) / 100),
    pressure: pressure else ((high.pressure - low.pressure + 99) / 100),
  }
}

// Returns a sensor's cell in the tolerance column, and what that means in millionths.
fn ModelRack.tolerance(self, name: Name) -> (Text, Int?) {
  (low, high) = @limits(name)
  match @tolerances[Int(name)] {
    none => ("", none)
    some(:pressure(eighths)) => {
      allowed = eighths * @scales[Int(name)].pressure_step / 8
      (written(allowed), allowed)
    }
    some(:percentage(eighths)) =>
      ("{written(eighths * 3_125_000)}%", Int(i128(high.pressure - low.pressure) * eighths / 32))
  }
}

fn written(millionths: Int) -> Text {
  sign = if millionths < 0 { "-" } else { "" }
  var digits = "{millionths.abs() / 1_000_000}.{(millionths.abs() % 1_000_000).zero_pad(6)}"
  while digits.ends_with("0") { _ = digits.pop() }
  "{sign}{digits.trim_suffix(".")}"
}

pub fn ModelRack.sensors_file(self) -> Text {
  var file = "sensor,min_raw,max_raw,min_pressure,max_pressure,tolerance,"
    + "min_raw_span,min_pressure_span\n"
  for name in Set.of(@declared) {
    (low, high) = @limits(name)
    file.add("{name.name},{low.raw},{high.raw},{written(low.pressure)},{written(high.pressure)}")
    file.add(",{@tolerance(name).0}")
    (raw, pressure) = @declared_spans(name)
    file.add(",{raw.map(span => "{span}") else ""},{pressure.map(span => written(span)) else ""}\n")
  }

  file
}

pub fn ModelRack.run_file(self, run: Run) -> Text {
  var file = "sensor,raw,pressure\n"
  for row in run {
    file.add("{row.name.name},{@reading(row).raw},{written(@reading(row).pressure)}\n")
  }

  file
}

// Returns the names in the order of the report.
pub fn ModelRack.names(self) -> List<Name> {
  Set.of(@declared + (@first_run + @second_run).map(row => row.name)).keys()
}

// `reason` is how the rest of the sensor's line begins.
pub data Rejected { reason: Text }
pub data Fitted { file: Text, summary: Text }

pub fn ModelRack.fit(self, name: Name) -> Fitted {
  if not @declared.has(name) { fail Rejected { reason: "it isn't in the sensors file" } }
  rows = (@first_run + @second_run).filter(row => row.name == name)
  readings = rows.map(row => @reading(row))
  if readings.is_empty() { fail Rejected { reason: "it has no readings" } }
  if readings.first_where(reading => reading.raw > @limits(name).1.raw) is some(stray) {
    fail Rejected { reason: "pressure {written(stray.pressure)} at {stray.raw} counts is outside" }
  }

  if readings.any(a => readings.any(b => a.raw <= b.raw and a.pressure > b.pressure)) {
    fail Rejected { reason: "it doubles back" }
  }

  breakpoints = Set.of(readings.map(reading => reading.pressure)).keys().sorted().map(pressure => {
    same = readings.filter(reading => reading.pressure == pressure)
    Reading { raw: nearest(same.sum(reading => reading.raw), same.size), pressure }
  })

  if breakpoints.size < 2 { fail Rejected { reason: "its readings don't rise" } }

  (first, last, least) = (breakpoints[0], breakpoints[breakpoints.size - 1], @least_spans(name))
  if last.raw - first.raw < least.raw {
    fail too_narrow("counts", "{last.raw - first.raw}", "{least.raw}")
  }

  if last.pressure - first.pressure < least.pressure {
    fail too_narrow("pressure", written(last.pressure - first.pressure), written(least.pressure))
  }

  kept = thinned(breakpoints, readings, @most_kept else breakpoints.size)
  (final, whole) = if @extends {
    (extended(kept, @limits(name)), extended(breakpoints, @limits(name)))
  } else {
    (kept, breakpoints)
  }

  error = worst_miss(readings, final)
  if @tolerance(name).1 is some(allowed) and error > allowed {
    worst = readings
      .filter(reading => miss(reading, final) == error)
      .sorted_by(reading => (reading.raw, reading.pressure))[0]
    var reason = "its table misses pressure {written(worst.pressure)} at {worst.raw} counts "
      + "by {written(error)}, and its tolerance is {written(allowed)}"
    if worst_miss(readings, whole) <= allowed {
      reason.add("; all {breakpoints.size} breakpoints would meet it")
    }

    fail Rejected { reason: "{reason}\n" }
  }

  var file = "raw,pressure\n"
  for point in final { file.add("{point.raw},{written(point.pressure)}\n") }
  of_all = if kept == breakpoints { "" } else { " of {breakpoints.size}" }
  added = if final == kept { "" } else { " and {final.size - kept.size} added" }
  Fitted { file, summary: "{kept.size} breakpoints{of_all}{added}, largest error {written(error)}" }
}

fn too_narrow(quantity: Str, span: Str, least: Str) -> Rejected {
  Rejected { reason: "its table's span of {quantity} is {span}, and must be at least {least}\n" }
}

// A half rounds up.
fn nearest(numerator: i128, denominator: i128) -> Int {
  Int((2 * numerator + denominator).floor_div(2 * denominator))
}

fn pressure_at(raw: Int, breakpoints: [Reading]) -> Int {
  low = breakpoints.last_where(point => point.raw <= raw) else return breakpoints[0].pressure
  high = breakpoints.first_where(point => point.raw > raw) else return low.pressure
  low.pressure + nearest(i128(high.pressure - low.pressure) * (raw - low.raw), high.raw - low.raw)
}

fn miss(point: Reading, breakpoints: [Reading]) -> Int {
  (pressure_at(point.raw, breakpoints) - point.pressure).abs()
}

fn worst_miss(readings: [Reading], breakpoints: [Reading]) -> Int {
  readings.map(reading => miss(reading, breakpoints)).sorted()[readings.size - 1]
}

// Lists every candidate, and measures each from scratch.
pub fn thinned(fit: [Reading], readings: [Reading], limit: Int) -> List<Reading> {
  if fit.size <= limit { return fit }
  var candidates: List<List<Reading>> = [[fit[0], fit[fit.size - 1]]]
  for _ in 3..=limit {
    previous = candidates[candidates.size - 1]
    left_out = fit.filter(point => not previous.has(point))
    added = left_out.sorted_by(point => (-miss(point, previous), point.raw))[0]
    candidates.push(fit.filter(point => previous.has(point) or point == added))
  }

  candidates.sorted_by(candidate => (worst_miss(readings, candidate), candidate.size))[0]
}

// `limits` has the sensor's lowest counts and pressure, and its highest.
pub fn extended(kept: [Reading], limits: (Reading, Reading)) -> List<Reading> {
  (first, last) = (kept[0], kept[kept.size - 1])
  below = [walk(first, last, limits.0.raw, limits)].filter(row => row.raw < first.raw)
  above = [walk(last, first, limits.1.raw, limits)].filter(row => row.raw > last.raw)
  below + kept + above
}

// Follows the line from one end of a table toward the goal, in ever smaller steps, and takes each
// step that stays in range.
fn walk(end: Reading, other_end: Reading, goal: Int, limits: (Reading, Reading)) -> Reading {
  (width, height) = (i128(end.raw - other_end.raw), i128(end.pressure - other_end.pressure))
  var reached = end
  for power in reverse 0..42 {
    raw = reached.raw + (goal - reached.raw).clamp(-(1 << power), 1 << power)
    pressure = end.pressure + (2 * height * (raw - end.raw) + width).floor_div(2 * width)
    if limits.0.pressure <= pressure <= limits.1.pressure {
      reached = Reading { raw, pressure: Int(pressure) }
    }
  }

  reached
}
