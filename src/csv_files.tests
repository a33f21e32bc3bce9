// These go through a rack, so that they cover both kinds of file.
import ./helpers { points }
import ./rack { Rack, header, problem_in_run, problem_in_sensors }
import ./sensors { Point }

fn stray_quote_on(line: Int) -> Text {
  "line {line}: a cell holds a line break, so look for a stray quote"
}

// ## Quotes

// A note as it's typed in a file. As a heading, `plain` repeats the one beside it.
table Note | typed: Str         | ends_on_its_line: Bool {
  plain    | "note"             | true
  blank    | ""                 | true
  quoted   | `"1/4"" port, up"` | true
  ditto    | `"`                | false
  with_lf  | "\"note\n\""       | false
  with_cr  | "\"up\rdown\""     | false
}

// A line has two ignored columns, and its note is in one of them.
data NotedLine { note: Note, is_note_first: Bool, follows_blank_line: Bool }
type NotedLines = List<NotedLine> where it.size >= 2

// Also returns the number of the first line whose note runs past its end.
fn with_notes(rows: [Text], lines: [NotedLine], ending: Str) -> (Text, Int?) {
  var file = "", first_broken: Int? = none
  for at, line in lines {
    if line.follows_blank_line { file.add(ending) }
    if first_broken is none and not line.note.ends_on_its_line {
      first_broken = file.count("\n") + 1
    }

    (first, last) = if line.is_note_first {
      (line.note.typed, "note")
    } else {
      ("note", line.note.typed)
    }

    file.add("{first},{rows[at]},{last}{ending}")
  }

  (file, first_broken)
}

test "each line of a run gives a reading, or the first that runs on is named" (lines: NotedLines) {
  rows = List.filled_by(lines.size, at => if at == 0 { "sensor,raw,pressure" } else { "A,{at},1" })
  (file, first_broken) = with_notes(rows, lines, each("\n", "\r\n"))
  if first_broken is some(line) {
    expect problem_in_run(file) == stray_quote_on(line)
    return
  }

  var rack = Rack.parse("{header}\nA,0,9,0,9\n")
  rack.add_run(file)
  expect rack.readings["A"]
    == List.filled_by(lines.size - 1, at => Point { raw: at + 1, pressure: 1 })
}

test "each line declares a sensor, or the first that runs on is named" (lines: NotedLines) {
  rows = List.filled_by(lines.size, at => if at == 0 { header } else { "S{at},0,{at},0,9" })
  (file, first_broken) = with_notes(rows, lines, each("\n", "\r\n"))
  if first_broken is some(line) {
    expect problem_in_sensors(file) == stray_quote_on(line)
    return
  }

  expect Rack.parse(file).sensors.map((name, sensor) => "{name} {sensor.max_raw}")
    == List.filled_by(lines.size - 1, at => "S{at + 1} {at + 1}")
}

test "a heading of two lines is refused, even if it's a repeat" {
  expect problem_in_run("\nsensor,raw,pressure,unit,\"unit\n\"\nA,1,1,,\n") == stray_quote_on(2)
}

test "a mistake that comes before a stray quote keeps its own message" {
  expect problem_in_run("sensor,raw,pressure\n\"A\",1\nA,1,\"\n")
    == "a row has a different number of cells than the header, on line 2"
}

// ## Other columns

// With few headings, they're often repeated.
table Heading | written: Str {
  unit        | "unit"
  loose_unit  | " Unit "
  blank       | ""
  space       | " "
  awkward     | "a \"note\", or two"
}

data OtherColumn { position: u8, heading: Heading, cell: Text }

fn with_columns(file: Str, columns: [OtherColumn]) -> Text {
  var rows = csv.rows(file, ',')
  for column in columns {
    at = Int(column.position) % (rows[0].size + 1)
    rows[0].insert(at, column.heading.written)
    for edit row in rows[1..] { row.insert(at, column.cell) }
  }

  var writer = csv.Writer.for_programs(',')
  for row in rows { writer.write_row(row) }
  writer.take_text()
}

test "columns that are ignored may share a heading" {
  var rack = Rack.parse("{header}\nA,0,9,0,9\n")
  rack.add_run("sensor,raw,unit,pressure,unit\nA,1,counts,2,bar\n")
  expect rack.readings.get("A") == points([(1, 2)])
}

test "a column that's used can't be repeated" {
  repeated = "two columns have the same name, on line 1"
  expect problem_in_run("sensor,raw,x,pressure,x,{each("sensor", "raw", " Pressure")}\n")
    == repeated
  expect problem_in_sensors("{header},allowed_dip,{each("min_raw", "allowed_dip")}\n") == repeated
}

test "other columns of one line change nothing, in either file" (columns: List<OtherColumn>) {
  sensors_csv = "{header},allowed_dip\nA,1,9,2,8,0.5\n"
  wide_sensors = with_columns(sensors_csv, columns)
  wide_run = with_columns("sensor,raw,pressure\nA,1,2\nA,3,4\n", columns)
  if columns.any(column => column.cell.has('\n') or column.cell.has('\r')) {
    expect problem_in_sensors(wide_sensors) == stray_quote_on(2)
    expect problem_in_run(wide_run) == stray_quote_on(2)
    return
  }

  var rack = Rack.parse(wide_sensors)
  rack.add_run(wide_run)
  expect rack.sensors == Rack.parse(sensors_csv).sensors
  expect rack.readings == Map.of_pairs([("A", points([(1, 2), (3, 4)]))])
}

// ## Mistyped headings

type OptionalColumn = allowed_dip | min_raw_span | min_pressure_span | tolerance

table Key | typed: Str | plain: Str {
  e       | "e"        | "e"
  big_n   | "N"        | "n"
  accent  | "É"        | "é"
  digit   | "2"        | "2"
  dash    | "-"        | ""
  space   | "\u{a0}"   | ""
}

type Slip = adds(Key) | drops | changes(Key) | swaps
type Slips = List<(u8, Slip)> where it.size <= 4

// Returns the column's heading as it was typed, and its plain form.
fn mistype(column: OptionalColumn, slips: Slips, suffix: [Key]) -> (Text, Text) {
  var keys = column.name.char_list().map(c => ("{c}", "{c}".replace("_", "")))
  for (position, slip) in slips {
    at = Int(position) % keys.size
    match slip {
      :adds(key) => keys.insert(at, (key.typed, key.plain))
      :drops => _ = keys.remove(at)
      :changes(key) => keys[at] = (key.typed, key.plain)
      :swaps => keys.swap(at, max(at - 1, 0))
    }
  }

  for key in suffix { keys.push((key.typed, key.plain)) }
  (keys.map(key => key.0).join(""), keys.map(key => key.1).join(""))
}

// The textbook's table of the fewest characters to add, drop or change.
fn edit_distance(a: [Char], b: [Char]) -> Int {
  var row = List.filled_by(b.size + 1, j => j)
  for i, c in a {
    var next: List<Int> = [i + 1]
    for j, d in b {
      next.push(min(min(next[j], row[j + 1]) + 1, row[j] + Int(c != d)))
    }

    row = next
  }

  row[b.size]
}

test "a heading is refused exactly when it's a near miss for a missing column" (
  column: OptionalColumn,
  slips: Slips,
  suffix: List<Key>,
  present: Set<OptionalColumn>,
) {
  (heading, plain) = mistype(column, slips, each([], suffix))
  if heading.lower_ascii() == column.name { return }  // That's no slip.

  meant = column.name.replace("_", "")
  is_near = plain.starts_with(meant) or edit_distance(plain.char_list(), meant.char_list()) <= 2
  others = present.map(other => ",{other.name}").join("")
  problem = problem_in_sensors("{heading},{header}{others}\n1,A,0,9,0,9{",1".repeat(present.size)}")
  if is_near and not present.has(column) {
    expect problem.starts_with("the heading ") and problem.contains(heading)
    expect problem.ends_with(" looks like {column.name}, which is missing")
  } else {
    expect problem == ""
  }

  expect problem_in_run("sensor,raw,pressure,{heading}\nA,1,1,1\n") == ""
}
