// Reads the rows of a CSV file that a person may have typed, and refuses the slips that CSV allows.
import csv
import ./near_misses { looks_like_column }

pub type InvalidCsv =
  | not_utf8
  | line_break_in_cell(line: Int)
  | mistyped_heading(heading: Text, column: Text)

pub InvalidCsv is Shown {
  fn text(self) -> LogLine {
    match self {
      :not_utf8 => "it isn't UTF-8 text"
      :line_break_in_cell(line) =>
        "line {line}: a cell holds a line break, so look for a stray quote"
      :mistyped_heading(heading, column) =>
        "the heading {heading} looks like {column}, which is missing"
    }
  }
}

// Passes on each row, with the number of its line. The file may lack any of `optional_columns`,
// unless one of its headings looks like a slip for it.
pub fn for_each_row<T: csv.Csv + Owned, E>(
  text: Str,
  optional_columns: [Str],
  handle: fn(take T, Int) fails E,
) {
  {
    used = csv.column_names<T>()
    tidied = without_unused_repeats(text, used)
    var reader = csv.named_reader(tidied else text, ',')
    if not optional_columns.is_empty() { check_headings(reader.names, used, optional_columns) }
    reader.rename_columns(heading => column_name(heading))
    options = csv.RecordOptions { allow_missing: optional_columns, trim_cells: true }
    while next_row(edit reader) { handle(reader.decode<T>(options), reader.line) }
  } catch csv.ParseError(problem) {
    // A stray quote can also spoil its row, and then the reader's complaint points elsewhere.
    line = find_open_quote(text, problem.line) else fail problem
    fail InvalidCsv.line_break_in_cell(line)
  }
}

// ## Quotes

pub spec fn is_one_line(row: [Text]) -> Bool {
  every cell in row { not cell.has('\n') and not cell.has('\r') }
}

// CSV allows a line break in a cell, but then two ditto marks hide all the rows between them.
fn next_row(edit reader: csv.Reader) -> Bool {
  claim if succeeds and result { is_one_line(reader.row) }

  if not reader.next() { return false }
  if reader.row.any(cell => cell.has('\n') or cell.has('\r')) {
    fail InvalidCsv.line_break_in_cell(reader.line)
  }

  true
}

// Returns the first line, up to `last_line`, that ends inside a quoted cell.
fn find_open_quote(text: Str, last_line: Int) -> Int? {
  var number = 0
  for line in text.split('\n') {
    number += 1
    if number > last_line { break }
    if not line.has('"') { continue }
    _ = csv.rows(line.cut('\r').0, ',') catch e {
      if e.kind is :unclosed_quote { return number }
    }
  }

  none
}

// ## Headings

fn column_name(heading: Str) -> Text { heading.trim().lower_ascii() }

// The reader refuses a repeated heading unless it's empty, so this empties those of columns that
// aren't used. It returns none if there are none, to save copying a large file.
fn without_unused_repeats(text: Str, used: [Text]) -> Text? {
  var header = csv.reader(text, ',')
  if not next_row(edit header) { return none }

  var seen = Set<Text>(), changes = List<csv.Change>()
  for column, heading in header.row {
    name = column_name(heading)
    if heading.is_empty() or used.has(name) { continue }
    if seen.has(name) { changes.push(:set(header.row_number, column, "")) }
    seen.add(name)
  }

  if changes.is_empty() { return none }
  csv.with_changes(text, csv.Writer.for_programs(','), changes) catch csv.MissingRow(_) {
    panic("the header's row was just read")
  }
}

// An unknown column is ignored, so a slip in an optional one's heading would turn its check off.
fn check_headings(headings: [Text], used: [Text], optional_columns: [Str]) {
  names = headings.map(heading => column_name(heading))
  for column in optional_columns {
    if names.has(column) { continue }
    for at, heading in headings {
      if not used.has(names[at]) and looks_like_column(heading, column) {
        fail InvalidCsv.mistyped_heading(heading, column)
      }
    }
  }
}
