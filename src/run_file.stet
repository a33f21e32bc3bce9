// Reads a run file, which pairs the sensors' counts with the reference pressure.
import csv
import ./csv_files { InvalidCsv, for_each_row }
import ./sensors { Counts, Name, Point, Pressure }

pub type InvalidRun = cut_off | no_readings

pub InvalidRun is Shown {
  fn text(self) -> LogLine {
    match self {
      :cut_off => "it may be cut off in the middle of a line; if it's complete, add a line break"
      :no_readings => "it has no readings"
    }
  }
}

pub data RunRow { sensor: Name, raw: Counts, pressure: Pressure }
RunRow is csv.Csv

spec fn rows_so_far() -> [RunRow] {
  csv.Reader.decode<RunRow>.calls.filter_map(call => call.result)
}

// The readings in the rows that have been read, and that have this name.
pub spec fn readings_so_far(name: Str) -> [Point] {
  rows_so_far()
    .filter(row => row.sensor == name)
    .map(row => Point { raw: row.raw, pressure: row.pressure })
}

// Passes on each reading, with its sensor's name and the number of its line.
pub fn for_each_reading<E>(contents: [u8], handle: fn(Str, Point, Int) fails E) {
  // A cut may fall inside a character, which doesn't mean that the encoding is wrong.
  text = contents.trim_partial_char().utf8() else fail InvalidCsv.not_utf8
  if not contents.ends_with("\n") { fail InvalidRun.cut_off }

  var is_empty = true
  for_each_row<RunRow>(text, optional_columns: [], handle: (row, line) => {
    handle(row.sensor, Point { raw: row.raw, pressure: row.pressure }, line)
    is_empty = false
  })

  if is_empty { fail InvalidRun.no_readings }
}
