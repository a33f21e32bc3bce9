// Writes a curve as the table file that the gateway reads.
import ./curves { Curve }
import ./sensors { Point, format_pressure, spells_pressure }

pub spec fn spells_row(line: [u8], point: Point) -> Bool {
  cells = line.parts(',')
  cells.size == 2
    and parsed_int(cells[0]) == point.raw
    and spells_pressure(cells[1], point.pressure)
}

// Read as CSV, the file has a header and then exactly these breakpoints. Every line is ended.
pub spec fn spells_table(file: [u8], breakpoints: [Point]) -> Bool {
  lines = file.parts('\n')
  lines.size == breakpoints.size + 2
    and lines[0] == "raw,pressure"
    and (every i, point in breakpoints { spells_row(lines[i + 1], point) })
    and lines[lines.size - 1] == ""
}

pub fn row(point: Point) -> Text {
  claim spells_row(result, point) and not result.has('\n')

  "{point.raw},{format_pressure(point.pressure)}"
}

pub fn table_file(curve: Curve) -> Text {
  claim spells_table(result, curve.rows)

  var file = "raw,pressure"
  for point in curve.rows { file.add("\n{row(point)}") }
  file + "\n"
}
