// Writes a curve as the table file that the gateway reads.
import ./curves { Curve }
import ./sensors { Point, format_pressure, spells_pressure }

spec fn spells_row(line: [u8], point: Point) -> Bool {
  cells = line.parts(',')
  cells.size == 2
    and parsed_int(cells[0]) == point.raw
    and spells_pressure(cells[1], point.pressure)
}

// Read as CSV, the file has a header and then exactly these breakpoints. Every line is ended.
pub spec fn spells_table(file: [u8], breakpoints: [Point]) -> Bool {
  lines = file.parts('\n')
  lines.size == breakpoints.size + 2
    and lines[0] == "raw,pressure"
    and (every i, point in breakpoints { spells_row(lines[i + 1], point) })
    and lines[lines.size - 1] == ""
}

fn row(point: Point) -> Text {
  claim spells_row(result, point) and not result.has('\n')

  pressure = format_pressure(point.pressure)
  proof int_reads_back(point.raw, 0)
  proof parts_join(signed_decimal(point.raw), ',', pressure)
  "{point.raw},{pressure}"
}

proof fn one_more_row(file: [u8], breakpoints: [Point], line: [u8], point: Point) {
  require spells_table(file + "\n", breakpoints), spells_row(line, point), not line.has('\n')
  claim spells_table(file + "\n" + line + "\n", breakpoints + [point])

  parts_join(file, '\n', "")
  parts_join(file, '\n', line)
  parts_join(file + "\n" + line, '\n', "")
}

pub fn table_file(curve: Curve) -> Text {
  claim spells_table(result, curve.breakpoints)

  var file = "raw,pressure"
  proof parts_join(file, '\n', "")
  for at, point in curve.breakpoints {
    invariant spells_table(file.bytes + "\n", curve.breakpoints[..at])

    line = row(point)
    proof one_more_row(file, curve.breakpoints[..at], line, point)
    file.add("\n{line}")
  }

  file + "\n"
}
