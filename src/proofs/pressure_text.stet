// Why a pressure keeps its value when it's written without its trailing zeros.
part of sensors

spec fn has_six_places(text: [u8]) -> Bool {
  point = text.size - 7
  point >= 1
    and text[point] == '.'
    and '0' <= text[point - 1] <= '9'
    and (every i in 0..point { text[i] == '-' or '0' <= text[i] <= '9' })
    and every i in point + 1..text.size { '0' <= text[i] <= '9' }
}

// `short` is `full`, which has six decimal places, without some of the zeros at its end.
spec fn drops_only_zeros(full: [u8], short: [u8]) -> Bool {
  point = full.size - 7
  short.is_prefix_of(full)
    and (short.size == point or short.size > point + 1)
    and every i in short.size..full.size { i == point or full[i] == '0' }
}

proof fn fraction_reads_back(millionths: Int) {
  require 0 <= millionths < 1_000_000
  claim zero_padded(millionths, 6).size == 6 and is_digits(zero_padded(millionths, 6))
  claim value_of_digits(zero_padded(millionths, 6), 10) == millionths
}

proof fn pressure_has_six_places(pressure: Millionths) {
  claim has_six_places(fixed_point_text(pressure.units, 6))
}

proof fn pressure_reads_back(pressure: Millionths, short: [u8]) {
  require drops_only_zeros(fixed_point_text(pressure.units, 6), short)
  claim spells_pressure(short, pressure)

  magnitude = max(pressure.units, -pressure.units)
  fraction_reads_back(magnitude % 1_000_000)
}
