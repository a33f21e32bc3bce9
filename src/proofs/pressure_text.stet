// Why a pressure keeps its value when it's written without its trailing zeros.
part of sensors

spec fn has_six_places(text: [u8]) -> Bool {
  point = text.size - 7
  point >= 1
    and text[point] == '.'
    and '0' <= text[point - 1] <= '9'
    and (every i in 0..point { text[i] == '-' or '0' <= text[i] <= '9' })
    and every i in point + 1..text.size { '0' <= text[i] <= '9' }
}

// `short` is `full`, which has six decimal places, without some of the zeros at its end.
spec fn drops_only_zeros(full: [u8], short: [u8]) -> Bool {
  point = full.size - 7
  short.is_prefix_of(full)
    and (short.size == point or short.size > point + 1)
    and every i in short.size..full.size { i == point or full[i] == '0' }
}

proof fn fraction_reads_back(millionths: Int) {
  require 0 <= millionths < 1_000_000
  claim zero_padded(millionths, 6).size == 6 and is_digits(zero_padded(millionths, 6))
  claim value_of_digits(zero_padded(millionths, 6), 10) == millionths

  number_reads_back(millionths, 6)
  int_reads_back(millionths, 6)
}

proof fn pressure_has_six_places(pressure: Millionths) {
  claim has_six_places(fixed_point_text(pressure.units, 6))

  magnitude = max(pressure.units, -pressure.units)
  fraction_reads_back(magnitude % 1_000_000)
  prove is_digits(decimal(magnitude / 1_000_000))
  prove pow10(6) == 1_000_000
}

proof fn unsigned_reads_back(whole: [u8], fraction: [u8], short: [u8]) {
  require is_digits(whole), is_digits(fraction), fraction.size == 6
  require drops_only_zeros(whole + "." + fraction, short)
  claim unsigned_millionths(short)
    == value_of_digits(whole, 10) * 1_000_000 + value_of_digits(fraction, 10)

  full = whole + "." + fraction
  prove every i in 0..6 { fraction[i] == full[whole.size + 1 + i] }
  if short.size == whole.size {
    prove short == whole
    prove short.cut('.').1 is none
    prove fraction == "0" + repeated_byte('0', 5)
  } else {
    kept = fraction[..short.size - whole.size - 1]
    prove short == whole + "." + kept
    prove short.cut('.').0 == whole and short.cut('.').1 == kept
    prove fraction == kept + repeated_byte('0', 6 - kept.size)
  }
}

proof fn pressure_reads_back(pressure: Millionths, short: [u8]) {
  require drops_only_zeros(fixed_point_text(pressure.units, 6), short)
  claim spells_pressure(short, pressure)

  magnitude = max(pressure.units, -pressure.units)
  whole = decimal(magnitude / 1_000_000)
  fraction = zero_padded(magnitude % 1_000_000, 6)
  fraction_reads_back(magnitude % 1_000_000)
  decimal_back(magnitude / 1_000_000)
  prove is_digits(whole)
  prove pow10(6) == 1_000_000
  unsigned = whole + "." + fraction
  prove fixed_point_text(pressure.units, 6) == if pressure < 0 { "-" + unsigned } else { unsigned }
  if pressure < 0 {
    prove drops_only_zeros(unsigned, short[1..])
    unsigned_reads_back(whole, fraction, short[1..])
  } else {
    unsigned_reads_back(whole, fraction, short)
  }
}
