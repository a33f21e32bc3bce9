// Tells whether one text looks like a slip for another.
import unicode

// A text's letters and digits alone, of any script, in lower case.
pub fn plain_form(text: Str) -> Text {
  var plain = ""
  for c in text.chars {
    if not unicode.is_letter(c) and not unicode.is_digit(c) { continue }

    // Σ has a second lower case, for the end of a word.
    plain.push_char(if c == 'ς' { 'σ' } else { unicode.lower_char(c) })
  }

  plain
}
