// Tells whether one text looks like a slip for another.
import unicode

// A text's letters and digits alone, of any script, in lower case.
pub fn plain_form(text: Str) -> Text {
  var plain = ""
  for c in text.chars {
    if not unicode.is_letter(c) and not unicode.is_digit(c) { continue }

    // Σ has a second lower case, for the end of a word.
    plain.push_char(if c == 'ς' { 'σ' } else { unicode.lower_char(c) })
  }

  plain
}

// Its plain form begins with the column's, or is within two edits of it.
pub fn looks_like_column(heading: Str, column: Str) -> Bool {
  (typed, meant) = (plain_form(heading), plain_form(column))
  typed.starts_with(meant) or is_within_edits(typed.char_list(), meant.char_list(), 2)
}

// An edit adds, drops or changes a character. `spelling.distance` would count a swap as one too.
fn is_within_edits(a: [Char], b: [Char], most: Int) -> Bool {
  if a.is_empty() or b.is_empty() { return a.size + b.size <= most }
  if a[0] == b[0] { return is_within_edits(a[1..], b[1..], most) }
  if most == 0 { return false }
  is_within_edits(a[1..], b, most - 1)
    or is_within_edits(a, b[1..], most - 1)
    or is_within_edits(a[1..], b[1..], most - 1)
}
