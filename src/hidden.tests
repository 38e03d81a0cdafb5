// Characters that take no room on a screen, for tests to slip into a text.
pub table Hidden   | text: Str {
  byte_order_mark  | "\u{feff}"
  soft_hyphen      | "\u{ad}"
  zero_width_space | "\u{200b}"
  non_joiner       | "\u{200c}"
  word_joiner      | "\u{2060}"
  emoji_style      | "\u{fe0f}"
}

// Returns a text that looks the same. Each number picks the place for its character. It adds ten
// at most, so that a short name or line stays within its limit.
pub fn slip_into(text: Str, extras: [(u8, Hidden)]) -> Text {
  var pieces = text.char_list().map(c => "{c}")
  for (place, extra) in extras.first_items(10) {
    pieces.insert(place % (pieces.size + 1), extra.text)
  }

  pieces.join("")
}
