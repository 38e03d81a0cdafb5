// Characters that take no room on a screen, for tests to slip into a text.
pub table Hidden   | text: Str {
  byte_order_mark  | "\u{feff}"
  soft_hyphen      | "\u{ad}"
  zero_width_space | "\u{200b}"
  non_joiner       | "\u{200c}"
  word_joiner      | "\u{2060}"
  emoji_style      | "\u{fe0f}"
}

// Marks of direction are hidden too, and a line is read as if they weren't there at all.
pub table Mark  | text: Str {
  left_to_right | "\u{200e}"
  right_to_left | "\u{200f}"
  arabic_letter | "\u{61c}"
}

// Returns a text that looks the same. Each number picks the place for its character. It adds ten
// at most, so that a short name or line stays within its limit.
pub fn slip_into(text: Str, extras: [(u8, Hidden)]) -> Text {
  with_insertions(text, extras.map(((place, extra)) => (place, Text(extra.text))))
}

pub fn with_marks(text: Str, marks: [(u8, Mark)]) -> Text {
  with_insertions(text, marks.map(((place, mark)) => (place, Text(mark.text))))
}

fn with_insertions(text: Str, extras: [(u8, Text)]) -> Text {
  var pieces = text.char_list().map(c => "{c}")
  for (place, extra) in extras.first_items(10) { pieces.insert(place % (pieces.size + 1), extra) }

  pieces.join("")
}
