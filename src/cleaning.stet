// Cleans the text that comes from outside: what players type, and the host's list.
import unicode

// What a reader sees of a text. That leaves out space at its ends, and hidden characters such as a
// soft hyphen or a byte order mark.
pub fn visible(text: Str) -> Text {
  unicode.trim(unicode.split_where(text, unicode.is_default_ignorable).join(""))
}

// Returns none for a line that could garble another player's terminal.
pub fn printable_text(line: [u8]) -> Text? {
  text = without_direction_marks(try line.utf8()).replace("\t", " ")
  if text.char_list().any(c => c.is_unsafe_to_print()) { return none }
  unicode.trim(text)
}

// These come unseen with pasted Hebrew and Arabic.
pub fn without_direction_marks(text: Str) -> Text {
  unicode.split_where(text, c => c is '\u{200e}' | '\u{200f}' | '\u{61c}').join("")
}
