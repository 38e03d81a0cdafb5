// Cleans the text that comes from outside: what players type, and the host's list.
import unicode

// A typed line, as the game takes it. Returns none if it isn't plain text.
pub fn printable_text(line: [u8]) -> Text? { unicode.trim(try printable(try decode(line))) }

// Reads UTF-8, and leaves out the marks of direction that come unseen with pasted Hebrew and
// Arabic. This comes before `printable`, which would refuse them.
pub fn decode(line: [u8]) -> Text? {
  unicode.split_where(try line.utf8(), c => c is '\u{200e}' | '\u{200f}' | '\u{61c}').join("")
}

// Makes each tab a space. Returns none for a text that could garble a player's terminal.
pub fn printable(text: Str) -> Text? {
  spaced = text.replace("\t", " ")
  if spaced.char_list().any(c => c.is_unsafe_to_print()) { none } else { spaced }
}

// What a reader sees of a text. That leaves out space at its ends, and hidden characters such as a
// soft hyphen, a byte order mark or a mark of direction.
pub fn visible(text: Str) -> Text {
  unicode.trim(unicode.split_where(text, unicode.is_default_ignorable).join(""))
}
