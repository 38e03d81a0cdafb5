import ./hidden { Mark }

test "a line that could garble a terminal is refused" {
  expect printable_text(each("a\u{1b}[2J", "a\rb", "a\u{0}", "a\u{9b}b", "a\u{202e}b")) is none
  expect printable_text([0xff, 'a']) is none
  expect printable_text(" José\tB ") == "José B"
}

test "any line is read as if it had no marks of direction" (text: Text, marks: List<(u8, Mark)>) {
  for line in [text, "", " quit\t", "guess בית", "a\u{202e}b"] {
    expect printable_text(hidden.with_marks(line, marks)) == printable_text(line)
  }
}

test "every other control of direction is refused" {
  for control in "\u{202a}\u{202b}\u{202c}\u{202d}\u{202e}\u{2066}\u{2067}\u{2068}\u{2069}".chars {
    expect printable_text("a{control}b") is none
  }
}

// Taking out a mark doesn't join the bytes around it into a character.
expect printable_text([0xd7, 0xe2, 0x80, 0x8f, 0x91]) is none
