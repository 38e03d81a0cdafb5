expect parse("who") == :play(:who)
expect parse("  HeLp ") == :play(:help)
expect parse("") == :nothing
expect parse("who else") == :unknown

test "a line that could garble a terminal is refused" {
  expect printable_text(each("a\u{1b}[2J", "a\rb", "a\u{0}", "a\u{9b}b", "a\u{202e}b")) is none
  expect printable_text([0xff, 'a']) is none
  expect printable_text(" José\tB ") == "José B"
}

test "a name is one word of up to 16 characters" {
  expect Name.of(each("a", "José", "é".repeat(16))) is not none
  expect Name.of(each("", "ann lee", "ann\u{a0}lee", "a".repeat(17))) is none
}
