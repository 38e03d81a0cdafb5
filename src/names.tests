test "a name is one word of up to 16 characters" {
  expect Name.of(each("a", "José", "é".repeat(16))) is not none
  expect Name.of(each("", "ann lee", "ann\u{a0}lee", "a".repeat(17))) is none
}
