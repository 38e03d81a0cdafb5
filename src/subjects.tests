const cone = Subject { name: "ice cream", alternatives: ["cone", "Crème glacée"] }

test "a subject and its alternatives match, whatever their case and spacing" {
  expect cone.matches(each("ice cream", " ICE   Cream ", "cone", "CRE\u{300}ME GLACÉE"))
}

test "nothing else matches, however close it is" {
  expect not cone.matches(each("", " ", "ice", "icecream", "cones", "a cone", "creme glacee"))
  expect not cone.matches(each("cone cat", "ice cream, cone", "con", "*", "cone!"))
}

test "a list may have comments, blank lines and Windows's marks" {
  deck = parse("\u{feff}# Animals\r\n\r\n cat , kitten,kitty\r\nsun")
  expect deck.subjects.value
    == [Subject { name: "cat", alternatives: ["kitten", "kitty"] }, Subject { name: "sun" }]
}

expect parse("# Nothing yet\n") fails :no_subjects
expect parse("cat\ndog,,pup") fails :bad_line(2, :blank_name)
expect parse(", pup") fails :bad_line(1, :blank_name)
expect parse("\ncat\u{1b}") fails :bad_line(2, :not_plain_text)
expect parse([0xe9]) fails :bad_line(1, :not_plain_text)
expect parse("a".repeat(251)) fails :bad_line(1, :too_long)
expect parse("a\n".repeat(10_001)) fails :too_many
expect parse("a\n".repeat(10_000)).subjects.size == 10_000

test "no subject comes up again until all have" (seed: Int) {
  var deck = parse("a\nb\nc\nd"), rng = random.new(seed)
  for _ in 0..3 {
    expect List.filled_by(4, _ => deck.deal(edit rng).name).sorted() == ["a", "b", "c", "d"]
  }
}

const example_list: [u8] = embed "../subjects.txt"

expect parse(example_list).subjects.size >= 30
