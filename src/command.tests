expect parse("who") == :play(:who)
expect parse("  HeLp ") == :play(:help)
expect parse("GUESS  Ice  cream") == :play(:guess("Ice cream"))
expect parse("guess") == :unknown
expect parse("SAY Hello   all") == :play(:say("Hello all"))
expect parse("say guess cat") == :play(:say("guess cat"))
expect parse("say ") == :play(:say(""))
expect parse("sayonara") == :unknown
expect parse("") == :nothing
expect parse("who else") == :unknown
expect parse("UNDO") == :play(:undo)
expect parse("undo 2") == :unknown

test "a stroke is a dot, a line or a box" {
  c3 = Spot { x: 2, y: 2 }
  l12 = Spot { x: 11, y: 11 }
  dot = Stroke { ink: :dark, shape: :line, from: c3, to: c3 }
  expect parse("dark c3") == :play(:paint(dot))
  expect parse("Light C3  l12") == :play(:paint(Stroke { ..dot, ink: :light, to: l12 }))
  expect parse("dark box l12 c3") == :play(:paint(Stroke { ..dot, shape: :box, from: l12 }))
}

test "each of a patch's cells has its own name" {
  for x, column in "abcdefghijkl".char_list() {
    for y in 0..12 {
      expect parse("dark {column}{y + 1}") is :play(:paint(stroke)) and stroke.from == Spot { x, y }
    }
  }
}

test "a stroke that would leave the patch is refused, and not trimmed" {
  outside = each("m1", "a0", "a13", "a-1", "a257", "`1", "é1", "a", "1", "a99999999999999999999")
  expect parse(each("dark {outside}", "dark a1 {outside}", "light box {outside} a1")) == :bad_stroke
}

test "a stroke needs the right number of cells" {
  expect parse(each("dark", "dark box a1", "dark a1 b2 c3")) == :bad_stroke
}
