import ./hidden { Hidden, Mark }

const cone = Subject { name: "ice cream", alternatives: ["cone", "Crème glacée"] }

test "a subject and its alternatives match, whatever their case and spacing" {
  expect cone.matches(each("ice cream", " ICE   Cream ", "cone", "CRE\u{300}ME GLACÉE"))
}

expect Subject { name: "Fußball" }.matches("FUSSBALL")
expect Subject { name: "Fußball" }.matches("fussball")
expect Subject { name: "Maße" }.matches("Masse")
expect not parse("Işık").subjects[0].matches("IŞIK")
expect parse("Işık, IŞIK").subjects[0].matches("IŞIK")

test "nothing else matches, however close it is" {
  expect not cone.matches(each("", " ", "ice", "icecream", "cones", "a cone", "creme glacee"))
  expect not cone.matches(each("cone cat", "ice cream, cone", "con", "*", "cone!"))
}

// A phrase is drawn as letters and then typed out, so a test knows which phrases are the same
// without evening out any text. There are few letters, so that phrases often nearly agree.
table Letter | ways_to_type: [Str] {
  a          | ["a", "A"]
  s          | ["s", "S"]
  e          | ["e", "E"]
  e_acute    | ["é", "É", "e\u{301}", "E\u{301}"]
  e_grave    | ["è", "È", "e\u{300}", "E\u{300}"]
  sigma      | ["σ", "Σ", "ς"]
  cat        | ["猫"]
  two        | ["2"]
  hyphen     | ["-"]
  apostrophe | ["'", "‘", "’"]
  backtick   | ["`"]
  space      | [" ", "   ", "\u{a0}", " \u{3000}"]
}

fn typed(phrase: [Letter], edit rng: Rng) -> Text {
  phrase.map(letter => Text(letter.ways_to_type[rng.below(letter.ways_to_type.size)])).join("")
}

fn words_of(phrase: [Letter]) -> List<List<Letter>> {
  phrase
    .split_where(letter => letter is :space)
    .filter(word => not word.is_empty())
    .map(word => copy word)
}

test "however they're typed, two phrases match just when they have the same words" (
  start: List<Letter>,
  end: List<Letter>,
  middles: (Letter?, Letter?),
  seed: Int,
) {
  var rng = random.new(seed)
  listed = start + (if middles.0 is some(letter) { [letter] } else { [] }) + end
  guessed = start + (if middles.1 is some(letter) { [letter] } else { [] }) + end
  name = typed(listed, edit rng)
  for subject in [Subject { name }, Subject { name: "dog", alternatives: ["pup", name] }] {
    expect subject.matches(typed(listed, edit rng))
    expect subject.matches(typed(guessed, edit rng)) == (words_of(guessed) == words_of(listed))
  }
}

test "one character more, less or different anywhere in a phrase is a wrong guess" {
  name = each("the big apple", "a jack-o'-lantern", "3 little pigs", "{"so ".repeat(80)}long")
  subject = Subject { name }
  for at in 0..name.size {
    (before, after) = (name[..at], name[at + 1..])
    expect not subject.matches("{before}{after}")
    expect not subject.matches("{before}z{after}")
    expect not subject.matches("{name[..=at]}s{after}")
  }
}

test "one word more or less, or another order, is a wrong guess" {
  word = each("a", "an", "the", "of", "and", "ice", "cream")
  expect not cone.matches(each("{word} ice cream", "ice {word} cream", "ice cream {word}"))
  expect not Subject { name: "{word} ice cream" }.matches("ice cream")
  expect not cone.matches("cream ice")
}

test "no character is ignored, or taken for another but by its case, accent's form or curl" {
  var first_with_key = Map<Text, Text>()
  for code in 0..0x2_0000 {
    c = Char.of(u32(code)) else continue
    if c.is_space() { continue }
    word = "a{c}b"
    expect key(word) != "ab" and key(word) != "a b"
    if c is '‘' | '’' {
      expect key(word) == key("a'b")
    } else {
      expect in_capitals(first_with_key.get_or_insert(key(word), word)) == in_capitals(word)
    }
  }
}

fn in_capitals(text: Str) -> Text { unicode.nfd(unicode.upper(unicode.lower(unicode.nfd(text)))) }

test "each name on a line of the list can be typed as a right guess" (
  names: (List<Letter>, List<Letter>),
  seed: Int,
) {
  var rng = random.new(seed)
  name = "x{typed(names.0.first_items(20), edit rng)}"
  alternative = "{typed(names.1.first_items(20), edit rng)}y"
  comma = if name.ends_with("2") and alternative.starts_with("2") { ", " } else { "," }
  subject = parse("{name}{comma}{alternative}\r\n").subjects[0]
  for spelling in [name, alternative] {
    line = cleaning.printable_text("guess {spelling}") else panic("it can't be typed")
    expect command.parse(line) is :play(:guess(text)) and subject.matches(text)
  }
}

test "a list may have comments, blank lines and Windows's marks" {
  deck = parse("\u{feff}# Animals\r\n\r\n cat , kitten,kitty\r\nsun")
  expect deck.subjects.value
    == [Subject { name: "cat", alternatives: ["kitten", "kitty"] }, Subject { name: "sun" }]
}

test "a subject that was pasted with a hidden character can still be guessed" {
  line = each("\u{feff}butterfly", "butter\u{ad}fly", "butterfly\u{200b}")
  expect parse("sun\n{line}").subjects[1].matches("butterfly")
}

test "a line that looks blank or like a comment is skipped" {
  line = each("\u{feff}# Animals", "\u{3000}# Animals", "\u{200b}", "\u{a0}")
  expect parse("sun\n{line}\n").subjects.value == [Subject { name: "sun" }]
}

test "a list is played as it looks, whatever is hidden in it" (extras: List<(u8, Hidden)>) {
  list = "# Food\n\nice cream, cone\n\u{a0}\n\u{3000}# Sky\nsun"
  [food, sky] = parse(hidden.slip_into(list, extras)).subjects.value else panic("not two subjects")
  for guess in ["ice cream", "cone", "sun", "icecream", "ice", "# Food", ""] {
    expect food.matches(guess) == (guess is "ice cream" | "cone")
    expect sky.matches(guess) == (guess == "sun")
  }
}

test "a list is read as if it had no marks of direction" (marks: List<(u8, Mark)>) {
  list = each("בית, דירה\r\n", "# Pets\n\n قط ,\tهر\nsun")
  marked = "{each("", "\u{feff}")}{hidden.with_marks(list, marks)}"
  expect parse(marked).subjects.value == parse(list).subjects.value
}

// After a mark, U+FEFF is no longer at the file's start, so it's an ordinary hidden character.
expect parse("\u{200f}\u{feff}cat").subjects[0].matches("cat")
expect parse("cat\r\u{200f}\n").subjects.value == [Subject { name: "cat" }]
expect parse("\u{200f}{"a".repeat(247)}") succeeds
expect parse("\u{200f}{"a".repeat(248)}") fails :bad_line(1, :too_long)

test "a name that looks blank is refused, whatever is hidden in it" (extras: List<(u8, Hidden)>) {
  list = hidden.slip_into(each("dog, ,pup", ",pup", "dog,"), extras)
  expect parse(list) fails :bad_line(1, :blank_name)
}

// A line is drawn as signs and then typed out, so a test knows what's in it without reading it.
table Sign          | ways_to_type: [Str] {
  letter            | ["a", "猫", "ق"]
  digit             | ["0", "7", "٣", "７"]
  comma             | [","]
  space             | [" ", "\u{a0}", "\u{3000}"]
  tab               | ["\t"]
  hash              | ["#"]
  semicolon         | [";"]
  quote             | ["\""]
  wide_comma        | ["\u{ff0c}"]
  ideographic_comma | ["\u{3001}"]
  arabic_comma      | ["\u{60c}"]
}

// The words by which an error would name each misleading thing in the line.
fn pitfalls_in(line: [Sign]) -> List<Str> {
  var found = List<Str>()
  for at, sign in line {
    (before, after) = (line.get(at - 1), line.get(at + 1))
    match sign {
      :semicolon => found.push("semicolon")
      :quote => found.push("double quote")
      :wide_comma => found.push("U+FF0C")
      :ideographic_comma => found.push("U+3001")
      :arabic_comma => found.push("U+060C")
      :hash if before is some(:space | :tab) => found.push("# after")
      :comma if before is some(:digit) and after is some(:digit) => found.push("two digits")
      :tab if has_name_next(line[at..]) and has_name_next(line[..at].reversed()) => {
        found.push("tab inside")
      }
      else => {}
    }
  }

  found
}

fn has_name_next(signs: [Sign]) -> Bool {
  signs.first_where(sign => sign is not (:space | :tab)) is some(next) and next is not :comma
}

fn expect_refused_or_played_as_meant(line: [Sign], extras: [(u8, Hidden)], edit rng: Rng) {
  text = line.map(sign => Text(sign.ways_to_type[rng.below(sign.ways_to_type.size)])).join("")
  var faults = pitfalls_in(line)
  if line.split_where(sign => sign is :comma).any(name => not has_name_next(name)) {
    faults.push("no name")
  }

  deck = parse("house\n# {text}\n{hidden.slip_into(text, extras)}") catch e {
    expect e is :bad_line(3, fault) and faults.any(words => "{fault.complaint}".contains(words))
    return
  }

  expect faults.is_empty()
  for name in text.split(',') { expect deck.subjects[1].matches(name) }
}

test "a line is refused for something misleading in it, or else each of its names wins" (
  signs: List<Sign>,
  extras: List<(u8, Hidden)>,
  seed: Int,
) {
  var rng = random.new(seed)
  expect_refused_or_played_as_meant([Sign.digit] + signs.first_items(6), extras, edit rng)
}

test "any three signs in a row are refused just if they mislead, whatever is hidden among them" {
  var rng = random.new(1)
  line = [Sign.letter, each(Sign.all), each(Sign.all), each(Sign.all), :letter]
  expect_refused_or_played_as_meant(line, [], edit rng)
  expect_refused_or_played_as_meant(line, [(3, :soft_hyphen), (2, :word_joiner)], edit rng)
}

expect parse("# Nothing yet\n") fails :no_subjects
expect parse("cat\ndog,,pup") fails :bad_line(2, :blank_name)
expect parse("x2,2y") fails :bad_line(1, :comma_in_number)
expect parse(", pup") fails :bad_line(1, :blank_name)
expect parse("cat, kitten\nsun\ncat, kitty") fails :bad_line(3, :repeated)
expect parse("bird's nest\nbird’s nest") fails :bad_line(2, :repeated)
expect parse("\ncat\u{1b}") fails :bad_line(2, :not_plain_text)
expect parse([0xe9]) fails :bad_line(1, :not_plain_text)
expect parse("a".repeat(251)) fails :bad_line(1, :too_long)
expect parse(numbered_list(10_001)) fails :too_many
expect parse(numbered_list(10_000)).subjects.size == 10_000

// A comment needn't be UTF-8, and the space around a line doesn't count toward its size.
expect parse(concat(["cat\n# caf", [0xe9]])) succeeds
expect parse(" {"a".repeat(250)} \r\n") succeeds

// Of several faults on a line, the host is told just one.
expect parse("a;,,\u{1b}".pad_start(251, 'a')) fails :bad_line(1, :too_long)
expect parse("a;,,\u{1b}") fails :bad_line(1, :not_plain_text)
expect parse("a;,,") fails :bad_line(1, :blank_name)

fn numbered_list(count: Int) -> Text { List.filled_by(count, n => "a{n}\n").join("") }

test "no subject comes up again until all have" (seed: Int) {
  var deck = parse("a\nb\nc\nd"), rng = random.new(seed)
  for _ in 0..3 {
    expect List.filled_by(4, _ => deck.deal(edit rng).name).sorted() == ["a", "b", "c", "d"]
  }
}

test "a list is accepted just when its subjects differ, and then each is dealt once" (
  phrases: (List<Letter>, List<Letter>, List<Letter>),
  extras: List<(u8, Hidden)>,
  seed: Int,
) {
  var rng = random.new(seed)
  listed = [phrases.0, phrases.1, phrases.2].map(phrase => phrase.first_items(2) + [Letter.a])
  list = listed.map(phrase => "{typed(phrase, edit rng)}, thing").join("\n")
  are_different = Set.of(listed.map(phrase => words_of(phrase))).size == 3
  var deck = parse(hidden.slip_into(list, extras)) catch _ {
    expect not are_different
    return
  }

  dealt = List.filled_by(3, _ => deck.deal(edit rng))
  for phrase in listed {
    guess = typed(phrase, edit rng)
    expect dealt.count(subject => subject.matches(guess)) == 1
  }
}

const example_list: [u8] = embed "../subjects.txt"

expect parse(example_list).subjects.size >= 30
