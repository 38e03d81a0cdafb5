// The host's list of subjects, and what counts as guessing one.
import random { Rng }
import unicode
import ./cleaning
import ./command { max_guess_size }

pub const max_file_size = 4 << 20
const max_subjects = 10_000

pub data Subject { name: Text, alternatives: List<Text> = [] }

// Two spellings have the same key if they differ only in case, in the amount of space between
// words, or in how an accent or an apostrophe was typed.
fn key(text: Str) -> Text {
  // This is written out again, so that a slip in the code can't change the rule along with it.
  claim result == unicode.name_key(
    unicode.words(text.replace("\u{2018}", "'").replace("\u{2019}", "'")).join(" ")
  )
  claim if is_plain_word(text) { result == text.lower_ascii() }

  caseless(single_spaced(with_straight_apostrophes(text)))
}

fn with_straight_apostrophes(text: Str) -> Text {
  claim if is_plain_word(text) { result == text }

  text.replace("‘", "'").replace("’", "'")
}

fn caseless(text: Str) -> Text {
  claim if is_plain_word(text) { result == text.lower_ascii() }

  prove if is_plain_word(text) { text.is_ascii() and unicode.trim(text) == text }
  unicode.name_key(text)
}

fn single_spaced(text: Str) -> Text {
  claim if is_plain_word(text) { result == text }

  words = unicode.words(text)
  prove if is_plain_word(text) { not text.bytes.has(' ') }
  prove if is_plain_word(text) { words == [text] }
  words.join(" ")
}

pub spec fn Subject.is_called(self, guess: Str) -> Bool {
  opaque

  key(guess) == key(@name) or any alternative in @alternatives { key(guess) == key(alternative) }
}

// One word of ASCII letters, digits and punctuation.
spec fn is_plain_word(text: [u8]) -> Bool {
  text.size > 0 and every byte in text { '!' <= byte <= '~' }
}

pub fn Subject.matches(self, guess: Str) -> Bool {
  claim result == @is_called(guess)

  // Among plain words, a different word never wins, and the right one always does.
  claim if is_plain_word(guess)
      and is_plain_word(@name)
      and every word in @alternatives { is_plain_word(word) } {
    result
      == (guess.lower_ascii() == @name.lower_ascii()
        or any word in @alternatives { guess.lower_ascii() == word.lower_ascii() })
  }

  typed = key(guess)
  typed == key(@name) or @alternatives.any(alternative => typed == key(alternative))
}

pub type ListError = no_subjects | too_many | bad_line(number: Int, fault: LineFault)

pub table LineFault | complaint: Literal {
  not_plain_text    | "isn't plain UTF-8 text"
  too_long          | "is too long"
  blank_name        | "has a comma with no name beside it"
  repeated          | "has the same subject as an earlier line"
  semicolon         | "has a semicolon (;)"
  double_quote      | "has a double quote"
  full_width_comma  | "has a full-width comma (，, U+FF0C)"
  ideographic_comma | "has an ideographic comma (、, U+3001)"
  arabic_comma      | "has an Arabic comma (،, U+060C)"
  tab_in_name       | "has a tab inside a name"
  trailing_comment  | "has a # after a space or tab"
  comma_in_number   | "has a comma between two digits"
}

ListError is Shown {
  fn text(self) -> LogLine {
    match self {
      :no_subjects => "the list has no subjects"
      :too_many => "the list has more than {max_subjects} subjects"
      :bad_line(number, fault) => "line {number} of the subjects {fault.complaint}"
    }
  }
}

// Deals the subjects in a random order, and repeats none until all have been dealt.
pub type Deck { subjects: Frozen<List<Subject>>, undealt: List<Int> = [] }
  where not subjects.is_empty()

// Each line is a subject and then its alternatives, with commas between them. A line that's blank
// or begins with # is skipped.
pub fn parse(file: [u8]) -> Deck fails ListError {
  var subjects = List<Subject>(), keys = Set<Text>()
  for index, untrimmed in (file.strip_prefix("\u{feff}") else file).split('\n').list() {
    line = untrimmed.trim()
    appearance = cleaning.visible(line.utf8_lossy())  // A comment needn't be UTF-8.
    if appearance.is_empty() or appearance.starts_with("#") { continue }
    if subjects.size == max_subjects { fail ListError.too_many }
    subject = parse_line(line, appearance) catch fault { fail ListError.bad_line(index + 1, fault) }
    is_new = keys.add(key(cleaning.visible(subject.name)))
    if not is_new { fail ListError.bad_line(index + 1, :repeated) }
    subjects.push(subject)
  }

  if subjects.is_empty() { fail ListError.no_subjects }
  Deck { subjects: Frozen.of(subjects) }
}

// `line` has every byte that was listed, but for the space around it. `appearance` is what the host
// sees of it, so it still has its tabs, and no hidden character can hide a fault there. Of several
// faults, the host is told the first that's tested here.
fn parse_line(line: [u8], appearance: Str) -> Subject fails LineFault {
  // A line has to be something that a player could type, or its subject could never be guessed.
  if line.size > max_guess_size { fail LineFault.too_long }
  var names = typable_names(line) else fail LineFault.not_plain_text
  for visible_name in names.map(name => cleaning.visible(name)) {
    if visible_name.is_empty() { fail LineFault.blank_name }

    // Some scripts and emoji are typed with hidden characters, so the listed form stays too.
    names.push_unique(visible_name)
  }

  if misleading_part(appearance) is some(fault) { fail fault }
  name = names.remove(0)
  Subject { name, alternatives: names }
}

// The names between a line's commas, each cleaned as a typed line is. So they keep any hidden
// characters but the marks of direction. Returns none if the line isn't plain text.
fn typable_names(line: [u8]) -> List<Text>? {
  unmarked = try cleaning.decode(line)

  // A mark after a carriage return kept that from being trimmed, and it isn't printable.
  printable = try cleaning.printable(unmarked.trim())
  printable.split(',').map(name => Text(unicode.trim(name)))
}

// Only a plain comma separates names, and it always does. This finds a sign that the host meant
// the line to be split some other way.
fn misleading_part(line: Str) -> LineFault? {
  if line.split(',').any(name => unicode.trim(name).has('\t')) { return :tab_in_name }
  chars = line.char_list()
  for at, c in chars {
    match c {
      ';' => return :semicolon
      '"' => return :double_quote
      '\u{ff0c}' => return :full_width_comma
      '\u{3001}' => return :ideographic_comma
      '\u{60c}' => return :arabic_comma
      '#' if chars.get(at - 1) is some(before) and before.is_space() => return :trailing_comment
      ',' if has_digit_at(chars, at - 1) and has_digit_at(chars, at + 1) => return :comma_in_number
      else => {}
    }
  }

  none
}

fn has_digit_at(chars: [Char], at: Int) -> Bool { chars.get(at) is some(c) and unicode.is_digit(c) }

pub fn Deck.deal(edit self, edit rng: Rng) -> Subject {
  if @undealt.is_empty() { @undealt = List.filled_by(@subjects.size, index => index) }
  @subjects[@undealt.swap_remove(rng.below(@undealt.size))]
}
