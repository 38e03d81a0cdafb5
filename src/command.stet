// Reads what players type.
import ./canvas { Ink, Shape, Spot, Stroke }

pub const max_line_size = 256
pub const max_guess_size = max_line_size - "guess ".size

pub type Command =
  | start
  | ready
  | paint(Stroke)
  | undo
  | pass
  | guess(Text)
  | closer
  | look
  | say(Text)
  | recap
  | who
  | help

// What one line asks for.
pub type Request = play(Command) | quit | nothing | bad_stroke | unknown | not_plain_text | too_long

pub fn parse(line: Str) -> Request {
  lowered = line.lower_ascii()
  words = lowered.words().list()
  match words {
    [] => :nothing
    ["start"] => :play(:start)
    ["ready"] => :play(:ready)
    ["light", ..] => parse_stroke(:light, words[1..])
    ["dark", ..] => parse_stroke(:dark, words[1..])
    ["undo"] => :play(:undo)
    ["pass"] => :play(:pass)
    ["guess", _, ..] => :play(:guess(after_first_word(line)))
    ["closer"] => :play(:closer)
    ["look"] => :play(:look)
    ["say", ..] => :play(:say(after_first_word(line)))
    ["recap"] => :play(:recap)
    ["who"] => :play(:who)
    ["help"] => :play(:help)
    ["quit"] => :quit
    else => :unknown
  }
}

// Keeps the case, and makes each run of spaces one.
fn after_first_word(line: Str) -> Text { line.words().list()[1..].join(" ") }

fn parse_stroke(ink: Ink, words: [Str]) -> Request {
  stroke = match words {
    [spot] => stroke_between(ink, :line, spot, spot)
    [from, to] => stroke_between(ink, :line, from, to)
    ["box", from, to] => stroke_between(ink, :box, from, to)
    else => none
  }

  :play(:paint(stroke else return :bad_stroke))
}

fn stroke_between(ink: Ink, shape: Shape, from: Str, to: Str) -> Stroke? {
  Stroke { ink, shape, from: try parse_spot(from), to: try parse_spot(to) }
}

// Reads a column and a row, from a1 to l12.
fn parse_spot(word: Str) -> Spot? {
  letter = try word.bytes.first()
  row = try u8.of(try word.bytes[1..].parse_digits(10))
  canvas.spot_at(Int(letter) - Int('a'), Int(row) - 1)
}
