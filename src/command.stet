// Reads what players type.
import unicode

pub const max_line_size = 256
pub const max_guess_size = max_line_size - "guess ".size
pub const max_name_size = 16

// A name is shown to other players, so it's one short word that can't pass for a sentence.
pub type Name = Text where is_name(it)

fn is_name(text: Str) -> Bool {
  1 <= text.char_count() <= max_name_size and text.char_list().all(c => not c.is_space())
}

pub type Command = who | help

// What one line asks for.
pub type Request = play(Command) | quit | nothing | unknown

// Returns none for a line that could garble another player's terminal.
pub fn printable_text(line: [u8]) -> Text? {
  text = (try line.utf8()).replace("\t", " ")
  if text.char_list().any(c => c.is_unsafe_to_print()) { return none }
  unicode.trim(text)
}

pub fn parse(line: Str) -> Request {
  match line.lower_ascii().words().list() {
    [] => :nothing
    ["who"] => :play(:who)
    ["help"] => :play(:help)
    ["quit"] => :quit
    else => :unknown
  }
}

pub const help = """
  Commands:
    who               list the players
    help              show this list
    quit              leave the game
  """
