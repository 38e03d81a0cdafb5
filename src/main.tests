// Scenes, which run the real main on a simulated network and clock. Each connection has the name of
// its player. Those about slow and dead links are in slow_links.tests.
import tasks
import server/scenarios { checkpoint, close, send_sigterm, wait, write_bytes }
import ./hidden { Hidden }
import ./narration

const arguments: [Str] = ["--listen", "127.0.0.1:8090", "--subjects", "list.txt"]

pub fn with_server(scenario: fn()) { with_options([], scenario) }

fn with_options(options: [Str], scenario: fn()) {
  with_list("walrus, sea horse", options, scenario)
}

fn with_list(list: Str, options: [Str], scenario: fn()) {
  scenarios.run(main, settings: arguments + options, files: [("list.txt", list)], scenario)
}

// Sends a line, and returns all that has arrived since the connection was last read.
pub fn enter(connection: Str, line: Str) -> Text {
  write_bytes(connection, "{line}\n", 200ms).bytes().utf8_lossy()
}

pub fn hear(connection: Str) -> Text { write_bytes(connection, "", 200ms).bytes().utf8_lossy() }

pub fn join(name: Str) { expect enter(name, name).contains("Welcome, {name}!") }

const names: [Str] = ["ann", "bob", "cy", "di"]

// Starts a round and waits out its planning. Returns its guessers.
fn start_round() -> List<Str> {
  for name in names { join(name) }
  _ = enter("ann", "start")
  wait(60s)
  names.filter(name => enter(name, "look").contains("The picture from the street"))
}

// --- The host

test "the host can choose how long a turn lasts" with scenarios {
  with_options(["--turn-time", "90s"], () => {
    guesser = start_round()[0]
    wait(530s)
    expect not hear(guesser).contains("Brushes down!")
    wait(10s)
    expect hear(guesser).ends_with("Brushes down! The guessers have 90s more.\n")
  })
}

test "the host can choose how long the painters have to plan" with scenarios {
  with_options(["--plan-time", "90s"], () => {
    guesser = start_round()[0]
    wait(27s)
    expect hear(guesser) == ""
    wait(3s)
    expect hear(guesser).ends_with("is painting the left (turn 1 of 3).\n")
  })
}

test "the host can do without planning" with scenarios {
  with_options(["--plan-time", "0s"], () => {
    for name in names { join(name) }
    told = enter("ann", "start")
    expect told.contains("1 of 3") and not told.contains("plan")
  })
}

test "a list that would be misread stops the server, which says where and why" with scenarios {
  (line, complaint) = each(
    ("cat;kitten", "has a semicolon (;)"),
    (`"cat","kitten"`, "has a double quote"),
    ("cat # easy", "has a # after a space or tab"),
    ("猫，ねこ", "has a full-width comma (，, U+FF0C)"),
    ("猫、ねこ", "has an ideographic comma (、, U+3001)"),
    ("قط، هر", "has an Arabic comma (،, U+060C)"),
    ("1,000 cranes", "has a comma between two digits"),
    ("cat\tkitten", "has a tab inside a name"),
  )
  scenarios.run(main, autostart: false, files: [("list.txt", "house\n{line}\n")], () => {
    ending = scenarios.run_command(arguments.join(" "))
    expect ending.exit_code == 2 and ending.stderr.contains("line 2 of the subjects {complaint}\n")
  })
}

test "a #, a digit or a tab is allowed where it can't mislead, and anything in a comment"
    with scenarios {
  (line, guess) = each(("C#, c sharp", "c#"), ("7, 7up", "7up"), ("cat,\tkitten", "kitten"))
  comment = each("", "# easy; \"bold\" shapes, 1,000 of them\n")
  with_list("{comment}{line}", [], () => {
    expect enter(start_round()[0], "guess {guess}") == "Yes! You win 13 points.\n"
  })
}

test "a bad option or list stops the server, which says why" with scenarios {
  (options, exit_code, complaint) = each(
    ("--subjects list.txt --turn-time 500ms", 2, "must be at least 1s"),
    ("--subjects comment.txt", 2, "the list has no subjects"),
    ("--subjects missing.txt", 1, "no such file"),
  )
  files: List<(Str, [u8])> = [("list.txt", "house"), ("comment.txt", "# Nothing yet\n")]
  scenarios.run(main, autostart: false, files: files, () => {
    ending = scenarios.run_command("--listen 127.0.0.1:8090 {options}")
    expect ending.exit_code == exit_code and ending.stderr.contains(complaint)
  })
}

test "a port that's in use stops a second server, which says so" with scenarios {
  with_server(() => {
    ending = scenarios.run_command(arguments.join(" "))
    expect ending.exit_code == 1 and ending.stderr.contains("the address is already in use")
  })
}

test "a shutdown says goodbye to someone at the name prompt" with scenarios {
  with_server(() => {
    _ = hear("ann")
    since = checkpoint()
    send_sigterm()
    expect hear("ann") == "The server is stopping. Thanks for playing!\n"
    expect since.exit_codes() == [0]
  })
}

test "a shutdown says goodbye, and doesn't wait for the players" with scenarios {
  with_server(() => {
    join("ann")
    since = checkpoint()
    send_sigterm()
    expect hear("ann") == "The server is stopping. Thanks for playing!\n"
    expect since.exit_codes() == [0]
  })
}

// --- The name prompt

test "the first to join is welcomed, and told how many a round needs" with scenarios {
  with_server(() => {
    _ = hear("ann")
    expect enter("ann", "ann")
      == "Welcome, ann! Type help for the commands.\n1 player is here. A round needs 4.\n"
  })
}

test "players see each other come and go" with scenarios {
  with_server(() => {
    expect hear("ann") == "STEP BACK TO SEE\nWhat's your name?\n"
    join("ann")
    join("bob")
    expect hear("ann").starts_with("bob joined.\n")
    expect enter("bob", "quit") == "Goodbye!\n"
    expect hear("ann").starts_with("bob left.\n")

    join("cy")
    close("cy")
    expect hear("ann").contains("cy left.\n")
    join("cy")
  })
}

test "a bad or taken name is asked for again" with scenarios {
  with_server(() => {
    join("ann")
    expect enter("bob", "ANN").ends_with("That name is taken.\nWhat's your name?\n")
    expect enter("bob", "b o b").starts_with("A name is one word")
    expect enter("bob", "\u{1b}[2J").starts_with("A name is one word")
    expect enter("bob", "b".repeat(300)) == "That line is too long.\nWhat's your name?\n"
    join("bob")
  })
}

test "a hidden character doesn't make a name, or make a taken one free" with scenarios {
  with_server(() => {
    join("ann")
    expect enter("bob", "ann\u{200b}").ends_with("That name is taken.\nWhat's your name?\n")
    expect enter("bob", "\u{200b}").starts_with("A name is one word")
  })
}

test "a connection that gives no name is closed after five silent minutes" with scenarios {
  with_server(() => {
    _ = hear("ann")
    wait(295s)
    expect hear("ann") == ""
    wait(10s)
    expect hear("ann") == "Connect again when you're ready.\n"
  })
}

test "of twelve who arrive at once, ten get a seat" with scenarios {
  with_server(() => {
    replies = simulate(only: [], () => tasks.map_index(12, i => enter("p{i}", "p{i}")))
    expect replies.count(reply => reply.contains("Welcome")) == 10
    expect replies.count(reply => reply.ends_with("Sorry, the party is full.\n")) == 2
  })
}

test "of three who ask for a name at once, one gets it" with scenarios {
  with_server(() => {
    replies = simulate(only: [], () => tasks.map_index(3, i => enter("p{i}", "ann")))
    expect replies.count(reply => reply.contains("Welcome")) == 1
  })
}

test "help and quit at the name prompt take no seat, and aren't announced" with scenarios {
  with_server(() => {
    join("ann")
    _ = hear("bob")
    expect enter("bob", "HELP") == "{narration.help}\nWhat's your name?\n"
    reply = write_bytes("bob", "quit\n", 200ms)
    expect reply.bytes() == "Goodbye!\n" and reply.is_closed()
    expect hear("ann") == ""
    join("quitter")
  })
}

// Words for the name prompt. The other commands are names there, as are words that only begin or
// end like these two.
type Word = help | quit | helper | quitter | requit | start | who

// Each bit of `capitals` stands for a letter.
type Typing { word: Word, capitals: u8, is_padded: Bool, extras: List<(u8, Hidden)> }

fn Typing.line(self) -> Text {
  var letters = ""
  for at, letter in @word.name.bytes {
    letters.push_char(Char(if (@capitals >> at) % 2 == 1 { letter.upper_ascii() } else { letter }))
  }

  text = hidden.slip_into(letters, @extras.first_items(2))
  if @is_padded { " \t{text}\u{a0}\r" } else { text }
}

test "however it's typed, only a name takes a seat or is announced" (
  typings: List<Typing>,
  is_full: Bool,
) with scenarios {
  with_server(() => {
    for n in 0..if is_full { 10 } else { 1 } { join("p{n}") }
    _ = hear("p0")
    _ = hear("guest")
    for typing in typings {
      reply = write_bytes("guest", "{typing.line()}\n", 200ms)
      told = reply.bytes().utf8_lossy()
      match typing.word {
        :help => expect told == "{narration.help}\nWhat's your name?\n" and not reply.is_closed()
        :quit => expect told == "Goodbye!\n" and reply.is_closed()
        _ if is_full => expect told == "Sorry, the party is full.\n"
        else => expect told.starts_with("Welcome, ")
      }

      expect (hear("p0") != "") == told.starts_with("Welcome, ")
      if typing.word is not :help { break }
    }
  })
}

// --- Lines

test "neither a mistake nor a long silence costs a player their seat" with scenarios {
  with_server(() => {
    join("ann")
    expect enter("ann", "dance").starts_with("I didn't understand that.")
    expect enter("ann", "who\u{7}") == "Please type plain text.\n"
    expect enter("ann", "x".repeat(5000)) == "That line is too long.\n"
    wait(2h)
    expect enter("ann", "who\r").contains("ann")
  })
}

test "a line may have 256 bytes, and no more" with scenarios {
  with_server(() => {
    join("ann")
    ending = each("", "\r")
    expect enter("ann", "{"who".pad_end(256)}{ending}").starts_with("Scores:")
    expect enter("ann", "{"who".pad_end(257)}{ending}") == "That line is too long.\n"
  })
}

test "a stroke that's refused or isn't understood isn't used up" with scenarios {
  with_server(() => {
    _ = start_round()
    painter = names.first_where(name => enter(name, "dark a1").ends_with("3 strokes left.\n"))
      else panic("nobody can paint")
    expect enter(painter, "dark a1 m1").starts_with("Strokes look like")
    expect enter(painter, "drak a1").starts_with("I didn't understand that.")
    reply = enter(painter, "dark b1")
    expect reply.ends_with("2 strokes left.\n") and reply.count("@@") == 2
  })
}

test "a subject that's listed or guessed with a mark of direction wins" with scenarios {
  with_list("\u{200f}בית", [], () => {
    guessers = start_round()
    for painter in names.filter(name => not guessers.has(name)) {
      expect enter(painter, "look").contains(" of: בית\n")
    }

    expect enter(guessers[0], "guess בית\u{200f}") == "Yes! You win 13 points.\n"
    expect enter(guessers[1], "guess בית").contains("Yes! You win 10 points.\n")
  })
}

test "names and talk lose their marks of direction, but an override is refused" with scenarios {
  with_server(() => {
    join("ann")
    expect enter("ed", "ed\u{200e}").contains("Welcome, ed!")
    expect enter("bob", "ann\u{61c}").ends_with("That name is taken.\nWhat's your name?\n")
    expect enter("bob", "quit\u{200f}") == "Goodbye!\n"
    expect enter("ed", "say \u{200f}hi") == "ed says: hi\n"
    expect enter("ed", "say \u{202e}hi") == "Please type plain text.\n"
    expect enter("ed", "{"who".pad_end(253)}\u{200f}").starts_with("Scores:")
    expect enter("ed", "{"who".pad_end(254)}\u{200f}") == "That line is too long.\n"
  })
}

// --- Rounds

test "each of six painters is told who has which patch, and no guesser is" with scenarios {
  with_server(() => {
    nine = List.filled_by(9, n => "p{n}")
    for name in nine { join(name) }
    told_to_starter = enter(nine[0], "start")
    line = told_to_starter.lines().first_where(line => line.starts_with("Painters: "))
      else panic("no round")
    painters = line.trim_prefix("Painters: ").split_text(", ").list()
    places = ["top left", "top middle", "top right", "bottom left", "bottom middle", "bottom right"]
    expected = List.filled_by(6, patch => "{painters[patch]} has the {places[patch]}.\n").join("")
    for name in nine {
      told = if name == nine[0] { told_to_starter } else { hear(name) }
      expect told.contains("\n{expected}") == painters.has(name)
      expect told.count(" has the ") == if painters.has(name) { 6 } else { 0 }
    }
  })
}

test "when all are ready at once, the first turn begins once, on its own clock" with scenarios {
  with_options(["--plan-time", "10m"], () => {
    guesser = start_round()[0]
    replies = simulate(only: [], () => tasks.map(names, name => enter(name, "ready\nready")))
    for at, name in names {
      told = replies[at] + hear(name)
      expect told.count(" is ready.\n") == 2 and told.count("1 of 3") == 1
    }

    wait(57s)
    expect hear(guesser) == ""
    wait(3s)
    expect hear(guesser).ends_with("is painting the right (turn 1 of 3).\n")
  })
}

test "when all paint and undo at once, one painter takes back just their own strokes"
    with scenarios {
  with_server(() => {
    _ = start_round()
    script = "dark l1\ndark box a1 l12\ndark m1\nundo 2\nundo\nundo\nundo"
    replies = simulate(only: [], () => tasks.map(names, name => enter(name, script)))
    expect replies.count(reply => reply.ends_with("\n4 strokes left.\nNothing to undo.\n")) == 1
    expect replies.count(reply => reply.lines().size == 7) == 3
    expect replies.all(reply => reply.count("I didn't understand that.") == 1)
    for name in names { expect not enter(name, "look").contains("@") }
  })
}

test "of two right guesses at once, one is first" with scenarios {
  with_server(() => {
    guessers = start_round()
    replies = simulate(only: [], () => tasks.map(guessers, name => enter(name, "guess walrus")))
    expect replies.count(reply => reply.contains("You win 13 points.")) == 1
    expect replies.count(reply => reply.contains("You win 10 points.")) == 1
  })
}

test "no connection but a painter's is sent the subject until the round is over" with scenarios {
  with_options(["--plan-time", each("0s", "60s")], () => {
    for name in names { join(name) }
    var heard = Map.of(names, name => (Text(name), Text("")))
    heard["ann"] = enter("ann", "start")
    heard["late"] = enter("late", "late")
    everyone = heard.keys()

    // They all send every kind of line at once, and then the clock runs out every turn.
    script = "look\ncloser\ndark a1 l12\ndark m1\nguess dog\npass\nwho\nhelp\nstart\nwhat"
      + "\nsay hi\nrecap\nready\ndark b2\nundo"
    replies = simulate(only: [], () => tasks.map(everyone, name => enter(name, script)))
    for at, name in everyone { heard[name].add(replies[at]) }
    for _ in 0..20 {
      if everyone.any(name => heard[name].contains("Brushes down!")) { break }
      wait(30s)
      for name in everyone { heard[name].add(hear(name)) }
    }

    lines = heard["ann"].lines()
    painters = lines.first_where(line => line.starts_with("Painters: ")) else panic("no round")
    for name, text in heard {
      expect text.contains("Brushes down!") and not text.contains("sea horse")
      expect text.contains("walrus") == painters.contains(name)
      expect text.contains("says to the painters") == painters.contains(name)
      expect text.contains("Your patch") == painters.contains(name)
      expect text.contains("The picture") == (name != "late" and not painters.contains(name))
    }
  })
}

test "a round ends by itself when nobody does anything" with scenarios {
  with_server(() => {
    guesser = start_round()[0]
    wait(6m)
    expect hear(guesser).ends_with("Brushes down! The guessers have 60s more.\n")
    wait(50s)
    expect hear(guesser) == ""
    wait(10s)
    expect hear(guesser).contains("The subject was: walrus\n")
  })
}

test "a round that ends early is replayed without waiting out the turn" with scenarios {
  with_server(() => {
    guessers = start_round()
    _ = enter(guessers[0], "guess walrus")
    close(guessers[1])
    wait(16s)
    told = hear(guessers[0])
    expect told.count("The subject was: walrus\n") == 5
    expect told.ends_with("3 players are here. A round needs 4.\n")
  })
}

// --- Points

// Returns the picture from the street, with this line under it, while the canvas is blank.
fn blank_picture_over(line: Str) -> Text {
  frame = "+{"-".repeat(48)}+\n"
  "\nThe picture from the street:\n{frame}{"|{" ".repeat(48)}|\n".repeat(12)}{frame}{line}\n"
}

test "a guesser keeps a point to guess with, and is out once that's gone" with scenarios {
  with_list("house", [], () => {
    guesser = start_round()[0]
    for _ in 0..8 { _ = enter(guesser, "guess cat") }
    expect enter(guesser, "closer") == "You can't afford that and keep a point to guess with.\n"
    expect enter(guesser, "guess cat") == "No. You have 1 point left.\n"

    out = "You're out of points for this round."
    expect enter(guesser, "guess cat") == "No. {out}\n"
    for line in ["guess house", "closer"] { expect enter(guesser, line) == "{out}\n" }
    expect enter(guesser, "look") == blank_picture_over(out)
  })
}

test "a step past the rope and a bare guess cost nothing" with scenarios {
  with_list("house", [], () => {
    guesser = start_round()[0]
    for left in [8, 6, 4] {
      expect enter(guesser, "closer").ends_with("You have {left} points.\n")
    }

    expect enter(guesser, "closer") == "You're at the rope. Guessers can't get any closer.\n"
    expect enter(guesser, "guess") == "I didn't understand that. Type help for the commands.\n"
    expect enter(guesser, "guess house") == "Yes! You win 7 points.\n"
  })
}

test "a winner can only look, while another is still guessing" with scenarios {
  with_list("house", [], () => {
    winner = start_round()[0]
    expect enter(winner, "guess house") == "Yes! You win 13 points.\n"
    for line in ["guess house", "closer"] {
      expect enter(winner, line) == "You've already got it.\n"
    }

    expect enter(winner, "look") == blank_picture_over("You've already got it.")
  })
}

test "the scores show a round's gains until the next round ends" with scenarios {
  with_list("house", [], () => {
    [loser, winner] = start_round() else panic("not two guessers")
    painters = names.filter(name => name != loser and name != winner)
    _ = enter(loser, "{"guess cat\n".repeat(9)}guess cat")
    expect enter(winner, "{"closer\n".repeat(3)}guess house").contains("Yes! You win 7 points.\n")
    wait(15s)

    with_gains = """
      Scores:
          7  {winner} (+7)
          4  {painters[0]} (+4)
          4  {painters[1]} (+4)
          0  {loser}

      """
    _ = hear("ann")
    expect enter("ann", "who") == with_gains
    expect enter("ann", "start").contains("=== A new round ===")
    for name in names { expect enter(name, "who").ends_with(with_gains) }

    wait(8m + 15s)  // The clock ends this round, which nobody wins.
    _ = hear("ann")
    expect enter("ann", "who") == with_gains.replace(" (+7)", "").replace(" (+4)", "")
  })
}

// --- Being away

// Eve and the other four start a round, in which only she sends nothing. The clock ends it.
fn play_round_that_eve_ignores() {
  join("eve")
  _ = start_round()
  wait(7m + 15s)
}

test "someone who lets a round run out in silence sits out the next" with scenarios {
  with_server(() => {
    play_round_that_eve_ignores()
    scores = "\nScores:\n    0  eve (away)\n    0  ann\n    0  bob\n    0  cy\n    0  di\n"
    lobby = "4 players are here. Type start to begin a round.\n"
    expect hear("eve").ends_with("{scores}You're away. Press Enter to play again.\n{lobby}")
    for name in names { expect hear(name).ends_with("{scores}{lobby}") }

    [_, _, painters, guessers, ..] = enter("ann", "start").lines() else panic("no round")
    for (role, line) in [("Painters: ", painters), ("Guessers: ", guessers)] {
      expect line.starts_with(role) and line.count(",") == 1 and not line.contains("eve")
    }

    wait(7m + 50s)
    told = hear("eve")
    expect told.contains("A round is under way.") and told.contains("Brushes down!")
    expect not told.contains("walrus") and not told.contains("|")
    wait(10s)
    expect hear("eve").contains("The subject was: walrus\n")
  })
}

test "any line brings a player back, and is then answered as usual" with scenarios {
  with_server(() => {
    play_round_that_eve_ignores()
    for name in names + ["eve"] { _ = hear(name) }
    (line, reply) = each(
      (Text(""), Text("")),
      ("look", "No round is being played.\n"),
      ("dark m1", "Strokes look like: dark c3, light a1 l12, dark box c3 f8 (a-l, 1-12).\n"),
      ("dance", "I didn't understand that. Type help for the commands.\n"),
      ("who\u{7}", "Please type plain text.\n"),
      ("x".repeat(5000), "That line is too long.\n"),
      ("quit", "Goodbye!\n"),
    )
    expect enter("eve", line) == "eve is back.\n{reply}"
    for name in names {
      expect hear(name) == "eve is back.\n{if line == "quit" { "eve left.\n" } else { "" }}"
    }

    expect not enter("ann", "who").contains("away")
  })
}

test "someone who comes back as another starts plays just if they were back first" with scenarios {
  with_server(() => {
    play_round_that_eve_ignores()
    _ = hear("bob")
    lines: List<(Str, Str)> = [("eve", ""), ("ann", "start"), ("cy", "start")]
    _ = simulate(only: [], () => tasks.map(lines, ((name, line)) => enter(name, line)))
    told = hear("bob")
    expect told.count("eve is back.\n") == 1 and told.count("=== A new round ===") == 1
    expect enter("eve", "look").contains("|") == told.starts_with("eve is back.\n")
  })
}

// --- Talk

test "when all talk at once, five lines of each are heard, in the same order by all"
    with scenarios {
  with_server(() => {
    for name in names { join(name) }
    for name in names { _ = hear(name) }
    burst = List.filled_by(7, n => "say n{n}").join("\n")
    replies = simulate(only: [], () => tasks.map(names, name => enter(name, burst)))
    var transcripts = Set<Text>()
    for at, name in names {
      told = replies[at] + hear(name)
      expect told.count("Not so fast.\n") == 2 and told.count("{name} says: ") == 5
      transcripts.add(told.replace("Not so fast.\n", ""))
    }

    expect transcripts.size == 1
  })
}

// Returns how many of these lines are accepted.
fn say_lines(connection: Str, count: Int) -> Int {
  count - enter(connection, "say hi\n".repeat(count)).count("Not so fast.\n")
}

test "the lines of someone who has left count against a newcomer, for five seconds" with scenarios {
  with_server(() => {
    join("ann")
    join("eve")
    expect say_lines("eve", 3) == 3
    _ = enter("eve", "quit")
    join("flo")
    expect enter("flo", "say a\nsay b\nsay c") == "flo says: a\nflo says: b\nNot so fast.\n"
    expect say_lines("ann", 6) == 5
    wait(6s)
    expect say_lines("flo", 6) == 5
  })
}

test "the private lines of someone who has left don't count against a newcomer" with scenarios {
  with_server(() => {
    guessers = start_round()
    painter = names.first_where(name => not guessers.has(name)) else panic("nobody paints")
    expect say_lines(painter, 5) == 5
    _ = enter(painter, "quit")
    join("flo")
    expect say_lines("flo", 5) == 5
  })
}

test "a stranger who keeps rejoining is seated 20 times, and heard five" with scenarios {
  with_server(() => {
    guessers = start_round()
    talk = "say {"x".repeat(250)}\n".repeat(5)
    for _ in 0..20 {
      expect enter("eve", "eve\n{talk}quit").ends_with("Goodbye!\n")
      close("eve")
    }

    // A scene's step takes 100 ms, so her other tries overlap, to fit in the five seconds.
    replies = tasks.map_index(480, max_tasks: 40, n => {
      reply = enter("eve{n}", "eve")
      close("eve{n}")
      reply
    })

    for reply in replies {
      expect reply == "STEP BACK TO SEE\nWhat's your name?\nNot so fast.\nWhat's your name?\n"
    }

    expect enter("eve", "ann").ends_with("That name is taken.\nWhat's your name?\n")
    for guesser in guessers {
      told = enter(guesser, "look")
      expect told.count("eve joined.\n") == 20 and told.count("eve says: ") == 5
      expect told.ends_with("You have 10 points.\n")
    }

    wait(6s)
    join("eve")
  })
}
