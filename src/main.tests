// These tests run the real main on a simulated network and clock. Each connection has the name of
// its player.
import tasks
import server/scenarios { checkpoint, close, send_sigterm, wait, write_bytes }

const arguments: [Str] = ["--listen", "127.0.0.1:8090", "--subjects", "list.txt"]

fn with_server(scenario: fn()) {
  scenarios.run(main, settings: arguments, files: [("list.txt", "walrus, sea horse")], scenario)
}

// Sends a line, and returns all that has arrived since the connection was last read.
fn say(connection: Str, line: Str) -> Text {
  write_bytes(connection, "{line}\n", 200ms).bytes().utf8_lossy()
}

fn hear(connection: Str) -> Text { write_bytes(connection, "", 200ms).bytes().utf8_lossy() }

fn join(name: Str) { expect say(name, name).contains("Welcome, {name}!") }

test "players see each other come and go" with scenarios {
  with_server(() => {
    expect hear("ann") == "STEP BACK TO SEE\nWhat's your name?\n"
    join("ann")
    join("bob")
    expect hear("ann").starts_with("bob joined.\n")
    expect say("bob", "quit") == "Goodbye!\n"
    expect hear("ann").starts_with("bob left.\n")

    join("cy")
    close("cy")
    expect hear("ann").contains("cy left.\n")
    join("cy")
  })
}

test "a bad or taken name is asked for again" with scenarios {
  with_server(() => {
    join("ann")
    expect say("bob", "ANN").ends_with("That name is taken.\nWhat's your name?\n")
    expect say("bob", "b o b").starts_with("A name is one word")
    expect say("bob", "\u{1b}[2J").starts_with("A name is one word")
    expect say("bob", "b".repeat(300)) == "That line is too long.\nWhat's your name?\n"
    join("bob")
  })
}

test "neither a mistake nor a long silence costs a player their seat" with scenarios {
  with_server(() => {
    join("ann")
    expect say("ann", "dance").starts_with("I didn't understand that.")
    expect say("ann", "who\u{7}") == "Please type plain text.\n"
    expect say("ann", "x".repeat(5000)) == "That line is too long.\n"
    wait(2h)
    expect say("ann", "who\r").contains("ann")
  })
}

test "of twelve who arrive at once, ten get a seat" with scenarios {
  with_server(() => {
    replies = simulate(only: [], () => tasks.map_index(12, i => say("p{i}", "p{i}")))
    expect replies.count(reply => reply.contains("Welcome")) == 10
    expect replies.count(reply => reply.ends_with("Sorry, the party is full.\n")) == 2
  })
}

test "of three who ask for a name at once, one gets it" with scenarios {
  with_server(() => {
    replies = simulate(only: [], () => tasks.map_index(3, i => say("p{i}", "ann")))
    expect replies.count(reply => reply.contains("Welcome")) == 1
  })
}

test "a shutdown says goodbye, and doesn't wait for the players" with scenarios {
  with_server(() => {
    join("ann")
    since = checkpoint()
    send_sigterm()
    expect hear("ann") == "The server is stopping. Thanks for playing!\n"
    expect since.exit_codes() == [0]
  })
}

const names: [Str] = ["ann", "bob", "cy", "dee"]

// Starts a round, and returns its guessers.
fn start_round() -> List<Str> {
  for name in names { join(name) }
  _ = say("ann", "start")
  names.filter(name => say(name, "look").contains("The picture from the street"))
}

test "of two right guesses at once, one is first" with scenarios {
  with_server(() => {
    guessers = start_round()
    replies = simulate(only: [], () => tasks.map(guessers, name => say(name, "guess walrus")))
    expect replies.count(reply => reply.contains("You win 13 points.")) == 1
    expect replies.count(reply => reply.contains("You win 10 points.")) == 1
  })
}

test "a round ends by itself when nobody does anything" with scenarios {
  with_server(() => {
    guesser = start_round()[0]
    wait(6m)
    expect hear(guesser).ends_with("Brushes down! The guessers have 60s more.\n")
    wait(50s)
    expect hear(guesser) == ""
    wait(10s)
    expect hear(guesser).contains("The subject was: walrus\n")
  })
}

test "a player who stops reading is dropped, and holds nobody up" with scenarios {
  with_server(() => {
    join("ann")
    join("bob")
    for _ in 0..10 {
      for _ in 0..200 {
        _ = say("visitor", "a-long-name-here\nquit")
        close("visitor")
      }

      expect say("bob", "who").contains("Scores:")
    }

    wait(61s)  // A send that's stuck has a minute to finish.
    expect say("bob", "who") == "ann left.\nScores:\n    0  bob\n"
  })
}
