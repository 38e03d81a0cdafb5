// The painters' turns, and their clock.
import ../party { Evening, name_for }
import ../round { Turn }

test "a turn's strokes reach the guessers as a blur, and the neighbor as a border" {
  var evening = Evening.new(4)
  (painters, guessers) = evening.start()
  expect evening.enter(painters[1], "dark a1") == "It isn't your turn.\n"
  expect evening.enter(guessers[0], "dark a1") == "You aren't painting in this round.\n"
  expect evening.enter(painters[0], "dark box g1 l6").ends_with("3 strokes left.\n")
  _ = evening.enter(painters[0], "pass")
  expect evening.hear(guessers[0]).count("|{" ".repeat(12)}{"@".repeat(12)}{" ".repeat(24)}|") == 6

  told = evening.hear(painters[1])
  expect told.contains("Your turn (1 of 3)!") and told.count("@@") == 6
}

test "everyone else is told who is painting where" {
  var evening = Evening.new(4)
  (painters, guessers) = evening.start()
  _ = evening.enter(painters[0], "pass")
  expect evening.hear(guessers[0])
    .ends_with("{name_for(painters[1])} is painting the right (turn 1 of 3).\n")
}

test "a turn lasts a minute, which strokes don't extend" {
  var evening = Evening.new(4)
  (painters, _) = evening.start()
  evening.wait(59)
  expect evening.enter(painters[0], "dark a1").ends_with("3 strokes left.\n")
  evening.wait(1)
  expect evening.hear(painters[0]).starts_with("Time's up!\n")
  expect evening.enter(painters[0], "dark a1") == "It isn't your turn.\n"

  evening.wait(30)
  _ = evening.enter(painters[1], "pass")
  evening.wait(59)
  expect evening.round().turn() == Turn { patch: 0, number: 2 }
}

test "the next turn has its whole minute, however the last one ended" {
  var evening = Evening.new(6)
  (painters, _) = evening.start()
  evening.wait(30)
  match each("strokes", "pass", "leave", "clock") {
    "strokes" => for _ in 0..4 { _ = evening.enter(painters[0], "dark a1") }
    "pass" => _ = evening.enter(painters[0], "pass")
    "leave" => evening.leave(painters[0])
    else => evening.wait(30)
  }

  evening.wait(59)
  expect evening.round().turn() == Turn { patch: 1, number: 1 }
  evening.wait(1)
  expect evening.round().turn() == Turn { patch: 2, number: 1 }
}

test "a turn gets no longer when someone else comes or goes" {
  var evening = Evening.new(6)
  (painters, guessers) = evening.start()
  evening.wait(59)
  evening.leave(each(painters[2], guessers[0]))
  _ = evening.join()
  evening.wait(1)
  expect evening.round().turn() == Turn { patch: 1, number: 1 }
}

test "the turn moves on when its painter leaves" {
  var evening = Evening.new(4)
  (painters, guessers) = evening.start()
  evening.leave(painters[0])
  expect evening.hear(painters[1]).contains("Your turn (1 of 3)!")
  evening.leave(painters[1])
  expect evening.hear(guessers[0]).contains("Brushes down!")
}
