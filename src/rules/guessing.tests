// Guessing, and stepping closer.
import ../party { Evening, name_for }

test "stepping closer sharpens only that guesser's view" {
  var evening = Evening.new(4)
  (painters, guessers) = evening.start()
  _ = evening.enter(painters[0], "dark box a1 d4")
  near = evening.enter(guessers[0], "closer")
  expect near.contains("from the doorway") and near.ends_with("You have 8 points.\n")
  expect near.count("|{"@".repeat(8)} ") == 4
  expect evening.enter(guessers[1], "look").count("|{"=".repeat(12)} ") == 6
  expect evening.enter(painters[0], "closer") == "You aren't guessing in this round.\n"
}

test "a guesser never hears what another guessed" {
  var evening = Evening.new(4)
  (painters, guessers) = evening.start()
  _ = evening.hear(guessers[1])
  expect evening.enter(guessers[0], "guess walruss") == "No. You have 9 points left.\n"
  expect evening.enter(guessers[0], "guess Sea  Horse") == "Yes! You win 12 points.\n"
  expect evening.hear(guessers[1]) == "{name_for(guessers[0])} got it!\n"
  expect evening.hear(painters[1]).contains("{name_for(guessers[0])} guesses: walruss\n")
}

test "a guess wins whatever the shape of its apostrophe, and the subject is shown as listed" {
  var evening = Evening.new(4, list: "bird’s nest")
  (painters, guessers) = evening.start()
  expect evening.hear(painters[0]).contains("The secret subject is: bird’s nest\n")
  expect evening.enter(guessers[0], "guess birds nest") == "No. You have 9 points left.\n"
  expect evening.enter(guessers[0], "guess BIRD'S NEST") == "Yes! You win 12 points.\n"
  expect evening.enter(guessers[1], "guess bird‘s nest").ends_with("The subject was: bird’s nest\n")
}

test "a curly apostrophe matches a straight one in an alternative" {
  var evening = Evening.new(4, list: "nest, bird's nest")
  (_, guessers) = evening.start()
  expect evening.enter(guessers[0], "guess bird’s nest") == "Yes! You win 13 points.\n"
}
