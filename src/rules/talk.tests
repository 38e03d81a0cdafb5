// Who hears what is said, and the recap. talk_limits.tests has how much may be said.
import ../party { Evening, ann, bob, cy, di, name_for }

test "everyone hears talk in the lobby, but only the painters hear a painter" {
  var evening = Evening.of_friends()
  hello = "cy says: Hello all\n"
  expect evening.replies_to(cy, "SAY Hello   all") == [hello, hello, hello, hello]
  _ = evening.start()
  plan = "ann says to the painters: roof meets at row 2\n"
  expect evening.replies_to(ann, "say roof meets at row 2") == [plan, plan, "", ""]
  expect evening.replies_to(ann, "say") == ["Say what?\n", "", "", ""]
}

test "talk is never a guess, a winner whispers, and everyone is heard in the replay" {
  var evening = Evening.of_friends()
  _ = evening.start()
  _ = evening.join_as("eve")
  expect evening.replies_to(di, "say house") == List.filled(5, Text("di says: house\n"))
  expect evening.enter(di, "look").ends_with("You have 10 points.\n")
  expect evening.enter(cy, "guess house") == "Yes! You win 13 points.\n"
  whisper = "cy whispers: easy one\n"
  expect evening.replies_to(cy, "say easy one") == [whisper, whisper, whisper, "", ""]
  plan = "bob says to the painters: hush\n"
  expect evening.replies_to(bob, "say hush") == [plan, plan, "", "", ""]

  expect evening.enter(di, "guess house")
    .starts_with("Yes! You win 10 points.\n\nThe round is over.")
  expect evening.players().map(player => player.score) == [12, 12, 13, 10, 0]
  expect evening.replies_to(ann, "say too quick") == List.filled(5, Text("ann says: too quick\n"))
}

test "winners hear each other, and a guesser who's out is no winner" {
  var evening = Evening.of_friends()
  fay = evening.join_as("fay")
  evening.players()[4].times_painted = 4
  _ = evening.start()
  _ = evening.enter(cy, "guess house")
  has_won = each(true, false)
  for _ in 0..10 {
    _ = evening.enter(fay, if has_won { "guess house" } else { "guess hut" })
  }

  whisper = "cy whispers: hi\n"
  expect evening.replies_to(cy, "say hi")
    == [whisper, whisper, whisper, "", if has_won { whisper } else { "" }]
  expect evening.replies_to(fay, "say oh")[3] == if has_won { "" } else { "fay says: oh\n" }
}

test "someone who's away hears open talk, and their own brings them back" {
  var evening = Evening.new(5)
  evening.play_round_that_di_ignores()
  (painters, guessers) = evening.start()
  expect evening.replies_to(painters[0], "say hi")[3] == ""
  expect evening.replies_to(guessers[0], "say hi")[3] == "{name_for(guessers[0])} says: hi\n"
  expect evening.replies_to(di, "say oh") == List.filled(5, Text("di is back.\ndi says: oh\n"))
}

test "a recap has the painters' last ten lines, and is theirs alone until the round is over" {
  var evening = Evening.of_friends(), recap = ""
  nothing = "The painters haven't said anything.\n"
  refusal = "You aren't painting in this round.\n"
  _ = evening.enter(ann, "say hello")
  expect evening.enter(di, "recap") == nothing
  _ = evening.start()
  expect evening.enter(di, "recap") == refusal
  for n in 1..=12 {
    (id, name) = if n % 2 == 1 { (ann, "ann") } else { (bob, "bob") }
    _ = evening.enter(id, "say n{n}")
    if n >= 3 { recap.add("{name} says to the painters: n{n}\n") }
    evening.wait(2)
  }

  evening.leave(bob)
  _ = evening.enter(cy, "guess house")
  for id in [cy, di] { _ = evening.enter(id, "say hm") }
  expect evening.replies_to(ann, "recap") == [recap, "", ""]
  for id in [cy, di] { expect evening.enter(id, "recap") == refusal }

  _ = evening.enter(di, "guess house")
  _ = evening.enter(ann, "say well done")
  expect evening.enter(di, "recap") == recap
  evening.wait(15)
  expect evening.enter(di, "start") == "3 players are here. A round needs 4.\n"
  expect evening.enter(evening.join_as("eve"), "recap") == recap
  (painters, _) = evening.start()
  expect evening.enter(painters[0], "recap") == nothing
}

test "someone who takes the name of a painter who left can't hear or recap the plan" {
  var evening = Evening.of_friends()
  _ = evening.start()
  evening.leave(bob)
  namesake = evening.join_as("bob")
  expect evening.replies_to(ann, "say roof") == ["ann says to the painters: roof\n", "", "", ""]
  expect evening.enter(namesake, "recap") == "You aren't painting in this round.\n"
}
