// The painters' time to plan.
import ../party { Evening, ann, bob, cy, di }

test "a round begins with planning, in which nothing is painted" {
  var evening = Evening.of_friends()
  _ = evening.start()
  for id in [ann, bob] {
    told = evening.hear(id)
    patch = evening.enter(id, "look")
    expect told.contains("The secret subject is: house\n") and patch.count(". ") >= 144
    expect told.ends_with("""
      neighbor's patch.
      {patch}ann has the left.
      bob has the right.
      You have 60s to plan. Type say to talk to the painters, and ready when done.

      """)
    for line in ["dark a1", "pass"] {
      expect evening.enter(id, line) == "Painting hasn't begun. Type ready when you have a plan.\n"
    }

    expect evening.enter(id, "look") == patch
  }

  for id in [cy, di] {
    expect evening.hear(id).ends_with("sharper view.\nThe painters are planning.\n")
  }

  expect evening.enter(cy, "closer").ends_with("You have 8 points.\n")
}

test "someone who's away is told just that the painters are planning" {
  var evening = Evening.new(5, plan_time: 60s)
  evening.play_round_that_di_ignores()
  _ = evening.start()
  expect evening.hear(di).ends_with("You'll play in the next one.\nThe painters are planning.\n")
}

test "talk doesn't lengthen the planning, and its running out makes nobody away" {
  var evening = Evening.of_friends()
  _ = evening.start()
  for _ in 0..6 {
    evening.wait(9)
    _ = evening.replies_to(bob, "say well?")
    expect evening.round().is_planning()
    evening.wait(1)
  }

  told = evening.hear(ann)
  expect told.starts_with("\nYour patch") and told.contains("Lay up to 4 strokes in 60s")
  expect evening.party.deadline == evening.now + 60s
  evening.wait(10)
  for id in [cy, di] { _ = evening.enter(id, "guess house") }
  evening.wait(15)
  expect evening.hear(cy).ends_with("4 players are here. Type start to begin a round.\n")
}

test "planning goes on without a painter who leaves, and the last guesses begin if all do" {
  var evening = Evening.of_friends()
  _ = evening.start()
  evening.wait(10)
  evening.heard.clear()
  (first, second) = each((ann, bob), (bob, ann))
  evening.leave(first)
  expect evening.hear(cy).lines().size == 1 and evening.party.deadline == evening.now + 50s
  evening.leave(second)
  expect evening.hear(cy).ends_with("Brushes down! The guessers have 60s more.\n")
  expect evening.party.deadline == evening.now + 60s
}

test "the first turn has its whole time once every painter who's still there is ready" {
  var evening = Evening.of_friends()
  _ = evening.start()
  evening.wait(10)
  expect evening.replies_to(ann, "ready") == List.filled(4, Text("ann is ready.\n"))
  expect evening.replies_to(ann, "ready") == ["You're already ready.\n", "", "", ""]
  expect evening.enter(cy, "ready") == "You aren't painting in this round.\n"
  expect evening.enter(ann, "dark a1").starts_with("Painting hasn't begun.")
  expect evening.replies_to(ann, "say hurry")[1] == "ann says to the painters: hurry\n"

  evening.wait(15)
  if each("ready", "quit") == "ready" {
    expect evening.enter(bob, "ready") == "bob is ready.\nann is painting the left (turn 1 of 3).\n"
    expect evening.enter(bob, "ready") == "Planning is over.\n"
  } else {
    evening.leave(bob)
  }

  expect evening.hear(ann).contains("Your turn (1 of 3)! Lay up to 4 strokes in 60s")
  expect evening.enter(ann, "dark a1").ends_with("3 strokes left.\n")
  evening.wait(59)
  expect evening.hear(ann) == ""
  evening.wait(1)
  expect evening.hear(ann).starts_with("Time's up!\n")
}

test "a ready painter who leaves doesn't end another's planning, but the round's end does" {
  var evening = Evening.of_friends()
  _ = evening.start()
  _ = evening.enter(ann, "ready")
  evening.leave(ann)
  expect evening.enter(bob, "pass").starts_with("Painting hasn't begun.")
  for id in [cy, di] { evening.leave(id) }
  expect evening.hear(bob).ends_with("The subject was: house\n")
  expect evening.enter(bob, "ready") == "No round is being played.\n"
}

test "with no time to plan, the first turn begins at once" {
  var evening = Evening.of_friends(plan_time: 0s)
  told = evening.replies_to(ann, "start")
  expect told[0].contains("Your turn (1 of 3)!") and told.all(text => not text.contains("plan"))
  expect evening.enter(ann, "ready") == "Planning is over.\n"
  plan = "ann says to the painters: roof\n"
  expect evening.replies_to(ann, "say roof") == [plan, plan, "", ""]
}
