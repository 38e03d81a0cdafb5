// Starting a round, and who paints in it.
import ../party { Evening, ann, di }

test "a round needs four players, and only one runs at a time" {
  var evening = Evening.new(3)
  expect evening.enter(ann, "start") == "3 players are here. A round needs 4.\n"
  expect evening.enter(ann, each("look", "ready", "pass", "dark a1"))
    == "No round is being played.\n"
  id = evening.join()
  expect evening.enter(id, "start").contains("=== A new round ===")
  expect evening.enter(id, "start") == "Wait for this round to finish.\n"
}

test "everyone gets one role, and only the painters are told the subject" {
  (count, painter_count) = each((4, 2), (5, 2), (6, 4), (7, 4), (8, 4), (9, 6), (10, 6))
  var evening = Evening.new(count)
  (painters, guessers) = evening.start()
  expect painters.size == painter_count
  expect (painters + guessers).map(id => Int(id)).sorted() == List.filled_by(count, n => n)
  for id in painters {
    expect evening.hear(id).contains("The secret subject is: walrus\n")
  }

  for id in guessers { expect not evening.hear(id).contains("walrus") }
}

test "each painter is told which part of the picture is theirs" {
  var evening = Evening.new(6)
  (painters, _) = evening.start()
  for patch, place in ["top left", "top right", "bottom left", "bottom right"] {
    expect evening.hear(painters[patch]).contains("You paint the {place} of one big picture")
    expect evening.enter(painters[patch], "look")
      .starts_with("\nYour patch, the {place} of: walrus")
  }
}

test "each round has the next subject and a blank canvas" {
  var evening = Evening.new(4, list: "walrus\nteapot"), shown = Set<Text>()
  for _ in 0..2 {
    (painters, guessers) = evening.start()
    expect not evening.enter(guessers[0], "look").contains("@")
    subject = evening.enter(painters[0], "dark box a1 l12").lines()[1].split(' ').last()
      else panic("no subject")
    for id in guessers {
      expect evening.enter(id, "guess {subject}").starts_with("Yes!")
    }

    expect shown.add(subject)
    evening.wait(15)
  }
}

test "chance settles who paints first" {
  first_painters = List.filled_by(40, seed => {
    var evening = Evening.new(4, seed)
    evening.start().0[0]
  })

  expect Set.of(first_painters).size == 4
}

test "everyone gets a fair share of the painting" {
  var evening = Evening.new(each(4..11))
  for _ in 0..12 {
    _ = evening.play_round()
    times = evening.players().map(player => player.times_painted).sorted()
    expect times[times.size - 1] - times[0] <= 1
  }
}

test "a newcomer isn't made to paint round after round, and has no score" {
  var evening = Evening.new(4, seed: each(1..6))
  for _ in 0..6 { _ = evening.play_round() }
  evening.leave(ann)
  newcomer = evening.join()
  expect evening.enter(newcomer, "who").ends_with("\n    0  p4\n")
  expect List.filled_by(2, _ => evening.play_round()).count(painters => painters.has(newcomer)) == 1
}

test "a newcomer paints along with whoever has painted least" {
  var evening = Evening.new(5, seed: each(1..6))
  _ = evening.play_round()
  painters = evening.play_round()
  evening.leave(painters[0])
  newcomer = evening.join()
  expect evening.play_round().has(newcomer)
}

test "someone who comes back or arrives doesn't have to catch up on the painting" {
  var evening = Evening.new(5)
  evening.players()[3].times_painted = 1
  evening.play_round_that_di_ignores()
  for _ in 0..5 { _ = evening.play_round() }
  expect evening.times_painted() == [3, 3, 3, 1, 3]
  _ = evening.join()
  _ = evening.play_round()
  expect evening.times_painted().sorted() == [1, 3, 3, 3, 4, 4]
  _ = evening.enter(di, "")
  expect evening.times_painted()[3] == 3
}

test "someone who arrives while everyone is away is leveled with them" {
  var evening = Evening.new(4)
  for _ in 0..3 { _ = evening.play_round() }
  evening.play_round_that_all_ignore()
  _ = evening.join()
  expect evening.times_painted() == [2, 2, 2, 2, 2]
}

test "the first to come back is raised to the least of the others' counts, and never lowered" {
  var evening = Evening.new(4)
  evening.play_round_that_all_ignore()
  (before, after) = each((1, 3), (4, 4))
  for at, count in [5, 3, 6, before] { evening.players()[at].times_painted = count }
  _ = evening.enter(di, "")
  expect evening.times_painted() == [5, 3, 6, after]
}
