// The end of a round, its replay and the scores.
import ../party { Evening, Event, PlayerCount, name_for }

test "the round ends when its last guesser leaves" {
  var evening = Evening.new(4)
  (painters, guessers) = evening.start()
  for id in guessers { evening.leave(id) }
  evening.wait(15)
  expect evening.hear(painters[0]).ends_with("2 players are here. A round needs 4.\n")
}

test "everyone is shown the picture at every distance, three seconds apart, and then the scores" {
  var evening = Evening.new(4)
  (painters, guessers) = evening.start()
  late = evening.join()
  _ = evening.enter(painters[0], "dark box a1 a12")
  _ = evening.enter(guessers[1], "guess walrus")
  watcher = each(painters[0], guessers[1], late)
  _ = evening.hear(watcher)
  _ = evening.enter(guessers[0], "guess walrus")

  // The dark column is 1/6, 1/4, 1/3, 1/2 and then all of the leftmost block.
  for (title, edge) in [
    ("from the street", "............"),
    ("from the doorway", "::::::::"),
    ("from the bench", ";;;;;;"),
    ("from the rope", "===="),
    ("with your nose on the canvas", "@@"),
  ] {
    frame = evening.hear(watcher)
    expect frame.count("The picture ") == 1 and frame.contains("The picture {title}:")
    expect frame.count("|{edge.pad_end(48)}|") == 12
    expect frame.ends_with("The subject was: walrus\n")
    expect evening.enter(watcher, "start") == "Wait for this round to finish.\n"
    evening.wait(3)
  }

  expect evening.hear(watcher).starts_with("\nScores:\n   13  {name_for(guessers[1])} (+13)\n")
  expect evening.party.deadline is none
}

test "scores add up over the rounds" {
  var evening = Evening.new(4)
  painters = evening.play_round()
  expect evening.hear(painters[0]).contains("The subject was: walrus\n")
  expect evening.players().map(player => player.score).sorted() == [10, 12, 12, 13]
  _ = evening.play_round()
  expect evening.players().map(player => player.score).sorted() == [22, 22, 25, 25]
  leader = evening.players().first_where(player => player.score == 25) else panic("no leader")
  expect evening.enter(painters[0], "who").starts_with("Scores:\n   25  {leader.name}")
}

test "whatever happens, no score falls, and the clock alone leads back to the lobby" (
  count: PlayerCount,
  events: List<Event>,
) {
  plan_time = each(0s, 60s)
  var evening = Evening.new(count, plan_time: plan_time)
  _ = evening.start()
  for event in events {
    before = Map.of(evening.players(), player => (player.id, player.score))
    evening.apply(event, "walrus")
    for player in evening.players() {
      expect 0 <= player.score - (before.get(player.id) else 0) <= 13
    }
  }

  // planning, 18 turns, the last guesses and the replay
  evening.wait(plan_time.seconds() + 19 * 60 + 15)
  expect evening.is_in_lobby()
}
