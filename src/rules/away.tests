// Going away and coming back. starting.tests has how that affects who paints.
import ../mail { PlayerId }
import ../narration
import ../party { Evening, Pick, PlayerCount, ann, di, name_for }

test "silent painters aren't away if the round ends before their time does" {
  var evening = Evening.new(4)
  (_, guessers) = evening.start()
  evening.wait(59)
  for id in guessers { _ = evening.enter(id, "guess walrus") }
  evening.wait(15)
  told = evening.hear(guessers[0])
  expect not told.contains("away")
  expect told.ends_with("4 players are here. Type start to begin a round.\n")
}

test "a painter who misses a turn in silence is paid for that round, and is away only after it" {
  var evening = Evening.new(4)
  (painters, guessers) = evening.start()
  evening.wait(60)
  expect not evening.enter(guessers[0], "who").contains("away")
  for id in guessers { _ = evening.enter(id, "guess walrus") }
  scores = evening.enter(guessers[0], "who")
  expect scores.contains("   12  {name_for(painters[0])} (+12) (away)\n")
    and scores.count("away") == 1
}

test "someone who's away keeps their name and their seat" {
  var evening = Evening.new(9)
  evening.play_round_that_di_ignores()
  expect evening.join_as("DI") fails :name_taken
  expect evening.hear(evening.join())
    .ends_with("9 players are here. Type start to begin a round.\n")
  expect evening.join_as("zed") fails :full
}

test "someone who's away doesn't count toward four, until their own start brings them back" {
  var evening = Evening.new(4)
  evening.play_round_that_di_ignores()
  expect evening.enter(ann, "start") == "3 players are here. A round needs 4.\n"
  expect evening.enter(di, "start").starts_with("di is back.\n\n=== A new round ===\n")
  expect evening.round().painters.size == 2 and evening.round().guessers.size == 2
}

test "someone who comes back during a round leaves it as it was, and plays from the next" {
  var evening = Evening.new(6, seed: each(1..4))
  evening.players()[3].score = 7
  evening.play_round_that_di_ignores()
  expect evening.enter(ann, "who").starts_with("Scores:\n    7  di (away)\n")
  (painters, guessers) = evening.start()
  expect painters.size == 2 and guessers.size == 3

  _ = evening.enter(painters[0], "dark a1")
  evening.wait(20)
  evening.heard.clear()
  deadline = evening.party.deadline
  expect evening.enter(di, "") == "di is back.\n"
  for id in painters + guessers { expect evening.hear(id) == "di is back.\n" }
  expect evening.party.deadline == deadline
  expect evening.enter(painters[0], "dark a2").ends_with("2 strokes left.\n")
  expect evening.enter(di, "guess cat") == "You aren't guessing in this round.\n"
  expect evening.enter(di, "look") == "A round is under way. You'll play in the next one.\n"
  expect evening.enter(di, "who").starts_with("Scores:\n    7  di\n")

  for id in guessers { _ = evening.enter(id, "guess walrus") }
  evening.wait(15)
  (next_painters, next_guessers) = evening.start()
  expect next_painters.size == 4 and next_guessers.size == 2
  expect (next_painters + next_guessers).has(di)
}

// An evening, with a record of who is away and who has painted that's kept apart from the party's.
type Register {
  evening: Evening,
  spoke: Set<PlayerId> = Set(),    // since the latest round began
  ran_out: Set<PlayerId> = Set(),  // of time, in that round
  away: Set<PlayerId> = Set(),
  painted: Map<PlayerId, Int> = Map(),
  is_playing: Bool = false,
}

fn Register.present(self) -> List<PlayerId> { @evening.seated().filter(id => not @away.has(id)) }

fn Register.times_painted(self, id: PlayerId) -> Int { @painted.get(id) else 0 }

// Raises this player's count to the lowest among the others who aren't away, or among all the
// others if every one of them is.
fn Register.level(edit self, id: PlayerId) {
  is_alone = @present().all(other => other == id)
  counts = @evening.seated()
    .filter(other => other != id and (is_alone or not @away.has(other)))
    .map(other => @times_painted(other))
  if counts.all(count => count > @times_painted(id)) and counts.min() is some(least) {
    @painted[id] = least
  }
}

// Notes whether a round has just begun or ended, and compares the party with the record.
fn Register.check(edit self) {
  was_playing = @is_playing
  @is_playing = @evening.is_playing()
  if @is_playing and not was_playing {
    round = @evening.round()
    roles = round.painters + round.guessers.map(guesser => guesser.id)
    expect roles.size == @present().size and Set.of(roles) == Set.of(@present())
    expect round.painters.size == [2, 2, 4, 4, 4, 6, 6][roles.size - 4]
    for painter in round.painters {
      expect round.guessers.all(guesser => @times_painted(painter) <= @times_painted(guesser.id))
    }

    for painter in round.painters { @painted.increment(painter) }
    @spoke = Set()
    @ran_out = Set()
  } else if was_playing and not @is_playing {
    @away.add_all(@ran_out.difference(@spoke))
  }

  for line in narration.scoreboard(@evening.players()).lines()[1..] {
    id = @evening.seated().first_where(id => line.words().get(1) == name_for(id))
      else panic("no name")
    expect line.ends_with(" (away)") == @away.has(id)
  }

  expect @evening.times_painted() == @evening.seated().map(id => @times_painted(id))
  @evening.heard.clear()
}

fn Register.enter(edit self, id: PlayerId, line: Str) {
  was_in_lobby = @evening.is_in_lobby()
  was_away = @away.has(id)
  if was_away { @level(id) }
  @away.swap_remove(id)
  @spoke.add(id)
  reply = @evening.enter(id, line)
  for listener in @evening.seated() {
    told = if listener == id { reply } else { @evening.hear(listener) }
    expect told.starts_with("{name_for(id)} is back.\n") == was_away
  }

  if was_in_lobby and line == "start" { expect @evening.is_playing() == (@present().size >= 4) }

  @check()
}

fn Register.wait_for_deadline(edit self) {
  deadline = @evening.party.deadline else return
  if @evening.is_playing() and not @evening.round().is_planning() {
    round = @evening.round()
    if round.turn() is some(turn) {
      @ran_out.add(round.painters[turn.patch])
    } else {
      for guesser in round.guessers {
        if guesser.standing is :guessing { @ran_out.add(guesser.id) }
      }
    }
  }

  @evening.now = deadline - 1s
  @evening.wait(1)
  if @evening.is_in_lobby() {
    for id in @evening.seated() {
      told = @evening.hear(id)
      expect told.contains("\nYou're away. Press Enter to play again.\n") == @away.has(id)
      expect told.contains("\n{@present().size} player")
    }
  }

  @check()
}

table Line    | text: Str {
  empty       | ""
  start       | "start"
  ready       | "ready"
  talk        | "say hi"
  pass        | "pass"
  stroke      | "dark a1"
  right_guess | "guess walrus"
  wrong_guess | "guess teapot"
}

// Each bit of `senders` stands for a seat.
type Move =
  | arrival
  | departure(Pick)
  | lines(senders: u16, line: Line)
  | deadline
  | next_round(Pick)

fn Register.apply(edit self, move: Move) {
  match move {
    :arrival => if @evening.arrive() is some(id) { @level(id) }
    :departure(pick) => _ = @evening.depart(pick)
    :lines(senders, line) => for seat, id in @evening.seated() {
      if (senders >> seat) % 2 == 1 { @enter(id, line.text) }
    }
    :deadline => @wait_for_deadline()
    :next_round(pick) => if @evening.pick(pick) is some(id) {
      while not @evening.is_in_lobby() { @wait_for_deadline() }
      @enter(id, "start")
    }
  }

  @check()
}

test "whatever happens, just those who let a round run out in silence sit out, until they speak" (
  count: PlayerCount,
  has_planning: Bool,
  rounds: List<(u16, List<Move>)>,
) {
  var register = Register {
    evening: Evening.new(count, plan_time: if has_planning { 60s } else { 0s }),
  }

  register.apply(:next_round(0))
  for (quiet, moves) in rounds {
    for move in moves + [Move.lines(~quiet, :empty), :next_round(0)] { register.apply(move) }
  }
}
