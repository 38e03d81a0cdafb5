import unicode
import ./canvas { Spot }
import ./hidden { Hidden }

const ann = PlayerId(0)
const bob = PlayerId(1)
const cy = PlayerId(2)
const di = PlayerId(3)

// The first four to join are those friends, and the rest are p4, p5 and so on.
fn name_for(id: PlayerId) -> Text {
  if ["ann", "bob", "cy", "di"].get(Int(id)) is some(name) { name } else { "p{Int(id)}" }
}

// A party together with what each player has been told.
type Evening {
  party: Party,
  heard: Map<PlayerId, Text> = Map(),
  now: MonotonicTime = MonotonicTime.distant_past(),
}

fn Evening.new(
  player_count: Int,
  seed: Int = 1,
  list: Str = "walrus, sea horse",
  plan_time: PlanTime = 0s,
) -> Evening {
  var evening = Evening { party: Party.new(subjects.parse(list), random.new(seed), 60s, plan_time) }
  for _ in 0..player_count { _ = evening.join() }
  evening
}

// Four friends in the lobby. Their painting counts make ann and bob paint next, in that order.
fn Evening.of_friends(plan_time: PlanTime = 60s) -> Evening {
  var evening = Evening.new(4, list: "house", plan_time: plan_time)
  for at in 0..4 { evening.party.players[at].times_painted = at }
  evening
}

// The four friends, as ann's first turn begins.
fn Evening.at_first_turn() -> Evening {
  var evening = Evening.of_friends()
  _ = evening.start()
  for id in [ann, bob] { _ = evening.enter(id, "ready") }
  evening
}

// --- How things stand

fn Evening.seated(self) -> List<PlayerId> { ids_of(@party.players) }

fn Evening.times_painted(self) -> List<Int> { @party.players.map(player => player.times_painted) }

fn Evening.round(self) -> Round {
  :playing(round) = @party.phase else panic("no round")
  round
}

// The painter whose turn it is.
fn Evening.painter(self) -> PlayerId? {
  :playing(round) = @party.phase else return none
  round.painters[(try round.turn()).patch]
}

// Returns what the player has been told since this was last asked.
fn Evening.hear(edit self, id: PlayerId) -> Text { replace(edit @heard.get_or_insert(id, ""), "") }

// --- Single steps

fn Evening.post(edit self, mail: Mail) {
  for message in mail.messages {
    expect @party.players.any(player => player.id == message.to)
    @heard.get_or_insert(message.to, "").add(message.text)
  }
}

fn Evening.next_name(self) -> Text { name_for(PlayerId(@party.next_id)) }

fn Evening.join(edit self) -> PlayerId { @join_as(@next_name()) }

fn Evening.join_as(edit self, name: Str) -> PlayerId {
  var mail = Mail.new()
  id = @party.join(edit mail, Name.of(name) else panic("a bad name"), @now)
  @post(mail)
  id
}

fn Evening.leave(edit self, id: PlayerId) {
  var mail = Mail.new()
  @party.leave(edit mail, id, @now)
  @post(mail)
}

fn Evening.wait(edit self, seconds: Int) {
  for _ in 0..seconds {
    var mail = Mail.new()
    @now += 1s
    @party.tick(edit mail, @now)
    @post(mail)
  }
}

// Takes one line as the room does. It has no action if it's empty or isn't understood.
fn Evening.send(edit self, id: PlayerId, action: Command?) {
  var mail = Mail.new()
  @party.notice_line(edit mail, id)
  if action is some(chosen) { @party.play(edit mail, id, chosen, @now) }
  @post(mail)
}

// Returns the reply to one line.
fn Evening.enter(edit self, id: PlayerId, line: Str) -> Text {
  _ = @hear(id)
  @send(id, if command.parse(line) is :play(action) { action } else { none })
  @hear(id)
}

// Returns what each player is told because of one line, in the order that they joined.
fn Evening.replies_to(edit self, id: PlayerId, line: Str) -> List<Text> {
  @heard.clear()
  reply = @enter(id, line)
  @seated().map(listener => if listener == id { reply } else { @hear(listener) })
}

// Starts a round, and returns its painters and its guessers.
fn Evening.start(edit self) -> (List<PlayerId>, List<PlayerId>) {
  @send(@party.players[0].id, :start)
  round = @round()
  (round.painters, round.guessers.map(guesser => guesser.id))
}

// --- Whole rounds

// Every guesser guesses right, so the first wins 13 and the others 10.
fn Evening.play_round(edit self) -> List<PlayerId> {
  (painters, guessers) = @start()
  for id in guessers { _ = @enter(id, "guess walrus") }
  @wait(15)
  painters
}

// Plays a round to its closing scores. Everyone but di sends a line, and the clock ends it.
fn Evening.play_round_that_di_ignores(edit self) {
  _ = @start()
  for id in ids_except(@party.players, di) { _ = @enter(id, "") }
  while @party.phase is not :lobby { @wait(1) }
}

// Plays a round in which nobody sends a line, so that they're all away after it.
fn Evening.play_round_that_all_ignore(edit self) {
  _ = @start()
  while @party.phase is not :lobby { @wait(1) }
  expect @party.players.all(player => player.presence is :away)
}

// --- Generated events

type PlayerCount = Int where 4 <= it <= 10

// Stands for one of the players, however many are there when it's used.
type Pick = u8

fn Evening.pick(self, pick: Pick) -> PlayerId? {
  ids = @seated()
  if ids.is_empty() { none } else { ids[pick % ids.size] }
}

// Returns none if the newcomer is turned away. They have the usual name unless one is given.
fn Evening.arrive(edit self, name: Text? = none) -> PlayerId? {
  is_full = @seated().size == 10
  @join_as(name else @next_name()) catch refusal {
    expect refusal == if is_full { :full } else { :too_fast }
    return none
  }
}

// Returns who left, if anyone was there.
fn Evening.depart(edit self, pick: Pick) -> PlayerId? {
  id = try @pick(pick)
  @leave(id)
  id
}

// Anything that can happen at a party. Some models have steps of their own. Those name `arrival`
// and `departure` again, since in a shared variant the two would be drawn only as often as one
// case.
type Event =
  | arrival
  | departure(Pick)
  | command(Pick, Command)
  | stroke(Stroke)  // from the painter whose turn it is
  | undo            // likewise
  | right_guess(Pick)
  | silence(seconds: u8)

fn Evening.apply(edit self, event: Event, subject: Str) {
  match event {
    :arrival => _ = @arrive()
    :departure(pick) => _ = @depart(pick)
    :command(pick, action) => if @pick(pick) is some(id) { @send(id, action) }
    :stroke(stroke) => if @painter() is some(id) { @send(id, :paint(stroke)) }
    :undo => if @painter() is some(id) { @send(id, :undo) }
    :right_guess(pick) => if @pick(pick) is some(id) { @send(id, :guess(subject)) }
    :silence(seconds) => @wait(seconds)
  }
}

// --- Tests

test "a name is judged as it looks, whatever is hidden in it" (
  first: List<(u8, Hidden)>,
  second: List<(u8, Hidden)>,
) {
  var evening = Evening.new(0)
  _ = evening.join_as(hidden.slip_into("ann", first))
  expect evening.join_as(hidden.slip_into("Ann", second)) fails :name_taken
  expect evening.join_as(hidden.slip_into("anna", second)) == PlayerId(1)
  expect Name.of(hidden.slip_into("", first)) is none
}

test "a round needs four players, and only one runs at a time" {
  var evening = Evening.new(3)
  expect evening.enter(ann, "start") == "3 players are here. A round needs 4.\n"
  expect evening.enter(ann, each("look", "ready", "pass", "dark a1"))
    == "No round is being played.\n"
  id = evening.join()
  expect evening.enter(id, "start").contains("=== A new round ===")
  expect evening.enter(id, "start") == "Wait for this round to finish.\n"
}

test "everyone gets one role, and only the painters are told the subject" {
  (count, painter_count) = each((4, 2), (5, 2), (6, 4), (7, 4), (8, 4), (9, 6), (10, 6))
  var evening = Evening.new(count)
  (painters, guessers) = evening.start()
  expect painters.size == painter_count
  expect (painters + guessers).map(id => Int(id)).sorted() == List.filled_by(count, n => n)
  for id in painters {
    expect evening.hear(id).contains("The secret subject is: walrus\n")
  }

  for id in guessers { expect not evening.hear(id).contains("walrus") }
}

test "a turn's strokes reach the guessers as a blur, and the neighbor as a border" {
  var evening = Evening.new(4)
  (painters, guessers) = evening.start()
  expect evening.enter(painters[1], "dark a1") == "It isn't your turn.\n"
  expect evening.enter(guessers[0], "dark a1") == "You aren't painting in this round.\n"
  expect evening.enter(painters[0], "dark box g1 l6").ends_with("3 strokes left.\n")
  _ = evening.enter(painters[0], "pass")
  expect evening.hear(guessers[0]).count("|{" ".repeat(12)}{"@".repeat(12)}{" ".repeat(24)}|") == 6

  told = evening.hear(painters[1])
  expect told.contains("Your turn (1 of 3)!") and told.count("@@") == 6
}

test "someone who joins during a round sees none of it" {
  var evening = Evening.new(4)
  _ = evening.start()
  late = evening.join()
  expect evening.enter(late, "look") == "A round is under way. You'll play in the next one.\n"
}

test "the turn moves on when its painter leaves" {
  var evening = Evening.new(4)
  (painters, guessers) = evening.start()
  evening.leave(painters[0])
  expect evening.hear(painters[1]).contains("Your turn (1 of 3)!")
  evening.leave(painters[1])
  expect evening.hear(guessers[0]).contains("Brushes down!")
}

test "stepping closer sharpens only that guesser's view" {
  var evening = Evening.new(4)
  (painters, guessers) = evening.start()
  _ = evening.enter(painters[0], "dark box a1 d4")
  near = evening.enter(guessers[0], "closer")
  expect near.contains("from the doorway") and near.ends_with("You have 8 points.\n")
  expect near.count("|{"@".repeat(8)} ") == 4
  expect evening.enter(guessers[1], "look").count("|{"=".repeat(12)} ") == 6
  expect evening.enter(painters[0], "closer") == "You aren't guessing in this round.\n"
}

test "a guesser never hears what another guessed" {
  var evening = Evening.new(4)
  (painters, guessers) = evening.start()
  _ = evening.hear(guessers[1])
  expect evening.enter(guessers[0], "guess walruss") == "No. You have 9 points left.\n"
  expect evening.enter(guessers[0], "guess Sea  Horse") == "Yes! You win 12 points.\n"
  expect evening.hear(guessers[1]) == "{name_for(guessers[0])} got it!\n"
  expect evening.hear(painters[1]).contains("{name_for(guessers[0])} guesses: walruss\n")
}

test "a guess wins whatever the shape of its apostrophe, and the subject is shown as listed" {
  var evening = Evening.new(4, list: "bird’s nest")
  (painters, guessers) = evening.start()
  expect evening.hear(painters[0]).contains("The secret subject is: bird’s nest\n")
  expect evening.enter(guessers[0], "guess birds nest") == "No. You have 9 points left.\n"
  expect evening.enter(guessers[0], "guess BIRD'S NEST") == "Yes! You win 12 points.\n"
  expect evening.enter(guessers[1], "guess bird‘s nest").ends_with("The subject was: bird’s nest\n")
}

test "a curly apostrophe matches a straight one in an alternative" {
  var evening = Evening.new(4, list: "nest, bird's nest")
  (_, guessers) = evening.start()
  expect evening.enter(guessers[0], "guess bird’s nest") == "Yes! You win 13 points.\n"
}

test "scores add up over the rounds" {
  var evening = Evening.new(4)
  painters = evening.play_round()
  expect evening.hear(painters[0]).contains("The subject was: walrus\n")
  expect evening.party.players.map(player => player.score).sorted() == [10, 12, 12, 13]
  _ = evening.play_round()
  expect evening.party.players.map(player => player.score).sorted() == [22, 22, 25, 25]
  leader = evening.party.players.first_where(player => player.score == 25) else panic("no leader")
  expect evening.enter(painters[0], "who").starts_with("Scores:\n   25  {leader.name}")
}

test "everyone gets a fair share of the painting" {
  var evening = Evening.new(each(4..11))
  for _ in 0..12 {
    _ = evening.play_round()
    times = evening.party.players.map(player => player.times_painted).sorted()
    expect times[times.size - 1] - times[0] <= 1
  }
}

test "a newcomer isn't made to paint round after round, and has no score" {
  var evening = Evening.new(4, seed: each(1..6))
  for _ in 0..6 { _ = evening.play_round() }
  evening.leave(ann)
  newcomer = evening.join()
  expect evening.enter(newcomer, "who").ends_with("\n    0  p4\n")
  expect List.filled_by(2, _ => evening.play_round()).count(painters => painters.has(newcomer)) == 1
}

test "a newcomer paints along with whoever has painted least" {
  var evening = Evening.new(5, seed: each(1..6))
  _ = evening.play_round()
  painters = evening.play_round()
  evening.leave(painters[0])
  newcomer = evening.join()
  expect evening.play_round().has(newcomer)
}

test "chance settles who paints first" {
  first_painters = List.filled_by(40, seed => {
    var evening = Evening.new(4, seed)
    evening.start().0[0]
  })

  expect Set.of(first_painters).size == 4
}

test "each round has the next subject and a blank canvas" {
  var evening = Evening.new(4, list: "walrus\nteapot"), shown = Set<Text>()
  for _ in 0..2 {
    (painters, guessers) = evening.start()
    expect not evening.enter(guessers[0], "look").contains("@")
    subject = evening.enter(painters[0], "dark box a1 l12").lines()[1].split(' ').last()
      else panic("no subject")
    for id in guessers {
      expect evening.enter(id, "guess {subject}").starts_with("Yes!")
    }

    expect shown.add(subject)
    evening.wait(15)
  }
}

test "the next turn has its whole minute, however the last one ended" {
  var evening = Evening.new(6)
  (painters, _) = evening.start()
  evening.wait(30)
  match each("strokes", "pass", "leave", "clock") {
    "strokes" => for _ in 0..4 { _ = evening.enter(painters[0], "dark a1") }
    "pass" => _ = evening.enter(painters[0], "pass")
    "leave" => evening.leave(painters[0])
    else => evening.wait(30)
  }

  evening.wait(59)
  expect evening.round().turn() == round.Turn { patch: 1, number: 1 }
  evening.wait(1)
  expect evening.round().turn() == round.Turn { patch: 2, number: 1 }
}

test "a turn gets no longer when someone else comes or goes" {
  var evening = Evening.new(6)
  (painters, guessers) = evening.start()
  evening.wait(59)
  evening.leave(each(painters[2], guessers[0]))
  _ = evening.join()
  evening.wait(1)
  expect evening.round().turn() == round.Turn { patch: 1, number: 1 }
}

test "each painter is told which part of the picture is theirs" {
  var evening = Evening.new(6)
  (painters, _) = evening.start()
  for patch, place in ["top left", "top right", "bottom left", "bottom right"] {
    expect evening.hear(painters[patch]).contains("You paint the {place} of one big picture")
    expect evening.enter(painters[patch], "look")
      .starts_with("\nYour patch, the {place} of: walrus")
  }
}

test "help lists every command" {
  var evening = Evening.new(1)
  word = each(
    "start",
    "ready",
    "dark",
    "undo",
    "pass",
    "guess",
    "closer",
    "look",
    "say",
    "recap",
    "who",
    "help",
    "quit",
  )
  expect evening.enter(ann, "help").contains("\n  {word} ")
}

test "everyone else is told who is painting where" {
  var evening = Evening.new(4)
  (painters, guessers) = evening.start()
  _ = evening.enter(painters[0], "pass")
  expect evening.hear(guessers[0])
    .ends_with("{name_for(painters[1])} is painting the right (turn 1 of 3).\n")
}

test "the round ends when its last guesser leaves" {
  var evening = Evening.new(4)
  (painters, guessers) = evening.start()
  for id in guessers { evening.leave(id) }
  evening.wait(15)
  expect evening.hear(painters[0]).ends_with("2 players are here. A round needs 4.\n")
}

test "a turn lasts a minute, which strokes don't extend" {
  var evening = Evening.new(4)
  (painters, _) = evening.start()
  evening.wait(59)
  expect evening.enter(painters[0], "dark a1").ends_with("3 strokes left.\n")
  evening.wait(1)
  expect evening.hear(painters[0]).starts_with("Time's up!\n")
  expect evening.enter(painters[0], "dark a1") == "It isn't your turn.\n"

  evening.wait(30)
  _ = evening.enter(painters[1], "pass")
  evening.wait(59)
  expect evening.round().turn() == round.Turn { patch: 0, number: 2 }
}

test "everyone is shown the picture at every distance, three seconds apart, and then the scores" {
  var evening = Evening.new(4)
  (painters, guessers) = evening.start()
  late = evening.join()
  _ = evening.enter(painters[0], "dark box a1 a12")
  _ = evening.enter(guessers[1], "guess walrus")
  watcher = each(painters[0], guessers[1], late)
  _ = evening.hear(watcher)
  _ = evening.enter(guessers[0], "guess walrus")

  // The dark column is 1/6, 1/4, 1/3, 1/2 and then all of the leftmost block.
  for (title, edge) in [
    ("from the street", "............"),
    ("from the doorway", "::::::::"),
    ("from the bench", ";;;;;;"),
    ("from the rope", "===="),
    ("with your nose on the canvas", "@@"),
  ] {
    frame = evening.hear(watcher)
    expect frame.count("The picture ") == 1 and frame.contains("The picture {title}:")
    expect frame.count("|{edge.pad_end(48)}|") == 12
    expect frame.ends_with("The subject was: walrus\n")
    expect evening.enter(watcher, "start") == "Wait for this round to finish.\n"
    evening.wait(3)
  }

  expect evening.hear(watcher).starts_with("\nScores:\n   13  {name_for(guessers[1])} (+13)\n")
  expect evening.party.deadline is none
}

test "someone who comes back during a round leaves it as it was, and plays from the next" {
  var evening = Evening.new(6, seed: each(1..4))
  evening.party.players[3].score = 7
  evening.play_round_that_di_ignores()
  expect evening.enter(ann, "who").starts_with("Scores:\n    7  di (away)\n")
  (painters, guessers) = evening.start()
  expect painters.size == 2 and guessers.size == 3

  _ = evening.enter(painters[0], "dark a1")
  evening.wait(20)
  evening.heard.clear()
  deadline = evening.party.deadline
  expect evening.enter(di, "") == "di is back.\n"
  for id in painters + guessers { expect evening.hear(id) == "di is back.\n" }
  expect evening.party.deadline == deadline
  expect evening.enter(painters[0], "dark a2").ends_with("2 strokes left.\n")
  expect evening.enter(di, "guess cat") == "You aren't guessing in this round.\n"
  expect evening.enter(di, "look") == "A round is under way. You'll play in the next one.\n"
  expect evening.enter(di, "who").starts_with("Scores:\n    7  di\n")

  for id in guessers { _ = evening.enter(id, "guess walrus") }
  evening.wait(15)
  (next_painters, next_guessers) = evening.start()
  expect next_painters.size == 4 and next_guessers.size == 2
  expect (next_painters + next_guessers).has(di)
}

test "someone who's away doesn't count toward four, until their own start brings them back" {
  var evening = Evening.new(4)
  evening.play_round_that_di_ignores()
  expect evening.enter(ann, "start") == "3 players are here. A round needs 4.\n"
  expect evening.enter(di, "start").starts_with("di is back.\n\n=== A new round ===\n")
  expect evening.round().painters.size == 2 and evening.round().guessers.size == 2
}

test "silent painters aren't away if the round ends before their time does" {
  var evening = Evening.new(4)
  (_, guessers) = evening.start()
  evening.wait(59)
  for id in guessers { _ = evening.enter(id, "guess walrus") }
  evening.wait(15)
  told = evening.hear(guessers[0])
  expect not told.contains("away")
  expect told.ends_with("4 players are here. Type start to begin a round.\n")
}

test "a painter who misses a turn in silence is paid for that round, and is away only after it" {
  var evening = Evening.new(4)
  (painters, guessers) = evening.start()
  evening.wait(60)
  expect not evening.enter(guessers[0], "who").contains("away")
  for id in guessers { _ = evening.enter(id, "guess walrus") }
  scores = evening.enter(guessers[0], "who")
  expect scores.contains("   12  {name_for(painters[0])} (+12) (away)\n")
    and scores.count("away") == 1
}

test "someone who's away keeps their name and their seat" {
  var evening = Evening.new(9)
  evening.play_round_that_di_ignores()
  expect evening.join_as("DI") fails :name_taken
  expect evening.hear(evening.join())
    .ends_with("9 players are here. Type start to begin a round.\n")
  expect evening.join_as("zed") fails :full
}

test "someone who comes back or arrives doesn't have to catch up on the painting" {
  var evening = Evening.new(5)
  evening.party.players[3].times_painted = 1
  evening.play_round_that_di_ignores()
  for _ in 0..5 { _ = evening.play_round() }
  expect evening.times_painted() == [3, 3, 3, 1, 3]
  _ = evening.join()
  _ = evening.play_round()
  expect evening.times_painted().sorted() == [1, 3, 3, 3, 4, 4]
  _ = evening.enter(di, "")
  expect evening.times_painted()[3] == 3
}

test "someone who arrives while everyone is away is leveled with them" {
  var evening = Evening.new(4)
  for _ in 0..3 { _ = evening.play_round() }
  evening.play_round_that_all_ignore()
  _ = evening.join()
  expect evening.times_painted() == [2, 2, 2, 2, 2]
}

test "the first to come back is raised to the least of the others' counts, and never lowered" {
  var evening = Evening.new(4)
  evening.play_round_that_all_ignore()
  (before, after) = each((1, 3), (4, 4))
  for at, count in [5, 3, 6, before] { evening.party.players[at].times_painted = count }
  _ = evening.enter(di, "")
  expect evening.times_painted() == [5, 3, 6, after]
}

test "everyone hears talk in the lobby, but only the painters hear a painter" {
  var evening = Evening.of_friends()
  hello = "cy says: Hello all\n"
  expect evening.replies_to(cy, "SAY Hello   all") == [hello, hello, hello, hello]
  _ = evening.start()
  plan = "ann says to the painters: roof meets at row 2\n"
  expect evening.replies_to(ann, "say roof meets at row 2") == [plan, plan, "", ""]
  expect evening.replies_to(ann, "say") == ["Say what?\n", "", "", ""]
}

test "talk is never a guess, a winner whispers, and everyone is heard in the replay" {
  var evening = Evening.of_friends()
  _ = evening.start()
  _ = evening.join_as("eve")
  expect evening.replies_to(di, "say house") == List.filled(5, Text("di says: house\n"))
  expect evening.enter(di, "look").ends_with("You have 10 points.\n")
  expect evening.enter(cy, "guess house") == "Yes! You win 13 points.\n"
  whisper = "cy whispers: easy one\n"
  expect evening.replies_to(cy, "say easy one") == [whisper, whisper, whisper, "", ""]
  plan = "bob says to the painters: hush\n"
  expect evening.replies_to(bob, "say hush") == [plan, plan, "", "", ""]

  expect evening.enter(di, "guess house")
    .starts_with("Yes! You win 10 points.\n\nThe round is over.")
  expect evening.party.players.map(player => player.score) == [12, 12, 13, 10, 0]
  expect evening.replies_to(ann, "say too quick") == List.filled(5, Text("ann says: too quick\n"))
}

test "winners hear each other, and a guesser who's out is no winner" {
  var evening = Evening.of_friends()
  fay = evening.join_as("fay")
  evening.party.players[4].times_painted = 4
  _ = evening.start()
  _ = evening.enter(cy, "guess house")
  has_won = each(true, false)
  for _ in 0..10 {
    _ = evening.enter(fay, if has_won { "guess house" } else { "guess hut" })
  }

  whisper = "cy whispers: hi\n"
  expect evening.replies_to(cy, "say hi")
    == [whisper, whisper, whisper, "", if has_won { whisper } else { "" }]
  expect evening.replies_to(fay, "say oh")[3] == if has_won { "" } else { "fay says: oh\n" }
}

test "someone who's away hears open talk, and their own brings them back" {
  var evening = Evening.new(5)
  evening.play_round_that_di_ignores()
  (painters, guessers) = evening.start()
  expect evening.replies_to(painters[0], "say hi")[3] == ""
  expect evening.replies_to(guessers[0], "say hi")[3] == "{name_for(guessers[0])} says: hi\n"
  expect evening.replies_to(di, "say oh") == List.filled(5, Text("di is back.\ndi says: oh\n"))
}

test "a sixth line in five seconds is refused, and holds up nothing else" {
  var evening = Evening.of_friends()
  _ = evening.start()
  for n in 1..=7 {
    line = "ann says to the painters: n{n}\n"
    expect evening.replies_to(ann, "say n{n}")
      == if n <= 5 { [line, line, "", ""] } else { ["Not so fast.\n", "", "", ""] }
  }

  expect evening.enter(ann, "recap")
    == List.filled_by(5, at => "ann says to the painters: n{at + 1}\n").join("")
  expect evening.enter(bob, "say hi") == "bob says to the painters: hi\n"
  expect evening.enter(ann, "look").starts_with("\nYour patch")
  evening.wait(3)
  expect evening.enter(ann, "say again") == "Not so fast.\n"
  evening.wait(3)
  expect evening.enter(ann, "say again") == "ann says to the painters: again\n"
}

type Pause = Int where 0 <= it <= 6
type BurstSize = Int where 1 <= it <= 6

test "a line is refused just when five were accepted in the last five seconds" (
  bursts: List<(Pause, Bool, BurstSize)>,
) {
  var evening = Evening.of_friends(), accepted = List<(PlayerId, MonotonicTime)>()
  for (pause, is_ann, size) in bursts {
    evening.wait(pause)
    id = if is_ann { ann } else { bob }
    for _ in 0..size {
      expect evening.enter(id, "say") == "Say what?\n"
      recent = accepted.count(((speaker, time)) => speaker == id and evening.now - time < 5s)
      expect (evening.enter(id, "say hi") == "Not so fast.\n") == (recent == 5)
      if recent < 5 { accepted.push((id, evening.now)) }
    }
  }
}

test "a newcomer waits for the latest five lines of those who left to grow old" {
  var evening = Evening.of_friends()
  for id in [ann, bob] {
    for _ in 0..5 { _ = evening.enter(id, "say hi") }
    evening.wait(2)
  }

  for id in [bob, ann] { evening.leave(id) }
  flo = evening.join_as("flo")
  evening.wait(2)
  expect evening.enter(flo, "say hi") == "Not so fast.\n"
  evening.wait(1)
  expect evening.enter(flo, "say hi") == "flo says: hi\n"
}

test "after twenty seatings, a full party and a taken name still get their own answers" {
  var evening = Evening.new(9)
  for _ in 0..10 { evening.leave(evening.join()) }
  last = evening.join()
  expect evening.join_as("zed") fails :full
  evening.leave(last)
  expect evening.join_as("ann") fails :name_taken
  evening.wait(4)
  for _ in 0..20 { expect evening.join_as("zed") fails :too_fast }
  evening.wait(1)
  expect evening.join_as("zed") succeeds
}

test "a recap has the painters' last ten lines, and is theirs alone until the round is over" {
  var evening = Evening.of_friends(), recap = ""
  nothing = "The painters haven't said anything.\n"
  refusal = "You aren't painting in this round.\n"
  _ = evening.enter(ann, "say hello")
  expect evening.enter(di, "recap") == nothing
  _ = evening.start()
  expect evening.enter(di, "recap") == refusal
  for n in 1..=12 {
    (id, name) = if n % 2 == 1 { (ann, "ann") } else { (bob, "bob") }
    _ = evening.enter(id, "say n{n}")
    if n >= 3 { recap.add("{name} says to the painters: n{n}\n") }
    evening.wait(2)
  }

  evening.leave(bob)
  _ = evening.enter(cy, "guess house")
  for id in [cy, di] { _ = evening.enter(id, "say hm") }
  expect evening.replies_to(ann, "recap") == [recap, "", ""]
  for id in [cy, di] { expect evening.enter(id, "recap") == refusal }

  _ = evening.enter(di, "guess house")
  _ = evening.enter(ann, "say well done")
  expect evening.enter(di, "recap") == recap
  evening.wait(15)
  expect evening.enter(di, "start") == "3 players are here. A round needs 4.\n"
  expect evening.enter(evening.join_as("eve"), "recap") == recap
  (painters, _) = evening.start()
  expect evening.enter(painters[0], "recap") == nothing
}

test "someone who takes the name of a painter who left can't hear or recap the plan" {
  var evening = Evening.of_friends()
  _ = evening.start()
  evening.leave(bob)
  namesake = evening.join_as("bob")
  expect evening.replies_to(ann, "say roof") == ["ann says to the painters: roof\n", "", "", ""]
  expect evening.enter(namesake, "recap") == "You aren't painting in this round.\n"
}

test "a round begins with planning, in which nothing is painted" {
  var evening = Evening.of_friends()
  _ = evening.start()
  for id in [ann, bob] {
    told = evening.hear(id)
    patch = evening.enter(id, "look")
    expect told.contains("The secret subject is: house\n") and patch.count(". ") >= 144
    expect told.ends_with("""
      neighbor's patch.
      {patch}ann has the left.
      bob has the right.
      You have 60s to plan. Type say to talk to the painters, and ready when done.

      """)
    for line in ["dark a1", "pass"] {
      expect evening.enter(id, line) == "Painting hasn't begun. Type ready when you have a plan.\n"
    }

    expect evening.enter(id, "look") == patch
  }

  for id in [cy, di] {
    expect evening.hear(id).ends_with("sharper view.\nThe painters are planning.\n")
  }

  expect evening.enter(cy, "closer").ends_with("You have 8 points.\n")
}

test "someone who's away is told just that the painters are planning" {
  var evening = Evening.new(5, plan_time: 60s)
  evening.play_round_that_di_ignores()
  _ = evening.start()
  expect evening.hear(di).ends_with("You'll play in the next one.\nThe painters are planning.\n")
}

test "talk doesn't lengthen the planning, and its running out makes nobody away" {
  var evening = Evening.of_friends()
  _ = evening.start()
  for _ in 0..6 {
    evening.wait(9)
    _ = evening.replies_to(bob, "say well?")
    expect evening.round().is_planning()
    evening.wait(1)
  }

  told = evening.hear(ann)
  expect told.starts_with("\nYour patch") and told.contains("Lay up to 4 strokes in 60s")
  expect evening.party.deadline == evening.now + 60s
  evening.wait(10)
  for id in [cy, di] { _ = evening.enter(id, "guess house") }
  evening.wait(15)
  expect evening.hear(cy).ends_with("4 players are here. Type start to begin a round.\n")
}

test "planning goes on without a painter who leaves, and the last guesses begin if all do" {
  var evening = Evening.of_friends()
  _ = evening.start()
  evening.wait(10)
  evening.heard.clear()
  (first, second) = each((ann, bob), (bob, ann))
  evening.leave(first)
  expect evening.hear(cy).lines().size == 1 and evening.party.deadline == evening.now + 50s
  evening.leave(second)
  expect evening.hear(cy).ends_with("Brushes down! The guessers have 60s more.\n")
  expect evening.party.deadline == evening.now + 60s
}

test "the first turn has its whole time once every painter who's still there is ready" {
  var evening = Evening.of_friends()
  _ = evening.start()
  evening.wait(10)
  expect evening.replies_to(ann, "ready") == List.filled(4, Text("ann is ready.\n"))
  expect evening.replies_to(ann, "ready") == ["You're already ready.\n", "", "", ""]
  expect evening.enter(cy, "ready") == "You aren't painting in this round.\n"
  expect evening.enter(ann, "dark a1").starts_with("Painting hasn't begun.")
  expect evening.replies_to(ann, "say hurry")[1] == "ann says to the painters: hurry\n"

  evening.wait(15)
  if each("ready", "quit") == "ready" {
    expect evening.enter(bob, "ready") == "bob is ready.\nann is painting the left (turn 1 of 3).\n"
    expect evening.enter(bob, "ready") == "Planning is over.\n"
  } else {
    evening.leave(bob)
  }

  expect evening.hear(ann).contains("Your turn (1 of 3)! Lay up to 4 strokes in 60s")
  expect evening.enter(ann, "dark a1").ends_with("3 strokes left.\n")
  evening.wait(59)
  expect evening.hear(ann) == ""
  evening.wait(1)
  expect evening.hear(ann).starts_with("Time's up!\n")
}

test "a ready painter who leaves doesn't end another's planning, but the round's end does" {
  var evening = Evening.of_friends()
  _ = evening.start()
  _ = evening.enter(ann, "ready")
  evening.leave(ann)
  expect evening.enter(bob, "pass").starts_with("Painting hasn't begun.")
  for id in [cy, di] { evening.leave(id) }
  expect evening.hear(bob).ends_with("The subject was: house\n")
  expect evening.enter(bob, "ready") == "No round is being played.\n"
}

test "with no time to plan, the first turn begins at once" {
  var evening = Evening.of_friends(plan_time: 0s)
  told = evening.replies_to(ann, "start")
  expect told[0].contains("Your turn (1 of 3)!") and told.all(text => not text.contains("plan"))
  expect evening.enter(ann, "ready") == "Planning is over.\n"
  plan = "ann says to the painters: roof\n"
  expect evening.replies_to(ann, "say roof") == [plan, plan, "", ""]
}

test "an undo makes a ruined patch paper again, and nobody else is told" {
  var evening = Evening.at_first_turn()
  paper = evening.enter(ann, "look")
  _ = evening.enter(ann, "dark box a1 l12")
  expect evening.enter(cy, "look").count("|{"@".repeat(24).pad_end(48)}|") == 12
  expect evening.replies_to(ann, "UNDO") == ["{paper}4 strokes left.\n", "", "", ""]
  seen = evening.enter(cy, "look")
  expect seen.count("|{" ".repeat(48)}|") == 12 and seen.ends_with("You have 10 points.\n")
}

test "each undo uncovers what was under one more stroke" {
  var evening = Evening.at_first_turn()
  paper = evening.enter(ann, "look")
  for line in ["light box a1 f6", "dark a1 l1", "dark c1"] { _ = evening.enter(ann, line) }
  first = evening.enter(ann, "undo")
  expect first.contains(" 1   |{"@@".repeat(12)}|") and first.ends_with("\n2 strokes left.\n")

  second = evening.enter(ann, "undo")
  expect second.contains(" 1   |{"==".repeat(6)}{". ".repeat(6)}|")
  expect second.ends_with("\n3 strokes left.\n")
  expect evening.enter(cy, "look")
    .contains("|{"=".repeat(12).pad_end(48)}|\n".repeat(6) + "|{" ".repeat(48)}|\n".repeat(6))

  expect evening.enter(ann, "undo") == "{paper}4 strokes left.\n"
  expect evening.replies_to(ann, "undo") == ["Nothing to undo.\n", "", "", ""]
}

test "an undo takes back the stroke, and nothing that has happened since" {
  var evening = Evening.at_first_turn()
  paper = evening.enter(bob, "look")
  _ = evening.enter(ann, "dark l1 l12")
  expect evening.enter(bob, "look").count("@@|") == 12
  for line in ["dark m1", "say oops"] { _ = evening.enter(ann, line) }
  expect evening.enter(di, "guess cat") == "No. You have 9 points left.\n"

  expect evening.enter(ann, "undo").ends_with("\n4 strokes left.\n")
  expect evening.enter(bob, "look") == paper
  expect evening.enter(di, "look").ends_with("You have 9 points.\n")
  expect evening.enter(ann, "recap") == "ann says to the painters: oops\n"
}

test "a stroke that's taken back can be laid again, and isn't in the replay" {
  var evening = Evening.at_first_turn()
  for line in ["dark a1", "dark b1", "dark c1", "undo"] { _ = evening.enter(ann, line) }
  expect evening.enter(ann, "dark d1").ends_with("\n1 stroke left.\n")
  expect evening.replies_to(ann, "dark e1")[1].contains("Your turn (1 of 3)!")
  for id in [cy, di] { _ = evening.enter(id, "guess house") }
  evening.wait(11)
  evening.heard.clear()
  evening.wait(1)
  frame = evening.hear(cy)
  expect frame.contains("+\n|{"@@@@  @@@@".pad_end(48)}|\n") and frame.count("@@") == 4
}

test "an undo doesn't lengthen the turn" {
  var evening = Evening.at_first_turn()
  evening.wait(50)
  _ = evening.enter(ann, "dark a1")
  evening.wait(5)
  expect evening.enter(ann, "undo").ends_with("\n4 strokes left.\n")
  evening.wait(4)
  expect evening.hear(ann) == ""
  evening.wait(1)
  expect evening.hear(ann).starts_with("Time's up!\n")
}

test "an undo is refused as a pass is, and doesn't reach an earlier round" {
  var evening = Evening.of_friends()
  expect evening.enter(ann, "undo") == "No round is being played.\n"
  _ = evening.start()
  expect evening.enter(ann, "undo") == "Painting hasn't begun. Type ready when you have a plan.\n"
  evening.wait(60)
  _ = evening.enter(ann, "dark a1")
  expect evening.enter(cy, "undo") == "You aren't painting in this round.\n"
  expect evening.enter(bob, "undo") == "It isn't your turn.\n"
  _ = evening.enter(ann, "undo 2")
  expect evening.enter(ann, "look").count("@@") == 1

  for id in [cy, di] { _ = evening.enter(id, "guess house") }
  expect evening.enter(ann, "undo") == "No round is being played.\n"
  evening.wait(15)
  expect evening.start().0[0] == ann
  evening.wait(60)
  expect evening.enter(ann, "undo") == "Nothing to undo.\n"
}

test "a turn's strokes stay once it has ended, however it ended" {
  var evening = Evening.at_first_turn()
  _ = evening.enter(ann, "dark a1")
  match each("strokes", "pass", "clock") {
    "strokes" => for _ in 0..3 { _ = evening.enter(ann, "dark a1") }
    "pass" => _ = evening.enter(ann, "pass")
    else => evening.wait(60)
  }

  expect evening.enter(ann, "undo") == "It isn't your turn.\n"
  expect evening.enter(bob, "undo") == "Nothing to undo.\n"
  _ = evening.enter(bob, "pass")
  expect evening.enter(ann, "undo") == "Nothing to undo.\n"
  evening.wait(4 * 60)
  expect evening.hear(ann).contains("Brushes down!")
  expect evening.enter(ann, "undo") == "It isn't your turn.\n"
  expect evening.enter(ann, "look").count("@@") == 1
}

test "a painter who leaves neither takes away another's undo nor hands on their own" {
  var evening = Evening.at_first_turn()
  _ = evening.enter(ann, "dark l1")
  (leaver, stayer, reply, dark_cells) =
    each((ann, bob, "Nothing to undo.\n", 1), (bob, ann, "4 strokes left.\n", 0))
  evening.leave(leaver)
  expect evening.enter(stayer, "undo").ends_with(reply)
  expect evening.enter(stayer, "look").count("@@") == dark_cells
}

test "whatever happens, no score falls, and the clock alone leads back to the lobby" (
  count: PlayerCount,
  events: List<Event>,
) {
  plan_time = each(0s, 60s)
  var evening = Evening.new(count, plan_time: plan_time)
  _ = evening.start()
  for event in events {
    before = Map.of(evening.party.players, player => (player.id, player.score))
    evening.apply(event, "walrus")
    for player in evening.party.players {
      expect 0 <= player.score - (before.get(player.id) else 0) <= 13
    }
  }

  // planning, 18 turns, the last guesses and the replay
  evening.wait(plan_time.seconds() + 19 * 60 + 15)
  expect evening.party.phase is :lobby
}

test "what a player is told at one time fits the README's screen of 80 by 40" {
  var evening = Evening.new(each(4, 6, 10), plan_time: each(0s, 30s))
  dot = Stroke { ink: :dark, shape: :line, from: Spot { x: 0, y: 0 }, to: Spot { x: 0, y: 0 } }
  events = [Event.command(0, :help), :command(0, :start), :silence(30)]
    + List.filled(72, Event.stroke(dot))
    + List.filled_by(10, n => Event.right_guess(u8(n)))
    + List.filled(5, Event.silence(3))
  for event in events {
    evening.heard.clear()
    evening.apply(event, "walrus")
    for _, text in evening.heard {
      expect text.lines().size < 40  // The cursor needs a line too.
      expect text.lines().all(line => line.size <= 80)
    }
  }

  expect evening.party.phase is :lobby
}

test "until the round is over, only the painters hear anything that depends on the subject" (
  count: PlayerCount,
  events: List<Event>,
) {
  plan_time = each(0s, 60s)
  var one = Evening.new(count, list: "qqq, zzz", plan_time: plan_time)
  var other = Evening.new(count, list: "xx jj", plan_time: plan_time)
  (painters, _) = one.start()
  _ = other.start()
  for event in events {
    // Only a `right_guess` may name a subject.
    if event is :command(_, :guess(text))
        and ["qqq", "zzz", "xx jj"].has(unicode.name_key(text)[..]) {
      continue
    }

    one.apply(event, "zzz")
    other.apply(event, "xx jj")
    if one.party.phase is not :playing(_) { return }
    for id, text in one.heard {
      if not painters.has(id) { expect text == other.heard[id] }
    }
  }
}

// The painters, and perhaps the winners, who are still there.
fn insiders_of(evening: Evening, has_winners: Bool) -> List<PlayerId> {
  round = evening.round()
  evening.seated().filter(id => {
    round.painters.has(id) or (has_winners and round.guesser(id)?.standing is some(:won(_)))
  })
}

test "until the round is over, the others can't tell that a painter or a winner has spoken" (
  count: PlayerCount,
  do_winners_talk: Bool,
  moves: List<(BurstSize, Event)>,
) {
  var quiet = Evening.new(count, plan_time: 60s)
  (_, guessers) = quiet.start()
  _ = quiet.enter(guessers[0], "guess walrus")
  var chatty = copy quiet
  for (size, event) in moves {
    for id in insiders_of(chatty, do_winners_talk) {
      for _ in 0..size { chatty.send(id, :say("psst")) }
    }

    quiet.apply(event, "walrus")
    chatty.apply(event, "walrus")
    expect chatty.party.phase == quiet.party.phase and chatty.party.deadline == quiet.party.deadline
    if quiet.party.phase is not :playing(_) { return }
    insiders = insiders_of(quiet, do_winners_talk)
    for id in quiet.seated() {
      if not insiders.has(id) { expect chatty.hear(id) == quiet.hear(id) }
    }
  }
}

test "a painter hears nothing that depends on the paint beyond their border" (stroke: Stroke) {
  var one = Evening.new(10), other = Evening.new(10)
  (painters, _) = one.start()
  _ = other.start()
  one.apply(:stroke(stroke), "")
  for _ in 0..18 {
    one.wait(60)
    other.wait(60)
  }

  // The top right and bottom right patches don't touch the top left one.
  for patch in [2, 5] {
    expect one.hear(painters[patch]) == other.hear(painters[patch])
  }
}

// An evening in its first round, with a record of the paint that's kept apart from the round's own.
type Studio { evening: Evening, layout: Layout, coats: List<Coat> = [] }

// A stroke that was laid, and hasn't been taken back.
type Coat { turn: round.Turn, ink: canvas.Ink, cells: List<(Int, Int)> }

// The darkness of each cell that isn't paper.
fn Studio.paint(self) -> Map<(Int, Int), Int> {
  var paint = Map<(Int, Int), Int>()
  for coat in @coats {
    for cell in coat.cells { paint[cell] = coat.ink.darkness }
  }

  paint
}

fn Studio.new(player_count: Int) -> Studio {
  var evening = Evening.new(player_count)
  _ = evening.start()
  Studio { layout: evening.round().layout(), evening }
}

// The canvas's cells that a stroke would cover, if it were laid now.
fn Studio.cells_under(self, stroke: Stroke) -> List<(Int, Int)> {
  turn = @evening.round().turn() else return []
  List
    .filled_by(144, at => Spot { x: at % 12, y: at / 12 })
    .filter(spot => stroke.covers(spot))
    .map(spot => @cell_of(turn.patch, spot.x, spot.y))
}

fn Studio.cell_of(self, patch: Int, x: Int, y: Int) -> (Int, Int) {
  (patch % @layout.across * 12 + x, patch / @layout.across * 12 + y)
}

// Returns false if the round has ended, or the viewer has left.
fn Studio.apply(edit self, event: Event, viewer: PlayerId) -> Bool {
  if @evening.round().turn() is some(turn) {
    match event {
      :stroke(stroke) => @coats.push(Coat { turn, ink: stroke.ink, cells: @cells_under(stroke) })
      :undo => if @coats.last()?.turn == turn { _ = @coats.pop() }
      else => {}
    }
  }

  @evening.apply(event, "walrus")
  @evening.party.phase is :playing(_) and @evening.seated().has(viewer)
}

// Returns all that the viewer has been sent since the last time, and then what they see if they
// look.
fn Studio.sent_to(edit self, viewer: PlayerId) -> Text {
  @evening.hear(viewer) + @evening.enter(viewer, "look")
}

// The shade of each block that isn't blank.
fn Studio.shades(self, block: Int) -> Map<(Int, Int), F64> {
  var totals = Map<(Int, Int), Int>()
  for (x, y), darkness in @paint() { totals.get_or_insert((x / block, y / block), 0) += darkness }
  var shades =
    Map.of_pairs(totals.map((at, total) => (at, (F64(total) / F64(block * block)).round())))
  shades.retain((_, shade) => shade > 0.0)
  shades
}

// Returns two strokes in the block where `stroke` begins. Each is the other turned upside down, so
// they cover as much of that block, but seldom the same cells.
fn twin_strokes(stroke: Stroke, block: Int) -> (Stroke, Stroke) {
  corner = Spot { x: stroke.from.x / block * block, y: stroke.from.y / block * block }
  to = Spot { x: corner.x + stroke.to.x % block, y: corner.y + stroke.to.y % block }
  (
    Stroke { ..stroke, to },
    Stroke { ..stroke, from: turned(stroke.from, corner, block), to: turned(to, corner, block) },
  )
}

fn turned(spot: Spot, corner: Spot, block: Int) -> Spot {
  Spot { x: 2 * corner.x + block - 1 - spot.x, y: 2 * corner.y + block - 1 - spot.y }
}

// Makes a stroke or an undo come from the painter whose turn it is, so that a Studio records it.
fn recorded(event: Event) -> Event {
  match event {
    :command(_, :paint(stroke)) => :stroke(stroke)
    :command(_, :undo) => :undo
    else => event
  }
}

type UndoCount = Int where 0 <= it <= 4

test "the picture and the count are just those of the strokes that weren't taken back" (
  count: PlayerCount,
  moves: List<(Stroke, Stroke, Event, UndoCount)>,
) {
  var studio = Studio.new(count)
  for (first, second, between, undos) in moves {
    for event in [Event.stroke(first), :stroke(second), recorded(between)]
        + List.filled(undos, Event.undo) {
      if not studio.apply(event, ann) { return }
      round = studio.evening.round()
      expect round.paint_seen() == studio.paint()
      expect round.strokes_left == 4 - studio.coats.count(coat => round.turn() == coat.turn)
    }
  }
}

// The darkness of each cell that isn't paper, as the painters see it.
fn Round.paint_seen(self) -> Map<(Int, Int), Int> {
  var paint = Map<(Int, Int), Int>()
  for id in @painters {
    :painter(_, patch, closeup) = @sight_of(id) else panic("not a painter")
    for y, cells in closeup.rows {
      for x, cell in cells {
        if cell is some(darkness) and darkness > 0 {
          paint[(@layout().left_of(patch) + x - 1, @layout().top_of(patch) + y - 1)] = darkness
        }
      }
    }
  }

  paint
}

type StepCount = Int where 0 <= it <= 3

test "all that a guesser is sent depends on the paint only through the blur that they paid for" (
  count: PlayerCount,
  pick: u8,
  steps: StepCount,
  moves: List<(Stroke, Event)>,
) {
  var one = Studio.new(count), other = Studio.new(count)
  guessers = one.evening.round().guessers
  viewer = guessers[pick % guessers.size].id
  for _ in 0..steps {
    expect one.evening.enter(viewer, "closer") == other.evening.enter(viewer, "closer")
  }

  var paid: Int = steps
  for (stroke, event) in moves {
    (first, second) = twin_strokes(stroke, [6, 4, 3, 2][paid])
    for (here, there) in [
      (Event.stroke(first), Event.stroke(second)),
      (recorded(event), recorded(event)),
    ] {
      is_watching = one.apply(here, viewer)
      expect other.apply(there, viewer) == is_watching
      if not is_watching { return }

      paid = Int((one.evening.round().guesser(viewer) else panic("not a guesser")).distance)
      block = [6, 4, 3, 2][paid]

      // They're sent the same text if the blur is the same, and they can tell if it isn't.
      expect (one.sent_to(viewer) == other.sent_to(viewer))
        == (one.shades(block) == other.shades(block))
    }
  }
}

test "all that a painter is sent depends on no paint beyond their border" (
  count: PlayerCount,
  pick: u8,
  moves: List<(Stroke, Stroke, Event)>,
) {
  var one = Studio.new(count), other = Studio.new(count)
  patch = pick % one.layout.patch_count()
  viewer = one.evening.round().painters[patch]
  (left, top) = one.cell_of(patch, -1, -1)
  for (first, second, event) in moves {
    // The strokes differ only if both are out of the viewer's sight. The silence moves the turn on.
    is_seen = (one.cells_under(first) + one.cells_under(second)).any(
      ((x, y)) => left <= x < left + 14 and top <= y < top + 14
    )
    for (here, there) in [
      (Event.stroke(first), Event.stroke(if is_seen { first } else { second })),
      (event, event),
      (Event.silence(60), Event.silence(60)),
    ] {
      is_watching = one.apply(here, viewer)
      expect other.apply(there, viewer) == is_watching
      if not is_watching { return }
      expect one.sent_to(viewer) == other.sent_to(viewer)
    }
  }
}

// An evening, with a record of who is away and who has painted that's kept apart from the party's.
type Register {
  evening: Evening,
  spoke: Set<PlayerId> = Set(),    // since the latest round began
  ran_out: Set<PlayerId> = Set(),  // of time, in that round
  away: Set<PlayerId> = Set(),
  painted: Map<PlayerId, Int> = Map(),
  is_playing: Bool = false,
}

fn Register.present(self) -> List<PlayerId> { @evening.seated().filter(id => not @away.has(id)) }

fn Register.times_painted(self, id: PlayerId) -> Int { @painted.get(id) else 0 }

// Raises this player's count to the lowest among the others who aren't away, or among all the
// others if every one of them is.
fn Register.level(edit self, id: PlayerId) {
  is_alone = @present().all(other => other == id)
  counts = @evening.seated()
    .filter(other => other != id and (is_alone or not @away.has(other)))
    .map(other => @times_painted(other))
  if counts.all(count => count > @times_painted(id)) and counts.min() is some(least) {
    @painted[id] = least
  }
}

// Notes whether a round has just begun or ended, and compares the party with the record.
fn Register.check(edit self) {
  was_playing = @is_playing
  @is_playing = @evening.party.phase is :playing(_)
  if @is_playing and not was_playing {
    round = @evening.round()
    roles = round.painters + round.guessers.map(guesser => guesser.id)
    expect roles.size == @present().size and Set.of(roles) == Set.of(@present())
    expect round.painters.size == [2, 2, 4, 4, 4, 6, 6][roles.size - 4]
    for painter in round.painters {
      expect round.guessers.all(guesser => @times_painted(painter) <= @times_painted(guesser.id))
    }

    for painter in round.painters { @painted.increment(painter) }
    @spoke = Set()
    @ran_out = Set()
  } else if was_playing and not @is_playing {
    @away.add_all(@ran_out.difference(@spoke))
  }

  for line in narration.scoreboard(@evening.party.players).lines()[1..] {
    id = @evening.seated().first_where(id => line.words().get(1) == name_for(id))
      else panic("no name")
    expect line.ends_with(" (away)") == @away.has(id)
  }

  expect @evening.times_painted() == @evening.seated().map(id => @times_painted(id))
  @evening.heard.clear()
}

fn Register.enter(edit self, id: PlayerId, line: Str) {
  was_in_lobby = @evening.party.phase is :lobby
  was_away = @away.has(id)
  if was_away { @level(id) }
  @away.swap_remove(id)
  @spoke.add(id)
  reply = @evening.enter(id, line)
  for listener in @evening.seated() {
    told = if listener == id { reply } else { @evening.hear(listener) }
    expect told.starts_with("{name_for(id)} is back.\n") == was_away
  }

  if was_in_lobby and line == "start" {
    expect (@evening.party.phase is :playing(_)) == (@present().size >= 4)
  }

  @check()
}

fn Register.wait_for_deadline(edit self) {
  deadline = @evening.party.deadline else return
  if @evening.party.phase is :playing(round) and not round.is_planning() {
    if round.turn() is some(turn) {
      @ran_out.add(round.painters[turn.patch])
    } else {
      for guesser in round.guessers {
        if guesser.standing is :guessing { @ran_out.add(guesser.id) }
      }
    }
  }

  @evening.now = deadline - 1s
  @evening.wait(1)
  if @evening.party.phase is :lobby {
    for id in @evening.seated() {
      told = @evening.hear(id)
      expect told.contains("\nYou're away. Press Enter to play again.\n") == @away.has(id)
      expect told.contains("\n{@present().size} player")
    }
  }

  @check()
}

table Line    | text: Str {
  empty       | ""
  start       | "start"
  ready       | "ready"
  talk        | "say hi"
  pass        | "pass"
  stroke      | "dark a1"
  right_guess | "guess walrus"
  wrong_guess | "guess teapot"
}

// Each bit of `senders` stands for a seat.
type Move =
  | arrival
  | departure(Pick)
  | lines(senders: u16, line: Line)
  | deadline
  | next_round(Pick)

fn Register.apply(edit self, move: Move) {
  match move {
    :arrival => if @evening.arrive() is some(id) { @level(id) }
    :departure(pick) => _ = @evening.depart(pick)
    :lines(senders, line) => for seat, id in @evening.seated() {
      if (senders >> seat) % 2 == 1 { @enter(id, line.text) }
    }
    :deadline => @wait_for_deadline()
    :next_round(pick) => if @evening.pick(pick) is some(id) {
      while @evening.party.phase is not :lobby { @wait_for_deadline() }
      @enter(id, "start")
    }
  }

  @check()
}

test "whatever happens, just those who let a round run out in silence sit out, until they speak" (
  count: PlayerCount,
  has_planning: Bool,
  rounds: List<(u16, List<Move>)>,
) {
  var register = Register {
    evening: Evening.new(count, plan_time: if has_planning { 60s } else { 0s }),
  }

  register.apply(:next_round(0))
  for (quiet, moves) in rounds {
    for move in moves + [Move.lines(~quiet, :empty), :next_round(0)] { register.apply(move) }
  }
}

// An evening, with a record of all its talk and seatings that's kept apart from the party's.
type Doorman {
  evening: Evening,
  remarks: List<Remark> = [],
  seatings: List<MonotonicTime> = [],
  gone: List<PlayerId> = [],
  gone_before: Map<PlayerId, List<PlayerId>> = Map(),  // who had left when each player joined
}

type Remark { speaker: PlayerId, time: MonotonicTime, is_private: Bool }

// Names and lines are nearly as long as they may be.
fn Doorman.arrive(edit self) -> PlayerId? {
  has_room = @evening.seated().size < 10 and @seatings.count(time => @evening.now - time < 5s) < 20
  newcomer = @evening.arrive("{"🐈".repeat(12)}{@seatings.size}")
  expect (newcomer is not none) == has_room
  id = try newcomer
  @seatings.push(@evening.now)
  @gone_before[id] = @gone
  id
}

fn Doorman.talk(edit self, id: PlayerId, line_count: Int) {
  for _ in 0..line_count {
    counted = @remarks.count(remark => {
      is_inherited = not remark.is_private and @gone_before[id].has(remark.speaker)
      @evening.now - remark.time < 5s and (remark.speaker == id or is_inherited)
    })

    earlier = @evening.heard.get(id)?.size else 0
    @evening.send(id, :say("x".repeat(252)))
    reply = @evening.heard[id][earlier..]
    expect (reply == "Not so fast.\n") == (counted >= 5)
    if counted < 5 {
      is_private = not reply.contains(" says: ")
      @remarks.push(Remark { speaker: id, time: @evening.now, is_private })
    }
  }
}

table Lull                | ms: Int {
  instant                 | 1
  short                   | 1000
  longer                  | 2000
  just_under_five_seconds | 4999
  five_seconds            | 5000
}

type VisitCount = Int where 1 <= it <= 50

// In `visits`, strangers join, talk and leave, one after another.
type Traffic =
  | arrival
  | departure(Pick)
  | talk(Pick, BurstSize)
  | visits(VisitCount, BurstSize)
  | lull(Lull)
  | start
  | right_guess(Pick)

fn Doorman.apply(edit self, traffic: Traffic) {
  match traffic {
    :arrival => _ = @arrive()
    :departure(pick) => if @evening.depart(pick) is some(id) { @gone.push(id) }
    :talk(pick, line_count) => if @evening.pick(pick) is some(id) { @talk(id, line_count) }
    :visits(count, line_count) => for _ in 0..count {
      id = @arrive() else continue
      @talk(id, line_count)
      @evening.leave(id)
      @gone.push(id)
    }
    :lull(lull) => {
      @evening.now += Duration.from_ms(lull.ms)
      if lull.ms >= 1000 { @evening.heard.clear() }  // At 125 KB/s, that's time to read it all.
    }
    :start => @evening.apply(:command(0, :start), "walrus")
    :right_guess(pick) => @evening.apply(:right_guess(pick), "walrus")
  }

  for _, unread in @evening.heard { expect unread.size <= 64_000 }
}

test "whoever comes, talks and goes, just the two limits refuse them, and nobody is flooded" (
  count: PlayerCount,
  is_in_round: Bool,
  traffic: List<Traffic>,
) {
  var doorman = Doorman { evening: Evening.new(0) }
  for _ in 0..count { doorman.apply(:arrival) }
  if is_in_round { doorman.apply(:start) }
  for step in traffic { doorman.apply(step) }
  doorman.apply(:visits(50, 6))
}
