// Evening, which plays a party for the tests in rules/. It's here because it looks inside a Party.

pub const ann = PlayerId(0)
pub const bob = PlayerId(1)
pub const cy = PlayerId(2)
pub const di = PlayerId(3)

// The first four to join are those friends, and the rest are p4, p5 and so on.
pub fn name_for(id: PlayerId) -> Text {
  if ["ann", "bob", "cy", "di"].get(Int(id)) is some(name) { name } else { "p{Int(id)}" }
}

// A party together with what each player has been told.
pub data Evening {
  party: Party,
  heard: Map<PlayerId, Text> = Map(),
  now: MonotonicTime = MonotonicTime.distant_past(),
}

pub fn Evening.new(
  player_count: Int,
  seed: Int = 1,
  list: Str = "walrus, sea horse",
  plan_time: PlanTime = 0s,
) -> Evening {
  var evening = Evening { party: Party.new(subjects.parse(list), random.new(seed), 60s, plan_time) }
  for _ in 0..player_count { _ = evening.join() }
  evening
}

// Four friends in the lobby. Their painting counts make ann and bob paint next, in that order.
pub fn Evening.of_friends(plan_time: PlanTime = 60s) -> Evening {
  var evening = Evening.new(4, list: "house", plan_time: plan_time)
  for at in 0..4 { evening.party.players[at].times_painted = at }
  evening
}

// The four friends, as ann's first turn begins.
pub fn Evening.at_first_turn() -> Evening {
  var evening = Evening.of_friends()
  _ = evening.start()
  for id in [ann, bob] { _ = evening.enter(id, "ready") }
  evening
}

// --- How things stand

pub fn Evening.is_in_lobby(self) -> Bool { @party.phase is :lobby }
pub fn Evening.is_playing(self) -> Bool { @party.phase is :playing(_) }

// This compares the whole of any round or replay too.
pub fn Evening.has_same_phase(self, other: Evening) -> Bool { @party.phase == other.party.phase }

// A test may edit these, to set a score or a count of paintings.
pub fn Evening.players(self) -> edit [Player] { @party.players }

pub fn Evening.seated(self) -> List<PlayerId> { ids_of(@party.players) }

pub fn Evening.times_painted(self) -> List<Int> {
  @party.players.map(player => player.times_painted)
}

pub fn Evening.round(self) -> Round {
  :playing(round) = @party.phase else panic("no round")
  round
}

// The painter whose turn it is.
pub fn Evening.painter(self) -> PlayerId? {
  :playing(round) = @party.phase else return none
  round.painters[(try round.turn()).patch]
}

// Returns what the player has been told since this was last asked.
pub fn Evening.hear(edit self, id: PlayerId) -> Text {
  replace(edit @heard.get_or_insert(id, ""), "")
}

// --- Single steps

fn Evening.post(edit self, mail: Mail) {
  for message in mail.messages {
    expect @party.players.any(player => player.id == message.to)
    @heard.get_or_insert(message.to, "").add(message.text)
  }
}

fn Evening.next_name(self) -> Text { name_for(PlayerId(@party.next_id)) }

pub fn Evening.join(edit self) -> PlayerId { @join_as(@next_name()) }

pub fn Evening.join_as(edit self, name: Str) -> PlayerId {
  var mail = Mail.new()
  id = @party.join(edit mail, Name.of(name) else panic("a bad name"), @now)
  @post(mail)
  id
}

pub fn Evening.leave(edit self, id: PlayerId) {
  var mail = Mail.new()
  @party.leave(edit mail, id, @now)
  @post(mail)
}

pub fn Evening.wait(edit self, seconds: Int) {
  for _ in 0..seconds {
    var mail = Mail.new()
    @now += 1s
    @party.tick(edit mail, @now)
    @post(mail)
  }
}

// Takes one line as the room does. It has no action if it's empty or isn't understood.
pub fn Evening.send(edit self, id: PlayerId, action: Command?) {
  var mail = Mail.new()
  @party.notice_line(edit mail, id)
  if action is some(chosen) { @party.play(edit mail, id, chosen, @now) }
  @post(mail)
}

// Returns the reply to one line.
pub fn Evening.enter(edit self, id: PlayerId, line: Str) -> Text {
  _ = @hear(id)
  @send(id, if command.parse(line) is :play(action) { action } else { none })
  @hear(id)
}

// Returns what each player is told because of one line, in the order that they joined.
pub fn Evening.replies_to(edit self, id: PlayerId, line: Str) -> List<Text> {
  @heard.clear()
  reply = @enter(id, line)
  @seated().map(listener => if listener == id { reply } else { @hear(listener) })
}

// Starts a round, and returns its painters and its guessers.
pub fn Evening.start(edit self) -> (List<PlayerId>, List<PlayerId>) {
  @send(@party.players[0].id, :start)
  round = @round()
  (round.painters, round.guessers.map(guesser => guesser.id))
}

// --- Whole rounds

// Every guesser guesses right, so the first wins 13 and the others 10.
pub fn Evening.play_round(edit self) -> List<PlayerId> {
  (painters, guessers) = @start()
  for id in guessers { _ = @enter(id, "guess walrus") }
  @wait(15)
  painters
}

// Plays a round to its closing scores. Everyone but di sends a line, and the clock ends it.
pub fn Evening.play_round_that_di_ignores(edit self) {
  _ = @start()
  for id in ids_except(@party.players, di) { _ = @enter(id, "") }
  while not @is_in_lobby() { @wait(1) }
}

// Plays a round in which nobody sends a line, so that they're all away after it.
pub fn Evening.play_round_that_all_ignore(edit self) {
  _ = @start()
  while not @is_in_lobby() { @wait(1) }
  expect @party.players.all(player => player.presence is :away)
}

// --- Generated events

pub type PlayerCount = Int where 4 <= it <= 10
pub type BurstSize = Int where 1 <= it <= 6  // lines said at once

// Stands for one of the players, however many are there when it's used.
pub type Pick = u8

pub fn Evening.pick(self, pick: Pick) -> PlayerId? {
  ids = @seated()
  if ids.is_empty() { none } else { ids[pick % ids.size] }
}

// Returns none if the newcomer is turned away. They have the usual name unless one is given.
pub fn Evening.arrive(edit self, name: Text? = none) -> PlayerId? {
  is_full = @seated().size == 10
  @join_as(name else @next_name()) catch refusal {
    expect refusal == if is_full { :full } else { :too_fast }
    return none
  }
}

// Returns who left, if anyone was there.
pub fn Evening.depart(edit self, pick: Pick) -> PlayerId? {
  id = try @pick(pick)
  @leave(id)
  id
}

// Anything that can happen at a party. The steps of `Register` and `Doorman` name `arrival` and
// `departure` again, since in a shared variant the two would be drawn only as often as one case.
pub type Event =
  | arrival
  | departure(Pick)
  | command(Pick, Command)
  | stroke(Stroke)  // from the painter whose turn it is
  | undo            // likewise
  | right_guess(Pick)
  | silence(seconds: u8)

pub fn Evening.apply(edit self, event: Event, subject: Str) {
  match event {
    :arrival => _ = @arrive()
    :departure(pick) => _ = @depart(pick)
    :command(pick, action) => if @pick(pick) is some(id) { @send(id, action) }
    :stroke(stroke) => if @painter() is some(id) { @send(id, :paint(stroke)) }
    :undo => if @painter() is some(id) { @send(id, :undo) }
    :right_guess(pick) => if @pick(pick) is some(id) { @send(id, :guess(subject)) }
    :silence(seconds) => @wait(seconds)
  }
}
