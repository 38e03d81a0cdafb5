// The rules of one round. The subject and the picture are private, so other modules learn of them
// only through `sight_of`, `guess` and `outcome`.
import ./canvas { Canvas, Layout, Stroke }
import ./mail { PlayerId }
import ./subjects { Subject }
import ./view { Blur, Closeup, Distance }

pub const turns_each = 3
pub const strokes_per_turn = 4
pub const starting_points = 10
pub const step_cost = 2
pub const wrong_guess_cost = 1
pub const first_bonus = 3

// `number` says which of that painter's turns this is, from 1.
pub data Turn { patch: Size, number: Int }
pub type Stage = planning | painting(Turn) | last_guesses

pub type Points = Int where 0 <= it <= starting_points
pub type Prize = Int where 0 <= it <= starting_points + first_bonus
pub type Standing = guessing | won(Prize) | out

pub data Guesser {
  id: PlayerId,
  distance: Distance = :street,
  points: Points = starting_points,
  standing: Standing = :guessing,
}

pub type Round {
  subject: Subject,
  picture: Canvas,
  pub readonly painters: List<PlayerId>,  // by patch, including any who have left
  pub readonly guessers: List<Guesser>,
  pub readonly planners: List<PlayerId>,  // the painters that planning still waits for, if any
  turns: List<Turn>,                      // the current one, and those to come
  pub readonly strokes_left: Int = strokes_per_turn,
  history: List<Frozen<Canvas>> = [],  // the picture before each of this turn's strokes
}
  claim @painters.size == @picture.layout.patch_count()
  claim @guessers.size > 0
  // Nobody has two roles, two patches or two purses.
  claim @painters.all_distinct(id => id) and @guessers.all_distinct(guesser => guesser.id)
  claim every guesser in @guessers { not @painters.has(guesser.id) }
  claim every turn in @turns { turn.patch < @painters.size }
  claim 1 <= @strokes_left <= strokes_per_turn
  // Just this turn's strokes can be taken back, and that would change no other patch.
  claim @history.size + @strokes_left == 4
  claim @history.is_empty()
    or (@turns.size > 0 and differ_only_in(@turns[0].patch, @history, @picture))
  claim every id in @planners { @painters.has(id) }
  // Nothing is painted during planning, and no stroke is used up.
  claim @planners.is_empty() or (@picture.is_blank() and @strokes_left == 4)
  // A guesser never sees single cells, and has paid for each step from the street.
  claim every guesser in @guessers {
    guesser.distance.block > 1
      and guesser.points + step_cost * Int(guesser.distance) <= starting_points
  }
  claim every guesser in @guessers { guesser.standing is not :guessing or guesser.points > 0 }
  // Someone who has won or is out stays just as they are, so nobody wins twice.
  claim every method {
    @guessers.size == (old @guessers).size and every at, was in old @guessers {
      @guessers[at].id == was.id and (was.standing is :guessing or @guessers[at] == was)
    }
  }
  claim every method { @subject == old @subject and @painters == old @painters }
  claim every method except [paint, undo] { identical(@picture, old @picture) }
  // Nothing else changes what an undo would bring back, as long as the turn lasts.
  claim every method except [paint, undo] {
    identical(@history, old @history) or (@history.is_empty() and @turns != old @turns)
  }
  // Only a guess wins, and only a guess or a step costs anything or changes a view.
  claim every method except [guess, step_closer] {
    every at, was in old @guessers {
      now = @guessers[at]
      now.points == was.points and now.distance == was.distance and now.prize() == was.prize()
    }
  }

spec fn differ_only_in(patch: Int, history: [Frozen<Canvas>], picture: Canvas) -> Bool {
  opaque  // Most proofs about a round don't need this, and are slower if they look inside.

  every earlier in history {
    earlier.layout == picture.layout and every other in 0..picture.layout.patch_count() {
      other == patch or picture.has_same_patch(earlier.value, other)
    }
  }
}

pub type Refusal =
  | no_round
  | not_a_painter
  | not_your_turn
  | nothing_to_undo
  | still_planning
  | already_ready
  | planning_is_over
  | not_a_guesser
  | already_won
  | out_of_points
  | cannot_afford
  | at_the_rope

// The first of `players` paint, and the rest guess.
pub fn Round.new(
  take subject: Subject,
  layout: Layout,
  players: [PlayerId],
  has_planning: Bool,
) -> Round {
  require players.size > layout.patch_count()
  proved require players.all_distinct(id => id)
  claim result.subject == old subject and result.layout() == layout
  claim result.painters + result.guessers.map(guesser => guesser.id) == players
  claim result.is_fresh()
  claim if has_planning { result.planners == result.painters } else { not result.is_planning() }

  count = layout.patch_count()
  Round {
    subject,
    picture: Canvas.blank(layout),
    painters: copy players[..count],
    guessers: players[count..].map(id => Guesser { id }),
    planners: if has_planning { copy players[..count] } else { [] },
    turns: List.filled_by(count * turns_each, at => Turn {
      patch: at % count,
      number: at / count + 1,
    }),
  }
}

// The canvas is blank, and each guesser is in the street with 10 points. The painters will go round
// three times in order, and the first has all four strokes.
pub spec fn Round.is_fresh(self) -> Bool {
  @picture.is_blank()
    and (every guesser in @guessers {
      guesser.distance is :street and guesser.points == 10 and guesser.standing is :guessing
    })
    and @turns.size == 3 * @painters.size
    and (every at, turn in @turns { (turn.number - 1) * @painters.size + turn.patch == at })
    and @strokes_left == 4
}

pub spec fn Round.has_role(self, player: PlayerId) -> Bool {
  @painters.has(player) or any guesser in @guessers { guesser.id == player }
}

pub fn Round.layout(self) -> Layout { @picture.layout }

pub fn Round.is_planning(self) -> Bool { not @planners.is_empty() }

// Returns none during planning, and once the painting is finished.
pub fn Round.turn(self) -> Turn? {
  if @is_planning() { none } else { @turns.first() }
}

pub fn Round.stage(self) -> Stage {
  if @is_planning() { return :planning }
  if @turn() is some(turn) { :painting(turn) } else { :last_guesses }
}

// One for any planning, one for each turn and one for the last guesses.
pub spec fn Round.stages_left(self) -> Int {
  (if @is_planning() { 1 } else { 0 }) + @turns.size + 1
}

// The player isn't ready yet, has a turn to come, or is still guessing.
pub spec fn Round.waits_for(self, player: PlayerId) -> Bool {
  @planners.has(player)
    or (any turn in @turns { @painters[turn.patch] == player })
    or any guesser in @guessers { guesser.id == player and guesser.standing is :guessing }
}

spec fn Round.is_turn_of(self, player: PlayerId) -> Bool {
  not @is_planning() and @turns.size > 0 and @painters[@turns[0].patch] == player
}

// One turn has ended, and the next has all of its strokes. No guesser has gained or lost by it.
spec fn Round.is_next_turn_after(self, before: Round) -> Bool {
  before.turns.size > 0
    and @turns == before.turns[1..]
    and @strokes_left == 4
    and @guessers == before.guessers
}

// It's the same turn, with one more stroke used. Undoing that would lead back to `before`'s
// picture, and then on through its history.
spec fn Round.has_one_stroke_more_than(self, before: Round) -> Bool {
  @turns == before.turns
    and @strokes_left == before.strokes_left - 1
    and @history.size == before.history.size + 1
    and identical(@history[before.history.size].value, before.picture)
    and every at, earlier in before.history { identical(@history[at], earlier) }
}

// Planning ends when the last painter is ready.
pub fn Round.ready(edit self, player: PlayerId) fails Refusal {
  claim succeeds == (old @planners).has(player)
  claim every id: PlayerId {
    @planners.has(id) == ((old @planners).has(id) and id != player)
  }

  claim @turns == old @turns and @strokes_left == old @strokes_left and @guessers == old @guessers

  if not @painters.has(player) { fail Refusal.not_a_painter }
  if not @is_planning() { fail Refusal.planning_is_over }
  if not @planners.has(player) { fail Refusal.already_ready }
  @planners.retain(id => id != player)
}

fn Round.own_turn(self, player: PlayerId) -> Turn fails Refusal {
  if not @painters.has(player) { fail Refusal.not_a_painter }
  if @is_planning() { fail Refusal.still_planning }
  turn = @turn() else fail Refusal.not_your_turn
  if @painters[turn.patch] != player { fail Refusal.not_your_turn }
  turn
}

pub fn Round.paint(edit self, player: PlayerId, stroke: Stroke) fails Refusal {
  claim succeeds == (old self).is_turn_of(player)
  claim if fails { identical(self, old self) }
  claim @guessers == old @guessers

  // No cell of anyone else's patch changes.
  claim every patch, owner in @painters {
    owner == player or @picture.has_same_patch(old @picture, patch)
  }

  // The painter's own patch takes the stroke.
  claim if succeeds {
    every y in 0..@layout().height() {
      every x in 0..@layout().width() {
        @picture.at(x, y) == canvas.painted_cell(old @picture, (old @turns)[0].patch, stroke, x, y)
      }
    }
  }

  // A stroke is used up and can be taken back, but the last one ends the turn.
  claim if succeeds {
    if old @strokes_left > 1 {
      @has_one_stroke_more_than(old self)
    } else {
      @is_next_turn_after(old self)
    }
  }

  turn = @own_turn(player)
  before = Frozen.of(@picture)
  @picture.paint(turn.patch, stroke)
  if @strokes_left == 1 { return @end_turn() }
  @history.push(before)
  @strokes_left -= 1
}

// Takes back the last stroke of this turn. An earlier turn's would be a fifth stroke to lay.
pub fn Round.undo(edit self, player: PlayerId) fails Refusal {
  claim succeeds == ((old self).is_turn_of(player) and old @strokes_left < 4)
  claim if succeeds { (old self).has_one_stroke_more_than(self) } else { identical(self, old self) }
  claim @guessers == old @guessers

  // No cell of anyone else's patch changes.
  claim every patch, owner in @painters {
    owner == player or @picture.has_same_patch(old @picture, patch)
  }

  _ = @own_turn(player)
  before = @history.pop() else fail Refusal.nothing_to_undo
  @picture = before.value
  @strokes_left += 1
}

// A proof, which the server never calls. Any stroke but a turn's last can be undone, and that
// leaves the whole round exactly as it was.
pub fn undoing_reverses_a_stroke(edit round: Round, player: PlayerId, stroke: Stroke)
    fails Refusal {
  proved require round.is_turn_of(player) and round.strokes_left > 1
  claim succeeds and identical(round, old round)

  round.paint(player, stroke)
  round.undo(player)
}

pub fn Round.pass(edit self, player: PlayerId) fails Refusal {
  claim succeeds == (old self).is_turn_of(player)
  claim if succeeds { @is_next_turn_after(old self) } else { identical(self, old self) }

  _ = @own_turn(player)
  @end_turn()
}

fn Round.end_turn(edit self) {
  require not @turns.is_empty()

  _ = @turns.remove(0)
  @strokes_left = strokes_per_turn
  @history.clear()
}

pub fn Round.guesser(self, player: PlayerId) -> Guesser? {
  @guessers.first_where(guesser => guesser.id == player)
}

// The guessers who have got it, including any who have left.
pub fn Round.winners(self) -> List<PlayerId> {
  claim every id: PlayerId { result.has(id) == @has_won(id) }

  @guessers.filter(guesser => guesser.standing is :won(_)).map(guesser => guesser.id)
}

// Those whose time is running: the painter whose turn it is, or else all who are still guessing.
// Planning's time counts against nobody.
pub fn Round.on_the_clock(self) -> List<PlayerId> {
  if @is_planning() { return [] }
  if @turn() is some(turn) { return [@painters[turn.patch]] }
  @guessers.filter(guesser => guesser.standing is :guessing).map(guesser => guesser.id)
}

// Ends the planning, the current turn or, once the painting is finished, the guessing.
pub fn Round.run_out_of_time(edit self) {
  // So the clock alone ends any round.
  claim if (old self).is_planning() {
    identical(self, Round { ..old self, planners: [] })
  } else if (old @turns).is_empty() {
    @is_over()
  } else {
    @is_next_turn_after(old self)
  }

  if @is_planning() { return @planners.clear() }
  if not @turns.is_empty() { return @end_turn() }
  for edit guesser in @guessers {
    if guesser.standing is :guessing { guesser.standing = :out }
  }
}

pub spec fn Round.is_over(self) -> Bool {
  every guesser in @guessers { guesser.standing is not :guessing }
}

// Returns the player's place in `guessers`, if they may still guess.
fn Round.active_guesser(self, player: PlayerId) -> Int fails Refusal {
  at = @guessers.find_where(guesser => guesser.id == player) else fail Refusal.not_a_guesser
  match @guessers[at].standing {
    :guessing => at
    :won(_) => fail Refusal.already_won
    :out => fail Refusal.out_of_points
  }
}

// Nobody else's points or view have changed, nor those of someone who had finished guessing. The
// painters have neither gained nor lost a stroke.
spec fn Round.only_guesser_changed(self, before: Round, player: PlayerId) -> Bool {
  @turns == before.turns
    and @strokes_left == before.strokes_left
    and @guessers.size == before.guessers.size
    and every at, was in before.guessers {
      @guessers[at] == was or (was.id == player and was.standing is :guessing)
    }
}

// A guesser has to keep a point, or they'd have paid for a view that they can't use.
pub fn Round.step_closer(edit self, player: PlayerId) fails Refusal {
  claim succeeds == any was in old @guessers {
    was.id == player and was.standing is :guessing and was.points > 2 and was.distance is not :rope
  }

  claim @only_guesser_changed(old self, player)
  claim if fails { identical(self, old self) }

  // Two points buy one step, and a sharper view.
  claim every at, was in old @guessers {
    if succeeds and was.id == player {
      now = @guessers[at]
      now.points == was.points - 2
        and now.standing is :guessing
        and Int(now.distance) == Int(was.distance) + 1
        and now.distance.block < was.distance.block
    }
  }

  edit guesser = @guessers[@active_guesser(player)]
  next = view.closer(guesser.distance) else panic("a guesser is never at the canvas")
  if next is :nose { fail Refusal.at_the_rope }
  if guesser.points <= step_cost { fail Refusal.cannot_afford }
  guesser.points -= step_cost
  guesser.distance = next
}

spec fn Round.has_winner(self) -> Bool {
  any guesser in @guessers { guesser.standing is :won(_) }
}

pub spec fn Round.has_won(self, player: PlayerId) -> Bool {
  any guesser in @guessers { guesser.id == player and guesser.standing is :won(_) }
}

pub type Verdict = right(Prize) | wrong(points_left: Points)

pub fn Round.guess(edit self, player: PlayerId, text: Str) -> Verdict fails Refusal {
  claim succeeds == ((old self).guesser(player) is some(was) and was.standing is :guessing)
  claim if succeeds { (result is :right(_)) == @subject.is_called(text) }
  claim @only_guesser_changed(old self, player)
  claim if fails { identical(self, old self) }

  // A right guess wins the points that are left, and 3 more if nobody has won yet. A wrong one
  // costs 1, and the guesser is out once none are left.
  claim every at, was in old @guessers {
    if succeeds and was.id == player {
      now = @guessers[at]
      now.distance == was.distance and match result {
        :right(prize) => {
          now.standing == :won(prize)
            and prize == was.points + if (old self).has_winner() { 0 } else { 3 }
        }
        :wrong(left) => {
          left == was.points - 1
            and now.points == left
            and if left == 0 { now.standing is :out } else { now.standing is :guessing }
        }
      }
    }
  }

  // No other guess wins anything.
  claim @subject.is_called(text)
    or every at, was in old @guessers { @guessers[at].prize() == was.prize() }

  is_first = @guessers.all(guesser => guesser.standing is not :won(_))
  edit guesser = @guessers[@active_guesser(player)]
  if @subject.matches(text) {
    prize = guesser.points + if is_first { first_bonus } else { 0 }
    guesser.standing = :won(prize)
    return :right(prize)
  }

  guesser.points -= wrong_guess_cost
  if guesser.points == 0 { guesser.standing = :out }
  :wrong(guesser.points)
}

fn Guesser.prize(self) -> Prize {
  claim match @standing {
    :won(prize) => result == prize
    :guessing | :out => result == 0
  }

  if @standing is :won(prize) { prize } else { 0 }
}

// Each painter earns the average of the guessers' prizes, rounded up, so the painters do well when
// many can tell the subject from far away.
pub fn Round.prize_of(self, player: PlayerId) -> Int {
  claim every guesser in @guessers {
    if guesser.id == player { result == guesser.prize() }
  }

  claim if @painters.has(player) {
    total = @guessers.sum(guesser => Int(guesser.prize()))
    (result - 1) * @guessers.size < total <= result * @guessers.size
  }

  claim if not @has_role(player) { result == 0 }

  // No score falls or leaps, and nobody gains from a picture that nobody could tell.
  claim 0 <= result <= 13
  claim @has_winner() or result == 0

  if @painters.has(player) {
    return @guessers.sum(guesser => Int(guesser.prize())).ceil_div(@guessers.size)
  }

  guesser = @guesser(player) else return 0
  guesser.prize()
}

// A painter who leaves loses their turns, and their patch stays as it is. A guesser is out.
pub fn Round.leave(edit self, player: PlayerId) {
  claim every id: PlayerId {
    @planners.has(id) == ((old @planners).has(id) and id != player)
  }

  claim every turn in @turns { @painters[turn.patch] != player }
  claim every guesser in @guessers { guesser.id != player or guesser.standing is not :guessing }

  // Those who stay lose nothing, and a turn that goes on gains no strokes.
  claim @turns == (old @turns).filter(turn => @painters[turn.patch] != player)
  claim @strokes_left == if (old self).is_turn_of(player) { 4 } else { old @strokes_left }
  claim every at, was in old @guessers { was.id == player or @guessers[at] == was }

  if @turn() is some(turn) and @painters[turn.patch] == player { @end_turn() }
  @turns = @turns.filter(turn => @painters[turn.patch] != player)
  @planners.retain(id => id != player)
  for edit guesser in @guessers {
    if guesser.id == player and guesser.standing is :guessing { guesser.standing = :out }
  }
}

// All that one player may know of the subject and the picture.
pub type Sight = painter(subject: Text, patch: Size, closeup: Closeup) | guesser(Blur) | nothing

pub fn Round.sight_of(self, player: PlayerId) -> Sight {
  claim match result {
    :painter(subject, patch, closeup) => {
      subject == @subject.name
        and patch < @painters.size
        and @painters[patch] == player
        and view.is_closeup_of(closeup, @picture, patch)
    }
    :guesser(blur) => {
      view.is_blur_of(blur, @picture)
        and @guessers.any(guesser => guesser.id == player and guesser.distance == blur.distance)
    }
    :nothing => not @painters.has(player) and @guessers.all(guesser => guesser.id != player)
  }

  if @painters.find(player) is some(patch) {
    return :painter(@subject.name, patch, view.closeup(@picture, patch))
  }

  guesser = @guesser(player) else return :nothing
  :guesser(view.blur(@picture, guesser.distance))
}

pub data Outcome { subject: Text, picture: Canvas }

pub spec fn Round.has_outcome(self, outcome: Outcome) -> Bool {
  outcome.subject == @subject.name and identical(outcome.picture, @picture)
}

// The round is over when nobody is left guessing. Until then, this returns none.
pub fn Round.outcome(self) -> Outcome? {
  claim (result is not none) == @is_over()
  claim if result is some(shown) { @has_outcome(shown) }

  if @guessers.any(guesser => guesser.standing is :guessing) { return none }
  Outcome { subject: @subject.name, picture: @picture }
}

// It's the same round as `before`, and nobody but this player has a changed patch, purse or view.
// If it was someone else's turn, it still is, with the same strokes to lay and to undo. If
// planning was waiting for someone else, it still is.
pub spec fn Round.spares_all_but(self, player: PlayerId, before: Round) -> Bool {
  @subject == before.subject
    and @painters == before.painters
    and (every id in before.planners { id == player or @planners.has(id) })
    and (before.turn() is none
      or before.is_turn_of(player)
      or (@turn() == before.turn()
        and @strokes_left == before.strokes_left
        and identical(@history, before.history)))
    and @guessers.size == before.guessers.size
    and (every patch, owner in @painters {
      owner == player or @picture.has_same_patch(before.picture, patch)
    })
    and every at, was in before.guessers { was.id == player or @guessers[at] == was }
}

// The rounds differ in nothing but their subjects and their pictures.
pub spec fn Round.is_twin_of(self, other: Round) -> Bool {
  @painters == other.painters
    and @guessers == other.guessers
    and @planners == other.planners
    and @turns == other.turns
    and @strokes_left == other.strokes_left
    and @picture.layout == other.picture.layout
}

pub spec fn Round.is_answer(self, guess: Str) -> Bool { @subject.is_called(guess) }
