// The rules of one round. The subject and the picture are private, so other modules learn of them
// only through `sight_of`.
import ./canvas { Canvas, Layout, Stroke }
import ./mail { PlayerId }
import ./subjects { Subject }
import ./view { Blur, Closeup, Distance }

pub const turns_each = 3
pub const strokes_per_turn = 4

// `number` says which of that painter's turns this is, from 1.
pub data Turn { patch: Size, number: Int }
pub data Guesser { id: PlayerId, distance: Distance = :street }

pub type Round {
  subject: Subject,
  picture: Canvas,
  pub readonly painters: List<PlayerId>,  // by patch, including any who have left
  pub readonly guessers: List<Guesser>,
  turns: List<Turn>,  // the current one, and those to come
  pub readonly strokes_left: Int = strokes_per_turn,
}
  claim @painters.size == @picture.layout.patch_count()
  claim every turn in @turns { turn.patch < @painters.size }
  claim 1 <= @strokes_left <= strokes_per_turn

pub type Refusal = no_round | not_a_painter | not_your_turn

// The first of `players` paint, and the rest guess.
pub fn Round.new(take subject: Subject, layout: Layout, players: [PlayerId]) -> Round {
  require players.size > layout.patch_count()

  count = layout.patch_count()
  Round {
    subject,
    picture: Canvas.blank(layout),
    painters: copy players[..count],
    guessers: players[count..].map(id => Guesser { id }),
    turns: List.filled_by(count * turns_each, at => Turn {
      patch: at % count,
      number: at / count + 1,
    }),
  }
}

pub fn Round.layout(self) -> Layout { @picture.layout }

// Returns none once the painting is finished.
pub fn Round.turn(self) -> Turn? { @turns.first() }

spec fn Round.is_turn_of(self, player: PlayerId) -> Bool {
  @turns.size > 0 and @painters[@turns[0].patch] == player
}

fn Round.own_turn(self, player: PlayerId) -> Turn fails Refusal {
  if not @painters.has(player) { fail Refusal.not_a_painter }
  turn = @turn() else fail Refusal.not_your_turn
  if @painters[turn.patch] != player { fail Refusal.not_your_turn }
  turn
}

pub fn Round.paint(edit self, player: PlayerId, stroke: Stroke) fails Refusal {
  claim succeeds == (old self).is_turn_of(player)
  claim if fails { identical(self, old self) }

  // No cell of anyone else's patch changes.
  claim every patch, owner in @painters {
    owner == player or @picture.has_same_patch(old @picture, patch)
  }

  // A stroke is used up, and the last one ends the turn.
  claim if succeeds {
    if old @strokes_left > 1 {
      @strokes_left == old @strokes_left - 1 and @turns == old @turns
    } else {
      @turns == (old @turns)[1..]
    }
  }

  turn = @own_turn(player)
  @picture.paint(turn.patch, stroke)
  if @strokes_left > 1 { @strokes_left -= 1 } else { @end_turn() }
}

pub fn Round.pass(edit self, player: PlayerId) fails Refusal {
  claim succeeds == (old self).is_turn_of(player)
  claim identical(@picture, old @picture)

  _ = @own_turn(player)
  @end_turn()
}

fn Round.end_turn(edit self) {
  require not @turns.is_empty()

  _ = @turns.remove(0)
  @strokes_left = strokes_per_turn
}

// A painter who leaves loses their turns, and their patch stays as it is.
pub fn Round.leave(edit self, player: PlayerId) {
  claim identical(@picture, old @picture)
  claim every turn in @turns { @painters[turn.patch] != player }

  if @turn() is some(turn) and @painters[turn.patch] == player { @end_turn() }
  @turns = @turns.filter(turn => @painters[turn.patch] != player)
}

// All that one player may know of the subject and the picture.
pub type Sight = painter(subject: Text, patch: Size, closeup: Closeup) | guesser(Blur) | nothing

pub fn Round.sight_of(self, player: PlayerId) -> Sight {
  claim match result {
    :painter(_, patch, closeup) => {
      patch < @painters.size
        and @painters[patch] == player
        and view.is_closeup_of(closeup, @picture, patch)
    }
    :guesser(blur) => {
      view.is_blur_of(blur, @picture)
        and @guessers.any(guesser => guesser.id == player and guesser.distance == blur.distance)
    }
    :nothing => not @painters.has(player) and @guessers.all(guesser => guesser.id != player)
  }

  if @painters.find(player) is some(patch) {
    return :painter(@subject.name, patch, view.closeup(@picture, patch))
  }

  guesser = @guessers.first_where(guesser => guesser.id == player) else return :nothing
  :guesser(view.blur(@picture, guesser.distance))
}
