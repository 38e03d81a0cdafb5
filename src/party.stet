// The party's state, each way in which it can change, and the claims that hold across them. Nothing
// here waits or reads a port.
//
// Here and in the parts, mail for many players goes through `Mail.send_each` and never a `for`.
// secrecy.stet compares two runs of this code, which the prover can't do for a loop that reads a
// round.
part actions, course, secrecy

import random { Rng }
import rate_limit { Window, WindowLimit }
import ./canvas { Layout, Stroke }
import ./chat { Chat }
import ./command { Command }
import ./mail { Mail, PlayerId }
import ./names { Name }
import ./narration
import ./roster { Player, ids_among, ids_except, ids_of, name_of, names_of }
import ./round { Outcome, Refusal, Round, Sight }
import ./subjects { Deck }
import ./view { Distance }

const min_players = 4
const max_players = 10
const max_seatings = WindowLimit { n: 20, per: 5s }  // Everyone is told of each one.

type Phase = lobby | playing(Round) | replay(outcome: Outcome, shown: Distance)

// How long a turn lasts, and also the guessing after the last one.
pub type TurnTime = Duration where it >= 1s, "must be at least 1s"

// How long the painters have to plan. With 0s, a round begins with its first turn.
pub type PlanTime = Duration where it == 0s or it >= 1s, "must be 0s or at least 1s"

pub type Party {
  deck: Deck,
  rng: Rng,
  turn_time: TurnTime,
  plan_time: PlanTime,
  players: List<Player> = [],
  next_id: Int = 0,
  seatings: Window = Window.new(),
  phase: Phase = :lobby,
  chat: Chat = Chat.new(),
  pub readonly deadline: MonotonicTime? = none,  // when `tick` next has something to do
}
  claim @players.size <= max_players
  claim @players.all_distinct(player => player.id)
  claim every player in @players { Int(player.id) < @next_id }
  claim every pub method {
    if (old self).is_on_the_clock() { @is_on_the_clock() }
  }
  // Nobody can put off a round's end. Its deadline moves only when it gets a step nearer to that.
  claim every pub method {
    if old @phase is not :lobby {
      @deadlines_left() <= (old self).deadlines_left()
        and (@deadline == old @deadline or @deadlines_left() < (old self).deadlines_left())
    }
  }
  // Planning comes only at a round's start, and nothing moves its deadline.
  claim every pub method {
    if @is_planning() and old @phase is not :lobby {
      (old self).is_planning() and @deadline == old @deadline
    }
  }
  // Every round is replayed from the street, and no player can cut that short.
  claim every pub method {
    if old @phase is :playing(_) { @phase is :playing(_) | :replay(_, :street) }
  }
  claim every pub method except [tick] {
    if old @phase is :replay(_, _) { identical(@phase, old @phase) }
  }
  // Scores change only as a round ends, so each prize is paid once.
  claim every pub method {
    (old @phase is :playing(_) and @phase is :replay(_, _)) or every player in @players {
      every was in old @players { was.id != player.id or was.score == player.score }
    }
  }
  // Someone becomes away only as a round ends, and never if they've sent a line since it began.
  claim every pub method {
    every player in @players {
      every was in old @players {
        if was.id == player.id and was.presence != player.presence {
          (if was.presence is :active { old @phase is :lobby and @phase is :playing(_) })
            and if player.presence is :away {
              old @phase is :playing(_) and @phase is :replay(_, _)
            }
        }
      }
    }
  }

// There's a deadline just when a round is under way, and no round waits once nobody is guessing.
spec fn Party.is_on_the_clock(self) -> Bool {
  match @phase {
    :lobby => @deadline is none
    :playing(round) => @deadline is not none and not round.is_over()
    :replay(_, _) => @deadline is not none
  }
}

spec fn Party.is_planning(self) -> Bool { @phase is :playing(round) and round.is_planning() }

// How many deadlines it would take to reach the lobby if nobody did anything: one for each stage of
// the round, and one for each frame of the replay.
spec fn Party.deadlines_left(self) -> Int {
  match @phase {
    :lobby => 0
    :playing(round) => round.stages_left() + 5
    :replay(_, shown) => 5 - Int(shown)
  }
}

// Each turn gets its whole time from when it begins, and so do planning and the last guesses. Each
// frame of the replay gets three seconds.
spec fn Party.has_near_deadline(self, before: Party, now: MonotonicTime) -> Bool {
  is_same_step = match @phase {
    :lobby => before.phase is :lobby
    :playing(round) => before.phase is :playing(was) and round.stage() == was.stage()
    :replay(_, shown) => before.phase is :replay(_, was) and shown == was
  }

  (is_same_step and @deadline == before.deadline) or match @phase {
    :lobby => @deadline is none
    :playing(round) if round.is_planning() => @deadline == now + before.plan_time
    :playing(_) => @deadline == now + before.turn_time
    :replay(_, _) => @deadline == now + 3s
  }
}

// What this player did has cost nobody else anything. If it ended the round, nobody else was still
// guessing.
spec fn Party.spares_all_but(self, id: PlayerId, before: Party) -> Bool {
  :playing(was) = before.phase else return true
  if @phase is :playing(round) {
    round.spares_all_but(id, was)
  } else {
    every guesser in was.guessers { guesser.id == id or guesser.standing is not :guessing }
  }
}

pub type JoinRefusal = full | name_taken | too_fast

pub fn Party.new(take deck: Deck, rng: Rng, turn_time: TurnTime, plan_time: PlanTime) -> Party {
  claim result.is_on_the_clock()

  Party { deck, rng, turn_time, plan_time }
}

pub fn Party.join(edit self, edit mail: Mail, name: Name, now: MonotonicTime) -> PlayerId
    fails JoinRefusal {
  claim identical(@phase, old @phase)
  claim if fails { @players == old @players and identical(mail, old mail) }

  if @players.size >= max_players { fail JoinRefusal.full }
  if @players.any(player => names.is_same_name(player.name, name)) { fail JoinRefusal.name_taken }
  if @seatings.try_take(max_seatings, now) is not :allowed { fail JoinRefusal.too_fast }

  id = PlayerId(@next_id)
  @next_id += 1
  @chat.start_pace(id, ids_of(@players))
  @tell_everyone(edit mail, narration.arrival(name))

  @players.push(Player { id, name, times_painted: roster.least_painted(@players, id) })
  mail.send(id, narration.welcome(name))
  if @phase is :lobby {
    @tell_everyone(edit mail, @lobby_line())
  } else {
    mail.send(id, narration.waiting)
  }

  id
}

pub fn Party.leave(edit self, edit mail: Mail, id: PlayerId, now: MonotonicTime) {
  claim @has_near_deadline(old self, now)
  claim if @phase is :playing(round) { not round.waits_for(id) }
  claim @spares_all_but(id, old self)

  name = name_of(@players, id)
  @players.retain(player => player.id != id)
  @chat.forget_pace(id)
  @tell_everyone(edit mail, narration.departure(name))
  if edit @phase is :playing(round) {
    stage = round.stage()
    round.leave(id)
    if round.stage() != stage { @begin_turn(edit mail, now) }
    @finish_if_over(edit mail, now)
  }
}

// Call this for each line that a player sends, before whatever the line asks for.
pub fn Party.notice_line(edit self, edit mail: Mail, id: PlayerId) {
  // The round and its clock go on as they were, and nobody else is affected.
  claim identical(self, Party { ..old self, players: @players })
  claim @players.size == (old @players).size and every at, was in old @players {
    if was.id == id {
      @players[at] == Player { ..was, presence: :active, times_painted: @players[at].times_painted }
    } else {
      @players[at] == was
    }
  }

  at = @players.find_where(player => player.id == id) else panic("only players have ids")
  if @players[at].presence is :away {
    @players[at].times_painted = max(@players[at].times_painted, roster.least_painted(@players, id))
    @tell_everyone(edit mail, narration.comeback(@players[at].name))
  }

  @players[at].presence = :active
}

pub fn Party.play(edit self, edit mail: Mail, id: PlayerId, action: Command, now: MonotonicTime) {
  claim @has_near_deadline(old self, now)
  claim @spares_all_but(id, old self)

  // Planning stops waiting for a painter on their `ready`, and on no other command.
  claim if old @phase is :playing(was) and @phase is :playing(round) {
    if action is :ready { not round.planners.has(id) } else { round.planners == was.planners }
  }

  // Talking and recapping change no cell, turn, deadline, point or score.
  claim if action is :say(_) | :recap { identical(self, Party { ..old self, chat: @chat }) }

  // Undoing ends no turn, moves no deadline, and changes nobody's points or score.
  claim if action is :undo {
    identical(self, Party { ..old self, phase: @phase })
      and if old @phase is :playing(was) {
        @phase is :playing(round)
          and round.stage() == was.stage()
          and round.guessers == was.guessers
      } else {
        identical(@phase, old @phase)
      }
  }

  match action {
    :start => @start(edit mail, id, now)
    :ready => @ready(edit mail, id, now)
    :paint(stroke) => @paint(edit mail, id, stroke, now)
    :undo => @undo(edit mail, id)
    :pass => @pass(edit mail, id, now)
    :guess(text) => @guess(edit mail, id, text, now)
    :closer => @step_closer(edit mail, id)
    :look => @look(edit mail, id)
    :say(text) => @say(edit mail, id, text, now)
    :recap => @recap(edit mail, id)
    :who => mail.send(id, narration.scoreboard(@players))
    :help => mail.send(id, narration.help)
  } catch refusal {
    mail.send(id, narration.of_refusal(refusal))
  }
}

// Moves the game on if its deadline has passed.
pub fn Party.tick(edit self, edit mail: Mail, now: MonotonicTime) {
  claim @has_near_deadline(old self, now)
  claim if old @deadline is some(due) and now >= due {
    @deadlines_left() == (old self).deadlines_left() - 1
  } else {
    identical(self, old self)
  }

  // Planning ends when its time is up, and that counts against nobody.
  claim if (old self).is_planning() and old @deadline is some(due) and now >= due {
    not @is_planning() and @players == old @players
  }

  // The replay shows one picture, from each distance in turn.
  claim if old @phase is :replay(outcome, shown) and @deadline != old @deadline {
    if shown is :nose {
      @phase is :lobby
    } else {
      @phase is :replay(same, next) and identical(same, outcome) and Int(next) == Int(shown) + 1
    }
  }

  deadline = @deadline else return
  if now < deadline { return }
  match @phase {
    :lobby => panic("the lobby has no deadline")
    :playing(_) => @run_out_of_time(edit mail, now)
    :replay(outcome, shown) => {
      next = view.closer(shown) else return @return_to_lobby(edit mail)
      @show_frame(edit mail, outcome, next, now)
    }
  }
}

fn Party.tell_everyone(self, edit mail: Mail, text: Str) {
  mail.send_each(ids_of(@players), _ => text)
}

fn Party.lobby_line(self) -> Text {
  narration.lobby_line(roster.count_present(@players), min_players)
}
