// Carries out the commands of painters, guessers and talkers, and chooses who is told of each.
part of party

fn Party.ready(edit self, edit mail: Mail, id: PlayerId, now: MonotonicTime) fails Refusal {
  :playing(round) = edit @phase else fail Refusal.no_round
  round.ready(id)
  is_last = not round.is_planning()
  @tell_everyone(edit mail, narration.readiness(name_of(@players, id)))
  if is_last { @begin_turn(edit mail, now) }
}

fn Party.paint(edit self, edit mail: Mail, id: PlayerId, stroke: Stroke, now: MonotonicTime)
    fails Refusal {
  :playing(round) = edit @phase else fail Refusal.no_round
  turn = round.turn()
  round.paint(id, stroke)
  mail.send(id, narration.of_sight(round, id))
  if round.turn() == turn {
    mail.send(id, narration.strokes_left(round.strokes_left))
  } else {
    @begin_turn(edit mail, now)
  }
}

fn Party.undo(edit self, edit mail: Mail, id: PlayerId) fails Refusal {
  :playing(round) = edit @phase else fail Refusal.no_round
  round.undo(id)
  mail.send(id, narration.of_sight(round, id))
  mail.send(id, narration.strokes_left(round.strokes_left))
}

fn Party.pass(edit self, edit mail: Mail, id: PlayerId, now: MonotonicTime) fails Refusal {
  :playing(round) = edit @phase else fail Refusal.no_round
  round.pass(id)
  @begin_turn(edit mail, now)
}

// Only the painters hear a wrong guess. It might be a near miss from someone who paid to see more.
fn Party.guess(edit self, edit mail: Mail, id: PlayerId, text: Str, now: MonotonicTime)
    fails Refusal {
  name = name_of(@players, id)
  :playing(round) = edit @phase else fail Refusal.no_round
  verdict = round.guess(id, text)
  mail.send(id, narration.of_verdict(verdict))
  match verdict {
    :right(_) => mail.send_each(ids_except(@players, id), _ => narration.right_guess(name))
    :wrong(_) =>
      mail.send_each(ids_among(@players, round.painters), _ => narration.wrong_guess(name, text))
  }

  @finish_if_over(edit mail, now)
}

fn Party.step_closer(edit self, edit mail: Mail, id: PlayerId) fails Refusal {
  :playing(round) = edit @phase else fail Refusal.no_round
  round.step_closer(id)
  mail.send(id, narration.of_sight(round, id))
}

fn Party.look(self, edit mail: Mail, id: PlayerId) fails Refusal {
  :playing(round) = @phase else fail Refusal.no_round
  mail.send(id, narration.of_sight(round, id))
}

// Until the round is over, those who know the subject are heard only by others who know it.
fn Party.say(edit self, edit mail: Mail, id: PlayerId, text: Str, now: MonotonicTime) {
  if text.is_empty() { return mail.send(id, narration.nothing_to_say) }
  if not @chat.admit(id, now) { return mail.send(id, narration.too_fast) }

  name = name_of(@players, id)
  match @phase {
    :playing(round) if round.painters.has(id) => {
      line = narration.painters_talk(name, text)
      mail.send_each(ids_among(@players, round.painters), _ => line)
      @chat.add_to_plan(line)
    }
    :playing(round) if round.winners().has(id) => {
      hearers = ids_among(@players, round.painters + round.winners())
      mail.send_each(hearers, _ => narration.whisper(name, text))
    }
    else => {
      @tell_everyone(edit mail, narration.open_talk(name, text))
      @chat.add_open_line(id, now)
    }
  }
}

fn Party.recap(self, edit mail: Mail, id: PlayerId) fails Refusal {
  if @phase is :playing(round) and not round.painters.has(id) { fail Refusal.not_a_painter }
  mail.send(id, narration.of_plan(@chat.plan))
}
