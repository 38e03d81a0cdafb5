// The course of a round: dealing it, planning, the turns, the replay and the way back to the lobby.
part of party

const frame_time = 3s  // How long the replay stays at each distance.

// There are always at least two guessers, so that they have someone to race.
table layout_for(player_count: Int) -> Layout? {
  4..=5  => :two
  6..=8  => :four
  9..=10 => :six
  else   => none
}

fn Party.start(edit self, edit mail: Mail, id: PlayerId, now: MonotonicTime) {
  // Four who aren't away can always start, and then just those who aren't away have a role.
  claim if old @phase is :lobby
      and (old @players).count(player => player.presence is not :away) >= 4 {
    @phase is :playing(round)
      and round.is_fresh()
      and (if @plan_time == 0s {
        not round.is_planning()
      } else {
        round.planners == round.painters
      })
      and every someone: PlayerId { round.has_role(someone) == (old self).is_present(someone) }
  } else {
    identical(self, old self)
  }

  if @phase is not :lobby { return mail.send(id, narration.already_started) }
  round = @deal_round() else return mail.send(id, @lobby_line())
  @begin_round(edit mail, round, now)
}

spec fn Party.is_present(self, id: PlayerId) -> Bool {
  any player in @players { player.id == id and player.presence is not :away }
}

// Returns none if too few are there. This is apart from `begin_round` so that secrecy.stet can
// prove each of the two steps by itself.
fn Party.deal_round(edit self) -> Round? {
  layout = try layout_for(roster.count_present(@players))
  lineup = roster.line_up(@players, edit @rng)
  Round.new(@deck.deal(edit @rng), layout, lineup, has_planning: @plan_time > 0s)
}

fn Party.begin_round(edit self, edit mail: Mail, take round: Round, now: MonotonicTime) {
  roster.enter_round(edit @players, round.painters)
  @chat.forget_plan()
  painters = names_of(@players, round.painters)
  guessers = names_of(@players, round.guessers.map(guesser => guesser.id))
  heading = narration.heading(painters, guessers)
  mail.send_each(ids_of(@players), player => {
    "{heading}\n{narration.briefing(round.sight_of(player), round.layout())}"
  })

  is_planning = round.is_planning()
  @phase = :playing(round)
  if is_planning { @begin_planning(edit mail, now) } else { @begin_turn(edit mail, now) }
}

// Starts the clock, and shows each painter their patch and who has the others.
fn Party.begin_planning(edit self, edit mail: Mail, now: MonotonicTime) {
  @deadline = now + @plan_time
  :playing(round) = @phase else panic("only a round has planning")
  advice = narration.how_to_plan(names_of(@players, round.painters), round.layout(), @plan_time)
  mail.send_each(ids_of(@players), id => {
    if not round.painters.has(id) { return narration.painters_are_planning }
    "{narration.of_sight(round, id)}\n{advice}"
  })
}

// Starts the clock, and shows the guessers the picture so far and the next painter their patch.
fn Party.begin_turn(edit self, edit mail: Mail, now: MonotonicTime) {
  @deadline = now + @turn_time
  :playing(round) = @phase else panic("only a round has turns")
  mail.send_each(ids_of(@players), id => {
    news = @turn_news(round, id)
    if round.guesser(id) is none { news } else { "{narration.of_sight(round, id)}\n{news}" }
  })
}

fn Party.turn_news(self, round: Round, id: PlayerId) -> Text {
  turn = round.turn() else return narration.brushes_down(@turn_time)
  painter = round.painters[turn.patch]
  if id != painter {
    return narration.their_turn(name_of(@players, painter), turn, round.layout())
  }

  "{narration.of_sight(round, id)}\n{narration.your_turn(turn, @turn_time)}"
}

fn Party.run_out_of_time(edit self, edit mail: Mail, now: MonotonicTime) {
  :playing(round) = edit @phase else panic("only a round can run out of time")
  stage = round.stage()
  roster.mark_overdue(edit @players, round.on_the_clock())
  round.run_out_of_time()
  match stage {
    :planning => @begin_turn(edit mail, now)
    :painting(ended) => {
      mail.send(round.painters[ended.patch], narration.time_is_up)
      @begin_turn(edit mail, now)
    }
    :last_guesses => @finish_if_over(edit mail, now)
  }
}

fn Party.finish_if_over(edit self, edit mail: Mail, now: MonotonicTime) {
  claim if old @phase is :playing(round) and round.is_over() {
    @phase is :replay(outcome, :street)
      and round.has_outcome(outcome)
      and @players.size == (old @players).size
      and every at, was in old @players {
        @players[at].id == was.id
          and @players[at].score == was.score + round.prize_of(was.id)
          and (@players[at].presence is :away) == (was.presence is :overdue | :away)
      }
  } else {
    identical(self, old self) and identical(mail, old mail)
  }

  :playing(round) = @phase else return
  outcome = round.outcome() else return
  @tell_everyone(edit mail, narration.round_is_over)
  for edit player in @players {
    player.last_prize = round.prize_of(player.id)
    player.score += player.last_prize
    if player.presence is :overdue { player.presence = :away }
  }

  @show_frame(edit mail, outcome, :street, now)
}

fn Party.show_frame(
  edit self,
  edit mail: Mail,
  take outcome: Outcome,
  distance: Distance,
  now: MonotonicTime,
) {
  @tell_everyone(edit mail, narration.replay_frame(outcome, distance))
  @phase = :replay(outcome, distance)
  @deadline = now + frame_time
}

fn Party.return_to_lobby(edit self, edit mail: Mail) {
  @phase = :lobby
  @deadline = none
  @tell_everyone(edit mail, "\n{narration.scoreboard(@players)}")
  away = @players.filter(player => player.presence is :away)
  mail.send_each(ids_of(away), _ => narration.how_to_come_back)
  @tell_everyone(edit mail, @lobby_line())
}
