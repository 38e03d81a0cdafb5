// The words in which a round is described to its players.
import ./canvas { Layout }
import ./command
import ./drawing
import ./mail { PlayerId }
import ./round { Guesser, Outcome, Refusal, Round, Sight, Turn, Verdict }
import ./round { first_bonus, step_cost, strokes_per_turn, turns_each, wrong_guess_cost }
import ./view { Blur, Distance }

pub const waiting = "A round is under way. You'll play in the next one."

pub table of_refusal(refusal: Refusal) -> Str {
  :no_round         => "No round is being played."
  :not_a_painter    => "You aren't painting in this round."
  :not_your_turn    => "It isn't your turn."
  :nothing_to_undo  => "Nothing to undo."
  :still_planning   => "Painting hasn't begun. Type ready when you have a plan."
  :already_ready    => "You're already ready."
  :planning_is_over => "Planning is over."
  :not_a_guesser    => "You aren't guessing in this round."
  :already_won      => "You've already got it."
  :out_of_points    => "You're out of points for this round."
  :cannot_afford    => "You can't afford that and keep a point to guess with."
  :at_the_rope      => "You're at the rope. Guessers can't get any closer."
}

pub fn briefing(sight: Sight, layout: Layout) -> Text {
  match sight {
    :painter(subject, patch, _) => """
      The secret subject is: {subject}
      You paint the {drawing.place_of(layout, patch)} of one big picture, so draw just that part.
      Outside your frame you can see one cell into each neighbor's patch.
      """
    :guesser(_) => """
      You're guessing. From light to dark, the shades are [{drawing.shades}].
      Type guess and your answer at any time. A wrong one costs {points(wrong_guess_cost)}.
      A right one wins the points that you have left, and {first_bonus} more if you're first.
      Type closer to spend {points(step_cost)} on a sharper view.
      """
    :nothing => waiting
  }
}

pub fn of_sight(round: Round, player: PlayerId) -> Text {
  match round.sight_of(player) {
    :painter(subject, patch, closeup) => {
      place = drawing.place_of(round.layout(), patch)
      "\nYour patch, the {place} of: {subject}\n{drawing.of_closeup(closeup)}"
    }
    :guesser(blur) => {
      guesser = round.guesser(player) else panic("only a guesser sees a blur")
      "{of_blur(blur)}\n{of_standing(guesser)}"
    }
    :nothing => waiting
  }
}

fn of_blur(blur: Blur) -> Text {
  "\nThe picture {blur.distance.title}:\n{drawing.of_blur(blur)}"
}

fn of_standing(guesser: Guesser) -> Text {
  match guesser.standing {
    :guessing => "You have {points(guesser.points)}."
    :won(_) => of_refusal(:already_won)
    :out => of_refusal(:out_of_points)
  }
}

pub fn of_verdict(verdict: Verdict) -> Text {
  match verdict {
    :right(prize) => "Yes! You win {points(prize)}."
    :wrong(0) => "No. {of_refusal(:out_of_points)}"
    :wrong(left) => "No. You have {points(left)} left."
  }
}

fn points(count: Int) -> Text { count.with_noun("point", "points") }

// `painters` has their names, by patch.
pub fn how_to_plan(painters: [Text], layout: Layout, time: Duration) -> Text {
  places = List.filled_by(painters.size, patch => {
    "{painters[patch]} has the {drawing.place_of(layout, patch)}."
  })

  "{places.join("\n")}\nYou have {time} to plan. Type say to talk to the painters, and ready when done."
}

pub fn of_plan(lines: [Text]) -> Text {
  if lines.is_empty() { "The painters haven't said anything." } else { lines.join("\n") }
}

pub fn your_turn(turn: Turn, time: Duration) -> Text {
  """
    Your turn ({turn.number} of {turns_each})! Lay up to {strokes_per_turn} strokes in {time}, or pass.
    {command.stroke_help}
    """
}

pub fn strokes_left(count: Int) -> Text { "{count.with_noun("stroke", "strokes")} left." }

pub fn their_turn(name: Str, turn: Turn, layout: Layout) -> Text {
  place = drawing.place_of(layout, turn.patch)
  "{name} is painting the {place} (turn {turn.number} of {turns_each})."
}

pub fn brushes_down(time: Duration) -> Text { "Brushes down! The guessers have {time} more." }

// The subject goes below the picture, where it can't scroll out of sight.
pub fn replay_frame(outcome: Outcome, distance: Distance) -> Text {
  "{of_blur(view.blur(outcome.picture, distance))}\nThe subject was: {outcome.subject}"
}
