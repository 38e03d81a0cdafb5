// All the words that the server sends to players. The pictures among them come from drawing.stet.
import ./canvas { Layout }
import ./drawing
import ./mail { PlayerId }
import ./names { max_name_size }
import ./roster { Player }
import ./round { Guesser, Outcome, Refusal, Round, Sight, Turn, Verdict }
import ./round { first_bonus, step_cost, strokes_per_turn, turns_each, wrong_guess_cost }
import ./view { Blur, Distance }

// --- Connecting and leaving

pub const banner = "STEP BACK TO SEE"
pub const name_prompt = "What's your name?"
pub const bad_name = "A name is one word of up to {max_name_size} characters."
pub const name_taken = "That name is taken."
pub const party_full = "Sorry, the party is full."
pub const server_full = "Sorry, the server is full."
pub const no_name_given = "Connect again when you're ready."
pub const too_far_behind = "You fell too far behind."
pub const server_stopping = "The server is stopping. Thanks for playing!"
pub const goodbye = "Goodbye!"

pub fn welcome(name: Str) -> Text { "Welcome, {name}! Type help for the commands." }
pub fn arrival(name: Str) -> Text { "{name} joined." }
pub fn departure(name: Str) -> Text { "{name} left." }
pub fn comeback(name: Str) -> Text { "{name} is back." }

// --- Help and refusals

pub const help = """
  Commands:
    start             begin a round, once four players are here
    ready             finish planning, once you know what to paint
    dark c3           paint one cell of your patch (or: light c3)
    dark a1 l12       paint a straight line
    dark box c3 f8    paint a filled box
    undo              take back your last stroke of this turn
    pass              end your turn early
    guess ice cream   name the subject, with no "a" or "the"
    closer            spend points on a sharper view
    look              show your view again
    say hello         talk (those still guessing can't hear painters or winners)
    recap             show the last ten lines said to the painters
    who               list the players and their scores
    help              show this list
    quit              leave the game
  """

pub const stroke_help = "Strokes look like: dark c3, light a1 l12, dark box c3 f8 (a-l, 1-12)."
pub const not_understood = "I didn't understand that. Type help for the commands."
pub const not_plain_text = "Please type plain text."
pub const too_long = "That line is too long."
pub const too_fast = "Not so fast."
pub const already_started = "Wait for this round to finish."

pub table of_refusal(refusal: Refusal) -> Str {
  :no_round         => "No round is being played."
  :not_a_painter    => "You aren't painting in this round."
  :not_your_turn    => "It isn't your turn."
  :nothing_to_undo  => "Nothing to undo."
  :still_planning   => "Painting hasn't begun. Type ready when you have a plan."
  :already_ready    => "You're already ready."
  :planning_is_over => "Planning is over."
  :not_a_guesser    => "You aren't guessing in this round."
  :already_won      => "You've already got it."
  :out_of_points    => "You're out of points for this round."
  :cannot_afford    => "You can't afford that and keep a point to guess with."
  :at_the_rope      => "You're at the rope. Guessers can't get any closer."
}

// --- Between rounds

pub const how_to_come_back = "You're away. Press Enter to play again."

pub fn lobby_line(present: Int, needed: Int) -> Text {
  here = "{present.with_noun("player is", "players are")} here."
  if present < needed {
    "{here} A round needs {needed}."
  } else {
    "{here} Type start to begin a round."
  }
}

pub fn scoreboard(players: [Player]) -> Text {
  lines = players.sorted_by(player => -player.score).map(player => {
    gain = if player.last_prize > 0 { " (+{player.last_prize})" } else { "" }
    mark = if player.presence is :away { " (away)" } else { "" }
    "{"{player.score}".pad_start(5)}  {player.name}{gain}{mark}"
  })

  "Scores:\n{lines.join("\n")}"
}

// --- The course of a round

pub const waiting = "A round is under way. You'll play in the next one."
pub const painters_are_planning = "The painters are planning."
pub const time_is_up = "Time's up!"
pub const round_is_over = "\nThe round is over."

pub fn heading(painters: [Text], guessers: [Text]) -> Text {
  "\n=== A new round ===\nPainters: {painters.join(", ")}\nGuessers: {guessers.join(", ")}"
}

pub fn briefing(sight: Sight, layout: Layout) -> Text {
  match sight {
    :painter(subject, patch, _) => """
      The secret subject is: {subject}
      You paint the {place_of(layout, patch)} of one big picture, so draw just that part.
      Outside your frame you can see one cell into each neighbor's patch.
      """
    :guesser(_) => """
      You're guessing. From light to dark, the shades are [{drawing.shades}].
      Type guess and your answer at any time. A wrong one costs {points(wrong_guess_cost)}.
      A right one wins the points that you have left, and {first_bonus} more if you're first.
      Type closer to spend {points(step_cost)} on a sharper view.
      """
    :nothing => waiting
  }
}

// `painters` has their names, by patch.
pub fn how_to_plan(painters: [Text], layout: Layout, time: Duration) -> Text {
  places = List.filled_by(painters.size, patch => {
    "{painters[patch]} has the {place_of(layout, patch)}."
  })

  "{places.join("\n")}\nYou have {time} to plan. Type say to talk to the painters, and ready when done."
}

pub fn readiness(name: Str) -> Text { "{name} is ready." }

pub fn your_turn(turn: Turn, time: Duration) -> Text {
  """
    Your turn ({turn.number} of {turns_each})! Lay up to {strokes_per_turn} strokes in {time}, or pass.
    {stroke_help}
    """
}

pub fn strokes_left(count: Int) -> Text { "{count.with_noun("stroke", "strokes")} left." }

pub fn their_turn(name: Str, turn: Turn, layout: Layout) -> Text {
  place = place_of(layout, turn.patch)
  "{name} is painting the {place} (turn {turn.number} of {turns_each})."
}

pub fn brushes_down(time: Duration) -> Text { "Brushes down! The guessers have {time} more." }

// The subject goes below the picture, where it can't scroll out of sight.
pub fn replay_frame(outcome: Outcome, distance: Distance) -> Text {
  "{of_blur(view.blur(outcome.picture, distance))}\nThe subject was: {outcome.subject}"
}

// --- Views

pub fn of_sight(round: Round, player: PlayerId) -> Text {
  match round.sight_of(player) {
    :painter(subject, patch, closeup) => {
      place = place_of(round.layout(), patch)
      "\nYour patch, the {place} of: {subject}\n{drawing.of_closeup(closeup)}"
    }
    :guesser(blur) => {
      guesser = round.guesser(player) else panic("only a guesser sees a blur")
      "{of_blur(blur)}\n{of_standing(guesser)}"
    }
    :nothing => waiting
  }
}

fn of_blur(blur: Blur) -> Text {
  "\nThe picture {title_of(blur.distance)}:\n{drawing.of_blur(blur)}"
}

fn of_standing(guesser: Guesser) -> Text {
  match guesser.standing {
    :guessing => "You have {points(guesser.points)}."
    :won(_) => of_refusal(:already_won)
    :out => of_refusal(:out_of_points)
  }
}

table title_of(distance: Distance) -> Str {
  :street  => "from the street"
  :doorway => "from the doorway"
  :bench   => "from the bench"
  :rope    => "from the rope"
  :nose    => "with your nose on the canvas"
}

// Says where a patch is, as in "top left".
fn place_of(layout: Layout, patch: Int) -> Str {
  match layout {
    :two => ["left", "right"][patch]
    :four => ["top left", "top right", "bottom left", "bottom right"][patch]
    :six => {
      ["top left", "top middle", "top right", "bottom left", "bottom middle", "bottom right"][patch]
    }
  }
}

// --- Guesses

pub fn of_verdict(verdict: Verdict) -> Text {
  match verdict {
    :right(prize) => "Yes! You win {points(prize)}."
    :wrong(0) => "No. {of_refusal(:out_of_points)}"
    :wrong(left) => "No. You have {points(left)} left."
  }
}

pub fn right_guess(name: Str) -> Text { "{name} got it!" }
pub fn wrong_guess(name: Str, text: Str) -> Text { "{name} guesses: {text}" }

fn points(count: Int) -> Text { count.with_noun("point", "points") }

// --- Talk

pub const nothing_to_say = "Say what?"

pub fn open_talk(name: Str, text: Str) -> Text { "{name} says: {text}" }
pub fn painters_talk(name: Str, text: Str) -> Text { "{name} says to the painters: {text}" }
pub fn whisper(name: Str, text: Str) -> Text { "{name} whispers: {text}" }

pub fn of_plan(lines: [Text]) -> Text {
  if lines.is_empty() { "The painters haven't said anything." } else { lines.join("\n") }
}
