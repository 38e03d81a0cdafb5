// What a player needs on their screen.
import ../canvas { Spot, Stroke }
import ../party { Evening, Event, ann }

test "help lists every command" {
  var evening = Evening.new(1)
  word = each(
    "start",
    "ready",
    "dark",
    "undo",
    "pass",
    "guess",
    "closer",
    "look",
    "say",
    "recap",
    "who",
    "help",
    "quit",
  )
  expect evening.enter(ann, "help").contains("\n  {word} ")
}

test "what a player is told at one time fits the README's screen of 80 by 40" {
  var evening = Evening.new(each(4, 6, 10), plan_time: each(0s, 30s))
  dot = Stroke { ink: :dark, shape: :line, from: Spot { x: 0, y: 0 }, to: Spot { x: 0, y: 0 } }
  events = [Event.command(0, :help), :command(0, :start), :silence(30)]
    + List.filled(72, Event.stroke(dot))
    + List.filled_by(10, n => Event.right_guess(u8(n)))
    + List.filled(5, Event.silence(3))
  for event in events {
    evening.heard.clear()
    evening.apply(event, "walrus")
    for _, text in evening.heard {
      expect text.lines().size < 40  // The cursor needs a line too.
      expect text.lines().all(line => line.size <= 80)
    }
  }

  expect evening.is_in_lobby()
}
