// Taking strokes back.
import ../canvas { Stroke }
import ../party { Evening, Event, PlayerCount, ann, bob, cy, di }
import ../round { Round }
import ./studio { Studio, recorded }

test "an undo makes a ruined patch paper again, and nobody else is told" {
  var evening = Evening.at_first_turn()
  paper = evening.enter(ann, "look")
  _ = evening.enter(ann, "dark box a1 l12")
  expect evening.enter(cy, "look").count("|{"@".repeat(24).pad_end(48)}|") == 12
  expect evening.replies_to(ann, "UNDO") == ["{paper}4 strokes left.\n", "", "", ""]
  seen = evening.enter(cy, "look")
  expect seen.count("|{" ".repeat(48)}|") == 12 and seen.ends_with("You have 10 points.\n")
}

test "each undo uncovers what was under one more stroke" {
  var evening = Evening.at_first_turn()
  paper = evening.enter(ann, "look")
  for line in ["light box a1 f6", "dark a1 l1", "dark c1"] { _ = evening.enter(ann, line) }
  first = evening.enter(ann, "undo")
  expect first.contains(" 1   |{"@@".repeat(12)}|") and first.ends_with("\n2 strokes left.\n")

  second = evening.enter(ann, "undo")
  expect second.contains(" 1   |{"==".repeat(6)}{". ".repeat(6)}|")
  expect second.ends_with("\n3 strokes left.\n")
  expect evening.enter(cy, "look")
    .contains("|{"=".repeat(12).pad_end(48)}|\n".repeat(6) + "|{" ".repeat(48)}|\n".repeat(6))

  expect evening.enter(ann, "undo") == "{paper}4 strokes left.\n"
  expect evening.replies_to(ann, "undo") == ["Nothing to undo.\n", "", "", ""]
}

test "an undo takes back the stroke, and nothing that has happened since" {
  var evening = Evening.at_first_turn()
  paper = evening.enter(bob, "look")
  _ = evening.enter(ann, "dark l1 l12")
  expect evening.enter(bob, "look").count("@@|") == 12
  for line in ["dark m1", "say oops"] { _ = evening.enter(ann, line) }
  expect evening.enter(di, "guess cat") == "No. You have 9 points left.\n"

  expect evening.enter(ann, "undo").ends_with("\n4 strokes left.\n")
  expect evening.enter(bob, "look") == paper
  expect evening.enter(di, "look").ends_with("You have 9 points.\n")
  expect evening.enter(ann, "recap") == "ann says to the painters: oops\n"
}

test "a stroke that's taken back can be laid again, and isn't in the replay" {
  var evening = Evening.at_first_turn()
  for line in ["dark a1", "dark b1", "dark c1", "undo"] { _ = evening.enter(ann, line) }
  expect evening.enter(ann, "dark d1").ends_with("\n1 stroke left.\n")
  expect evening.replies_to(ann, "dark e1")[1].contains("Your turn (1 of 3)!")
  for id in [cy, di] { _ = evening.enter(id, "guess house") }
  evening.wait(11)
  evening.heard.clear()
  evening.wait(1)
  frame = evening.hear(cy)
  expect frame.contains("+\n|{"@@@@  @@@@".pad_end(48)}|\n") and frame.count("@@") == 4
}

test "an undo doesn't lengthen the turn" {
  var evening = Evening.at_first_turn()
  evening.wait(50)
  _ = evening.enter(ann, "dark a1")
  evening.wait(5)
  expect evening.enter(ann, "undo").ends_with("\n4 strokes left.\n")
  evening.wait(4)
  expect evening.hear(ann) == ""
  evening.wait(1)
  expect evening.hear(ann).starts_with("Time's up!\n")
}

test "an undo is refused as a pass is, and doesn't reach an earlier round" {
  var evening = Evening.of_friends()
  expect evening.enter(ann, "undo") == "No round is being played.\n"
  _ = evening.start()
  expect evening.enter(ann, "undo") == "Painting hasn't begun. Type ready when you have a plan.\n"
  evening.wait(60)
  _ = evening.enter(ann, "dark a1")
  expect evening.enter(cy, "undo") == "You aren't painting in this round.\n"
  expect evening.enter(bob, "undo") == "It isn't your turn.\n"
  _ = evening.enter(ann, "undo 2")
  expect evening.enter(ann, "look").count("@@") == 1

  for id in [cy, di] { _ = evening.enter(id, "guess house") }
  expect evening.enter(ann, "undo") == "No round is being played.\n"
  evening.wait(15)
  expect evening.start().0[0] == ann
  evening.wait(60)
  expect evening.enter(ann, "undo") == "Nothing to undo.\n"
}

test "a turn's strokes stay once it has ended, however it ended" {
  var evening = Evening.at_first_turn()
  _ = evening.enter(ann, "dark a1")
  match each("strokes", "pass", "clock") {
    "strokes" => for _ in 0..3 { _ = evening.enter(ann, "dark a1") }
    "pass" => _ = evening.enter(ann, "pass")
    else => evening.wait(60)
  }

  expect evening.enter(ann, "undo") == "It isn't your turn.\n"
  expect evening.enter(bob, "undo") == "Nothing to undo.\n"
  _ = evening.enter(bob, "pass")
  expect evening.enter(ann, "undo") == "Nothing to undo.\n"
  evening.wait(4 * 60)
  expect evening.hear(ann).contains("Brushes down!")
  expect evening.enter(ann, "undo") == "It isn't your turn.\n"
  expect evening.enter(ann, "look").count("@@") == 1
}

test "a painter who leaves neither takes away another's undo nor hands on their own" {
  var evening = Evening.at_first_turn()
  _ = evening.enter(ann, "dark l1")
  (leaver, stayer, reply, dark_cells) =
    each((ann, bob, "Nothing to undo.\n", 1), (bob, ann, "4 strokes left.\n", 0))
  evening.leave(leaver)
  expect evening.enter(stayer, "undo").ends_with(reply)
  expect evening.enter(stayer, "look").count("@@") == dark_cells
}

type UndoCount = Int where 0 <= it <= 4

test "the picture and the count are just those of the strokes that weren't taken back" (
  count: PlayerCount,
  moves: List<(Stroke, Stroke, Event, UndoCount)>,
) {
  var studio = Studio.new(count)
  for (first, second, between, undos) in moves {
    for event in [Event.stroke(first), :stroke(second), recorded(between)]
        + List.filled(undos, Event.undo) {
      if not studio.apply(event, ann) { return }
      round = studio.evening.round()
      expect round.paint_seen() == studio.paint()
      expect round.strokes_left == 4 - studio.coats.count(coat => round.turn() == coat.turn)
    }
  }
}

// The darkness of each cell that isn't paper, as the painters see it.
fn Round.paint_seen(self) -> Map<(Int, Int), Int> {
  var paint = Map<(Int, Int), Int>()
  for id in @painters {
    :painter(_, patch, closeup) = @sight_of(id) else panic("not a painter")
    for y, cells in closeup.rows {
      for x, cell in cells {
        if cell is some(darkness) and darkness > 0 {
          paint[(@layout().left_of(patch) + x - 1, @layout().top_of(patch) + y - 1)] = darkness
        }
      }
    }
  }

  paint
}
