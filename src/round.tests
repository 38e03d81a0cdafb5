import ./canvas { Spot }

const ann = PlayerId(0)
const bob = PlayerId(1)
const cy = PlayerId(2)
const di = PlayerId(3)
const stranger = PlayerId(4)

const dot = Stroke { ink: :dark, shape: :line, from: Spot { x: 0, y: 0 }, to: Spot { x: 0, y: 0 } }

// Ann and Bob paint, and Cy and Di guess.
fn cat_round(has_planning: Bool = false) -> Round {
  Round.new(
    Subject { name: "cat", alternatives: ["kitten"] },
    :two,
    [ann, bob, cy, di],
    has_planning,
  )
}

test "the painters alternate, with three turns of four strokes each" {
  var round = cat_round()
  for painter in [ann, bob, ann, bob, ann, bob] {
    for _ in 0..4 { round.paint(painter, dot) }
    expect round.paint(painter, dot) fails :not_your_turn
  }

  expect round.turn() is none
}

test "a stroke lands in its painter's patch, and a pass saves no strokes" {
  var round = cat_round()
  round.pass(ann)
  expect round.strokes_left == 4
  round.paint(bob, dot)
  expect round.picture.at(0, 0) == 0 and round.picture.at(12, 0) == 8
}

test "only the painter whose turn it is may paint or pass" {
  var round = cat_round()
  expect round.paint(bob, dot) fails :not_your_turn
  expect round.pass(bob) fails :not_your_turn
  expect round.paint(each(cy, stranger), dot) fails :not_a_painter
}

test "a painter who leaves loses their turns, and nobody else loses or gains a stroke" {
  var round = cat_round()
  round.paint(ann, dot)
  leaver = each(ann, bob)
  round.leave(leaver)
  expect round.turns.size == 3
  expect round.turn() == Turn { patch: if leaver == ann { 1 } else { 0 }, number: 1 }
  expect round.strokes_left == if leaver == ann { 4 } else { 3 }
}

test "nobody may paint or pass until the planning is over" {
  var round = cat_round(has_planning: true)
  painter = each(ann, bob)
  expect round.paint(painter, dot) fails :still_planning
  expect round.pass(painter) fails :still_planning
  expect round.paint(each(cy, stranger), dot) fails :not_a_painter
  round.run_out_of_time()
  expect round == cat_round()
}

test "each role has its own sight" {
  round = cat_round()
  expect round.sight_of(bob) is :painter("cat", 1, _)
  expect round.sight_of(cy) is :guesser(Blur { distance: :street, .. })
  expect round.sight_of(stranger) is :nothing
}

test "the outcome has the subject's own name, and the picture as it was left" {
  var round = cat_round()
  round.paint(ann, dot)
  for id in [cy, di] { _ = round.guess(id, "kitten") }
  outcome = round.outcome() else panic("the round isn't over")
  expect outcome.subject == "cat" and outcome.picture.at(0, 0) == 8
}

test "three steps lead to the rope, at two points each" {
  var round = cat_round()
  for (distance, points) in [(Distance.doorway, 8), (Distance.bench, 6), (Distance.rope, 4)] {
    round.step_closer(cy)
    expect round.guessers == [Guesser { id: cy, distance, points }, Guesser { id: di }]
  }

  expect round.step_closer(cy) fails :at_the_rope
}

test "a step can't take a guesser's last point" {
  var round = cat_round()
  for _ in 0..7 { _ = round.guess(cy, "dog") }
  _ = round.guess(di, "dog")
  round.step_closer(cy)
  expect round.step_closer(cy) fails :cannot_afford
  for _ in 0..7 { _ = round.guess(di, "dog") }
  expect round.step_closer(di) fails :cannot_afford
}

test "a right guess wins what's left, the first wins three more, and painters earn the average" {
  var round = cat_round()
  round.step_closer(cy)
  expect round.guess(cy, "dog") == :wrong(7)
  expect round.guess(cy, "Kitten") == :right(10)
  expect round.outcome() is none
  expect round.guess(di, "dog") == :wrong(9)
  expect round.guess(di, "cat") == :right(9)
  expect round.outcome()?.subject == "cat"
  expect [ann, bob, cy, di, stranger].map(id => round.prize_of(id)) == [10, 10, 10, 9, 0]
}

test "only someone who's still guessing may guess or step closer" {
  var round = cat_round()
  _ = round.guess(cy, "cat")
  for _ in 0..10 { _ = round.guess(di, "dog") }
  expect round.guess(cy, "cat") fails :already_won
  expect round.step_closer(cy) fails :already_won
  expect round.guess(di, "cat") fails :out_of_points
  expect round.guess(each(ann, stranger), "cat") fails :not_a_guesser
  expect round.prize_of(di) == 0
}

test "a guesser who leaves isn't waited for, and a win still counts for the painters" {
  var round = cat_round()
  _ = round.guess(cy, "cat")
  round.leave(cy)
  round.leave(di)
  expect round.outcome() is not none
  expect round.prize_of(ann) == 7
}
