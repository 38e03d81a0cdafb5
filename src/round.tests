import ./canvas { Spot }

const ann = PlayerId(0)
const bob = PlayerId(1)
const cy = PlayerId(2)
const dee = PlayerId(3)
const stranger = PlayerId(4)

const dot = Stroke { ink: :dark, shape: :line, from: Spot { x: 0, y: 0 }, to: Spot { x: 0, y: 0 } }

// Ann and Bob paint, and Cy and Dee guess.
fn cat_round() -> Round {
  Round.new(Subject { name: "cat", alternatives: ["kitten"] }, :two, [ann, bob, cy, dee])
}

test "the painters alternate, with three turns of four strokes each" {
  var round = cat_round()
  for painter in [ann, bob, ann, bob, ann, bob] {
    for _ in 0..4 { round.paint(painter, dot) }
    expect round.paint(painter, dot) fails :not_your_turn
  }

  expect round.turn() is none
}

test "a stroke lands in its painter's patch, and a pass saves no strokes" {
  var round = cat_round()
  round.pass(ann)
  expect round.strokes_left == 4
  round.paint(bob, dot)
  expect round.picture.at(0, 0) == 0 and round.picture.at(12, 0) == 8
}

test "only the painter whose turn it is may paint or pass" {
  var round = cat_round()
  expect round.paint(bob, dot) fails :not_your_turn
  expect round.pass(bob) fails :not_your_turn
  expect round.paint(each(cy, stranger), dot) fails :not_a_painter
}

test "a painter who leaves loses their turns, and nobody else loses or gains a stroke" {
  var round = cat_round()
  round.paint(ann, dot)
  leaver = each(ann, bob)
  round.leave(leaver)
  expect round.turns.size == 3
  expect round.turn() == Turn { patch: if leaver == ann { 1 } else { 0 }, number: 1 }
  expect round.strokes_left == if leaver == ann { 4 } else { 3 }
}

test "each role has its own sight" {
  round = cat_round()
  expect round.sight_of(bob) is :painter("cat", 1, _)
  expect round.sight_of(cy) is :guesser(Blur { distance: :street, .. })
  expect round.sight_of(stranger) is :nothing
}
