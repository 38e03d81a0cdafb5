// Each test plays two evenings that differ in a secret, and compares what players are told.
import unicode
import ../canvas { Spot, Stroke }
import ../mail { PlayerId }
import ../party { BurstSize, Evening, Event, PlayerCount }
import ./studio { Studio, recorded }

test "until the round is over, only the painters hear anything that depends on the subject" (
  count: PlayerCount,
  events: List<Event>,
) {
  plan_time = each(0s, 60s)
  var one = Evening.new(count, list: "qqq, zzz", plan_time: plan_time)
  var other = Evening.new(count, list: "xx jj", plan_time: plan_time)
  (painters, _) = one.start()
  _ = other.start()
  for event in events {
    // Only a `right_guess` may name a subject.
    if event is :command(_, :guess(text))
        and ["qqq", "zzz", "xx jj"].has(unicode.name_key(text)[..]) {
      continue
    }

    one.apply(event, "zzz")
    other.apply(event, "xx jj")
    if not one.is_playing() { return }
    for id, text in one.heard {
      if not painters.has(id) { expect text == other.heard[id] }
    }
  }
}

// The painters, and perhaps the winners, who are still there.
fn insiders_of(evening: Evening, has_winners: Bool) -> List<PlayerId> {
  round = evening.round()
  evening.seated().filter(id => {
    round.painters.has(id) or (has_winners and round.guesser(id)?.standing is some(:won(_)))
  })
}

test "until the round is over, the others can't tell that a painter or a winner has spoken" (
  count: PlayerCount,
  do_winners_talk: Bool,
  moves: List<(BurstSize, Event)>,
) {
  var quiet = Evening.new(count, plan_time: 60s)
  (_, guessers) = quiet.start()
  _ = quiet.enter(guessers[0], "guess walrus")
  var chatty = copy quiet
  for (size, event) in moves {
    for id in insiders_of(chatty, do_winners_talk) {
      for _ in 0..size { chatty.send(id, :say("psst")) }
    }

    quiet.apply(event, "walrus")
    chatty.apply(event, "walrus")
    expect chatty.has_same_phase(quiet) and chatty.party.deadline == quiet.party.deadline
    if not quiet.is_playing() { return }
    insiders = insiders_of(quiet, do_winners_talk)
    for id in quiet.seated() {
      if not insiders.has(id) { expect chatty.hear(id) == quiet.hear(id) }
    }
  }
}

// Returns two strokes in the block where `stroke` begins. Each is the other turned upside down, so
// they cover as much of that block, but seldom the same cells.
fn twin_strokes(stroke: Stroke, block: Int) -> (Stroke, Stroke) {
  corner = Spot { x: stroke.from.x / block * block, y: stroke.from.y / block * block }
  to = Spot { x: corner.x + stroke.to.x % block, y: corner.y + stroke.to.y % block }
  (
    Stroke { ..stroke, to },
    Stroke { ..stroke, from: turned(stroke.from, corner, block), to: turned(to, corner, block) },
  )
}

fn turned(spot: Spot, corner: Spot, block: Int) -> Spot {
  Spot { x: 2 * corner.x + block - 1 - spot.x, y: 2 * corner.y + block - 1 - spot.y }
}

type StepCount = Int where 0 <= it <= 3

test "all that a guesser is sent depends on the paint only through the blur that they paid for" (
  count: PlayerCount,
  pick: u8,
  steps: StepCount,
  moves: List<(Stroke, Event)>,
) {
  var one = Studio.new(count), other = Studio.new(count)
  guessers = one.evening.round().guessers
  viewer = guessers[pick % guessers.size].id
  for _ in 0..steps {
    expect one.evening.enter(viewer, "closer") == other.evening.enter(viewer, "closer")
  }

  var paid: Int = steps
  for (stroke, event) in moves {
    (first, second) = twin_strokes(stroke, [6, 4, 3, 2][paid])
    for (here, there) in [
      (Event.stroke(first), Event.stroke(second)),
      (recorded(event), recorded(event)),
    ] {
      is_watching = one.apply(here, viewer)
      expect other.apply(there, viewer) == is_watching
      if not is_watching { return }

      paid = Int((one.evening.round().guesser(viewer) else panic("not a guesser")).distance)
      block = [6, 4, 3, 2][paid]

      // They're sent the same text if the blur is the same, and they can tell if it isn't.
      expect (one.sent_to(viewer) == other.sent_to(viewer))
        == (one.shades(block) == other.shades(block))
    }
  }
}

test "all that a painter is sent depends on no paint beyond their border" (
  count: PlayerCount,
  pick: u8,
  moves: List<(Stroke, Stroke, Event)>,
) {
  var one = Studio.new(count), other = Studio.new(count)
  patch = pick % one.layout.patch_count()
  viewer = one.evening.round().painters[patch]
  (left, top) = one.cell_of(patch, -1, -1)
  for (first, second, event) in moves {
    // The strokes differ only if both are out of the viewer's sight. The silence moves the turn on.
    is_seen = (one.cells_under(first) + one.cells_under(second)).any(
      ((x, y)) => left <= x < left + 14 and top <= y < top + 14
    )
    for (here, there) in [
      (Event.stroke(first), Event.stroke(if is_seen { first } else { second })),
      (event, event),
      (Event.silence(60), Event.silence(60)),
    ] {
      is_watching = one.apply(here, viewer)
      expect other.apply(there, viewer) == is_watching
      if not is_watching { return }
      expect one.sent_to(viewer) == other.sent_to(viewer)
    }
  }
}

// The test above lays a stroke in both evenings, so it can't see a leak of whether one was laid.
test "a painter can't tell whether a stroke was laid beyond their border" (stroke: Stroke) {
  var one = Evening.new(10), other = Evening.new(10)
  (painters, _) = one.start()
  _ = other.start()
  one.apply(:stroke(stroke), "")
  for _ in 0..18 {
    one.wait(60)
    other.wait(60)
  }

  // The top right and bottom right patches don't touch the top left one.
  for patch in [2, 5] {
    expect one.hear(painters[patch]) == other.hear(painters[patch])
  }
}
