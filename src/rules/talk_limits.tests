// The limits on talk and on seatings, which keep anyone from flooding the others.
import ../mail { PlayerId }
import ../party { BurstSize, Evening, Pick, PlayerCount, ann, bob }

test "a sixth line in five seconds is refused, and holds up nothing else" {
  var evening = Evening.of_friends()
  _ = evening.start()
  for n in 1..=7 {
    line = "ann says to the painters: n{n}\n"
    expect evening.replies_to(ann, "say n{n}")
      == if n <= 5 { [line, line, "", ""] } else { ["Not so fast.\n", "", "", ""] }
  }

  expect evening.enter(ann, "recap")
    == List.filled_by(5, at => "ann says to the painters: n{at + 1}\n").join("")
  expect evening.enter(bob, "say hi") == "bob says to the painters: hi\n"
  expect evening.enter(ann, "look").starts_with("\nYour patch")
  evening.wait(3)
  expect evening.enter(ann, "say again") == "Not so fast.\n"
  evening.wait(3)
  expect evening.enter(ann, "say again") == "ann says to the painters: again\n"
}

test "a newcomer waits for the latest five lines of those who left to grow old" {
  var evening = Evening.of_friends()
  for id in [ann, bob] {
    for _ in 0..5 { _ = evening.enter(id, "say hi") }
    evening.wait(2)
  }

  for id in [bob, ann] { evening.leave(id) }
  flo = evening.join_as("flo")
  evening.wait(2)
  expect evening.enter(flo, "say hi") == "Not so fast.\n"
  evening.wait(1)
  expect evening.enter(flo, "say hi") == "flo says: hi\n"
}

type Pause = Int where 0 <= it <= 6

test "a line is refused just when five were accepted in the last five seconds" (
  bursts: List<(Pause, Bool, BurstSize)>,
) {
  var evening = Evening.of_friends(), accepted = List<(PlayerId, MonotonicTime)>()
  for (pause, is_ann, size) in bursts {
    evening.wait(pause)
    id = if is_ann { ann } else { bob }
    for _ in 0..size {
      expect evening.enter(id, "say") == "Say what?\n"
      recent = accepted.count(((speaker, time)) => speaker == id and evening.now - time < 5s)
      expect (evening.enter(id, "say hi") == "Not so fast.\n") == (recent == 5)
      if recent < 5 { accepted.push((id, evening.now)) }
    }
  }
}

// An evening, with a record of all its talk and seatings that's kept apart from the party's.
type Doorman {
  evening: Evening,
  remarks: List<Remark> = [],
  seatings: List<MonotonicTime> = [],
  gone: List<PlayerId> = [],
  gone_before: Map<PlayerId, List<PlayerId>> = Map(),  // who had left when each player joined
}

type Remark { speaker: PlayerId, time: MonotonicTime, is_private: Bool }

// Names and lines are nearly as long as they may be.
fn Doorman.arrive(edit self) -> PlayerId? {
  has_room = @evening.seated().size < 10 and @seatings.count(time => @evening.now - time < 5s) < 20
  newcomer = @evening.arrive("{"🐈".repeat(12)}{@seatings.size}")
  expect (newcomer is not none) == has_room
  id = try newcomer
  @seatings.push(@evening.now)
  @gone_before[id] = @gone
  id
}

fn Doorman.talk(edit self, id: PlayerId, line_count: Int) {
  for _ in 0..line_count {
    counted = @remarks.count(remark => {
      is_inherited = not remark.is_private and @gone_before[id].has(remark.speaker)
      @evening.now - remark.time < 5s and (remark.speaker == id or is_inherited)
    })

    earlier = @evening.heard.get(id)?.size else 0
    @evening.send(id, :say("x".repeat(252)))
    reply = @evening.heard[id][earlier..]
    expect (reply == "Not so fast.\n") == (counted >= 5)
    if counted < 5 {
      is_private = not reply.contains(" says: ")
      @remarks.push(Remark { speaker: id, time: @evening.now, is_private })
    }
  }
}

table Lull                | ms: Int {
  instant                 | 1
  short                   | 1000
  longer                  | 2000
  just_under_five_seconds | 4999
  five_seconds            | 5000
}

type VisitCount = Int where 1 <= it <= 50

// In `visits`, strangers join, talk and leave, one after another.
type Traffic =
  | arrival
  | departure(Pick)
  | talk(Pick, BurstSize)
  | visits(VisitCount, BurstSize)
  | lull(Lull)
  | start
  | right_guess(Pick)

fn Doorman.apply(edit self, traffic: Traffic) {
  match traffic {
    :arrival => _ = @arrive()
    :departure(pick) => if @evening.depart(pick) is some(id) { @gone.push(id) }
    :talk(pick, line_count) => if @evening.pick(pick) is some(id) { @talk(id, line_count) }
    :visits(count, line_count) => for _ in 0..count {
      id = @arrive() else continue
      @talk(id, line_count)
      @evening.leave(id)
      @gone.push(id)
    }
    :lull(lull) => {
      @evening.now += Duration.from_ms(lull.ms)
      if lull.ms >= 1000 { @evening.heard.clear() }  // At 125 KB/s, that's time to read it all.
    }
    :start => @evening.apply(:command(0, :start), "walrus")
    :right_guess(pick) => @evening.apply(:right_guess(pick), "walrus")
  }

  for _, unread in @evening.heard { expect unread.size <= 64_000 }
}

test "whoever comes, talks and goes, just the two limits refuse them, and nobody is flooded" (
  count: PlayerCount,
  is_in_round: Bool,
  traffic: List<Traffic>,
) {
  var doorman = Doorman { evening: Evening.new(0) }
  for _ in 0..count { doorman.apply(:arrival) }
  if is_in_round { doorman.apply(:start) }
  for step in traffic { doorman.apply(step) }
  doorman.apply(:visits(50, 6))
}
