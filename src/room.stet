// The state that all connections share: the party, and an outbox for each player. Only a player's
// own task writes to their socket, so a slow one delays nobody else.
import clock
import shared_state { SharedState, Table, Tx, Visitor }
import tasks
import ./command { Request }
import ./link { Outbox }
import ./mail { Mail, PlayerId }
import ./names { Name }
import ./narration
import ./party { JoinRefusal, Party }

const output_added = tasks.Notify.new()
const deadline_moved = tasks.Notify.new()

pub shared port Shared = SharedState<Room>
pub type Room { party: Party, outboxes: Table<PlayerId, Outbox> = Table() }

fn Room.visit_tables(edit self, edit visitor: Visitor) { @outboxes.visit(edit visitor) }

pub fn new(take party: Party) -> SharedState<Room> {
  shared_state.new(Room { party }, Room.visit_tables)
}

// Changes the room, delivers the mail that the change wrote, and wakes the clock if its deadline
// has moved. If `action` fails, nothing changes.
fn update<R: Owned, E>(
  action: pure fn(edit Room, edit Mail) -> R fails E allowing clock.Rerunnable,
) -> R fails E {
  shared_state.change(Shared, (room, tx) => {
    var mail = Mail.new()
    deadline = room.party.deadline
    outcome = action(edit room, edit mail)
    room.deliver(edit tx, mail)
    if room.party.deadline != deadline { tx.wake_all(deadline_moved) }
    outcome
  })
}

fn Room.deliver(edit self, edit tx: Tx, mail: Mail) {
  for message in mail.messages {
    @outboxes.at_to_edit(message.to).add(message.text)
    tx.wake_all(output_added.derive(Int(message.to)))
  }
}

// However a connection ends, even in a panic, its Seat is dropped and the player leaves.
pub unique type Seat { id: PlayerId } cleanup leave(id)

pub fn join(name: Name) -> Seat fails JoinRefusal {
  id = update((room, mail) => {
    joined = room.party.join(edit mail, name, Clock.monotonic())
    room.outboxes.put(joined, Outbox.new())
    joined
  })

  Seat { id }
}

fn leave(id: PlayerId) {
  update((room, mail) => {
    room.party.leave(edit mail, id, Clock.monotonic())
    room.outboxes.remove(id)
  })
}

// Every line comes here, since even an empty or refused one shows that its player is there.
pub fn Seat.answer(self, request: Request) {
  update((room, mail) => {
    room.party.notice_line(edit mail, @id)
    match request {
      :play(action) => room.party.play(edit mail, @id, action, Clock.monotonic())
      :nothing => {}
      :bad_stroke => mail.send(@id, narration.stroke_help)
      :unknown => mail.send(@id, narration.not_understood)
      :not_plain_text => mail.send(@id, narration.not_plain_text)
      :too_long => mail.send(@id, narration.too_long)
      :quit => mail.send(@id, narration.goodbye)
    }
  })
}

pub fn Seat.outbox(self) -> Outbox {
  shared_state.read(Shared, room => copy room.outboxes.at(@id))
}

pub fn Seat.mark_sent(self, size: Size) {
  shared_state.change(Shared, (room, _) => room.outboxes.at_to_edit(@id).mark_sent(size))
}

pub fn Seat.has_output(self) -> Bool {
  shared_state.read(Shared, room => not room.outboxes.at(@id).bytes.is_empty())
}

// This is woken whenever `has_output` becomes true.
pub fn Seat.output_notify(self) -> tasks.Notify { output_added.derive(Int(@id)) }

// Ticks the party at each of its deadlines, until the server stops.
pub fn keep_time() {
  while not tasks.is_canceled() {
    update((room, mail) => room.party.tick(edit mail, Clock.monotonic()))
    awaited = next_deadline()
    timeout = if awaited is some(time) { time - Clock.monotonic() } else { forever }
    _ = deadline_moved.wait_until(timeout, () => next_deadline() != awaited)
  }
}

fn next_deadline() -> MonotonicTime? { shared_state.read(Shared, room => room.party.deadline) }
