// The state that all connections share: the party, and an outbox for each player. Only a player's
// own task writes to their socket, so a slow one delays nobody else.
import shared_state { SharedState, Table, Tx, Visitor }
import tasks
import ./command { Command, Name }
import ./mail { Mail, PlayerId }
import ./party { JoinRefusal, Party }

const max_outbox_size = 64 << 10  // A player who falls further behind than this is disconnected.
const output_added = tasks.Notify.new()

// What a player has yet to be sent. If `is_last` is set, their connection ends after that.
pub data Outbox { text: Text = "", is_last: Bool = false }

pub shared port Shared = SharedState<Room>
pub type Room { party: Party, outboxes: Table<PlayerId, Outbox> = Table() }

fn Room.visit_tables(edit self, edit visitor: Visitor) { @outboxes.visit(edit visitor) }

pub fn new(take party: Party) -> SharedState<Room> {
  shared_state.new(Room { party }, Room.visit_tables)
}

fn Room.deliver(edit self, edit tx: Tx, mail: Mail) {
  for message in mail.messages {
    edit outbox = @outboxes.at_to_edit(message.to)
    if outbox.is_last { continue }
    outbox.is_last = outbox.text.size + message.text.size > max_outbox_size
    outbox.text.add(if outbox.is_last { "You fell too far behind.\n" } else { message.text })
    tx.wake_all(output_added.derive(Int(message.to)))
  }
}

// However a connection ends, even in a panic, its Seat is dropped and the player leaves.
pub unique type Seat { id: PlayerId } cleanup leave(id)

pub fn join(name: Name) -> Seat fails JoinRefusal {
  id = shared_state.change(Shared, (room, tx) => {
    var mail = Mail.new()
    joined = room.party.join(edit mail, name)
    room.outboxes.put(joined, Outbox {})
    room.deliver(edit tx, mail)
    joined
  })

  Seat { id }
}

fn leave(id: PlayerId) {
  shared_state.change(Shared, (room, tx) => {
    var mail = Mail.new()
    room.party.leave(edit mail, id)
    room.deliver(edit tx, mail)
    room.outboxes.remove(id)
  })
}

pub fn Seat.play(self, command: Command) {
  shared_state.change(Shared, (room, tx) => {
    var mail = Mail.new()
    room.party.play(edit mail, @id, command)
    room.deliver(edit tx, mail)
  })
}

pub fn Seat.take_output(self) -> Outbox {
  shared_state.change(Shared, (room, _) => replace(edit room.outboxes.at_to_edit(@id), Outbox {}))
}

pub fn Seat.has_output(self) -> Bool {
  shared_state.read(Shared, room => not room.outboxes.at(@id).text.is_empty())
}

// This is woken whenever `has_output` becomes true.
pub fn Seat.output_notify(self) -> tasks.Notify { output_added.derive(Int(@id)) }
