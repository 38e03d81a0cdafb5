// Sends a player their messages, and notices if they stop reading or fall too far behind. A timeout
// on sends can't, since the system accepts them while it has room, whether or not they arrive.
import net
import tasks
import server/listener
import ./room { Seat }

const patience_in_seconds = 60
const max_write_size = 4 << 10
const quick_bytes_per_minute = 60 * room.max_backlog

// Where a player's messages have got to, in bytes.
data Progress {
  queued: Int,   // still in their outbox
  sent: Int,     // handed to our system so far
  unacked: Int,  // held by our system until their machine takes them
  has_overflowed: Bool = false,
}

// While a write is stuck partway, this is too low, by less than `max_write_size`.
fn Progress.taken(self) -> Int { @sent - @unacked }

fn Progress.waiting(self) -> Int { @queued + @unacked }

// Each piece stays in the outbox until the system has it, so a stuck send can't hide a backlog.
pub fn send(edit connection: listener.Connection, seat: Seat, output: [u8]) {
  for piece in output.chunks(max_write_size) {
    connection.send(piece)
    connection.flush()
    seat.mark_sent(piece.size)
  }
}

// Returns once the player should lose their seat, or this task is canceled.
pub fn wait_until_lost(socket: net.ConnId, seat: Seat) {
  var minute = List<Progress>()
  while tasks.sleep(1s) is :woke {
    outbox = seat.outbox()
    minute.push(Progress {
      queued: outbox.bytes.size,
      sent: outbox.total_sent,
      unacked: Net.unacked_bytes(socket),
      has_overflowed: outbox.is_last,
    })

    if minute.size <= patience_in_seconds { continue }
    if is_lost(minute) { return }
    _ = minute.remove(0)
  }
}

fn is_lost(minute: [Progress]) -> Bool {
  first = minute[0]
  if first.has_overflowed { return true }

  is_stalled = first.waiting() > 0 and minute.all(later => later.taken() <= first.taken())
  is_behind = minute.all(progress => progress.waiting() > room.max_backlog)

  // Someone who asks for megabytes at once keeps the system's buffer full however fast they read.
  is_quick = minute.any(later => later.taken() - first.taken() >= quick_bytes_per_minute)
  is_stalled or (is_behind and not is_quick)
}
