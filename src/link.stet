// Notices a player who has stopped reading. A timeout on sends can't, since the system accepts them
// for as long as its buffer has room, whether or not they arrive.
import net
import tasks
import ./room { Seat }

const patience_in_seconds = 60

// Where a player's messages have got to, in bytes.
data Progress {
  queued: Int,   // still in their outbox
  written: Int,  // in all the writes that have begun
  unacked: Int,  // held by our system until their machine takes them
}

fn Progress.is_waiting(self) -> Bool { @queued > 0 or @unacked > 0 }

// While a write is stuck, this is too high, by the part that our system has had no room for.
fn Progress.taken(self) -> Int { @written - @unacked }

// Returns once the player should lose their seat, or this task is canceled.
pub fn wait_until_lost(socket: net.ConnId, seat: Seat) {
  var minute = List<Progress>()
  while tasks.sleep(1s) is :woke {
    minute.push(Progress {
      queued: seat.output_size(),
      written: Net.bytes_written(socket),
      unacked: Net.unacked_bytes(socket),
    })

    if minute.size <= patience_in_seconds { continue }
    if is_lost(minute) { return }
    _ = minute.remove(0)
  }
}

// Something was waiting all minute, and their machine took nothing.
fn is_lost(minute: [Progress]) -> Bool {
  for at in 1..minute.size {
    if minute[at].unacked < minute[at - 1].unacked { return false }
  }

  // New messages can keep `unacked` from falling, so `taken` counts too. But the latest write may
  // be stuck, so it's only trusted from before that began.
  (first, last) = (minute[0], minute[minute.size - 1])
  trusted = minute.last_where(progress => progress.written < last.written) else first
  trusted.taken() <= first.taken() and minute.all(progress => progress.is_waiting())
}
