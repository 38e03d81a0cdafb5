// Decides when a player is dropped for not keeping up with their messages. There are three causes:
// - Their outbox has overflowed. They're sent what it holds and then leave, after a minute at most.
// - They're stalled: their machine has taken nothing for a minute, while something waited for it.
// - They've been behind for a minute, and read slowly.
//
// A timeout on sends can't tell the last two, since the system accepts a send while it has room,
// whether or not it arrives.
import net
import tasks
import ./narration

// The most that an outbox holds. A player is behind while more than this is waiting for them, in
// their outbox and the system's buffer together.
const max_backlog = 64 << 10

// Someone who asks for megabytes at once keeps the system's buffer full however fast they read. So
// a player who reads this fast may stay behind.
const quick_bytes_per_second = 64 << 10

const patience_in_seconds = 60

// Output is sent in pieces of this size, and each stays in the outbox until the system has it. So a
// stuck send can't hide a backlog.
pub const max_write_size = 4 << 10

// What a player has yet to be sent.
pub type Outbox {
  pub readonly bytes: List<u8> = [],
  pub readonly has_overflowed: Bool = false,
  total_sent: Int = 0,
}

pub fn Outbox.new() -> Outbox { Outbox {} }

// A message that doesn't fit is replaced by a farewell, and nothing is added after that.
pub fn Outbox.add(edit self, text: Str) {
  if @has_overflowed { return }
  @has_overflowed = @bytes.size + text.size > max_backlog
  if @has_overflowed { @bytes.extend("{narration.too_far_behind}\n") } else { @bytes.extend(text) }
}

pub fn Outbox.mark_sent(edit self, size: Size) {
  @bytes.remove_range(0, size)
  @total_sent += size
}

// Where a player's messages have got to, in bytes.
data Progress {
  queued: Int,   // still in their outbox
  sent: Int,     // handed to our system so far
  unacked: Int,  // held by our system until their machine takes them
  has_overflowed: Bool = false,
}

// While a write is stuck partway, this is too low, by less than `max_write_size`.
fn Progress.taken(self) -> Int { @sent - @unacked }

fn Progress.waiting(self) -> Int { @queued + @unacked }

// Returns once the player should lose their seat, or this task is canceled.
pub fn wait_until_lost(socket: net.ConnId, read_outbox: fn() -> Outbox) {
  var minute = List<Progress>()
  while tasks.sleep(1s) is :woke {
    outbox = read_outbox()
    minute.push(Progress {
      queued: outbox.bytes.size,
      sent: outbox.total_sent,
      unacked: Net.unacked_bytes(socket),
      has_overflowed: outbox.has_overflowed,
    })

    if minute.size <= patience_in_seconds { continue }
    if is_lost(minute) { return }
    _ = minute.remove(0)
  }
}

// `minute` has the progress at each second, from a minute ago until now.
fn is_lost(minute: [Progress]) -> Bool {
  first = minute[0]
  is_stalled = first.waiting() > 0 and minute.all(later => later.taken() <= first.taken())
  is_behind = minute.all(progress => progress.waiting() > max_backlog)
  is_quick = minute.any(later => {
    later.taken() - first.taken() >= quick_bytes_per_second * patience_in_seconds
  })

  first.has_overflowed or is_stalled or (is_behind and not is_quick)
}
