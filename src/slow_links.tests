// Scenes in which a player's link is slow or dead. link.tests has the rule by itself, and
// slow/links.py tries it on real sockets.
import net
import tasks
import server/scenarios { wait }
import ./main { enter, hear, join, with_server }

const crowd: [Str] = ["p1", "p2", "p3", "p4", "p5", "p6", "p7", "p8", "p9"]

// Returns ed's connection. Unlike a scene's own, it can send without reading.
fn join_crowd_and_ed() -> net.Conn {
  for name in crowd { join(name) }
  ed = net.connect("127.0.0.1", 8090) catch _ { panic("ed can't connect") }
  write(ed, "ed\n")
  expect catch_up(ed).contains("Welcome, ed!")
  ed
}

fn write(connection: net.Conn, text: Str) { expect Net.write(connection, text) is :sent }

fn read_arrived(connection: net.Conn, max_size: Int) -> List<u8> {
  var bytes = List<u8>()
  while Net.read_some(connection, edit bytes, max_size - bytes.size) is :ok(size) and size > 0 {}
  bytes
}

// Reads until nothing more comes.
fn catch_up(connection: net.Conn) -> Text {
  var told = List<u8>()
  loop {
    wait(100ms)
    more = read_arrived(connection, Int.max_value())
    if more.is_empty() { return told.utf8_lossy() }
    told.append(more)
  }
}

// In each burst, the crowd say as much as they may, which is 45 lines of 260 bytes as they're
// heard.
fn chatter(burst_count: Int) {
  for _ in 0..burst_count {
    wait(5s)
    replies = tasks.map(crowd, name => enter(name, "say {"x".repeat(250)}\n".repeat(5)))
    expect replies.all(reply => reply.count(" says: x") == 45)
  }
}

// On the simulated network, a machine takes 32 KB that its player hasn't read, and then no more. To
// the server, that's just like a dead link.
const bursts_to_stall = 3

fn crowd_scores() -> Text { "Scores:\n{crowd.map(name => "    0  {name}\n").join("")}" }

// What a player can be partway through.
type Activity = silence | short_line | long_line | asking_for_more | quitting

fn Activity.input(self) -> Text {
  match self {
    :silence => ""
    :short_line => "who\nsay h"
    :long_line => "x".repeat(300)
    :asking_for_more => "help\n".repeat(300)
    :quitting => "{"help\n".repeat(70)}quit\n"
  }
}

// --- Dead links

test "a player whose machine takes nothing for a minute loses their seat" with scenarios {
  with_server(() => {
    _ed = join_crowd_and_ed()
    chatter(bursts_to_stall)
    var told = ""
    for tens in 1..=8 {
      wait(10s)
      told.add(enter("p1", "say hi"))
      if tens < 6 { expect not told.contains("ed left.") }
    }

    expect told.contains("ed left.\n")
    for name in crowd[1..] { expect hear(name).contains("ed left.\n") }
    expect enter("ed again", "ed").contains("Welcome, ed!")
  })
}

test "a player whose machine catches up within a minute misses nothing" with scenarios {
  with_server(() => {
    ed = join_crowd_and_ed()
    chatter(bursts_to_stall)
    line_count = each(2, 5)
    for _ in 0..line_count {
      wait(10s)
      _ = enter("p1", "say hi")
    }

    expect catch_up(ed).ends_with("x\n{"p1 says: hi\n".repeat(line_count)}")
    wait(3m)
    expect enter("p1", "who") == "{crowd_scores()}    0  ed\n"
  })
}

// Each bit of `busy_spells` stands for five seconds in which the crowd talk.
test "a stalled player leaves after 60 to 90 seconds, whatever they and the others do" (
  activity: Activity,
  spell_of_activity: u8,
  busy_spells: u16,
) with scenarios {
  set_time_limit(120s)
  with_server(() => {
    ed = join_crowd_and_ed()
    chatter(bursts_to_stall)
    stalled_at = Clock.monotonic()
    for spell in 0..11 {
      if spell == spell_of_activity % 11 { write(ed, activity.input()) }
      if (busy_spells >> spell) % 2 == 1 { chatter(1) } else { wait(5s) }
    }

    wait(stalled_at + 59s - Clock.monotonic())
    expect enter("p1", "who").ends_with("  ed\n")
    wait(30s)
    expect enter("p1", "who") == "ed left.\n{crowd_scores()}"
  })
}

test "a player who stops reading is dropped, and holds nobody up" with scenarios {
  with_server(() => {
    _ed = join_crowd_and_ed()
    chatter(bursts_to_stall + 5)
    wait(61s)  // With the last five bursts, his machine has taken nothing for nearly 90 seconds.
    expect enter("p1", "who") == "ed left.\n{crowd_scores()}"
  })
}

// --- Overlong lines

test "the minute begins when something waits, even if it's held back by an overlong line"
    with scenarios {
  with_server(() => {
    ed = join_crowd_and_ed()
    write(ed, "x".repeat(300))
    wait(5m)
    _ = enter("p1", "say hi")
    wait(59s)
    expect hear("p1") == ""
    wait(30s)
    expect hear("p1") == "ed left.\n" and catch_up(ed) == ""
  })
}

test "a backlog behind an overlong line disconnects its sender" with scenarios {
  with_server(() => {
    ed = join_crowd_and_ed()
    write(ed, "x".repeat(300))
    chatter(7)
    wait(89s)
    for name in crowd { expect hear(name) == "ed left.\n" }
  })
}

test "a message that's held back by an overlong line comes when that ends" with scenarios {
  with_server(() => {
    ed = join_crowd_and_ed()
    write(ed, "x".repeat(300))
    wait(200ms)
    _ = enter("p1", "say hi")
    wait(10s)
    write(ed, "\n")
    expect catch_up(ed) == "p1 says: hi\nThat line is too long.\n"
    wait(3m)
    expect enter("p1", "who") == "{crowd_scores()}    0  ed\n"
  })
}

// --- Slow readers

test "a player who falls 64 KB behind is told so, and dropped" with scenarios {
  with_server(() => {
    ed = join_crowd_and_ed()
    chatter(12)
    expect catch_up(ed).ends_with("You fell too far behind.\n")
    expect enter("p1", "who") == "ed left.\n{crowd_scores()}"
  })
}

// Ed reads steadily while the crowd talk, and for 89 seconds more. Returns whether he's still
// there.
fn keeps_his_seat(activity: Activity, bytes_per_second: Int, burst_count: Int) -> Bool {
  ed = join_crowd_and_ed()
  write(ed, activity.input())
  tasks.cancel_when(
    () => {
      chatter(burst_count)
      wait(89s)
      enter("p1", "who").ends_with("  ed\n")
    },
    () => while tasks.sleep(1s) is :woke { _ = read_arrived(ed, bytes_per_second) },
  )
}

test "a backlog disconnects a player who's slowly being sent a long reply" with scenarios {
  with_server(() => { expect not keeps_his_seat(:asking_for_more, 100, 7) })
}

type BurstCount = Int where 1 <= it <= 14
type Trickle = Int where 100 <= it <= 400

test "a slow reader is dropped for a backlog, and not for less" (
  bytes_per_second: Trickle,
  burst_count: BurstCount,
  is_typing: Bool,
) with scenarios {
  with_server(() => {
    activity = if is_typing { Activity.short_line } else { :silence }
    has_stayed = keeps_his_seat(activity, bytes_per_second, burst_count)

    // His machine takes 32 KB, and then what he reads in the time that he has.
    most_waiting = burst_count * 45 * 260 - (32 << 10)
    least_waiting = most_waiting - bytes_per_second * (6 * burst_count + 90)
    if most_waiting <= 64 << 10 { expect has_stayed }
    if least_waiting > 64 << 10 { expect not has_stayed }
  })
}

test "no amount of talk drops a player who reads at 125 KB/s" with scenarios {
  activity = each(Activity.silence, :short_line, :asking_for_more)
  with_server(() => { expect keeps_his_seat(activity, 125_000, 20) })
}
