test "an outbox holds 64 KB that hasn't been sent, and then only a farewell" {
  var outbox = Outbox.new()
  outbox.add("x".repeat(65_536))
  outbox.mark_sent(2)
  outbox.add("a\n")
  expect outbox.bytes.size == 65_536 and not outbox.has_overflowed

  outbox.add("\n")
  outbox.mark_sent(65_534)
  outbox.add("b\n")
  expect outbox.bytes == "a\nYou fell too far behind.\n" and outbox.has_overflowed
}

// Each function takes the second, and gives the total of bytes by then.
fn minute_of(sent: fn(Int) -> Int, taken: fn(Int) -> Int) -> List<Progress> {
  List.filled_by(61, second => {
    Progress { queued: 0, sent: sent(second), unacked: sent(second) - taken(second) }
  })
}

expect not is_lost(minute_of(_ => 100, _ => 100))
expect is_lost(minute_of(_ => 100, _ => 99))
expect is_lost(minute_of(second => 100 + second, _ => 99))

test "a machine that takes one byte at any time in the minute isn't stalled" {
  moment = each(1..61)
  expect not is_lost(minute_of(_ => 100, second => if second < moment { 0 } else { 1 }))
}

test "a busy link isn't stalled just because more is always on its way" {
  pace = each(1, 100)
  expect not is_lost(minute_of(second => 100 + 100 * second, second => pace * second))
}

test "a write that gets stuck isn't mistaken for progress" {
  var minute = minute_of(second => 100 + second, _ => 0)
  moment = each(1..61)
  stuck = Progress { queued: 4000, sent: minute[moment].sent, unacked: 1000 }
  for edit progress in minute[moment..] { progress = stuck }
  expect is_lost(minute)
}

type Speed = Int where 1 <= it <= 125_000
type BufferedSize = Int where 0 <= it <= 4 << 20

test "a player who keeps reading is lost just if they're slow, and stay over 64 KB behind" (
  backlog: BufferedSize,
  read_per_second: Speed,
  said_per_second: u16,
) {
  minute = minute_of(
    second => backlog + said_per_second * second,
    second => min(read_per_second * second, backlog + said_per_second * second),
  )
  final_backlog = backlog + 60 * (said_per_second - read_per_second)
  expect is_lost(minute) == (min(backlog, final_backlog) > 65_536 and read_per_second < 65_536)
}

test "a player is lost a minute after their outbox overflows, however much they've read since" {
  var minute = minute_of(_ => 60_000, second => 1000 * second)
  moment = each(0, 1)
  for edit progress in minute[moment..] { progress.has_overflowed = true }
  expect is_lost(minute) == (moment == 0)
}
