// Each function takes the second, and gives the total of bytes by then.
fn minute_of(written: fn(Int) -> Int, taken: fn(Int) -> Int) -> List<Progress> {
  List.filled_by(61, second => {
    Progress { queued: 0, written: written(second), unacked: written(second) - taken(second) }
  })
}

expect not is_lost(minute_of(_ => 100, _ => 100))
expect is_lost(minute_of(_ => 100, _ => 99))
expect is_lost(minute_of(second => 100 + second, _ => 99))

test "a machine that takes one byte at any time in the minute isn't stalled" {
  moment = each(1..61)
  expect not is_lost(minute_of(_ => 100, second => if second < moment { 0 } else { 1 }))
}

test "a busy link isn't stalled just because more is always on its way" {
  pace = each(1, 100)
  expect not is_lost(minute_of(second => 100 + 100 * second, second => pace * second))
}

test "a write that gets stuck isn't mistaken for progress" {
  var minute = minute_of(second => 100 + second, _ => 0)
  moment = each(1..61)
  for edit progress in minute[moment..] {
    progress.written = 5000
    progress.unacked = 1000
  }

  expect is_lost(minute)
}

type Speed = Int where 1 <= it <= 125_000
type BufferedSize = Int where 0 <= it <= 4 << 20

test "a player who keeps reading is lost just if over 64 KB has been waiting for a minute" (
  backlog: BufferedSize,
  read_per_second: Speed,
  said_per_second: u16,
) {
  minute = minute_of(
    second => backlog + said_per_second * second,
    second => min(read_per_second * second, backlog + said_per_second * second),
  )
  expect is_lost(minute) == (backlog - 60 * read_per_second > 65_536)
}
