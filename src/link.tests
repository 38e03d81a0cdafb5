// Each function takes the second, and gives the total of bytes by then.
fn minute_of(written: fn(Int) -> Int, taken: fn(Int) -> Int) -> List<Progress> {
  List.filled_by(61, second => {
    Progress { queued: 0, written: written(second), unacked: written(second) - taken(second) }
  })
}

expect not is_stalled(minute_of(_ => 100, _ => 100))
expect is_stalled(minute_of(_ => 100, _ => 99))
expect is_stalled(minute_of(second => 100 + second, _ => 99))

test "a machine that takes one byte at any time in the minute isn't stalled" {
  moment = each(1..61)
  expect not is_stalled(minute_of(_ => 100, second => if second < moment { 0 } else { 1 }))
}

test "a busy link isn't stalled just because more is always on its way" {
  pace = each(1, 100)
  expect not is_stalled(minute_of(second => 100 + 100 * second, second => pace * second))
}

test "a write that gets stuck isn't mistaken for progress" {
  var minute = minute_of(second => 100 + second, _ => 0)
  moment = each(1..61)
  for edit progress in minute[moment..] {
    progress.written = 5000
    progress.unacked = 1000
  }

  expect is_stalled(minute)
}
