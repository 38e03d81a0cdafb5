// Joining, and who gets a seat under which name.
import ../hidden { Hidden }
import ../mail { PlayerId }
import ../names { Name }
import ../party { Evening }

test "a name is judged as it looks, whatever is hidden in it" (
  first: List<(u8, Hidden)>,
  second: List<(u8, Hidden)>,
) {
  var evening = Evening.new(0)
  _ = evening.join_as(hidden.slip_into("ann", first))
  expect evening.join_as(hidden.slip_into("Ann", second)) fails :name_taken
  expect evening.join_as(hidden.slip_into("anna", second)) == PlayerId(1)
  expect Name.of(hidden.slip_into("", first)) is none
}

test "after twenty seatings, a full party and a taken name still get their own answers" {
  var evening = Evening.new(9)
  for _ in 0..10 { evening.leave(evening.join()) }
  last = evening.join()
  expect evening.join_as("zed") fails :full
  evening.leave(last)
  expect evening.join_as("ann") fails :name_taken
  evening.wait(4)
  for _ in 0..20 { expect evening.join_as("zed") fails :too_fast }
  evening.wait(1)
  expect evening.join_as("zed") succeeds
}

test "someone who joins during a round sees none of it" {
  var evening = Evening.new(4)
  _ = evening.start()
  late = evening.join()
  expect evening.enter(late, "look") == "A round is under way. You'll play in the next one.\n"
}
