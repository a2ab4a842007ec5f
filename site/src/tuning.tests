import ./notation { links_of }

fn two_wrong() -> Tuning {
  Tuning(Puzzle.checked(links_of("AB BC CD"), [2, 3, 2, 1], [2, 2, 2, 2]) else panic("refused"))
}

test "a third change is refused until one of the others is put back" {
  var tuning = two_wrong()
  tuning.set(0, 5)
  tuning.set(1, 4)
  tuning.set(2, 7)
  tuning.set(1, 6)
  expect tuning.pauses == [5, 6, 2, 1] and tuning.changes() == 2 and tuning.allowance() == 2
  tuning.set(0, 2)
  tuning.set(2, 7)
  expect tuning.pauses == [2, 6, 7, 1]
  tuning.reset()
  expect tuning.pauses == [2, 3, 2, 1]
}

test "a pause stays between 1 and 9" {
  var tuning = two_wrong()
  tuning.set(0, each(0, 10, -1))
  expect tuning.changes() == 0
}

test "hints reach the cure from anywhere" (changes: List<(u8, u8)>) {
  var tuning = two_wrong()
  for (foot, pause) in changes { tuning.set(foot % 5, pause % 11) }
  for _ in 0..4 { _ = tuning.follow_pause_hint() }
  expect tuning.pauses == [2, 2, 2, 2]
}
