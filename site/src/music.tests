import ./roll { gaps }

test "in turn, the changed fill follows the original after a rest" {
  piece = in_turn([3, 2], [3, 5], 100)
  expect piece.notes.map(note => note.at) == [300, 200, 1200, 1400]
  expect piece.tick_at(250.0) == 2.5 and piece.tick_at(600.0) == 0.0
  expect piece.tick_at(1200.0) == 3.0
  expect piece.since_strike(1, 230.0) == 30.0 and piece.since_strike(1, 1350.0) == -50.0
  expect piece.is_awaited(1, 1350.0) and not piece.is_awaited(0, 1350.0)
}

test "the finale has no hole between its rounds, wherever the roll starts" {
  piece = finale(each([4, 2], [7, 8]))
  expect gaps(piece.notes.map(note => note.at))
    == [192, 144, 144, 108, 108, 84, 84, 60, 60, 60, 60, 120]
}

expect alone([2, 5, 3], 100).notes_from(250.0).map(note => note.at) == [250, 50]
