import ./holds { Hold }
import ./notation { links_of }

test "a forged save can't skip the drawing or break the allowance" {
  puzzle = Level.band(:pip).puzzle()
  forged = SavedGame {
    ..Game(puzzle).saved(),
    takes: [[Hold { foot: 77, ticks: 1 }], [Hold { foot: 1, ticks: 500 }]],
    drawing: links_of("AB AC AJ"),
    is_mapped: true,
    pauses: [1, 1, 2, 1, 1],
  }

  game = Game.restored(puzzle, forged)
  expect game.phase() is :mapping and game.drawing == links_of("AB AC")
  expect game.takes_used() == 1 and game.heard(1).times == [2, 13, 7, 9]
  mapped = Game.restored(puzzle, SavedGame { ..forged, drawing: puzzle.links })
  expect mapped.tuning.pauses == [1, 2, 5, 2]
}
