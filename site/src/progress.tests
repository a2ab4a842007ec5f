import json
import ./helpers { Moves, make_move, read_takes }
import ./holds { Hold, Holds }
import ./notation { links_of }
import ./snails { next_take }

test "a forged save can't skip the drawing or break the allowance" {
  puzzle = Level.band(:pip).puzzle()
  forged = SavedGame {
    ..Game(puzzle).saved(),
    takes: [[Hold { foot: 77, ticks: 1 }], [Hold { foot: 1, ticks: 500 }]],
    drawing: links_of("AB AC AJ"),
    is_mapped: true,
    pauses: [1, 1, 2, 1, 1],
  }

  game = Game.restored(puzzle, forged)
  expect game.phase() is :mapping and game.drawing == links_of("AB AC")
  expect game.takes_used() == 1 and game.heard(1).times == [2, 13, 7, 9]
  mapped = Game.restored(puzzle, SavedGame { ..forged, drawing: puzzle.links })
  expect mapped.tuning.pauses == [1, 2, 5, 2]
}

test "after any moves on two centipedes, a save brings back both games and their best stars" (
  one: Level,
  other: Level,
  moves: Moves,
) {
  levels = [one, other]
  var progress = Progress()
  var games = levels.map(level => Game(level.puzzle()))
  var best = [0, 0]
  for (is_other, move) in moves {
    index = if is_other and other != one { 1 } else { 0 }
    before = copy games[index]
    make_move(edit games[index], move)
    best[index] = max(best[index], games[index].stars(levels[index].par()).size)
    expect progress.record(levels[index], before, games[index])
    progress = json.decode<Progress>(json.encode(progress))
    for checked in 0..if other == one { 1 } else { 2 } {
      expect progress.game_at(levels[checked]) == games[checked]
      expect progress.best_stars(levels[checked]) == best[checked]
    }
  }
}

test "any save at all gives a game that can be played, and saved again" (
  level: Level,
  saved: SavedGame,
  moves: Moves,
) {
  var game = Game.restored(level.puzzle(), saved)
  for (_, move) in moves { make_move(edit game, move) }
  for number in 0..game.takes.size { _ = game.objections_from(number) }
  expect Game.restored(level.puzzle(), game.saved()) == game
}

// A finished game that has three stars, and has heard each of the snails' takes and then some more.
fn finished(level: Level, extra: Str) -> Game {
  var game = Game(level.puzzle())
  while next_take(game.clues()) is some(held) {
    game.listen(Holds.repeating(game.puzzle.patience, held))
  }

  for held in read_takes(extra) { game.listen(Holds.repeating(game.puzzle.patience, held)) }
  make_move(edit game, :solve)
  for foot, pause in level.puzzle().cure { game.set_pause(foot, pause) }
  game
}

test "an older wild game has its crown at once, and a record of it once it's in the lineup" (
  number: WildNumber,
) {
  level = Level.wild(number)
  is_slower = each(false, true)
  game = finished(level, if is_slower { "G1" } else { "" })
  var progress = Progress {
    last_wild: number % 9999 + 1,
    entries: [Entry { level, game: game.saved(), best_stars: 3 }],
  }

  expect progress.has_crown(level) == not is_slower and not progress.has_crowns_to_judge()
  progress.visit(level)
  expect progress.has_crowns_to_judge()
  progress.judge_crowns()
  expect progress.entries[0].has_crown == not is_slower and not progress.has_crowns_to_judge()
}
