import ./helpers { Move, make_move }
import ./levels { Level }
import ./notation { links_of }

type Action = move(Move) | undo
type Actions = List<Action> where it.size <= 40

fn play(edit game: Game, edit history: History, move: Move) {
  before = copy game
  make_move(edit game, move)
  history.record(before, game, some(:reset))
}

fn undo(edit game: Game, edit history: History) -> Bool {
  game = history.undone(game) else return false
  history.pop() is not none
}

test "an erased thread comes back in its place, so that Check answers as it would have" {
  var game = Game(Level.band(:pip).puzzle()), history = History()
  for link in links_of("AB AC CD BD BC") { game.toggle_link(link) }
  var untouched = copy game
  play(edit game, edit history, :toggle(1, 3))
  expect undo(edit game, edit history) and game == untouched
  expect game.check() == untouched.check() and game == untouched
}

test "a move that changes nothing isn't a step" {
  var game = Game(Level.band(:pip).puzzle()), history = History()
  play(edit game, edit history, :solve)
  play(edit game, edit history, each(Move.reset, :set_pause(0, 0), :toggle(0, 1), :check))
  expect not undo(edit game, edit history)
}

test "undoing agrees with keeping every earlier game, and forgives nothing" (
  level: Level,
  is_solved: Bool,
  actions: Actions,
) {
  var game = Game(level.puzzle()), history = History(), earlier = List<Game>()
  if is_solved { make_move(edit game, :solve) }
  for action in actions {
    before = copy game
    match action {
      :move(:start_over) => (game, history, earlier) = (Game(game.puzzle), History(), [])
      :move(move) => {
        play(edit game, edit history, move)
        if game.drawing != before.drawing or game.tuning != before.tuning { earlier.push(before) }
        if game.phase() != before.phase() { earlier.clear() }
      }
      :undo => {
        expect undo(edit game, edit history) == not earlier.is_empty()
        wanted = earlier.pop() else before
        expect game.drawing == wanted.drawing and game.tuning == wanted.tuning
        expect game.takes == before.takes and game.phase() == before.phase()
        expect game.was_hinted == before.was_hinted and game.was_refuted == before.was_refuted
        expect Game.restored(game.puzzle, game.saved()) == game
      }
    }
  }
}
