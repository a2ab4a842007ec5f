import ./game { Game }
import ./helpers { Moves, after_hearing, make_move }
import ./holds { Holds }
import ./levels { Drummer, Level }
import ./notation { links_of }
import ./snails { snails_score }

fn link(pair: Str) -> Link { links_of(pair)[0] }

fn drawn(take game: Game, pairs: Str) -> Game {
  for pair in links_of(pairs) { game.toggle_link(pair) }
  game
}

// Presses Hint until it says to press Check, and Listen whenever it sets the snails.
fn follow_to_the_end(edit game: Game) {
  loop {
    hint = game.follow_drawing_hint() else return
    if hint is :check { return }
    if hint is :listen(held) {
      used = game.takes_used()
      game.listen(Holds.repeating(game.puzzle.patience, held))
      expect game.takes_used() == used + 1 and game.takes.last() == held
    }
  }
}

test "hints erase, then draw from the head, and then set the snails" {
  var game = drawn(after_hearing(:band(:mabel), "B12"), "AB BC")
  expect game.follow_drawing_hint() == DrawingHint.erase(link("BC"))
  for pair in ["CD", "BD", "CE", "BE"] {
    expect game.follow_drawing_hint() == DrawingHint.draw(link(pair))
  }

  sixth = game.follow_drawing_hint()
  expect sixth is some(:listen(_)) and game.follow_drawing_hint() == sixth
  expect game.drawing == links_of("AB CD BD CE BE") and game.takes_used() == 1
}

test "ruled-out threads go by their follower, and then by the nearest leader" {
  var game = drawn(after_hearing(:band(:maestro), "B9+D10 A4+H15 C19"), "IJ AC AB CE DE BE")
  for pair in ["AB", "AC", "DE", "CE", "BE", "IJ"] {
    expect game.follow_drawing_hint() == DrawingHint.erase(link(pair))
  }
}

test "only the hint that says to press Check is free" {
  (plan, threads) =
    each(("C9 A1+B8", "BC"), ("C9 A1+B8", "AB"), ("", ""), ("C9 A1+B8", "AB AC CD AD"))
  var game = drawn(after_hearing(:band(:pip), plan), threads)
  is_free = game.follow_drawing_hint() is some(:check)
  expect is_free == (threads == "AB AC CD AD") and game.was_hinted == not is_free
}

test "a right drawing that's a lucky guess still gets the snails" {
  var game = drawn(after_hearing(:band(:mabel), "A1+B11"), "AB AC BD CD DE")
  expect game.follow_drawing_hint() is some(:listen(_))
}

test "from fresh, hints end in a right drawing after as many takes as the snails' score" {
  set_time_limit(120s)
  for level in Drummer.all.map(it => Level.band(it))
      + List.filled_by(100, it => Level.wild(it + 1)) {
    var game = Game(level.puzzle())
    follow_to_the_end(edit game)
    expect game.check() is :right and game.takes_used() == snails_score(game.puzzle)
    while game.follow_pause_hint() is not none {}
    expect game.stars(level.par()) == [:few_takes, :no_guessing]
  }
}

test "from any notebook and any threads, hints end in a right drawing with no new wrong guess" (
  level: Level,
  moves: Moves,
) {
  set_time_limit(120s)
  var game = Game(level.puzzle())
  for (_, move) in moves {
    if move is not :solve | :start_over { make_move(edit game, move) }
  }

  was_refuted = game.was_refuted
  follow_to_the_end(edit game)
  expect game.check() is :right and game.was_refuted == was_refuted
}
