// What earns a crown.
import ./game { Game }
import ./snails { has_doubt, snails_score }

pub type Term = three_stars | no_doubt | snails_pace

pub fn meets(game: Game, par: Int, term: Term) -> Bool {
  claim if term is :no_doubt { result == not has_doubt(game.clues()) }

  match term {
    :three_stars => game.stars(par).size == 3
    :no_doubt => game.clues().pairs().in_doubt.is_empty()
    :snails_pace => game.takes_used() <= snails_score(game.puzzle)
  }
}

pub fn earns_crown(game: Game, par: Int) -> Bool {
  claim result
    == (game.stars(par).size == 3
      and not has_doubt(game.clues())
      and game.takes.size - 1 <= snails_score(game.puzzle))

  // No crown goes to a game that's unfinished, or that was guessed or hinted.
  claim if result {
    game.phase() is :rolling and not game.was_refuted and not game.was_hinted
  }

  // Every move is judged, so the slow terms come last.
  meets(game, par, :three_stars) and meets(game, par, :no_doubt) and meets(game, par, :snails_pace)
}
