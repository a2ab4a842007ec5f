// What earns a crown.
import ./game { Game }
import ./snails { snails_score }

// The last is the slowest to judge.
pub type Term = three_stars | no_doubt | snails_pace

pub fn meets(game: Game, par: Int, term: Term) -> Bool {
  match term {
    :three_stars => game.stars(par).size == 3
    :no_doubt => game.clues().pairs().in_doubt.is_empty()
    :snails_pace => game.takes_used() <= snails_score(game.puzzle)
  }
}

pub fn earns_crown(game: Game, par: Int) -> Bool { Term.all.all(term => meets(game, par, term)) }
