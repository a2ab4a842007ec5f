// What the browser keeps between visits: an entry for each centipede, and where the player was.
import json { Json, Node }
import ./crown { earns_crown }
import ./game { Game, SavedGame }
import ./levels { Level, WildNumber }

part merging, salvage, saved_crowns

// `best_stars` and `has_crown` outlast starting over. An entry from before there were crowns has no
// `has_crown` until its game has been judged. A null there is damage, as it is for the stars.
data Entry { level: Level, game: SavedGame, best_stars: Int, has_crown: Bool? = none }
Entry is Json { null_is_none = false }

// What a damaged save has cost. `unnamed` is the game, stars and crown of some one centipede.
pub type Loss =
  | game(level: Level)
  | stars(level: Level)
  | crown(level: Level)
  | unnamed
  | everything

pub Loss is Json

pub type Progress {
  pub readonly level: Level = :band(:pip),
  pub readonly last_wild: WildNumber = 1,
  entries: List<Entry> = [],
  // These are saved until the player dismisses them, so that a reload can't hide one.
  pub readonly losses: List<Loss> = [],
}

pub Progress is Json

pub fn Progress.new() -> Progress { Progress {} }

pub fn Progress.visit(edit self, level: Level) {
  claim @entries == old @entries and @losses == old @losses

  @level = level
  if level is :wild(number) { @last_wild = number }
}

fn Progress.entry_at(self, level: Level) -> read Entry? {
  // The code and its claims both look entries up here, so they'd share a slip.
  claim (result is none) == every entry in @entries { entry.level != level }
  claim if result is some(found) { found.level == level and @entries.has(found) }

  @entries.first_where(entry => entry.level == level)
}

// This takes the place of any entry that its centipede had.
fn Progress.put(edit self, take entry: Entry) {
  @entries.retain(other => other.level != entry.level)
  @entries.push(entry)
}

pub fn Progress.game_at(self, level: Level) -> Game {
  entry = @entry_at(level) else return Game(level.puzzle())
  Game.restored(level.puzzle(), entry.game)
}

pub fn Progress.best_stars(self, level: Level) -> Int { @entry_at(level)?.best_stars else 0 }

// Saves the game that a move led to. Returns false if the move was made in a game that's no longer
// the saved one, as in a tab that hasn't yet heard of another tab's move.
pub fn Progress.record(edit self, level: Level, before: Game, after: Game) -> Bool {
  claim result == ((old self).game_at(level) == before)
  claim result or identical(self, old self)

  // A centipede's best stars are never lost, and playing one leaves the others' saves alone.
  claim @best_stars(level) >= old @best_stars(level)
  claim every entry in old @entries { entry.level == level or @entries.has(entry) }
  claim @losses == old @losses

  // A crown is never lost either, and comes only from a game that earns it.
  claim if result {
    @has_crown(level) == (old @has_crown(level) or earns_crown(after, level.par()))
  }

  if @game_at(level) != before { return false }
  best_stars = max(@best_stars(level), after.stars(level.par()).size)
  has_crown = @has_crown(level) or earns_crown(after, level.par())
  @put(Entry { level, game: after.saved(), best_stars, has_crown })
  true
}

// A loss that has come since the notice was drawn keeps the notice up.
pub fn Progress.dismiss(edit self, shown: [Loss]) {
  claim identical(self, Progress { ..old self, losses: @losses })
  claim every loss in old @losses { shown.has(loss) or @losses.has(loss) }
  claim if shown == old @losses { @losses.is_empty() }

  if @losses == shown { @losses.clear() }
}
