// What the browser keeps between visits.
import json { Json }
import ./game { Game, SavedGame }
import ./levels { Level, WildNumber }

// `best_stars` outlasts starting over.
data Entry { level: Level, game: SavedGame, best_stars: Int }
Entry is Json

pub type Progress {
  pub readonly level: Level = :band(:pip),
  pub readonly last_wild: WildNumber = 1,
  entries: List<Entry> = [],
}

pub Progress is Json

pub fn Progress.new() -> Progress { Progress {} }

pub fn Progress.visit(edit self, level: Level) {
  @level = level
  if level is :wild(number) { @last_wild = number }
}

pub fn Progress.game_at(self, level: Level) -> Game {
  entry = @entries.first_where(it => it.level == level) else return Game(level.puzzle())
  Game.restored(level.puzzle(), entry.game)
}

pub fn Progress.best_stars(self, level: Level) -> Int {
  @entries.first_where(entry => entry.level == level)?.best_stars else 0
}

pub fn Progress.record(edit self, level: Level, game: Game) {
  // A centipede's best stars are never lost, and playing one leaves the others' saves alone.
  claim @best_stars(level) >= old @best_stars(level)
  claim every entry in old @entries { entry.level == level or @entries.has(entry) }

  best_stars = max(@best_stars(level), game.stars(level.par()).size)
  @entries.retain(entry => entry.level != level)
  @entries.push(Entry { level, game: game.saved(), best_stars })
}
