// What the browser keeps between visits.
import json { Json }
import ./crown { earns_crown }
import ./game { Game, SavedGame }
import ./levels { Level, WildNumber }

// `best_stars` and `has_crown` outlast starting over. An entry from before there were crowns has no
// `has_crown` until its game has been judged. A null there is damage, as it is for the stars.
data Entry { level: Level, game: SavedGame, best_stars: Int, has_crown: Bool? = none }
Entry is Json { null_is_none = false }

fn Entry.is_crowned(self) -> Bool {
  @has_crown else earns_crown(Game.restored(@level.puzzle(), @game), @level.par())
}

// What a damaged save has cost. `unnamed` is the game, stars and crown of some one centipede.
pub type Loss =
  | game(level: Level)
  | stars(level: Level)
  | crown(level: Level)
  | unnamed
  | everything

pub Loss is Json

pub type Progress {
  pub readonly level: Level = :band(:pip),
  pub readonly last_wild: WildNumber = 1,
  entries: List<Entry> = [],
  // These are saved until the player dismisses them, so that a reload can't hide one.
  pub readonly losses: List<Loss> = [],
}

pub Progress is Json

pub fn Progress.new() -> Progress { Progress {} }

pub fn Progress.has_entries(self) -> Bool { not @entries.is_empty() }

pub fn Progress.visit(edit self, level: Level) {
  claim @entries == old @entries and @losses == old @losses

  @level = level
  if level is :wild(number) { @last_wild = number }
}

pub fn Progress.game_at(self, level: Level) -> Game {
  entry = @entries.first_where(it => it.level == level) else return Game(level.puzzle())
  Game.restored(level.puzzle(), entry.game)
}

pub fn Progress.best_stars(self, level: Level) -> Int {
  @entries.first_where(entry => entry.level == level)?.best_stars else 0
}

pub fn Progress.has_crown(self, level: Level) -> Bool {
  @entries.first_where(entry => entry.level == level)?.is_crowned() else false
}

// Judging every game in a long save would take minutes, so each waits until it's in the lineup.
fn Entry.is_due(self, open: Level, last_wild: WildNumber) -> Bool {
  @has_crown is none and (@level is :band(_) or @level == open or @level == :wild(last_wild))
}

pub fn Progress.has_crowns_to_judge(self) -> Bool {
  @entries.any(entry => entry.is_due(@level, @last_wild))
}

// Writes down the crowns that so far rest on their games alone, so that they can outlast them.
pub fn Progress.judge_crowns(edit self) {
  claim identical(self, Progress { ..old self, entries: @entries })
    and @entries.size == old @entries.size
  claim every at, entry in old @entries {
    @entries[at] == entry or @entries[at] == Entry { ..entry, has_crown: entry.is_crowned() }
  }

  claim not @has_crowns_to_judge()

  for edit entry in @entries {
    if entry.is_due(@level, @last_wild) { entry.has_crown = entry.is_crowned() }
  }
}

// Saves the game that a move led to. Returns false if the move was made in a game that's no longer
// the saved one, as in a tab that hasn't yet heard of another tab's move.
pub fn Progress.record(edit self, level: Level, before: Game, after: Game) -> Bool {
  claim result == ((old self).game_at(level) == before)
  claim result or identical(self, old self)

  // A centipede's best stars are never lost, and playing one leaves the others' saves alone.
  claim @best_stars(level) >= old @best_stars(level)
  claim every entry in old @entries { entry.level == level or @entries.has(entry) }
  claim @losses == old @losses

  // A crown is never lost either, and comes only from a game that earns it.
  claim if result {
    @has_crown(level) == (old @has_crown(level) or earns_crown(after, level.par()))
  }

  if @game_at(level) != before { return false }
  best_stars = max(@best_stars(level), after.stars(level.par()).size)
  has_crown = @has_crown(level) or earns_crown(after, level.par())
  @entries.retain(entry => entry.level != level)
  @entries.push(Entry { level, game: after.saved(), best_stars, has_crown })
  true
}

// A loss that has come since the notice was drawn keeps the notice up.
pub fn Progress.dismiss(edit self, shown: [Loss]) {
  claim identical(self, Progress { ..old self, losses: @losses })
  claim every loss in old @losses { shown.has(loss) or @losses.has(loss) }
  claim if shown == old @losses { @losses.is_empty() }

  if @losses == shown { @losses.clear() }
}

fn Progress.entry_at(self, level: Level) -> Entry? { @entries.first_where(it => it.level == level) }

spec fn Progress.has_moved_from(self, base: Progress, level: Level) -> Bool {
  @entry_at(level) is not none and @game_at(level) != base.game_at(level)
}

// What a centipede has in a merged save. Stars and a crown were earned, whichever game wins.
spec fn Progress.merges_at(
  self,
  level: Level,
  newer: Progress,
  base: Progress,
  own: Progress,
) -> Bool {
  winner = if newer.has_moved_from(base, level) { newer } else { own }
  @entry_at(level)?.game == winner.entry_at(level)?.game
    and @best_stars(level) == max(newer.best_stars(level), own.best_stars(level))
    and @has_crown(level) == (newer.has_crown(level) or own.has_crown(level))
}

// Adds what a tab couldn't save to this newer save. The tab last saw `base`, and has since made it
// into `own`. Where both have changed the same thing, this save wins.
pub fn Progress.merge(edit self, base: Progress, own: Progress) {
  // A centipede that the tab has played is merged, and every other is left alone.
  claim every level: Level {
    if own.entries.any(it => it.level == level and not base.entries.has(it)) {
      @merges_at(level, old self, base, own)
    } else {
      @entry_at(level) == old @entry_at(level)
    }
  }

  // No game that another tab has moved in is undone, and no star, crown or new loss goes.
  claim every level: Level {
    if old @has_moved_from(base, level) { @entry_at(level)?.game == old @entry_at(level)?.game }
  }

  claim every level: Level { @best_stars(level) >= old @best_stars(level) }
  claim every level: Level { @has_crown(level) or not old @has_crown(level) }
  claim old @losses == base.losses or @losses == old @losses

  if own == base { return }
  if @level == base.level { @level = own.level }
  if @last_wild == base.last_wild { @last_wild = own.last_wild }

  // If entries have gone, the same words tell of a new loss, which hasn't been dismissed.
  if @losses == base.losses and @entries.size >= base.entries.size { @losses = own.losses }
  spec newer = self
  unchanged = Set.of(base.entries)
  for done, entry in own.entries {
    invariant @losses == newer.losses
    invariant every level: Level {
      if own.entries[..done].any(it => it.level == level and not base.entries.has(it)) {
        @merges_at(level, newer, base, own)
      } else {
        @entry_at(level) == newer.entry_at(level)
      }
    }

    if not unchanged.has(entry) { @merge_entry(entry.level, base, own) }
  }
}

fn Progress.merge_entry(edit self, level: Level, base: Progress, own: Progress) {
  claim own.entry_at(level) is none or @merges_at(level, old self, base, own)
  claim every other: Level { other == level or @entry_at(other) == old @entry_at(other) }
  claim @losses == old @losses

  var game = (own.entry_at(level) else return).game
  if @entry_at(level) is some(saved) and @game_at(level) != base.game_at(level) {
    game = saved.game
  }

  best_stars = max(@best_stars(level), own.best_stars(level))
  has_crown = @has_crown(level) or own.has_crown(level)
  @entries.retain(entry => entry.level != level)
  @entries.push(Entry { level, game, best_stars, has_crown })
}

// The parts of one entry of a damaged save. Each is none if it can't be read.
// An older entry's `has_crown` is `some(none)`, since it had no record to lose.
pub data Remains { level: Level?, game: SavedGame?, best_stars: Int?, has_crown: Bool?? }

fn Remains.whole(self) -> Entry? {
  claim (result is none)
    == (@level is none or @game is none or @best_stars is none or @has_crown is none)

  Entry {
    level: try @level,
    game: try @game,
    best_stars: try @best_stars,
    has_crown: try @has_crown,
  }
}

// A game that can't be read starts afresh. Stars or a crown that can't be read are those that its
// game has.
fn Remains.patched(self, level: Level) -> Entry {
  claim result.level == level
  claim @game is none or @game == result.game
  claim @best_stars is none or @best_stars == result.best_stars
  claim @has_crown is none or @has_crown == some(result.has_crown)

  game = @game else Game(level.puzzle()).saved()
  best_stars = @best_stars else Game.restored(level.puzzle(), game).stars(level.par()).size
  Entry { level, game, best_stars, has_crown: @has_crown else none }
}

spec fn has_own_name(parts: [Remains], at: Size) -> Bool {
  parts[at].level is not none
    and every other in 0..parts.size { other == at or parts[other].level != parts[at].level }
}

spec fn Remains.is_kept_in(self, entries: [Entry]) -> Bool {
  any entry in entries {
    @level == entry.level
      and (@game is none or @game == entry.game)
      and (@best_stars is none or @best_stars == entry.best_stars)
      and (@has_crown is none or @has_crown == some(entry.has_crown))
  }
}

spec fn Remains.is_named_in(self, losses: [Loss]) -> Bool {
  level = @level else return false
  (@game is not none or losses.has(:game(level)))
    and (@best_stars is not none or losses.has(:stars(level)))
    and (@has_crown is not none or losses.has(:crown(level)))
}

spec fn unnamed_in(losses: [Loss]) -> Int { losses.count(it => it is :unnamed) }

// What's left of a damaged save. Each part is none if it can't be read.
pub data Wreck {
  level: Level? = none,
  last_wild: WildNumber? = none,
  entries: List<Remains>? = none,
  losses: List<Loss>? = none,
}

pub fn Progress.salvaged(wreck: Wreck) -> Progress {
  spec parts = wreck.entries else []
  spec earlier = wreck.losses else []

  // Whatever else is damaged, the entries that can be read come first, as they were and in order.
  claim result.entries.starts_with(parts.filter_map(it => it.whole()))

  // An entry with a name of its own keeps what can be read, and is named for what can't.
  claim every at, part in parts {
    if has_own_name(parts, at) {
      part.is_kept_in(result.entries) and part.is_named_in(result.losses)
    }
  }

  // Nothing goes without a word, and there's no word if nothing went.
  claim every part in parts {
    part.is_named_in(result.losses) or result.losses.has(:unnamed)
  }

  claim unnamed_in(result.losses) >= unnamed_in(earlier) + parts.count(it => it.level is none)
  claim if wreck.entries is none { result.losses.has(:everything) }
  claim every loss in earlier { result.losses.has(loss) }
  claim if wreck.entries is not none and parts.all(it => it.whole() is not none) {
    result.losses == earlier
  }

  remains = wreck.entries else []
  var losses: List<Loss> = wreck.losses else []
  if wreck.entries is none { losses.push(:everything) }

  // The whole entries go first, so that a damaged one with the wrong name can't hide one of them.
  var entries = remains.filter_map(it => it.whole())
  for done, damaged in remains {
    invariant every entry in entries {
      any at, part in remains {
        part.level == entry.level and (at < done or part.whole() is not none)
      }
    }

    invariant every at, part in remains {
      if part.whole() is not none or (at < done and has_own_name(remains, at)) {
        part.is_kept_in(entries)
      }
    }

    invariant every at in 0..done {
      if has_own_name(remains, at) { remains[at].is_named_in(losses) }
    }

    invariant unnamed_in(losses)
      >= unnamed_in(earlier) + remains[..done].count(it => it.level is none)

    if damaged.whole() is not none { continue }
    if damaged.level is some(level) and not entries.any(entry => entry.level == level) {
      entries.push(damaged.patched(level))
      if damaged.game is none { losses.push(:game(level)) }
      if damaged.best_stars is none { losses.push(:stars(level)) }
      if damaged.has_crown is none { losses.push(:crown(level)) }
    } else {
      losses.push(:unnamed)
    }
  }

  Progress {
    level: wreck.level else :band(:pip),
    last_wild: wreck.last_wild else 1,
    entries,
    losses,
  }
}
