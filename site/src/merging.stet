// Adds the moves that a tab had no room to save to a save that has changed since.
part of progress

spec fn Progress.has_moved_from(self, base: Progress, level: Level) -> Bool {
  @entry_at(level) is not none and @game_at(level) != base.game_at(level)
}

// What a centipede has in a merged save. Stars and a crown were earned, whichever game wins.
spec fn Progress.merges_at(
  self,
  level: Level,
  newer: Progress,
  base: Progress,
  own: Progress,
) -> Bool {
  winner = if newer.has_moved_from(base, level) { newer } else { own }
  @entry_at(level)?.game == winner.entry_at(level)?.game
    and @best_stars(level) == max(newer.best_stars(level), own.best_stars(level))
    and @has_crown(level) == (newer.has_crown(level) or own.has_crown(level))
}

// Adds what a tab couldn't save to this newer save. The tab last saw `base`, and has since made it
// into `own`. Where both have changed the same thing, this save wins.
pub fn Progress.merge(edit self, base: Progress, own: Progress) {
  // A centipede that the tab has played is merged, and every other is left alone.
  claim every level: Level {
    if own.entries.any(it => it.level == level and not base.entries.has(it)) {
      @merges_at(level, old self, base, own)
    } else {
      @entry_at(level) == old @entry_at(level)
    }
  }

  // No game that another tab has moved in is undone, and no star, crown or new loss goes.
  claim every level: Level {
    if old @has_moved_from(base, level) { @entry_at(level)?.game == old @entry_at(level)?.game }
  }

  claim every level: Level { @best_stars(level) >= old @best_stars(level) }
  claim every level: Level { @has_crown(level) or not old @has_crown(level) }
  claim old @losses == base.losses or @losses == old @losses

  if own == base { return }
  if @level == base.level { @level = own.level }
  if @last_wild == base.last_wild { @last_wild = own.last_wild }

  // The tab may have dismissed the losses, which counts only if there's been no new one. The lists
  // alone can't show that, since a save that's lost twice says `:everything` both times. But play
  // never removes an entry, so a save with fewer of them has been lost or damaged again.
  has_new_loss = @losses != base.losses or @entries.size < base.entries.size
  if not has_new_loss { @losses = own.losses }

  spec newer = self
  unchanged = Set.of(base.entries)
  for done, entry in own.entries {
    invariant @losses == newer.losses
    invariant every level: Level {
      if own.entries[..done].any(it => it.level == level and not base.entries.has(it)) {
        @merges_at(level, newer, base, own)
      } else {
        @entry_at(level) == newer.entry_at(level)
      }
    }

    if not unchanged.has(entry) { @merge_entry(entry.level, base, own) }
  }
}

fn Progress.merge_entry(edit self, level: Level, base: Progress, own: Progress) {
  claim own.entry_at(level) is none or @merges_at(level, old self, base, own)
  claim every other: Level { other == level or @entry_at(other) == old @entry_at(other) }
  claim @losses == old @losses

  var game = (own.entry_at(level) else return).game
  if @entry_at(level) is some(saved) and @game_at(level) != base.game_at(level) {
    game = saved.game
  }

  best_stars = max(@best_stars(level), own.best_stars(level))
  has_crown = @has_crown(level) or own.has_crown(level)
  @put(Entry { level, game, best_stars, has_crown })
}
