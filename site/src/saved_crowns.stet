// The crowns in a save. An older entry has no record of one, so its game has to be judged.
part of progress

fn Entry.is_crowned(self) -> Bool {
  @has_crown else earns_crown(Game.restored(@level.puzzle(), @game), @level.par())
}

pub fn Progress.has_crown(self, level: Level) -> Bool { @entry_at(level)?.is_crowned() else false }

// Judging every game in a long save would take minutes, so each waits until it's in the lineup.
fn Entry.is_due(self, open: Level, last_wild: WildNumber) -> Bool {
  @has_crown is none and (@level is :band(_) or @level == open or @level == :wild(last_wild))
}

pub fn Progress.has_crowns_to_judge(self) -> Bool {
  @entries.any(entry => entry.is_due(@level, @last_wild))
}

// Writes down the crowns that so far rest on their games alone, so that they can outlast them.
pub fn Progress.judge_crowns(edit self) {
  claim identical(self, Progress { ..old self, entries: @entries })
    and @entries.size == old @entries.size
  claim every at, entry in old @entries {
    @entries[at] == entry or @entries[at] == Entry { ..entry, has_crown: entry.is_crowned() }
  }

  claim not @has_crowns_to_judge()

  for edit entry in @entries {
    if entry.is_due(@level, @last_wild) { entry.has_crown = entry.is_crowned() }
  }
}
