// Reads a save, and mends one that can't be read as a whole.
part of progress

pub data Reading { progress: Progress, was_damaged: Bool = false }

// `stored` is none if nothing has been saved, which isn't damage.
pub fn read_or_salvage(stored: Str?) -> Reading {
  text = stored else return Reading { progress: Progress() }
  if read_save(text) is some(progress) { return Reading { progress } }
  Reading { progress: Progress.salvaged(read_wreck(text)), was_damaged: true }
}

// Returns none if the save is damaged. A list of entries that's missing or null would be decoded as
// an empty one, so an empty one has to be found in the text.
pub fn read_save(text: Str) -> Progress? {
  progress = try json.try_decode<Progress>(text)
  if progress.entries.is_empty() and read_wreck(text).entries is none { none } else { progress }
}

// What's left of a damaged save. Each part is none if it can't be read.
data Wreck {
  level: Level? = none,
  last_wild: WildNumber? = none,
  entries: List<Remains>? = none,
  losses: List<Loss>? = none,
}

// The parts of one entry of a damaged save. Each optional one is none if it can't be read.
data Remains { level: Level?, game: SavedGame?, best_stars: Int?, crown: CrownRecord }

// An entry from before there were crowns has no record of one, and that isn't damage.
type CrownRecord = written(has_crown: Bool) | unwritten | damaged

fn read_wreck(text: Str) -> Wreck {
  // A repeated name or a deep nest spoils only the part that it's in.
  options = json.Options { allow_duplicates: true, keep_deeper_raw: true }
  document = json.parse_with(text, options) catch _ { return Wreck {} }
  save = document.root()
  Wreck {
    level: read_member<Level>(save, "level"),
    last_wild: read_member<WildNumber>(save, "last_wild"),
    entries: read_entries(save),
    losses: read_member<List<Loss>>(save, "losses"),
  }
}

fn read_entries(save: Node) -> List<Remains>? {
  entries = try (try only_member(save, "entries")).as_list()
  entries.map(entry => Remains {
    level: read_member<Level>(entry, "level"),
    game: read_member<SavedGame>(entry, "game"),
    best_stars: read_member<Int>(entry, "best_stars"),
    crown: read_crown(entry),
  })
}

fn read_crown(entry: Node) -> CrownRecord {
  members = entry.as_object() else return :damaged
  if not members.list().any(member => member.name == "has_crown") { return :unwritten }
  :written(read_member<Bool>(entry, "has_crown") else return :damaged)
}

fn read_member<T: Json + Owned>(object: Node, name: Str) -> T? {
  json.try_decode<T>((try only_member(object, name)).json())
}

// Choosing between two members of the same name would be a guess.
fn only_member(object: Node, name: Str) -> Node? {
  named = (try object.as_object()).list().filter(member => member.name == name)
  if named.size == 1 { named[0].value } else { none }
}

// Without a record, an entry's crown is judged from its game.
fn CrownRecord.has_crown(self) -> Bool? {
  if self is :written(has_crown) { has_crown } else { none }
}

spec fn CrownRecord.is_kept_in(self, entry: Entry) -> Bool {
  match self {
    :written(has_crown) => entry.has_crown == has_crown
    :unwritten => entry.has_crown is none
    :damaged => true
  }
}

fn Remains.whole(self) -> Entry? {
  claim (result is none)
    == (@level is none or @game is none or @best_stars is none or @crown is :damaged)

  if @crown is :damaged { return none }
  Entry {
    level: try @level,
    game: try @game,
    best_stars: try @best_stars,
    has_crown: @crown.has_crown(),
  }
}

// A game that can't be read starts afresh. Stars or a crown that can't be read are those that its
// game has.
fn Remains.patched(self, level: Level) -> Entry {
  claim result.level == level
  claim @game is none or @game == result.game
  claim @best_stars is none or @best_stars == result.best_stars
  claim @crown.is_kept_in(result)

  game = @game else Game(level.puzzle()).saved()
  best_stars = @best_stars else Game.restored(level.puzzle(), game).stars(level.par()).size
  Entry { level, game, best_stars, has_crown: @crown.has_crown() }
}

spec fn has_own_name(parts: [Remains], at: Size) -> Bool {
  parts[at].level is not none
    and every other in 0..parts.size { other == at or parts[other].level != parts[at].level }
}

spec fn Remains.is_kept_in(self, entries: [Entry]) -> Bool {
  any entry in entries {
    @level == entry.level
      and (@game is none or @game == entry.game)
      and (@best_stars is none or @best_stars == entry.best_stars)
      and @crown.is_kept_in(entry)
  }
}

spec fn Remains.is_named_in(self, losses: [Loss]) -> Bool {
  level = @level else return false
  (@game is not none or losses.has(:game(level)))
    and (@best_stars is not none or losses.has(:stars(level)))
    and (@crown is not :damaged or losses.has(:crown(level)))
}

spec fn unnamed_in(losses: [Loss]) -> Int { losses.count(it => it is :unnamed) }

fn Progress.salvaged(wreck: Wreck) -> Progress {
  spec parts = wreck.entries else []
  spec earlier = wreck.losses else []

  // Whatever else is damaged, the entries that can be read come first, as they were and in order.
  claim result.entries.starts_with(parts.filter_map(it => it.whole()))

  // An entry with a name of its own keeps what can be read, and is named for what can't.
  claim every at, part in parts {
    if has_own_name(parts, at) {
      part.is_kept_in(result.entries) and part.is_named_in(result.losses)
    }
  }

  // Nothing goes without a word, and there's no word if nothing went.
  claim every part in parts {
    part.is_named_in(result.losses) or result.losses.has(:unnamed)
  }

  claim unnamed_in(result.losses) >= unnamed_in(earlier) + parts.count(it => it.level is none)
  claim if wreck.entries is none { result.losses.has(:everything) }
  claim every loss in earlier { result.losses.has(loss) }
  claim if wreck.entries is not none and parts.all(it => it.whole() is not none) {
    result.losses == earlier
  }

  remains = wreck.entries else []
  var losses: List<Loss> = wreck.losses else []
  if wreck.entries is none { losses.push(:everything) }

  // The whole entries go first, so that a damaged one with the wrong name can't hide one of them.
  var entries = remains.filter_map(it => it.whole())
  for done, damaged in remains {
    invariant every entry in entries {
      any at, part in remains {
        part.level == entry.level and (at < done or part.whole() is not none)
      }
    }

    invariant every at, part in remains {
      if part.whole() is not none or (at < done and has_own_name(remains, at)) {
        part.is_kept_in(entries)
      }
    }

    invariant every at in 0..done {
      if has_own_name(remains, at) { remains[at].is_named_in(losses) }
    }

    invariant unnamed_in(losses)
      >= unnamed_in(earlier) + remains[..done].count(it => it.level is none)

    if damaged.whole() is not none { continue }
    if damaged.level is some(level) and not entries.any(entry => entry.level == level) {
      entries.push(damaged.patched(level))
      if damaged.game is none { losses.push(:game(level)) }
      if damaged.best_stars is none { losses.push(:stars(level)) }
      if damaged.crown is :damaged { losses.push(:crown(level)) }
    } else {
      losses.push(:unnamed)
    }
  }

  fresh = Progress()
  Progress {
    level: wreck.level else fresh.level,
    last_wild: wreck.last_wild else fresh.last_wild,
    entries,
    losses,
  }
}
