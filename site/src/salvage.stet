// Reads a save, or what it can of one that can't be read as a whole.
import json { Json, Node }
import ./game { SavedGame }
import ./levels { Level, WildNumber }
import ./progress { Loss, Progress, Remains, Wreck }

pub data Reading { progress: Progress, was_damaged: Bool = false }

// `stored` is none if nothing has been saved, which isn't damage.
pub fn read_or_salvage(stored: Str?) -> Reading {
  text = stored else return Reading { progress: Progress() }
  if read_save(text) is some(progress) { return Reading { progress } }
  Reading { progress: Progress.salvaged(read_wreck(text)), was_damaged: true }
}

// Returns none if the save is damaged. A list of entries that's missing or null would be decoded as
// an empty one, so an empty one has to be found in the text.
pub fn read_save(text: Str) -> Progress? {
  progress = try json.try_decode<Progress>(text)
  if progress.has_entries() or read_wreck(text).entries is not none { progress } else { none }
}

fn read_wreck(text: Str) -> Wreck {
  // A repeated name or a deep nest spoils only the part that it's in.
  options = json.Options { allow_duplicates: true, keep_deeper_raw: true }
  document = json.parse_with(text, options) catch _ { return Wreck {} }
  save = document.root()
  Wreck {
    level: read_member<Level>(save, "level"),
    last_wild: read_member<WildNumber>(save, "last_wild"),
    entries: read_entries(save),
    losses: read_member<List<Loss>>(save, "losses"),
  }
}

fn read_entries(save: Node) -> List<Remains>? {
  entries = try (try only_member(save, "entries")).as_list()
  entries.map(entry => Remains {
    level: read_member<Level>(entry, "level"),
    game: read_member<SavedGame>(entry, "game"),
    best_stars: read_member<Int>(entry, "best_stars"),
    has_crown: read_crown(entry),
  })
}

fn read_crown(entry: Node) -> Bool?? {
  if not (try entry.as_object()).list().any(member => member.name == "has_crown") {
    return some(none)
  }

  some(some(try read_member<Bool>(entry, "has_crown")))
}

fn read_member<T: Json + Owned>(object: Node, name: Str) -> T? {
  json.try_decode<T>((try only_member(object, name)).json())
}

// Choosing between two members of the same name would be a guess.
fn only_member(object: Node, name: Str) -> Node? {
  named = (try object.as_object()).list().filter(member => member.name == name)
  if named.size == 1 { named[0].value } else { none }
}
