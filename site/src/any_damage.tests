// Damages any parts of a save, in any of several ways, and checks what the page keeps and says.
import json
import test_tabs { BrowserTab, css, open_blank_tab }
import ./game { Game }
import ./helpers {
  Move, SilentSpeaker, draw, make_move, notice, open_name, opened, saved_progress, store_save,
}
import ./levels { Level }
import ./progress { Progress }
import ./speaker { Speaker }

with test_tabs, Speaker = SilentSpeaker {}

type Fault = missing | repeated | null | text | fraction | wrong_object | too_deep

// Writes one member of an object, which may take no place or two.
fn member(name: Str, sound: Str, fault: Fault?) -> List<Text> {
  values: List<Text> = match fault {
    none => [sound]
    some(:missing) => []
    some(:repeated) => [sound, sound]
    some(:null) => ["null"]
    some(:text) => [`"x"`]
    some(:fraction) => ["1.5"]
    some(:wrong_object) => [`{"wild":0}`]
    some(:too_deep) => ["[".repeat(200) + "]".repeat(200)]
  }

  values.map(value => "\"{name}\":{value}")
}

fn object(members: [Text]) -> Text { "\{" + members.join(",") + "}" }

data Centipede { level: Level, game: Game, stars_now: Int, best_stars: Int }

fn centipede_after(level: Level, moves: [Move], stars_now: Int, best_stars: Int) -> Centipede {
  var game = Game(level.puzzle())
  for move in moves { make_move(edit game, move) }
  Centipede { level, game, stars_now, best_stars }
}

const centipedes: List<Centipede> = [
  centipede_after(:band(:pip), [:solve, :pause_hint], 2, 3),
  centipede_after(:wild(43), [:listen([(1, 4)]), :toggle(4, 5)], 0, 1),
  centipede_after(:band(:otto), [:solve, :set_pause(0, 3)], 0, 0),
]

// The crown is from an earlier game, and none of the games above would earn one.
const crowned = Level.band(:pip)

data EntryFaults {
  level: Fault? = none,
  game: Fault? = none,
  stars: Fault? = none,
  crown: Fault? = none,
}

data Faults { level: Fault? = none, last_wild: Fault? = none, entries: [EntryFaults; 3] }

// An entry with no record of a crown is just an older one.
fn EntryFaults.spoils_crown(self) -> Bool { @crown is not none and @crown != Fault.missing }

fn save_with(faults: Faults, list_fault: Fault? = none) -> Text {
  var entries = List<Text>()
  for index, centipede in centipedes {
    entry = faults.entries[index]
    entries.push(
      object(
        member("level", json.encode(centipede.level), entry.level)
          + member("game", json.encode(centipede.game.saved()), entry.game)
          + member("best_stars", "{centipede.best_stars}", entry.stars)
          + member("has_crown", "{centipede.level == crowned}", entry.crown)
      )
    )
  }

  object(
    member("level", `{"band":"juno"}`, faults.level)
      + member("last_wild", "43", faults.last_wild)
      + member("entries", "[{entries.join(",")}]", list_fault)
  )
}

type Meeting = on_opening | when_told | on_a_move | on_a_visit

fn meet(damaged: Str, meeting: Meeting) -> BrowserTab {
  if meeting is :on_opening { return opened(damaged) }
  tab = opened(save_with(Faults { entries: [EntryFaults {}; 3] }))
  store_save(tab, damaged, is_heard: meeting is :when_told)
  if meeting is :on_a_move { draw(tab, "AB") }
  if meeting is :on_a_visit { tab.click("Zelda") }
  tab
}

// The notice's sentence that has these words, or nothing.
fn sentence_with(told: Str, words: Str) -> Text {
  told.replace("No. ", "No ").split('.').list().filter(it => it.contains(words)).join("")
}

fn expect_told(told: Str, entries: [EntryFaults]) {
  expect told.is_empty() == entries.all(
    entry => EntryFaults { ..entry, crown: none } == EntryFaults {} and not entry.spoils_crown()
  )
  for index, name in ["Pip", "Wild No 43", "Otto"] {
    entry = entries[index]
    about_it = sentence_with(told, name)
    expect about_it.contains("game") == (entry.level is none and entry.game is not none)
    expect about_it.contains("stars") == (entry.level is none and entry.stars is not none)
    expect about_it.contains("crown") == (entry.level is none and entry.spoils_crown())
  }

  unnamed = entries.count(entry => entry.level is not none)
  count = sentence_with(told, "centipede").words().list().first()
  expect count == [none, some("One"), some("2"), some("3")][unnamed]
}

test "whatever is damaged, and however it's met, the rest is kept and each loss is told" (
  faults: Faults,
  meeting: Meeting,
) {
  set_time_limit(5m)
  damaged = save_with(faults)
  tab = meet(damaged, meeting)
  if meeting is :on_opening {
    expect open_name(tab) == if faults.level is none { "Juno" } else { "Pip" }
  }

  told = notice(tab)
  expect_told(told, faults.entries)
  tab.click("Basil")
  expect notice(tab) == told
  kept = saved_progress(tab)
  expect kept.game_at(:band(:juno)).drawing.size == if meeting is :on_a_move { 1 } else { 0 }
  for index, centipede in centipedes {
    entry = faults.entries[index]
    has_game = entry.level is none and entry.game is none
    has_stars = entry.level is none and entry.stars is none
    expect kept.game_at(centipede.level)
      == if has_game { centipede.game } else { Game(centipede.game.puzzle) }
    expect kept.best_stars(centipede.level)
      == if has_stars { centipede.best_stars } else if has_game { centipede.stars_now } else { 0 }
    expect kept.has_crown(centipede.level)
      == (centipede.level == crowned and entry.level is none and entry.crown is none)
  }

  expect kept.last_wild == if faults.last_wild is none { 43 } else { 1 }
  is_readable = json.try_decode<Progress>(damaged) is not none
  expect tab.stored(:local, "progress.unread") == if is_readable { none } else { some(damaged) }
}

test "however the list of entries is damaged, and however it's met, that's told and kept" {
  set_time_limit(120s)
  fault = each(Fault.all)
  damaged = save_with(Faults { entries: [EntryFaults {}; 3] }, list_fault: fault)
  tab = meet(damaged, each(Meeting.all))

  // A deep nest is still a list, of one entry that has no name.
  words = if fault is :too_deep { "One centipede’s game" } else { "everything in it was lost" }
  expect notice(tab).contains(words) and tab.stored(:local, "progress.unread") == damaged
}
