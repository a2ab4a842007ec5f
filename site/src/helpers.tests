// What several files of tests share: hearing, playing and reading the page, handling its save, and
// making up games.
import json
import test_tabs { BrowserTab, css, open_blank_tab, role }
import ./game { Game }
import ./holds { Hold, Holds }
import ./levels { Level }
import ./music { Ear, Note }
import ./notation { letter }
import ./progress { Progress }
import ./speaker { Speaker }
import ./timing { link_between }

pub data SilentSpeaker {}

pub SilentSpeaker is Speaker {
  fn play(self, _notes: List<Note>) {}
}

pub fn sounding() -> List<Note> { Speaker.play.calls.last()?.args.notes else [] }

pub fn drum_times() -> List<Int> {
  sounding().filter(note => note.voice is :drum(_)).map(note => note.at)
}

pub fn woodblock_times() -> List<Int> {
  sounding().filter(note => note.voice is :woodblock(_)).map(note => note.at)
}

pub fn times_in(ear: Ear) -> List<Int> {
  sounding().filter(note => note.ear == ear).map(note => note.at)
}

// Reads a number such as --at from the style of one element.
pub fn style_number(tab: BrowserTab, selector: Str, name: Str) -> Int? {
  style = try tab.attribute(css(selector), "style")
  (try style.cut_text("{name}:").1).cut(';').0.trim().to_int()
}

// Where one kind of mark is on each of Pip's rows in the score, or 0 for a row without one.
pub fn marks(tab: BrowserTab, selector: Str, name: Str = "--at") -> List<Int> {
  List.filled_by(4, foot => {
    mark = ".staff.foot-{foot} {selector}"
    if tab.count(css(mark)) == 0 { 0 } else { style_number(tab, mark, name) else -1 }
  })
}

pub fn click_all(tab: BrowserTab, labels: [Str]) {
  for label in labels { tab.click(label) }
}

// Chooses a centipede in the lineup, even one whose label has gained stars.
pub fn visit(tab: BrowserTab, name: Str) { tab.click(css(".lineup [role=tab]", showing: name)) }

pub fn open_wild(tab: BrowserTab, number: Int) {
  visit(tab, "Wild")
  tab.type("Wild No.", "{number}")
  tab.click("Go")
}

pub fn start_over(tab: BrowserTab) { click_all(tab, ["Start over", "Clear and start over"]) }

// Taps the letters of each pair, as in "AB AC".
pub fn draw(tab: BrowserTab, pairs: Str) {
  for name in pairs.replace(" ", "").chars { tab.click("Thread {name}") }
}

// Lifts the snails, and then sets them for each take of a plan such as "C9 A1+B8" and listens.
pub fn hear(tab: BrowserTab, plan: Str) {
  for held in read_takes(plan) {
    while tab.count(css(".snail")) > 0 {
      tab.click(
        tab.name_of(css(".sliders label:first-child input")).replace("Ticks to hold", "Hold")
      )
    }

    for hold in held { tab.click("Hold {letter(hold.foot)}") }
    for hold in held {
      tab.type("Ticks to hold {letter(hold.foot)}", "{hold.ticks}")
    }

    click_all(tab, ["Listen", "Stop"])
  }
}

// Presses Hint, and Listen whenever it asks for that, until it says to press Check.
pub fn follow_hints(tab: BrowserTab) {
  while not caption(tab).ends_with("Press Check.") {
    tab.click("Hint")
    if caption(tab).ends_with("Press Listen.") { tab.click("Listen") }
  }
}

pub fn finish_pip(tab: BrowserTab, plan: Str) {
  hear(tab, plan)
  draw(tab, "AB AC CD")
  click_all(tab, ["Check", "Shorten C"])
}

// The threads that the page lists, written as `draw` takes them.
pub fn threads(tab: BrowserTab) -> Text {
  pairs = tab.texts(css(".drawn")).map(said => {
    [follower, "waits", "for", leader] = said.words().list() else panic("not a thread")
    "{leader}{follower}"
  })

  pairs.join(" ")
}

// As in "2 2 5 2".
pub fn pauses(tab: BrowserTab) -> Text { tab.texts(css(".stepper b")).join(" ") }

pub fn open_name(tab: BrowserTab) -> Text {
  tab.texts(css(".lineup [aria-selected=true] span:first-child")).join("")
}

// What a screen reader calls each centipede in the lineup that has a star or a crown.
pub fn honored(tab: BrowserTab) -> List<Text> {
  List
    .filled_by(8, at => tab.name_of(css(".lineup [role=tab]:nth-child({at + 1})")))
    .filter(name => name.contains(" "))
}

// As in "1 take · par 3 · snails 2".
pub fn tally(tab: BrowserTab) -> Text { tab.texts(css(".tally")).join("") }

pub fn doubt_shown(tab: BrowserTab) -> Text { tab.texts(css(".doubt")).join("") }

pub fn caption(tab: BrowserTab) -> Text { tab.texts(css(".caption")).join("") }

// What a screen reader is told at once, which is empty if there's no notice.
pub fn notice(tab: BrowserTab) -> Text { tab.texts(role(:alert)).join("") }

// This isn't taken from the page, since a new key there would lose every player's save.
pub const save_key = "progress"

pub fn saved_text(tab: BrowserTab) -> Text {
  tab.stored(:local, save_key) else panic("nothing is saved")
}

pub fn saved_progress(tab: BrowserTab) -> Progress { json.decode<Progress>(saved_text(tab)) }

// Replaces or removes the save, as another tab would. The page isn't told unless `is_heard`.
pub fn store_save(tab: BrowserTab, save: Str?, is_heard: Bool = true) {
  tab.store(:local, save_key, save, is_heard: is_heard)
}

// Opens the page on this save. Tabs share their storage unless they name different browsers.
pub fn opened(save: Str, browser: Str = "tab") -> BrowserTab {
  tab = open_blank_tab(browser: browser)
  store_save(tab, save)
  tab.visit("/")
  tab
}

// Fails the test if there's nothing to swap, so that it can't pass on a save that it left sound.
pub fn swapped(save: Str, sound: Str, damaged: Str) -> Text {
  expect save.contains(sound)
  save.replace(sound, damaged)
}

// Reads takes such as "A9 B3+C5".
pub fn read_takes(plan: Str) -> List<List<Hold>> {
  plan.words().list().map(word => {
    word.split('+')
      .list()
      .map(part => Hold { foot: part[0] - 'A', ticks: part[1..].to_int() else panic("no ticks") })
  })
}

pub fn after_hearing(level: Level, plan: Str) -> Game {
  var game = Game(level.puzzle())
  for held in read_takes(plan) { game.listen(Holds.repeating(game.puzzle.patience, held)) }
  game
}

pub type Move =
  | listen(holds: List<(u8, u8)>)
  | toggle(one: u8, other: u8)
  | check
  | solve
  | set_pause(foot: u8, pause: u8)
  | pause_hint
  | drawing_hint
  | reset
  | start_over

pub fn make_move(edit game: Game, move: Move) {
  feet = game.puzzle.feet()
  match move {
    :listen(wanted) => {
      var holds = Holds(game.puzzle.patience)
      for (foot, ticks) in wanted {
        holds.toggle(foot % feet)
        holds.set_ticks(foot % feet, ticks % 24)
      }

      game.listen(holds)
    }
    :toggle(one, other) => game.toggle_link(link_between(one % feet, other % feet) else return)
    :check => _ = game.check()
    :solve => {
      for link in game.drawing + game.puzzle.links { game.toggle_link(link) }
      _ = game.check()
    }
    :set_pause(foot, pause) => game.set_pause(foot % feet, pause % 11)
    :pause_hint => _ = game.follow_pause_hint()
    :drawing_hint => _ = game.follow_drawing_hint()
    :reset => game.reset_pauses()
    :start_over => game = Game(game.puzzle)
  }
}

// Each move comes with a choice between two centipedes.
pub type Moves = List<(Bool, Move)> where it.size <= 30
