import test_tabs { BrowserTab, css, open_blank_tab, open_tab, role }
import ./helpers {
  SilentSpeaker, click_all, draw, finish_pip, honored, notice, open_name, opened, saved_text,
  store_save, swapped, threads, visit,
}
import ./speaker { Speaker }

with test_tabs, Speaker = SilentSpeaker {}

const otto_lost = "Part of your save couldn’t be read. Otto’s game was lost."
const all_lost = "Your save couldn’t be read, so everything in it was lost."

// The save of a player who has three stars on Pip, a thread on Otto and a take on Mabel.
fn sound_save() -> Text {
  tab = open_tab("/", browser: "sound")
  draw(tab, "AB AC CD")
  click_all(tab, ["Check", "Shorten C", "Otto"])
  draw(tab, "EF")
  click_all(tab, ["Mabel", "Hold B"])
  tab.type("Ticks to hold B", "4")
  tab.click("Listen")
  saved_text(tab)
}

fn with_ottos_thread_reversed(save: Str) -> Text {
  swapped(save, `"leader":4,"follower":5`, `"leader":5,"follower":4`)
}

// The lineup's entries for the centipedes that have a star.
fn starred(tab: BrowserTab) -> List<Text> {
  tab.texts(css(".lineup [role=tab]")).filter(label => label.contains("★"))
}

fn expect_only_otto_lost(tab: BrowserTab) {
  expect open_name(tab) == "Mabel" and tab.is_visible("1 take · par 4")
  expect starred(tab) == ["Pip ★★★"]
  visit(tab, "Pip")
  expect tab.is_visible("An even roll!")
  visit(tab, "Otto")
  expect threads(tab) == ""
  visit(tab, "Mabel")
}

test "a damaged thread costs only its own centipede's game" {
  damaged = with_ottos_thread_reversed(sound_save())
  tab = opened(damaged)
  expect_only_otto_lost(tab)
  expect notice(tab) == otto_lost
  tab.click("Dismiss")
  expect notice(tab) == ""
  tab.reload()
  expect notice(tab) == ""
  expect_only_otto_lost(tab)
  expect tab.stored(:local, "progress.unread") == damaged
}

test "a centipede whose game is damaged keeps its stars" {
  tab = opened(swapped(sound_save(), `"pauses":[2,2,4,2]`, `"pauses":"x"`))
  visit(tab, "Pip")
  expect threads(tab) == "" and tab.is_visible("0 takes · par 3")
  expect starred(tab) == ["Pip ★★★"]
  visit(tab, "Otto")
  expect threads(tab) == "EF"
  visit(tab, "Mabel")
  expect tab.is_visible("1 take · par 4")
  expect notice(tab) == "Part of your save couldn’t be read. Pip’s game was lost."
}

test "a centipede whose stars are damaged keeps its game, and the stars that it shows" {
  tab = opened(swapped(sound_save(), `"best_stars":3`, `"best_stars":"x"`))
  expect notice(tab)
    == "Part of your save couldn’t be read. The record of Pip’s best stars was lost."
  visit(tab, "Pip")
  expect tab.is_visible("An even roll!") and starred(tab) == ["Pip ★★★"]
}

test "an unknown centipede costs only its own game, and Pip opens in place of an unknown one" {
  renamed = swapped(sound_save(), `"otto"`, `"otis"`)
  tab = opened(swapped(renamed, `{"band":"mabel"},"last_wild"`, `{"wild":0},"last_wild"`))
  expect open_name(tab) == "Pip" and tab.is_visible("An even roll!")
  expect starred(tab) == ["Pip ★★★"]
  visit(tab, "Mabel")
  expect tab.is_visible("1 take · par 4")
  expect notice(tab)
    == "Part of your save couldn’t be read. One centipede’s game was lost, with any stars or crown."
}

test "a save that's cut short starts everything afresh" {
  save = sound_save()
  cut = save.first_bytes(save.size - 20)
  tab = opened(cut)
  expect open_name(tab) == "Pip" and tab.is_visible("0 takes · par 3")
  expect threads(tab) == "" and starred(tab).is_empty()
  draw(tab, "AB")
  expect notice(tab) == all_lost
  tab.click("Dismiss")
  tab.reload()
  expect notice(tab) == ""
  expect threads(tab) == "AB" and tab.stored(:local, "progress.unread") == cut
}

test "damage that's done while the page is open costs no more" {
  save = sound_save()
  tab = opened(save)
  damaged = with_ottos_thread_reversed(save)
  store_save(tab, damaged, is_heard: each(true, false))
  draw(tab, "AB")
  expect notice(tab) == otto_lost
  tab.reload()
  expect threads(tab) == "AB"
  expect_only_otto_lost(tab)
  expect tab.stored(:local, "progress.unread") == damaged
}

test "a first visit and a sound save have no notice, and nothing is set aside" {
  tab = if each(true, false) { open_tab("/") } else { opened(sound_save()) }
  expect notice(tab) == ""
  draw(tab, "AB")
  tab.reload()
  expect notice(tab) == "" and tab.stored_keys(:local) == ["progress"]
}

test "a damaged entry that has another centipede's name doesn't take its place" {
  damaged = swapped(sound_save(), `"pauses":[2,2,4,2]`, `"pauses":"x"`)
  tab = opened(swapped(damaged, `"pip"`, `"mabel"`))
  expect tab.is_visible("1 take · par 4") and starred(tab).is_empty()
}

test "another centipede's damage leaves the snails and a half-drawn thread alone" {
  save = sound_save()
  tab = opened(save)
  click_all(tab, ["Hold C", "Thread A"])
  store_save(tab, with_ottos_thread_reversed(save))
  expect tab.count(css(".snail")) == 1 and tab.count(css(".picked")) == 1
}

test "a move in a game that's been damaged is dropped, and the game starts afresh" {
  save = sound_save()
  tab = opened(save)
  store_save(tab, swapped(save, `"ticks":4`, `"ticks":0`), is_heard: false)
  draw(tab, "AB")
  expect threads(tab) == "" and tab.is_visible("0 takes · par 4")
}

test "with no room for a copy, the damaged text stays where it is and play goes on" {
  damaged = with_ottos_thread_reversed(sound_save())
  tab = open_blank_tab()
  store_save(tab, damaged)
  tab.set_storage_full(true)
  tab.visit("/")
  draw(tab, "AB AC")
  expect_only_otto_lost(tab)
  expect threads(tab) == "AB AC" and saved_text(tab) == damaged
  tab.set_storage_full(false)
  draw(tab, "BD")
  tab.reload()
  expect threads(tab) == "AB AC BD" and tab.stored(:local, "progress.unread") == damaged
}

test "a second damaged text is kept beside the first" {
  tab = opened("first")
  draw(tab, "AB")
  store_save(tab, "second")
  draw(tab, "AC")
  expect tab.stored(:local, "progress.unread") == "first"
  expect tab.stored(:local, "progress.unread.2") == "second"
}

test "a notice that hasn't been dismissed outlasts a reload, and takes the focus as the page opens" {
  tab = opened(with_ottos_thread_reversed(sound_save()))
  expect tab.is_focused(role(:alert))
  draw(tab, "AB")
  tab.reload()
  expect notice(tab) == otto_lost and tab.is_focused(role(:alert))
}

test "Dismiss doesn't dismiss a loss that the notice hadn't shown" {
  tab = opened(with_ottos_thread_reversed(sound_save()))
  mended = saved_text(tab)
  store_save(tab, swapped(mended, `"ticks":4`, `"ticks":0`), is_heard: false)
  tab.click("Dismiss")
  expect notice(tab) == "Part of your save couldn’t be read. Otto’s and Mabel’s games were lost."
  tab.click("Dismiss")
  expect notice(tab) == ""
}

test "two tabs tell of one loss once, and either can dismiss it" {
  save = sound_save()
  (one, other) = (opened(save), open_tab("/"))
  store_save(one, swapped(save, `"otto"`, `"otis"`))
  draw(one, "AB")
  draw(other, "AC")
  expect notice(one).contains("One centipede’s game") and notice(other) == notice(one)
  other.click("Dismiss")
  expect notice(one) == "" and threads(one) == "AB AC"
}

test "a text that isn't a save loses everything, and says so" {
  tab = opened(
    each(
      "",
      "null",
      "[]",
      `"progress"`,
      `{"entries":"x"}`,
      `{"level":7}`,
      "\{}",
      `{"entries":null}`,
    )
  )
  expect open_name(tab) == "Pip" and notice(tab) == all_lost
  tab.click("Dismiss")
  tab.reload()
  expect notice(tab) == ""
}

test "a save with no list of entries is kept and told of, and later moves are saved" {
  tab = open_tab("/")
  finish_pip(tab, "")
  visit(tab, "Mabel")
  draw(tab, "AB AC")
  save = saved_text(tab)
  without_list = save.cut_text(`"entries"`).0 + `"entries":null,"losses":[]}`
  damaged = each(swapped(save, `"entries"`, `"entrier"`), without_list)
  store_save(tab, damaged, is_heard: false)
  tab.reload()
  expect notice(tab) == all_lost and tab.stored(:local, "progress.unread") == damaged
  visit(tab, "Pip")
  draw(tab, "AB")
  tab.reload()
  expect threads(tab) == "AB" and notice(tab) == all_lost
  tab.click("Dismiss")
  tab.reload()
  expect notice(tab) == ""
}

test "an empty list of entries isn't damage" {
  tab = open_tab("/")
  visit(tab, "Mabel")
  tab.reload()
  expect open_name(tab) == "Mabel" and notice(tab) == "" and tab.stored_keys(:local) == ["progress"]
}

test "a save from before there was a list of losses isn't damaged" {
  tab = opened(swapped(sound_save(), `,"losses":[]`, ""))
  visit(tab, "Pip")
  expect tab.is_visible("An even roll!") and starred(tab) == ["Pip ★★★"]
  expect notice(tab) == "" and tab.stored_keys(:local) == ["progress"]
}

test "a forged save that can be read has no notice" {
  forged = swapped(sound_save(), `"pauses":[2,2,4,2]`, `"pauses":[77],"x":1,"x":2`)
  tab = opened(each(forged, `{"entries":[]}`))
  draw(tab, "AB")
  expect notice(tab) == "" and tab.stored(:local, "progress.unread") is none
}

test "best stars that are out of range bring no notice, and show as three or as none" {
  tab = open_tab("/")
  draw(tab, "AB")
  visit(tab, "Mabel")
  draw(tab, "AB")
  [pip, mabel, rest] = saved_text(tab).split_text(`"best_stars":0`).list() else panic("not two")
  store_save(tab, pip + `"best_stars":7` + mabel + `"best_stars":-1` + rest, is_heard: false)
  tab.reload()
  expect notice(tab) == "" and starred(tab) == ["Pip ★★★"] and honored(tab) == ["Pip 3 stars"]
  expect open_name(tab) == "Mabel" and threads(tab) == "AB"
}

test "even a long notice fits a phone, comes into view and covers nothing" {
  tab = opened(sound_save())
  tab.resize(360, 500)
  tab.focus(css("li:last-child > .take"))
  entries = List.filled_by(60, index => `{"level":{"wild":N}}`.replace("N", "{index + 1}"))
  store_save(tab, `{"entries":[` + entries.join(",") + "]}")
  box = tab.bounding_box(css(".losses"))
  expect box.y >= 0.0 and box.height < 200.0 and not tab.overflows_horizontally(css("html"))
  for part in ["main > header", ".game"] { expect not box.overlaps(tab.bounding_box(css(part))) }
  draw(tab, "AB")
  expect threads(tab) == "AB" and notice(tab).contains("Wild No. 60’s games")
}
