// Play goes on while storage is full, so a tab can be ahead of the save.
import json
import test_tabs { BrowserTab, css, open_tab, wait }
import ./helpers {
  SilentSpeaker, click_all, draw, finish_pip, notice, open_wild, pauses, save_key, saved_text,
  store_save, swapped, threads, visit,
}
import ./levels { Level }
import ./notation { links_of }
import ./progress { Progress }
import ./speaker { Speaker }
import ./timing { Link }
import ./words { link_sentence }

with test_tabs, Speaker = SilentSpeaker {}

const not_saved = "Your changes couldn't be saved on this device."

fn while_full(tab: BrowserTab, moves: fn()) {
  tab.set_storage_full(true)
  moves()
  expect notice(tab).starts_with(not_saved)
  tab.set_storage_full(false)
  wait(1s)
}

test "once there's room, a move is saved with the earlier ones, beside another tab's" {
  (tab, other) = (open_tab("/"), open_tab("/"))
  visit(other, "Mabel")
  while_full(tab, () => draw(tab, "AB"))
  draw(other, "AB")
  wait(1s)
  tab.click("Dismiss")
  draw(tab, "AC CD")
  click_all(tab, ["Check", "Shorten C"])
  tab.reload()
  visit(tab, "Pip")
  expect pauses(tab) == "2 2 4 2"
  expect tab.is_visible("An even roll!") and tab.texts(css(".stars")) == ["★★★"]
  visit(tab, "Mabel")
  expect threads(tab) == "AB"
}

test "another tab's saved move on the same centipede wins over one that wasn't saved" {
  (tab, other) = (open_tab("/"), open_tab("/"))
  while_full(tab, () => draw(tab, "AB"))
  draw(other, "CD")
  expect threads(tab) == "CD" and tab.is_disabled("Undo")
  draw(tab, "AC")
  expect notice(tab) == ""
  tab.reload()
  expect threads(tab) == "AC CD"
}

test "stars and a crown that weren't saved outlast the other tab's game" {
  (tab, other) = (open_tab("/"), open_tab("/"))
  while_full(tab, () => finish_pip(tab, "C9 A1+B8"))
  draw(other, "CD")
  draw(tab, "AC")
  expect threads(other) == "AC CD"
  expect other.name_of(css(".lineup [aria-selected=true]")) == "Pip 3 stars Crown"
}

test "a tab that's ahead keeps its snails and its steps through a move on another centipede" {
  (tab, other) = (open_tab("/"), open_tab("/"))
  while_full(tab, () => draw(tab, "AB AC"))
  tab.click("Hold C")
  visit(other, "Mabel")
  draw(other, "DE")
  expect tab.count(css(".snail")) == 1
  tab.click("Undo")
  expect threads(other) == "DE"
  visit(other, "Pip")
  expect threads(other) == "AB"
}

test "a tab that's ahead doesn't save over a move that it wasn't told of" {
  (tab, other) = (open_tab("/"), open_tab("/", browser: "other"))
  while_full(tab, () => draw(tab, "AB"))
  draw(other, "CD")
  store_save(tab, saved_text(other), is_heard: false)
  draw(tab, "AC")
  tab.reload()
  expect threads(tab) == "CD"
}

test "moves that weren't saved outlast a save that's removed to make room" {
  tab = open_tab("/")
  draw(tab, "AB")
  while_full(tab, () => draw(tab, "AC"))
  store_save(tab, none, is_heard: each(true, false))
  draw(tab, "CD")
  tab.reload()
  expect threads(tab) == "AB AC CD" and notice(tab) == ""
}

test "a tab that's ahead tells of damage, keeps its text and saves its moves" {
  tab = open_tab("/")
  finish_pip(tab, "")
  visit(tab, "Mabel")
  while_full(tab, () => draw(tab, "AB"))
  damaged = swapped(saved_text(tab), "was_hinted", "was_minted")
  store_save(tab, damaged, is_heard: each(true, false))
  draw(tab, "AC")
  tab.reload()
  expect notice(tab) == "Part of your save couldn’t be read. Pip’s game was lost."
  expect threads(tab) == "AB AC" and tab.stored(:local, "progress.unread") == damaged
}

test "a Dismiss that wasn't saved outlasts another tab's move, but doesn't hide a new loss" {
  tab = open_tab("/")
  store_save(tab, "first")
  draw(tab, "AB")
  other = open_tab("/")
  visit(other, "Mabel")
  while_full(tab, () => {
    draw(tab, "AC CD")
    tab.click(css(".losses button"))
  })

  is_damaged_again = each(true, false)
  if is_damaged_again { store_save(tab, "second") } else { draw(other, "AB") }
  draw(tab, "BD")
  tab.reload()
  expect notice(tab).is_empty() == not is_damaged_again
}

test "a wild centipede that was opened with no room is still the open one, and the last wild one" {
  (tab, other) = (open_tab("/"), open_tab("/"))
  while_full(tab, () => {
    open_wild(tab, 43)
    draw(tab, "AC")
  })

  draw(other, "CD")
  wait(1s)
  draw(tab, "AD")
  tab.reload()
  expect tab.value("Wild No.") == "43" and threads(tab) == "AC AD"
  visit(tab, "Pip")
  expect threads(tab) == "CD"
  visit(tab, "Wild")
  expect tab.value("Wild No.") == "43"
}

test "a dismissed notice of a failed save comes back only after a save has worked" {
  tab = open_tab("/")
  tab.set_storage_full(true)
  draw(tab, "AB")
  expect notice(tab).starts_with(not_saved)
  tab.click("Dismiss")
  draw(tab, "AC")
  expect notice(tab) == ""
  tab.set_storage_full(false)
  draw(tab, "CD")
  tab.set_storage_full(true)
  draw(tab, "BD")
  expect notice(tab).starts_with(not_saved)
  tab.reload()
  expect threads(tab) == "AB AC CD"
}

type Pair = ab | ac | cd
type Act = thread(pair: Pair) | change_centipede | reload
data Turn { is_second_tab: Bool, is_full: Bool, act: Act }
type Turns = List<Turn> where it.size <= 12

const centipedes: List<Level> = [:band(:pip), :band(:mabel)]

// What one tab has drawn on each centipede and not yet saved, and which of them it has open.
data TabModel { unsaved: [List<Link>?; 2] = [none, none], open: Int = 0 }

test "with room, every move is saved, and gives way only to another tab's on the same centipede" (
  turns: Turns,
) {
  set_time_limit(5m)
  tabs = [open_tab("/"), open_tab("/")]
  var models = [TabModel {}, TabModel {}]
  var saved: [List<Link>; 2] = [[], []]
  for turn in turns {
    at = if turn.is_second_tab { 1 } else { 0 }
    (tab, open) = (tabs[at], models[at].open)
    text_before = tab.stored(:local, save_key)
    tab.set_storage_full(turn.is_full)
    match turn.act {
      :thread(pair) => {
        draw(tab, pair.name.upper_ascii())
        link = links_of(pair.name.upper_ascii())[0]
        drawn = models[at].unsaved[open] else saved[open]
        models[at].unsaved[open] = if drawn.has(link) {
          drawn.filter(it => it != link)
        } else {
          drawn + [link]
        }
      }
      :change_centipede => {
        visit(tab, centipedes[1 - open].title())
        models[at].open = 1 - open
      }
      :reload => {
        tab.reload()
        models[at] = TabModel { open: if tab.count(css(".drum")) == 4 { 0 } else { 1 } }
      }
    }

    // A full storage may still take a save that's no longer than the last.
    text = tab.stored(:local, save_key)
    if not turn.is_full or text != text_before {
      for index in 0..2 {
        drawn = models[at].unsaved[index].take() else continue
        if drawn != saved[index] { models[1 - at].unsaved[index] = none }
        saved[index] = drawn
      }
    }

    progress = if text is some(written) { json.decode<Progress>(written) } else { Progress() }
    for index in 0..2 {
      expect progress.game_at(centipedes[index]).drawing == saved[index]
      model = models[index]
      drawn = model.unsaved[model.open] else saved[model.open]
      expect links_of(threads(tabs[index])) == drawn.sorted_by(link => link.follower)
    }
  }
}
