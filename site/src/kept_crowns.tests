// A crown is kept as the best stars are.
import test_tabs { BrowserTab, css, open_blank_tab, open_tab }
import ./helpers {
  SilentSpeaker, click_all, doubt_shown, draw, finish_pip, hear, honored, notice, open_name,
  open_wild, opened, pauses, saved_text, start_over, store_save, swapped, tally, visit,
}
import ./speaker { Speaker }

with test_tabs, Speaker = SilentSpeaker {}

// The page wrote this before it had crowns. Pip was finished after C9 and A1+B8, and Mabel after
// just A1+B11.
const older_save: Text = [
  `{"level":{"band":"mabel"},"last_wild":1,"entries":[{"level":{"band":"pip"},"game":{`,
  `"takes":[[],[{"foot":2,"ticks":9}],[{"foot":0,"ticks":1},{"foot":1,"ticks":8}]],`,
  `"drawing":[{"leader":0,"follower":1},{"leader":0,"follower":2},{"leader":2,"follower":3}],`,
  `"is_mapped":true,"pauses":[2,2,4,2],"was_refuted":false,"was_hinted":false},"best_stars":3},`,
  `{"level":{"band":"mabel"},"game":{"takes":[[],[{"foot":0,"ticks":1},{"foot":1,"ticks":11}]],`,
  `"drawing":[{"leader":0,"follower":1},{"leader":0,"follower":2},{"leader":1,"follower":3},`,
  `{"leader":2,"follower":3},{"leader":3,"follower":4}],"is_mapped":true,"pauses":[2,2,4,2,2],`,
  `"was_refuted":false,"was_hinted":false},"best_stars":3}],"losses":[]}`,
].join("")

test "a crown outlasts starting over, a reload, a worse game and damage to its game" {
  tab = open_tab("/")
  finish_pip(tab, "C9 A1+B8")
  start_over(tab)
  tab.reload()
  expect honored(tab) == ["Pip 3 stars Crown"] and honored(open_tab("/")) == ["Pip 3 stars Crown"]
  finish_pip(tab, "")
  expect tab.is_visible("Crown missed") and honored(tab) == ["Pip 3 stars Crown"]
  store_save(tab, swapped(saved_text(tab), `"pauses":[2,2,4,2]`, `"pauses":"x"`))
  expect notice(tab) == "Part of your save couldn’t be read. Pip’s game was lost."
  expect tab.is_visible("0 takes · par 3") and honored(tab) == ["Pip 3 stars Crown"]
}

test "an open tab hears of a crown, and its own moves don't undo it" {
  (tab, other) = (open_tab("/"), open_tab("/"))
  other.click("Otto")
  finish_pip(tab, "C9 A1+B8")
  draw(other, "AB")
  expect honored(other) == ["Pip 3 stars Crown"] and honored(tab) == ["Pip 3 stars Crown"]
}

test "a crown's record that can't be read is told of, and the crown is then its game's" {
  tab = open_tab("/")
  finish_pip(tab, "C9 A1+B8")
  has_game = each(true, false)
  if not has_game { start_over(tab) }
  record = `"has_crown":` + each(`"x"`, "null", "1", `true,"has_crown":true`)
  store_save(tab, swapped(saved_text(tab), `"has_crown":true`, record))
  expect notice(tab) == "Part of your save couldn’t be read. The record of Pip’s crown was lost."
  tab.reload()
  expect honored(tab) == [if has_game { "Pip 3 stars Crown" } else { "Pip 3 stars" }]
}

test "an older save opens with no notice, and only a game that meets the terms has a crown" {
  tab = opened(older_save)
  expect notice(tab) == "" and honored(tab) == ["Pip 3 stars Crown", "Mabel 3 stars"]
  expect tab.is_visible("1 pair was left in doubt.")
  visit(tab, "Pip")
  expect tab.is_visible("Crown earned")
  start_over(tab)
  tab.reload()
  expect notice(tab) == "" and honored(tab) == ["Pip 3 stars Crown", "Mabel 3 stars"]
  expect tab.stored_keys(:local) == ["progress"]
}

test "once an older save's crown has been shown, it outlasts damage to its game" {
  tab = opened(older_save)
  store_save(tab, swapped(saved_text(tab), `"pauses":[2,2,4,2]`, `"pauses":"x"`))
  expect notice(tab) == "Part of your save couldn’t be read. Pip’s game was lost."
  expect honored(tab) == ["Pip 3 stars Crown", "Mabel 3 stars"]
}

test "an older save that's damaged elsewhere isn't said to have lost a crown" {
  tab = opened(swapped(older_save, `"pauses":[2,2,4,2,2]`, `"pauses":"x"`))
  expect notice(tab) == "Part of your save couldn’t be read. Mabel’s game was lost."
  expect honored(tab) == ["Pip 3 stars Crown", "Mabel 3 stars"]
}

// Wild No. 2 is crowned, and then left for Pip.
fn with_wild_crowned() -> BrowserTab {
  tab = open_tab("/")
  open_wild(tab, 2)
  hear(tab, "A1+C14 B1+D14")
  expect tally(tab) == "2 takes · par 8 · snails 2" and doubt_shown(tab) == "Nothing in doubt"
  draw(tab, "AC AD BC BD CE CH DF DG DH DI EG EI")
  click_all(tab, ["Check", "Lengthen A", "Shorten B", "Lengthen E", "Lengthen E", "Lengthen E"])
  expect pauses(tab) == "4 2 2 4 4 6 8 4 6" and tab.is_visible("Crown earned")
  expect honored(tab) == ["Wild 3 stars Crown"]
  visit(tab, "Pip")
  tab.reload()
  tab
}

test "a wild centipede's crown stays in the lineup while another centipede is open" {
  tab = with_wild_crowned()
  expect open_name(tab) == "Pip" and honored(tab) == ["Wild 3 stars Crown"]
}

test "an older wild game's crown is written down from the lineup, and then outlasts its game" {
  tab = with_wild_crowned()
  store_save(tab, swapped(saved_text(tab), `,"has_crown":true`, ""), is_heard: false)
  tab.reload()
  expect notice(tab) == "" and honored(tab) == ["Wild 3 stars Crown"]
  damaged = swapped(saved_text(tab), `"pauses":[4,2,2,4,4,6,8,4,6]`, `"pauses":"x"`)
  store_save(tab, damaged, is_heard: false)
  tab.reload()
  expect notice(tab) == "Part of your save couldn’t be read. Wild No. 2’s game was lost."
  expect open_name(tab) == "Pip" and honored(tab) == ["Wild 3 stars Crown"]
}
