// Play goes on while storage is full, so a tab can be ahead of the save.
import test_tabs { BrowserTab, css, open_tab, wait }
import ./helpers { SilentSpeaker, draw, notice }
import ./speaker { Speaker }

with test_tabs, Speaker = SilentSpeaker {}

fn visit(tab: BrowserTab, name: Str) { tab.click(css(".lineup [role=tab]", showing: name)) }

fn threads(tab: BrowserTab) -> List<Text> { tab.texts(css(".drawn")) }

fn while_full(tab: BrowserTab, moves: fn()) {
  tab.set_storage_full(true)
  moves()
  expect notice(tab).starts_with("Your changes couldn't be saved on this device.")
  tab.set_storage_full(false)
  wait(1s)
}

test "once there's room, a move is saved with the earlier ones, beside another tab's" {
  (tab, other) = (open_tab("/"), open_tab("/"))
  visit(other, "Mabel")
  while_full(tab, () => draw(tab, "AB"))
  draw(other, "AB")
  wait(1s)
  tab.click("Dismiss")
  draw(tab, "AC CD")
  for label in ["Check", "Shorten C"] { tab.click(label) }
  tab.reload()
  visit(tab, "Pip")
  expect tab.texts(css(".stepper b")) == ["2", "2", "4", "2"]
  expect tab.is_visible("An even roll!") and tab.texts(css(".stars")) == ["★★★"]
  visit(tab, "Mabel")
  expect threads(tab) == ["B waits for A"]
}

test "another tab's saved move on the same centipede wins over one that wasn't saved" {
  (tab, other) = (open_tab("/"), open_tab("/"))
  while_full(tab, () => draw(tab, "AB"))
  draw(other, "CD")
  expect threads(tab) == ["D waits for C"] and tab.is_disabled("Undo")
  draw(tab, "AC")
  expect notice(tab) == ""
  tab.reload()
  expect threads(tab) == ["C waits for A", "D waits for C"]
}
