import test_tabs { BrowserTab, css, open_tab }
import ./helpers { SilentSpeaker, caption, click_all, draw, finish_pip, follow_hints, hear }
import ./speaker { Speaker }

with test_tabs, Speaker = SilentSpeaker {}

fn verdict(tab: BrowserTab) -> List<Text> { tab.texts(css(".crown b, .crown p")) }

test "two clever takes crown Pip, and the hint that says to press Check doesn't spoil it" {
  tab = open_tab("/")
  hear(tab, "C9 A1+B8")
  draw(tab, "AB AC CD")
  tab.click("Hint")
  expect caption(tab).ends_with("Press Check.")
  click_all(tab, ["Check", "Shorten C"])
  expect tab.count(css(".earned")) == 3 and tab.count(css(".crowned")) == 1
  expect verdict(tab)
    == ["Crown earned", "Three stars, nothing in doubt, and no more takes than the snails’ 2."]
}

test "a lucky guess earns three stars, but leaves a pair in doubt" {
  tab = open_tab("/")
  tab.click("Mabel")
  hear(tab, "A1+B11")
  draw(tab, "AB AC BD CD DE")
  click_all(tab, ["Check", "Lengthen B", "Shorten C", "Shorten C"])
  expect tab.count(css(".earned")) == 3 and tab.count(css(".crowned")) == 0
  expect verdict(tab) == ["Crown missed", "1 pair was left in doubt."]
}

test "one take more than the snails' score misses the crown, even within par" {
  tab = open_tab("/")
  finish_pip(tab, "C9 A1+B8 D1")
  expect tab.count(css(".earned")) == 3
  expect verdict(tab) == ["Crown missed", "It took too many takes: 3, to the snails’ 2."]
}

test "matching the snails by their own hints misses the crown for its star" {
  tab = open_tab("/")
  follow_hints(tab)
  click_all(tab, ["Check", "Shorten C"])
  expect verdict(tab) == ["Crown missed", "It needs all three stars."]
}

test "every term that's missed is named" {
  tab = open_tab("/")
  finish_pip(tab, "D1 D2 D3 D4")
  expect verdict(tab) == [
    "Crown missed",
    "It needs all three stars.",
    "6 pairs were left in doubt.",
    "It took too many takes: 4, to the snails’ 2.",
  ]
}
