import test_tabs { BrowserTab, css, open_tab }
import ./helpers { SilentSpeaker, doubt_shown, draw, hear, tally }
import ./speaker { Speaker }

with test_tabs, Speaker = SilentSpeaker {}

// The newest take is first, and the original is last.
fn settled(tab: BrowserTab) -> List<Text> { tab.texts(css(".worth")) }

test "a fresh centipede shows what its original leaves in doubt" {
  tab = open_tab("/")
  expect doubt_shown(tab) == "6 pairs in doubt" and settled(tab) == ["Settled 0 pairs"]
  tab.click("Wild")
  expect doubt_shown(tab) == "25 pairs in doubt" and settled(tab) == ["Settled 3 pairs"]
  tab.click("Maestro")
  expect doubt_shown(tab) == "41 pairs in doubt" and settled(tab) == ["Settled 4 pairs"]
  hear(tab, "B9+D10 A4+H15 C19")
  expect doubt_shown(tab) == "Nothing in doubt"
}

test "a take keeps what it settled, through a replay, a thread and a reload" {
  tab = open_tab("/")
  hear(tab, "C9")
  expect doubt_shown(tab) == "5 pairs in doubt" and settled(tab)[0] == "Settled 1 pair"
  hear(tab, "A1+B8")
  for step in 0..4 {
    if step == 1 { tab.click(css(".take b", text: "Held C by 9")) }
    if step == 2 { draw(tab, "BC") }
    if step == 3 { tab.reload() }
    expect doubt_shown(tab) == "Nothing in doubt"
    expect settled(tab) == ["Settled 5 pairs", "Settled 1 pair", "Settled 0 pairs"]
  }
}

test "each of several takes shows what it settled, and not what the later ones did" {
  tab = open_tab("/")
  tab.click("Maestro")
  hear(tab, "B9+D10 A4+H15 C19")
  expect settled(tab) == [2, 7, 32, 4].map(pairs => "Settled {pairs} pairs")
}

test "Mabel's doubt falls with each take, even one that vanishes" {
  tab = open_tab("/")
  tab.click("Mabel")
  expect doubt_shown(tab) == "10 pairs in doubt"
  for (plan, left) in [("B4", "9 pairs"), ("B12", "5 pairs"), ("A12", "1 pair")] {
    hear(tab, plan)
    expect doubt_shown(tab) == "{left} in doubt"
  }
}

test "a take that the centipede adds settles pairs too" {
  tab = open_tab("/")
  draw(tab, "AB AC AD")
  tab.click("Check")
  expect doubt_shown(tab) == "5 pairs in doubt" and settled(tab)[0] == "Settled 1 pair"
}

test "the snails' score is beside par, and is each centipede's own" {
  tab = open_tab("/")
  hear(tab, "D1")
  expect tally(tab) == "1 take · par 3 · snails 2"
  tab.click("Maestro")
  expect tally(tab) == "0 takes · par 6 · snails 4"
}
