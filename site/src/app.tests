// The page as a whole: its welcome, its keys, a phone and random play.
import test_tabs { css, open_tab, wait }
import ./helpers {
  SilentSpeaker, caption, click_all, doubt_shown, draw, drum_times, honored, marks, open_name,
  pauses, sounding, threads,
}

with test_tabs, Speaker = SilentSpeaker {}

test "README.md's example works as it's written" {
  tab = open_tab("/")
  expect open_name(tab) == "Pip" and marks(tab, ".ghost-beat") == [2, 4, 7, 9]
  tab.click("Hold C")
  tab.type("Ticks to hold C", "9")
  tab.click("Listen")
  wait(3s)
  expect tab.texts(css(".lateness")) == ["on time", "on time", "9 late", "9 late"]

  click_all(tab, ["Hold C", "Hold A", "Hold B"])
  tab.type("Ticks to hold A", "1")
  tab.type("Ticks to hold B", "8")
  tab.click("Listen")
  wait(3s)
  expect tab.texts(css(".lateness")) == ["1 late", "9 late", "1 late", "1 late"]
  expect doubt_shown(tab) == "Nothing in doubt"

  draw(tab, "AB AC CD")
  tab.click("Check")
  expect pauses(tab) == "2 2 5 2"
  tab.click("Shorten C")
  expect marks(tab, ".beat") == [2, 4, 6, 8] and honored(tab) == ["Pip 3 stars Crown"]
}

test "the caption leads a newcomer through the first take" {
  tab = open_tab("/")
  expect caption(tab).starts_with("Pip’s drum roll stumbles")
  tab.click("Hold C")
  expect caption(tab).starts_with("Now press Listen")
  tab.click("Listen")
  expect caption(tab).ends_with("Join their letters with a thread.")
}

test "the keys do what the help says" {
  tab = open_tab("/")
  tab.click("How to play")
  tab.click("Keys")
  expect tab.is_visible("Hold foot A")
  tab.click("Got it")
  for key in ["shift+b", "escape", "shift+a", "shift+c", "j", "c", "l"] { tab.press(key) }
  expect threads(tab) == "AC" and drum_times() == [220, 440, 1100, 1320]
  tab.press("m")
  expect sounding().is_empty()
}

test "a key that's held down acts just once" {
  tab = open_tab("/")
  tab.key_down("c")
  tab.key_repeat("c")
  expect tab.count(css(".snail")) == 1
}

test "the longest centipede fits a phone" {
  tab = open_tab("/")
  tab.resize(360, 740)
  click_all(tab, ["Maestro", "Hold A", "Hold J"])
  expect not tab.overflows_horizontally(css("html"))
}

test "random play never breaks the page" {
  set_time_limit(120s)
  open_tab("/").run_random_steps(150)
}
