// The page as a whole: its welcome, its keys, a phone and random play.
import test_tabs { css, open_tab }
import ./helpers { SilentSpeaker, caption, click_all, drum_times, sounding, threads }

with test_tabs, Speaker = SilentSpeaker {}

test "the caption leads a newcomer through the first take" {
  tab = open_tab("/")
  expect caption(tab).starts_with("Pip’s drum roll stumbles")
  tab.click("Hold C")
  expect caption(tab).starts_with("Now press Listen")
  tab.click("Listen")
  expect caption(tab).ends_with("Join their letters with a thread.")
}

test "the keys do what the help says" {
  tab = open_tab("/")
  tab.click("How to play")
  tab.click("Keys")
  expect tab.is_visible("Hold foot A")
  tab.click("Got it")
  for key in ["shift+b", "escape", "shift+a", "shift+c", "j", "c", "l"] { tab.press(key) }
  expect threads(tab) == "AC" and drum_times() == [220, 440, 1100, 1320]
  tab.press("m")
  expect sounding().is_empty()
}

test "a key that's held down acts just once" {
  tab = open_tab("/")
  tab.key_down("c")
  tab.key_repeat("c")
  expect tab.count(css(".snail")) == 1
}

test "the longest centipede fits a phone" {
  tab = open_tab("/")
  tab.resize(360, 740)
  click_all(tab, ["Maestro", "Hold A", "Hold J"])
  expect not tab.overflows_horizontally(css("html"))
}

test "random play never breaks the page" {
  set_time_limit(120s)
  open_tab("/").run_random_steps(150)
}
