import test_tabs { css, open_tab, wait }
import ./helpers { SilentSpeaker, drum_times, sounding, woodblock_times }

with test_tabs, Speaker = SilentSpeaker {}

test "a snail sits on each held foot, and there are only two snails" {
  tab = open_tab("/")
  for label in ["Hold A", "Hold B", "Hold D"] { tab.click(label) }
  expect tab.count(css(".snail")) == 2
  expect tab.count(css(".foot-1 .snail")) == 1 and tab.count(css(".foot-3 .snail")) == 1
  expect tab.texts(css(".foot-3 .drum-label")) == ["+3"]
  tab.click("Hold D")
  expect tab.count(css(".foot-3 .snail")) == 0
}

test "a held fill is played beside the original, and each drum rings on its beat" {
  tab = open_tab("/")
  tab.click("Hold C")
  tab.click("Listen")
  expect woodblock_times() == [220, 440, 770, 990] and drum_times() == [220, 440, 1100, 1320]
  wait(1s)
  expect tab.count(css(".ripple")) == 0
  wait(250ms)
  expect tab.count(css(".foot-2 .ripple")) == 1 and tab.is_visible("Stop")
  wait(1s)
  expect tab.is_visible("Listen")
}

test "the original can come first, and slowly" {
  tab = open_tab("/")
  for label in ["Hold D", "Original first", "Slow", "Listen"] { tab.click(label) }
  expect drum_times() == [440, 880, 1540, 1980, 3740, 4180, 4840, 5940]
}

test "stopping, or moving a snail, cuts the sound off" {
  tab = open_tab("/")
  tab.click("Listen")
  expect sounding().size == 4
  tab.click(each("Stop", "Hold A"))
  expect sounding().is_empty() and tab.is_visible("Listen")
}
