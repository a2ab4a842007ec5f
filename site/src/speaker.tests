import test_tabs { browser_only, css, open_tab, wait }
import ./helpers { click_all }

test "a note sounds on its millisecond, after the lead-in" {
  expect seconds_until(Note { at: 0, voice: :cymbal, ear: :both }) == 0.08
  expect seconds_until(Note { at: 2420, voice: :drum(3), ear: :left }) == 2.5
}

expect pan_of(:left) < 0.0 and pan_of(:both) == 0.0 and pan_of(:right) > 0.0

test "a real browser's Web Audio accepts the fill" with test_tabs {
  browser_only()
  tab = open_tab("/")
  click_all(tab, ["Hold C", "Listen", "Stop", "Listen"])
  expect tab.is_visible("Stop")
  wait(2s)
  expect tab.texts(css(".late")) == ["3 late", "3 late"]
}
