import test_tabs { css, open_tab }

with test_tabs

test "a snail sits on each held foot, and there are only two snails" {
  tab = open_tab("/")
  for label in ["Hold A", "Hold B", "Hold D"] { tab.click(label) }
  expect tab.count(css(".snail")) == 2
  expect tab.count(css(".foot-1 .snail")) == 1 and tab.count(css(".foot-3 .snail")) == 1
  expect tab.texts(css(".foot-3 .drum-label")) == ["+3"]
  tab.click("Hold D")
  expect tab.count(css(".foot-3 .snail")) == 0
}
