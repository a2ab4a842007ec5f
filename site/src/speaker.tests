import test_tabs { browser_only, css, open_tab, wait }

test "a real browser's Web Audio accepts the fill" with test_tabs {
  browser_only()
  tab = open_tab("/")
  for label in ["Hold C", "Listen", "Stop", "Listen"] { tab.click(label) }
  expect tab.is_visible("Stop")
  wait(2s)
  expect tab.texts(css(".late")) == ["3 late", "3 late"]
}
