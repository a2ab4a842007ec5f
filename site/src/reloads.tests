// What outlasts a reload, and what outlasts starting over.
import test_tabs { css, open_tab }
import ./helpers { SilentSpeaker, caption, click_all, draw, pauses, start_over }
import ./speaker { Speaker }

with test_tabs, Speaker = SilentSpeaker {}

test "a reload keeps the pauses, and doesn't forgive a guess or a hint" {
  tab = open_tab("/")
  tab.click("Mabel")
  draw(tab, "AB AC CD DE")
  tab.click("Check")
  draw(tab, "BD")
  click_all(tab, ["Check", "Hint"])
  expect caption(tab) == "The snails set B’s pause to 2."
  click_all(tab, ["Lengthen B", "Shorten B"])
  expect caption(tab) == "When a foot moves, the feet that wait for it may move too."
  tab.reload()
  expect pauses(tab) == "2 2 6 2 2"
  click_all(tab, ["Shorten C", "Shorten C"])
  expect tab.texts(css(".stars")) == ["★"]
}

test "starting over asks first, and keeps the best stars" {
  tab = open_tab("/")
  draw(tab, "AB AC CD")
  click_all(tab, ["Check", "Shorten C", "Start over", "Cancel"])
  expect tab.is_visible("An even roll!")
  start_over(tab)
  expect tab.is_disabled("Check") and tab.texts(css(".stars")) == ["★★★"]
  tab.reload()
  expect tab.is_disabled("Check") and tab.texts(css(".stars")) == ["★★★"]
}
