// Two tabs that hear of each other's moves. For one that doesn't, see missed_saves.tests.
import test_tabs { css, open_tab }
import ./helpers { SilentSpeaker, click_all, draw, threads }
import ./speaker { Speaker }

with test_tabs, Speaker = SilentSpeaker {}

test "two tabs add to each other's work" {
  (one, other) = (open_tab("/"), open_tab("/"))
  draw(one, "AB")
  draw(other, "CD")
  other.click("Otto")
  draw(other, "EF")
  draw(one, "AC")
  expect threads(one) == "AB AC CD"
  expect threads(other) == "EF"
}

test "a move on another centipede in another tab leaves this tab's snails alone" {
  (one, other) = (open_tab("/"), open_tab("/"))
  click_all(one, ["Hold C", "Listen"])
  other.click("Otto")
  draw(other, "EF")
  expect one.count(css(".snail")) == 1 and one.is_visible("1 take · par 3")
}

test "a letter that was tapped isn't left ringed once another tab has finished the drawing" {
  (one, other) = (open_tab("/"), open_tab("/"))
  draw(other, "AB AC CD")
  one.click("Thread A")
  expect one.count(css(".picked")) == 1
  other.click("Check")
  expect one.is_visible("Even it out") and one.count(css(".picked")) == 0
}
