// Hint, as a player who's drawing meets it.
import test_tabs { BrowserTab, css, open_tab, wait }
import ./helpers {
  SilentSpeaker, caption, click_all, doubt_shown, draw, follow_hints, hear, open_wild, sounding,
  tally, threads,
}
import ./speaker { Speaker }

with test_tabs, Speaker = SilentSpeaker {}

// Each snail's foot and ticks.
fn snails(tab: BrowserTab) -> List<Text> { tab.texts(css(".sliders label > span")) }

test "hints erase, draw and set the snails, say why, and cost a star that a reload can't bring back" {
  tab = open_tab("/")
  tab.click("Mabel")
  hear(tab, "B12")
  draw(tab, "AB BC")
  tab.click("Hint")
  expect caption(tab)
    == "The snails erased “C waits for B”, since no drawing that fits your notebook joins those two."
  expect threads(tab) == "AB"
  for (leader, follower) in [("C", "D"), ("B", "D"), ("C", "E"), ("B", "E")] {
    tab.click("Hint")
    expect caption(tab)
      == "The snails drew “{follower} waits for {leader}”, since every drawing that fits your notebook joins those two, directly or through others."
    expect threads(tab).contains(leader + follower)
  }

  for _ in 0..2 {
    tab.click("Hint")
    expect caption(tab)
      == "With 5 pairs in doubt, the snails hold A by 11 and D by 1 to find out more. Press Listen."
    expect snails(tab) == ["Hold A for 11 ticks", "Hold D for 1 tick"]
    expect tab.is_visible("1 take · par 4") and sounding().is_empty()
    expect threads(tab) == "AB BD CD BE CE"
  }

  tab.reload()
  draw(tab, "AC DE")
  click_all(tab, ["Check", "Lengthen B", "Shorten C", "Shorten C"])
  expect tab.texts(css(".earned")) == ["At most 4 takes (you used 1)", "No wrong guesses"]
}

test "a hint that only sets the snails costs the star too, and is saved" {
  (tab, other) = (open_tab("/"), open_tab("/"))
  warning = "A hint costs a star, unless it just says to press Check."
  expect tab.is_visible(warning)
  tab.click("Hint")
  expect not tab.is_visible(warning) and not other.is_visible(warning)
  draw(other, "AB AC CD")
  click_all(other, ["Check", "Shorten C"])
  expect other.texts(css(".stars")) == ["★★"]
}

test "two centipedes that have sounded the same get the same snails" {
  tab = open_tab("/")
  tab.click("Wild")
  var seen = List<List<Text>>()
  for number in ["98", "578"] {
    tab.type("Wild No.", number)
    click_all(tab, ["Go", "Hint"])
    expect doubt_shown(tab) == "32 pairs in doubt"
    seen.push(snails(tab))
  }

  expect seen[0] == seen[1] and not seen[0].is_empty()
}

test "following hints from the keyboard uses the snails' score, and ends in a right drawing" {
  tab = open_tab("/")
  tab.click("Maestro")
  tab.focus("Hint")
  while not caption(tab).ends_with("Press Check.") {
    tab.press("enter")
    if caption(tab).ends_with("Press Listen.") { tab.press("l") }
  }

  expect caption(tab)
    == "Nothing’s in doubt, and your threads join just the pairs that are certain. Press Check."
  expect tally(tab) == "4 takes · par 6 · snails 4"
  tab.click("Check")
  expect caption(tab).starts_with("That’s how Maestro does it!")
}

test "following hints on a wild centipede that needs many takes uses the snails' score too" {
  tab = open_tab("/")
  open_wild(tab, 11)
  expect tally(tab) == "0 takes · par 9 · snails 6" and doubt_shown(tab) == "41 pairs in doubt"
  follow_hints(tab)
  expect tally(tab) == "6 takes · par 9 · snails 6" and doubt_shown(tab) == "Nothing in doubt"
}

test "a hint's caption goes with the next move" {
  tab = open_tab("/")
  tab.click("Mabel")
  advice = caption(tab)
  tab.click("Hint")
  expect caption(tab) != advice
  move = each("Listen", "Hold E", "Thread")
  if move == "Thread" { draw(tab, "AB") } else { tab.click(move) }
  expect caption(tab) == advice
}

test "a hint drops a half-drawn thread, even when it's free" {
  tab = open_tab("/")
  if each(false, true) {
    hear(tab, "C9 A1+B8")
    draw(tab, "AB AC CD")
  }

  draw(tab, "B")
  expect tab.count(css(".picked")) == 1
  tab.click("Hint")
  expect tab.count(css(".picked")) == 0 and caption(tab).contains("Press")
}

test "on a phone, a hint brings the stage and its caption into view" {
  tab = open_tab("/")
  tab.resize(360, 500)
  tab.click("Maestro")
  hear(tab, "B19")
  tab.click("Hint")
  wait(1s)
  said = tab.bounding_box(css(".caption"))
  expect tab.bounding_box(css(".stage")).y > -1.0 and said.y + said.height <= 500.0
  expect not tab.overflows_horizontally(css("html"))
}
