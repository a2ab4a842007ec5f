import test_tabs { BrowserTab, css, open_tab, role }
import ./helpers {
  SilentSpeaker, caption, click_all, draw, pauses, saved_text, sounding, start_over, store_save,
  threads,
}
import ./levels { Drummer }
import ./speaker { Speaker }

with test_tabs, Speaker = SilentSpeaker {}

test "Mabel's small delay vanishes, and one more tick gets through" {
  tab = open_tab("/")
  click_all(tab, ["Mabel", "Hold B"])
  for ticks in ["5", "6"] {
    tab.type("Ticks to hold B", ticks)
    click_all(tab, ["Listen", "Stop"])
  }

  expect tab.texts(css(".outcome"))
    == ["Late: D +1, E +1", "No other foot was late", "No foot held"]
}

test "the snails get each centipede's own limit, whether the last one's was longer or shorter" {
  tab = open_tab("/")
  for (name, limit) in [("Maestro", "19"), ("Pip", "9"), ("Mabel", "12")] {
    click_all(tab, [name, "Hold A"])
    expect tab.attribute("Ticks to hold A", "max") == limit
    tab.click("Hold B")
    expect tab.is_visible("Two snails share {limit} ticks.")
  }

  tab.reload()
  click_all(tab, ["Hold A", "Hold B"])
  expect tab.is_visible("Two snails share 12 ticks.")
}

test "changing centipede drops what was half done, and keeps the work" {
  tab = open_tab("/")
  tab.click("Maestro")
  draw(tab, "HJ")
  click_all(tab, ["Hold J", "Listen", "Thread I", "Pip"])
  expect sounding().is_empty() and tab.count(css(".snail, .picked, .drawn")) == 0
  tab.click("Maestro")
  tab.reload()
  expect threads(tab) == "HJ" and tab.is_visible("1 take · par 6")
}

test "a reload keeps the pauses, and doesn't forgive a guess or a hint" {
  tab = open_tab("/")
  tab.click("Mabel")
  draw(tab, "AB AC CD DE")
  tab.click("Check")
  draw(tab, "BD")
  click_all(tab, ["Check", "Hint"])
  expect caption(tab) == "The snails set B’s pause to 2."
  click_all(tab, ["Lengthen B", "Shorten B"])
  expect caption(tab) == "When a foot moves, the feet that wait for it may move too."
  tab.reload()
  expect pauses(tab) == "2 2 6 2 2"
  click_all(tab, ["Shorten C", "Shorten C"])
  expect tab.texts(css(".stars")) == ["★"]
}

test "starting over asks first, and keeps the best stars" {
  tab = open_tab("/")
  draw(tab, "AB AC CD")
  click_all(tab, ["Check", "Shorten C", "Start over", "Cancel"])
  expect tab.is_visible("An even roll!")
  start_over(tab)
  expect tab.is_disabled("Check") and tab.texts(css(".stars")) == ["★★★"]
  tab.reload()
  expect tab.is_disabled("Check") and tab.texts(css(".stars")) == ["★★★"]
}

test "two tabs add to each other's work" {
  (one, other) = (open_tab("/"), open_tab("/"))
  draw(one, "AB")
  draw(other, "CD")
  other.click("Otto")
  draw(other, "EF")
  draw(one, "AC")
  expect threads(one) == "AB AC CD"
  expect threads(other) == "EF"
}

test "a move on another centipede in another tab leaves this tab's snails alone" {
  (one, other) = (open_tab("/"), open_tab("/"))
  click_all(one, ["Hold C", "Listen"])
  other.click("Otto")
  draw(other, "EF")
  expect one.count(css(".snail")) == 1 and one.is_visible("1 take · par 3")
}

test "a tab that missed another's save doesn't save its old game over it" {
  (tab, other) = (open_tab("/"), open_tab("/", browser: "other"))
  draw(other, "AB AC")
  click_all(other, ["Hold C", "Listen"])
  store_save(tab, saved_text(other), is_heard: false)
  draw(tab, "BD")
  tab.reload()
  expect threads(tab) == "AB AC"
  expect tab.is_visible("1 take · par 3")
}

test "a missed save of another centipede doesn't take a move off the screen" {
  (tab, other) = (open_tab("/"), open_tab("/", browser: "other"))
  other.click("Otto")
  draw(other, "EF")
  store_save(tab, saved_text(other), is_heard: false)
  draw(tab, "BD")
  expect threads(tab) == "BD"
  tab.click("Otto")
  expect threads(tab) == "EF"
}

test "a letter that was tapped isn't left ringed once another tab has finished the drawing" {
  (one, other) = (open_tab("/"), open_tab("/"))
  draw(other, "AB AC CD")
  one.click("Thread A")
  expect one.count(css(".picked")) == 1
  other.click("Check")
  expect one.is_visible("Even it out") and one.count(css(".picked")) == 0
}

type Replacement = other_centipede | start_over | other_tab_starts_over

test "a half-drawn thread never carries over into another game" {
  (one, other) = (open_tab("/"), open_tab("/"))
  draw(one, "AB C")
  expect one.count(css(".picked")) == 1
  match each(Replacement.all) {
    :other_centipede => one.click("Mabel")
    :start_over => start_over(one)
    :other_tab_starts_over => start_over(other)
  }

  expect one.count(css(".picked")) == 0
}

test "a wild centipede is called up by its number" {
  tab = open_tab("/")
  tab.click("Wild")
  tab.type("Wild No.", "0")
  expect tab.is_disabled("Go") and tab.count(css(".drum")) == 8
  expect tab.is_visible("From 1 to 9999")
  tab.type("Wild No.", "43")
  tab.click("Go")
  click_all(tab, ["Pip", "Wild"])
  expect tab.value("Wild No.") == "43" and tab.count(css(".drum")) == 10
}

test "the page hatches the same Wild No. 1 as ever, and shows its par" {
  tab = open_tab("/")
  tab.click("Wild")
  expect tab.is_visible("0 takes · par 7")
  draw(tab, "AC AF AG BD BE BF CD CE CG FH GH")
  tab.click("Check")
  expect pauses(tab) == "1 1 5 2 6 6 8 2"
}

test "the whole band can be played through, and leads on to the wild" {
  set_time_limit(120s)
  tab = open_tab("/")
  for drummer in Drummer.all {
    draw(tab, drummer.links)
    tab.click("Check")
    while tab.count(role(:button, "Hint")) == 1 { tab.click("Hint") }
    tab.click("Next centipede")
  }

  expect tab.texts(css(".stars")) == List.filled(7, "★★") and tab.is_visible("Another")
}

test "going from a long centipede's tuning to a short one's shows the short one" {
  tab = open_tab("/")
  draw(tab, "AB AC CD")
  click_all(tab, ["Check", "Otto"])
  draw(tab, "AB AC BD CD CE BF EF")
  tab.click("Check")
  expect tab.count(css(".thread.idle")) == 1 and caption(tab).contains("A dotted thread")
  expect tab.count(css(".cue")) == 7
  tab.click("Pip")
  expect pauses(tab) == "2 2 5 2"
}
