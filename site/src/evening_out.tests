import test_tabs { BrowserTab, css, open_tab, wait }
import ./helpers {
  SilentSpeaker, caption, click_all, draw, drum_times, marks, pauses, sounding, style_number,
  times_in, woodblock_times,
}
import ./speaker { Speaker }

with test_tabs, Speaker = SilentSpeaker {}

fn mapped_pip() -> BrowserTab {
  tab = open_tab("/")
  tab.click("Hold A")
  draw(tab, "AB AC CD AD")
  tab.click("Check")
  wait(2s)
  tab
}

test "a right drawing sends the snails off and reveals the pauses" {
  tab = mapped_pip()
  expect caption(tab).starts_with("That’s how Pip does it!")
  expect tab.count(css(".snail")) == 0 and tab.count(css(".thread")) == 3
  expect pauses(tab) == "2 2 5 2"
  expect tab.texts(css(".foot-2 .drum-label")) == ["5"]
  expect marks(tab, ".pause") == [0, 2, 2, 7] and marks(tab, ".pause", "--to") == [2, 4, 7, 9]
  expect marks(tab, ".cue", "--to") == [0, 2, 2, 7]
  expect marks(tab, ".cue") == [0, 2, 2, 7] and marks(tab, ".cue", "--rows") == [0, 1, 2, 1]
  expect List.filled_by(
    4,
    index => style_number(tab, ".goal:nth-of-type({index + 1})", "--at") else 0,
  ) == [2, 4, 6, 8]
  expect tab.texts(css(".gaps li")) == ["2", "3", "2"]
}

test "a changed pause moves its followers, and uses up the allowance until it's put back" {
  tab = mapped_pip()
  tab.click("Lengthen A")
  expect tab.texts(css(".foot-0 .drum-label")) == ["3"]
  expect marks(tab, ".beat") == [3, 5, 8, 10] and marks(tab, ".ghost-beat") == [2, 4, 7, 9]
  expect style_number(tab, ".all-feet .foot-3", "--at") == 10
  expect tab.is_visible("1 of 1 pause changed") and tab.is_disabled("Shorten C")
  tab.click("Listen")
  expect drum_times() == [330, 550, 880, 1100] and woodblock_times().is_empty()
  tab.click(each("Shorten A", "Put pauses back"))
  expect tab.is_visible("0 of 1 pause changed") and tab.is_enabled("Shorten C")
  tab.reload()
  expect tab.is_visible("0 of 1 pause changed")
}

test "with Original first, the stumble comes before the tuned fill" {
  tab = mapped_pip()
  click_all(tab, ["Lengthen C", "Original first", "Listen"])
  expect times_in(:left) == [220, 440, 770, 990] and times_in(:right) == [1870, 2090, 2530, 2750]
}

test "the even roll ends on the cymbal, with three stars" {
  tab = mapped_pip()
  tab.click("Shorten C")
  expect tab.is_visible("An even roll!") and marks(tab, ".beat") == [2, 4, 6, 8]
  expect drum_times()[..4] == [192, 384, 576, 768]
  expect sounding().last()?.voice is some(:cymbal)
  expect tab.count(css(".earned")) == 3
}

test "a wrong guess and a hint each cost a star" {
  tab = open_tab("/")
  draw(tab, "AB AC")
  tab.click("Check")
  draw(tab, "CD")
  tab.click("Check")
  tab.click("Hint")
  expect tab.texts(css(".earned")) == ["At most 3 takes (you used 1)"]
}

test "an even roll that isn't the cure wins too, and is the one that's played" {
  tab = open_tab("/")
  tab.click("Mabel")
  draw(tab, "AB AC BD CD DE")
  tab.click("Check")
  expect tab.is_disabled("Shorten B")
  for _ in 0..3 { tab.click("Lengthen B") }
  expect tab.texts(css(".gaps li")) == ["4", "2", "2", "2"] and tab.count(css(".happy")) == 0
  for _ in 0..4 { tab.click("Shorten C") }
  expect tab.is_visible("An even roll!") and tab.count(css(".happy")) == 1
  expect drum_times()[..5] == [192, 576, 384, 768, 960]
  expect tab.is_disabled("Shorten C") and tab.is_disabled("Lengthen C")
}

test "a pause stops at 9, the score makes room for it, and the caption says why the rest are shut" {
  tab = mapped_pip()
  for _ in 0..7 { tab.click("Lengthen D") }
  expect tab.is_disabled("Lengthen D") and tab.is_disabled("Lengthen A")
  expect marks(tab, ".beat") == [2, 4, 7, 16] and style_number(tab, ".score", "--ticks") == 17
  expect caption(tab).starts_with("That’s as many pauses as you may change.")
}

test "changing a pause cuts the sound off, but a snail's key no longer does anything" {
  tab = mapped_pip()
  click_all(tab, ["Lengthen A", "Slow", "Listen"])
  tab.press("c")
  expect drum_times() == [660, 1100, 1760, 2200] and tab.count(css(".snail")) == 0
  tab.click(each("Lengthen A", "Put pauses back"))
  expect sounding().is_empty()
}

test "the last hint starts the finale" {
  tab = mapped_pip()
  tab.click("Hint")
  expect sounding().last()?.voice is some(:cymbal)
}

test "one take over par loses its star, here and in the lineup" {
  tab = open_tab("/")
  for name in ["A", "B", "C", "D"] {
    tab.click("Hold {name}")
    tab.click("Listen")
  }

  draw(tab, "AB AC CD")
  click_all(tab, ["Check", "Shorten C"])
  expect tab.texts(css(".earned")) == ["No wrong guesses", "No hints"]
  expect tab.texts(css(".stars")) == ["★★"]
}
