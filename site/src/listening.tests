// Holding feet, and hearing and seeing the take.
import test_tabs { css, open_tab, wait }
import ./helpers {
  SilentSpeaker, caption, click_all, drum_times, marks, sounding, style_number, threads, times_in,
  woodblock_times,
}
import ./speaker { Speaker }

with test_tabs, Speaker = SilentSpeaker {}

test "a snail sits on each held foot, and there are only two snails" {
  tab = open_tab("/")
  click_all(tab, ["Hold A", "Hold B", "Hold D"])
  expect tab.count(css(".snail")) == 2
  expect tab.count(css(".foot-1 .snail")) == 1 and tab.count(css(".foot-3 .snail")) == 1
  expect tab.texts(css(".foot-3 .drum-label")) == ["+3"]
  tab.click("Hold D")
  expect tab.count(css(".foot-3 .snail")) == 0
}

test "a held fill is played beside the original, and each drum rings on its beat" {
  tab = open_tab("/")
  tab.click("Hold C")
  tab.click("Listen")
  expect woodblock_times() == [220, 440, 770, 990] and drum_times() == [220, 440, 1100, 1320]
  expect times_in(:left) == woodblock_times() and times_in(:right) == drum_times()
  wait(1s)
  expect tab.count(css(".ripple")) == 0
  wait(250ms)
  expect tab.count(css(".foot-2 .ripple")) == 1 and tab.is_visible("Stop")
  wait(1s)
  expect tab.is_visible("Listen")
}

test "the original can come first, and slowly" {
  tab = open_tab("/")
  click_all(tab, ["Hold D", "Original first", "Slow", "Listen"])
  expect drum_times() == [440, 880, 1540, 1980, 3740, 4180, 4840, 5940]
  expect times_in(:left) == [440, 880, 1540, 1980] and times_in(:right).size == 4
}

test "with no snail, the original is played just once, in both ears" {
  tab = open_tab("/")
  if each(false, true) { tab.click("Original first") }
  tab.click("Listen")
  expect times_in(:both) == [220, 440, 770, 990] and sounding().size == 4
}

test "stopping, or moving a snail, cuts the sound off" {
  tab = open_tab("/")
  tab.click("Listen")
  expect sounding().size == 4
  tab.click(each("Stop", "Hold A"))
  expect sounding().is_empty() and tab.is_visible("Listen")
}

test "the score gives nothing away until a take has been heard" {
  tab = open_tab("/")
  tab.click("Hold A")
  tab.click("Hold C")
  tab.type("Ticks to hold A", "1")
  expect tab.texts(css(".lateness")) == ["?", "?", "?", "?"]
  expect marks(tab, ".beat") == [0, 0, 0, 0]
  tab.click("Listen")
  wait(900ms)
  expect tab.texts(css(".lateness")) == ["1 late", "1 late", "?", "?"]
  wait(2s)
  expect tab.texts(css(".lateness")) == ["1 late", "1 late", "4 late", "4 late"]
  expect marks(tab, ".ghost-beat") == [2, 4, 7, 9] and marks(tab, ".beat") == [3, 5, 11, 13]
  expect marks(tab, ".held") == [2, 0, 8, 0] and marks(tab, ".held", "--to") == [3, 0, 11, 0]
  expect marks(tab, ".waited") == [0, 4, 7, 9] and marks(tab, ".waited", "--to") == [0, 5, 8, 13]
}

test "one snail's slider pushes the other's down" {
  tab = open_tab("/")
  tab.click("Hold A")
  tab.click("Hold C")
  tab.type("Ticks to hold C", "8")
  expect tab.value("Ticks to hold A") == "1" and tab.is_visible("Two snails share 9 ticks.")
}

test "the notebook lists each take once, and plays it again for free" {
  tab = open_tab("/")
  click_all(tab, ["Hold C", "Listen", "Stop", "Listen", "Hold C", "Hold B", "Listen", "Stop"])

  expect tab.texts(css(".take b")) == ["Held B by 3", "Held C by 3", "The original"]
  expect tab.texts(css(".outcome")) == ["No other foot was late", "Late: D +3", "No foot held"]
  tab.click(css(".take b", text: "Held C by 3"))
  wait(3s)
  expect drum_times() == [220, 440, 1100, 1320]
  expect tab.texts(css(".lateness")) == ["on time", "on time", "3 late", "3 late"]
  expect tab.is_visible("2 takes · par 3")
}

test "a muted fill still plays out in the score" {
  tab = open_tab("/")
  click_all(tab, ["Listen", "Mute", "Hold D", "Listen"])
  wait(2s)
  expect sounding().is_empty() and marks(tab, ".beat") == [2, 4, 7, 12]
}

test "unmuting brings back the rest of the fill" {
  tab = open_tab("/")
  click_all(tab, ["Mute", "Listen"])
  wait(600ms)
  tab.click("Mute")
  expect sounding().map(note => note.voice) == [:drum(2), :drum(3)]

  // The last frame was at most 17 ms ago, and the first came at most 17 ms after the click.
  expect 770 - 600 <= drum_times()[0] <= 770 - 600 + 34 and drum_times()[1] == drum_times()[0] + 220
}

test "a slider cuts the sound off, and leaves a tick for the other snail" {
  tab = open_tab("/")
  click_all(tab, ["Hold A", "Hold C", "Slow", "Listen"])
  expect woodblock_times() == [440, 880, 1540, 1980] and drum_times() == [1100, 1540, 2860, 3300]
  expect tab.texts(css(".outcome")) == ["Listening…", "No foot held"]
  expect tab.attribute("Ticks to hold A", "max") == "8"
  tab.type("Ticks to hold A", "2")
  expect sounding().is_empty()

  // C is held too, but it's later than its own snail made it.
  expect tab.texts(css(".outcome")) == ["Late: B +3, C +6, D +6", "No foot held"]
}

test "the playhead keeps up with the sound, and the score has room for the latest beat" {
  tab = open_tab("/")
  tab.click("Hold A")
  tab.type("Ticks to hold A", "9")
  tab.click("Listen")
  wait(1800ms)
  style = tab.attribute(css(".playhead"), "style") else ""
  tick = (style.cut(':').1 else "").cut(';').0.trim().to_float() else 0.0

  // That's 1,720 ms after the lead-in, less a frame of 17 ms at each end.
  expect 1686.0 <= tick * 110.0 <= 1720.0
  wait(1s)
  expect marks(tab, ".beat") == [11, 13, 16, 18] and style_number(tab, ".score", "--ticks") == 19
}

test "Mabel's small delay vanishes, and one more tick gets through" {
  tab = open_tab("/")
  click_all(tab, ["Mabel", "Hold B"])
  for ticks in ["5", "6"] {
    tab.type("Ticks to hold B", ticks)
    click_all(tab, ["Listen", "Stop"])
  }

  expect tab.texts(css(".outcome"))
    == ["Late: D +1, E +1", "No other foot was late", "No foot held"]
}

test "the snails get each centipede's own limit, whether the last one's was longer or shorter" {
  tab = open_tab("/")
  for (name, limit) in [("Maestro", "19"), ("Pip", "9"), ("Mabel", "12")] {
    click_all(tab, [name, "Hold A"])
    expect tab.attribute("Ticks to hold A", "max") == limit
    tab.click("Hold B")
    expect tab.is_visible("Two snails share {limit} ticks.")
  }

  tab.reload()
  click_all(tab, ["Hold A", "Hold B"])
  expect tab.is_visible("Two snails share 12 ticks.")
}
