import test_tabs { css, open_tab, role }
import ./dice { Dice }
import ./helpers {
  SilentSpeaker, caption, click_all, draw, finish_pip, open_name, pauses, sounding, threads,
}
import ./levels { Drummer }
import ./speaker { Speaker }

with test_tabs, Speaker = SilentSpeaker {}

data LoadedDice { is_high: Bool }

LoadedDice is Dice {
  fn below(self, n: Int) -> Int {
    if @is_high { n - 1 } else { 0 }
  }
}

// The wild numbers that open after the band's last centipede, and then after "Another".
fn numbers_drawn() -> List<Text> {
  tab = open_tab("/")
  tab.click("Maestro")
  draw(tab, Drummer.maestro.links)
  tab.click("Check")
  while tab.count(role(:button, "Hint")) == 1 { tab.click("Hint") }
  tab.click("Next centipede")
  after_band = tab.value("Wild No.")
  tab.type("Wild No.", "43")
  tab.click("Go")
  tab.click("Another")
  [after_band, tab.value("Wild No.")]
}

test "the lowest draw opens Wild No. 1" with Dice = LoadedDice { is_high: false } {
  expect numbers_drawn() == ["1", "1"]
}

test "the highest draw opens Wild No. 9999" with Dice = LoadedDice { is_high: true } {
  expect numbers_drawn() == ["9999", "9999"]
}

test "the page's own dice vary" {
  numbers = numbers_drawn()
  expect numbers[0] != numbers[1]
}

test "changing centipede drops what was half done, and keeps the work" {
  tab = open_tab("/")
  tab.click("Maestro")
  draw(tab, "HJ")
  click_all(tab, ["Hold J", "Listen", "Thread I", "Pip"])
  expect sounding().is_empty() and tab.count(css(".snail, .picked, .drawn")) == 0
  tab.click("Maestro")
  tab.reload()
  expect threads(tab) == "HJ" and tab.is_visible("1 take · par 6")
}

test "going from a long centipede's tuning to a short one's shows the short one" {
  tab = open_tab("/")
  draw(tab, "AB AC CD")
  click_all(tab, ["Check", "Otto"])
  draw(tab, "AB AC BD CD CE BF EF")
  tab.click("Check")
  expect tab.count(css(".thread.idle")) == 1 and caption(tab).contains("A dotted thread")
  expect tab.count(css(".cue")) == 7
  tab.click("Pip")
  expect pauses(tab) == "2 2 5 2"
}

test "a wild centipede is called up by its number" {
  tab = open_tab("/")
  tab.click("Wild")
  tab.type("Wild No.", "0")
  expect tab.is_disabled("Go") and tab.count(css(".drum")) == 8
  expect tab.is_visible("From 1 to 9999")
  tab.type("Wild No.", "43")
  tab.click("Go")
  click_all(tab, ["Pip", "Wild"])
  expect tab.value("Wild No.") == "43" and tab.count(css(".drum")) == 10
}

test "the page hatches the same Wild No. 1 as ever, and shows its par" {
  tab = open_tab("/")
  tab.click("Wild")
  expect tab.is_visible("0 takes · par 7")
  draw(tab, "AC AF AG BD BE BF CD CE CG FH GH")
  tab.click("Check")
  expect pauses(tab) == "1 1 5 2 6 6 8 2"
}

test "the whole band can be played through, and leads on to the wild" {
  set_time_limit(120s)
  tab = open_tab("/")
  for drummer in Drummer.all {
    draw(tab, drummer.links)
    tab.click("Check")
    while tab.count(role(:button, "Hint")) == 1 { tab.click("Hint") }
    tab.click("Next centipede")
  }

  expect tab.texts(css(".stars")) == List.filled(7, "★★") and tab.is_visible("Another")
}

test "Next centipede ignores the second click of a double click" {
  tab = open_tab("/")
  finish_pip(tab, "")

  // A click's detail is its count.
  tab.fire_event("Next centipede", "click", detail: "2")
  expect open_name(tab) == "Pip" and tab.is_visible("An even roll!")
  tab.click("Next centipede")
  expect open_name(tab) == "Mabel"
}
