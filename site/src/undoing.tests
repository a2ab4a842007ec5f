// Undo, as a player meets it.
import test_tabs { BrowserTab, css, open_tab, role, wait }
import ./helpers {
  SilentSpeaker, caption, click_all, draw, hear, pauses, saved_text, sounding, start_over,
  store_save, threads,
}
import ./notation { letter }
import ./speaker { Speaker }

with test_tabs, Speaker = SilentSpeaker {}

fn mapped_mabel() -> BrowserTab {
  tab = open_tab("/")
  tab.click("Mabel")
  draw(tab, "AB AC BD CD DE")
  tab.click("Check")
  tab
}

test "Undo takes back the threads, latest first, and says which" {
  tab = open_tab("/")
  expect tab.is_disabled("Undo")
  draw(tab, "AB AC BD")
  tab.click("Undo")
  expect threads(tab) == "AB AC" and caption(tab) == "“D waits for B” was taken back."
  click_all(tab, ["Undo", "Undo"])
  expect threads(tab) == "" and tab.is_disabled("Undo")
}

test "Undo brings back threads that were erased either way, until a right Check" {
  tab = open_tab("/")
  draw(tab, "AB AC CD AB")
  tab.click("Erase: D waits for C")
  expect threads(tab) == "AC"
  tab.click("Undo")
  expect threads(tab) == "AC CD"
  expect caption(tab) == "Erasing “D waits for C” was taken back, so it’s drawn again."
  tab.click("Undo")
  expect threads(tab) == "AB AC CD" and tab.is_enabled("Undo")
  tab.click("Check")
  expect caption(tab).starts_with("That’s how Pip does it!") and tab.is_disabled("Undo")
}

test "a change that was taken back never comes back" {
  tab = open_tab("/")
  draw(tab, "AB AC")
  tab.click("Undo")
  draw(tab, "CD")
  tab.click("Undo")
  expect threads(tab) == "AB"
  tab.click("Undo")
  expect threads(tab) == "" and tab.is_disabled("Undo")
}

test "Undo takes back Put pauses back and each press, and is gone once the roll is even" {
  tab = mapped_mabel()
  expect pauses(tab) == "2 1 6 2 2"
  click_all(tab, ["Shorten C", "Lengthen B", "Put pauses back", "Undo"])
  expect pauses(tab) == "2 2 5 2 2" and tab.is_visible("2 of 2 pauses changed")
  expect caption(tab) == "“Put pauses back” was taken back, so the pauses are as you had them."
  tab.click("Undo")
  expect pauses(tab) == "2 1 5 2 2"
  expect caption(tab) == "The change to B’s pause was taken back, so it’s 1 again."
  tab.click("Undo")
  expect pauses(tab) == "2 1 6 2 2" and tab.is_disabled("Undo")

  click_all(tab, ["Shorten C", "Shorten C", "Lengthen B"])
  expect pauses(tab) == "2 2 4 2 2" and tab.is_visible("An even roll!")
  expect tab.count(role(:button, "Undo")) == 0 and tab.count(css(".earned")) == 3
  (screen, saved) = (tab.screen(), saved_text(tab))
  tab.press("ctrl+z")
  expect tab.screen() == screen and saved_text(tab) == saved
  expect not sounding().is_empty()
}

test "opening another centipede and starting over each clear the steps" {
  tab = open_tab("/")
  draw(tab, "AB")
  tab.click("Mabel")
  expect tab.is_disabled("Undo")
  tab.click("Pip")
  expect threads(tab) == "AB" and tab.is_disabled("Undo")
  draw(tab, each("AC", "AB"))
  click_all(tab, ["Start over", "Cancel"])
  expect tab.is_enabled("Undo")
  start_over(tab)
  expect threads(tab) == "" and tab.is_disabled("Undo")
}

test "Undo takes back what a drawing hint did to the threads, but not its cost" {
  tab = open_tab("/")
  tab.click("Mabel")
  hear(tab, "B12")
  draw(tab, "AB BC")
  click_all(tab, ["Hint", "Hint"])
  expect threads(tab) == "AB CD"
  tab.click("Undo")
  expect threads(tab) == "AB" and caption(tab) == "“D waits for C” was taken back."
  tab.click("Undo")
  expect threads(tab) == "AB BC"
  draw(tab, "BC AC BD CD DE")
  click_all(tab, ["Check", "Lengthen B", "Shorten C", "Shorten C"])
  expect tab.texts(css(".earned")) == ["At most 4 takes (you used 1)", "No wrong guesses"]
}

test "a hint that only sets the snails isn't a step" {
  tab = open_tab("/")
  tab.click("Hint")
  expect caption(tab).ends_with("Press Listen.") and tab.is_disabled("Undo")
}

test "a hint that moves a pause by several ticks is one step, which is saved and still costs" {
  tab = mapped_mabel()
  click_all(tab, ["Lengthen A", "Lengthen A", "Hint"])
  expect pauses(tab) == "2 1 6 2 2"
  tab.click("Undo")
  expect caption(tab) == "The change to A’s pause was taken back, so it’s 4 again."
  tab.reload()
  expect pauses(tab) == "4 1 6 2 2" and tab.is_disabled("Undo")
  click_all(tab, ["Put pauses back", "Lengthen B", "Shorten C", "Shorten C"])
  expect tab.texts(css(".earned")) == ["At most 4 takes (you used 0)", "No wrong guesses"]
}

test "Undo reaches back past takes and a wrong guess, and leaves them and the snails alone" {
  tab = open_tab("/")
  draw(tab, "AB AC BD")
  hear(tab, "A2")
  tab.click("Check")
  expect caption(tab).starts_with("Not quite")
  tab.click("Undo")
  expect threads(tab) == "AB AC" and tab.count(css(".wrong")) == 0
  expect tab.is_visible("2 takes · par 3") and tab.count(css(".foot-2 .snail")) == 1
  draw(tab, "CD")
  click_all(tab, ["Check", "Shorten C"])
  expect tab.texts(css(".earned")) == ["At most 3 takes (you used 2)", "No hints"]
}

test "taking back a thread lets the fill play on, and taking back a pause stops it" {
  tab = open_tab("/")
  draw(tab, "AB AC CD BD")
  click_all(tab, ["Listen", "Undo"])
  expect sounding().size == 4
  click_all(tab, ["Check", "Lengthen A", "Listen"])
  expect sounding().size == 4
  tab.click("Undo")
  expect sounding().is_empty()
}

test "Undo's caption goes with the next move" {
  tab = open_tab("/")
  tab.click("Mabel")
  advice = caption(tab)
  draw(tab, "AB")
  tab.click("Undo")
  expect caption(tab) != advice
  move = each("Listen", "Hold E", "Thread")
  if move == "Thread" { draw(tab, "AB") } else { tab.click(move) }
  expect caption(tab) == advice
}

test "the key drops a half-drawn thread too, and a reload keeps its result but not the steps" {
  tab = open_tab("/")
  draw(tab, "AB AC D")
  expect tab.count(css(".picked")) == 1
  tab.press(each("ctrl+z", "meta+z"))
  expect threads(tab) == "AB" and tab.count(css(".picked")) == 0
  tab.reload()
  expect threads(tab) == "AB" and tab.is_disabled("Undo")
}

test "the key drops a thread that's being dragged, so letting go draws nothing" {
  tab = open_tab("/")
  draw(tab, "AB")
  tab.point_at("Thread A", 30.0, 30.0)
  tab.pointer_down()
  tab.point_at("Thread C", 30.0, 30.0)
  expect tab.count(css(".loose")) == 1
  tab.press("ctrl+z")
  tab.pointer_up()
  expect threads(tab) == "" and tab.count(css(".loose, .picked")) == 0
}

test "with nothing to take back, the key does as little as the disabled button" {
  tab = open_tab("/")
  draw(tab, "A")
  tab.press("ctrl+z")
  expect tab.count(css(".picked")) == 1
}

test "holding the key takes back one change, and there's no Redo" {
  tab = open_tab("/")
  draw(tab, "AB AC")
  for key in ["ctrl", "z"] { tab.key_down(key) }
  tab.key_repeat("z")
  for key in ["z", "ctrl"] { tab.key_up(key) }
  for key in ["ctrl+shift+z", "ctrl+y", "z"] { tab.press(key) }
  expect threads(tab) == "AB"
}

test "the key works after a press that disabled or removed the button with the focus" {
  tab = mapped_mabel()
  click_all(tab, ["Shorten C", "Put pauses back"])
  tab.press("ctrl+z")
  expect pauses(tab) == "2 1 5 2 2"
  tab.click("Pip")
  draw(tab, "AB")
  tab.click("Erase: B waits for A")
  tab.press("ctrl+z")
  expect threads(tab) == "AB"
}

test "the key is left to the Wild No. box and to dialogs, and a phone shows Undo with the letters" {
  tab = open_tab("/")
  tab.resize(390, 800)
  tab.click("Wild")
  draw(tab, "AC")
  tab.press_in("Wild No.", "ctrl+z")
  expect threads(tab) == "AC"
  for (opener, closer) in [("How to play", "Got it"), ("Start over", "Cancel")] {
    tab.click(opener)
    tab.press("ctrl+z")
    tab.click(css("dialog p:first-of-type"))
    tab.press("ctrl+z")
    tab.click(closer)
    expect threads(tab) == "AC"
  }

  boxes = tab.bounding_boxes(css(".on-letter")) + [tab.bounding_box("Undo")]
  expect boxes.size == 9
  for box in boxes {
    expect box.x >= 0.0 and box.x + box.width <= 390.0
    expect box.y >= 0.0 and box.y + box.height <= 800.0
  }

  tab.tap("Undo")
  expect threads(tab) == ""
}

test "on a small phone, Undo is in view with the stage, and a long caption doesn't move it" {
  tab = open_tab("/")
  (width, height) = each((320, 480), (360, 500), (740, 360))
  tab.resize(width, height)
  tab.click("Mabel")
  hear(tab, "B12")
  tab.click("Hint")
  wait(1s)
  place = tab.bounding_box("Undo")
  expect tab.bounding_box(css(".stage")).y > -1.0 and place.y + place.height <= F64(height)
  tab.click("Undo")
  expect tab.bounding_box("Undo") == place and not tab.overflows_horizontally(css("html"))
}

test "How to play explains Undo, and lists its key" {
  tab = open_tab("/")
  click_all(tab, ["How to play", "Keys"])
  expect tab.has_text(css("dialog"), "Undo. Each press takes back your latest change")
  expect tab.is_visible("Undo the latest change")
}

test "choosing the centipede that's already open keeps the steps" {
  tab = open_tab("/")
  tab.click("Wild")
  draw(tab, "AC")
  click_all(tab, [each("Wild", "Go"), "Undo"])
  expect threads(tab) == ""
}

test "steps don't carry over to a centipede whose threads are the same" {
  tab = open_tab("/")
  draw(tab, "AB AB")
  tab.click("Mabel")
  expect tab.is_disabled("Undo")
}

test "another tab's threads and pauses can't be undone here, and its own Undo is followed" {
  (one, other) = (open_tab("/"), open_tab("/"))
  draw(one, "AB")
  draw(other, "AC BD")
  expect one.is_disabled("Undo")
  other.click("Undo")
  expect threads(one) == "AB AC" and one.is_disabled("Undo")
  draw(one, "CD")
  other.click("Check")
  expect one.is_disabled("Undo")
  for tab in [one, other] { tab.click("Lengthen A") }
  expect one.is_disabled("Undo")
  other.click("Undo")
  expect pauses(one) == "3 2 5 2" and other.is_disabled("Undo")
}

test "the steps outlast another tab's take, hint and other centipede, and Undo keeps those" {
  (one, other) = (open_tab("/"), open_tab("/"))
  draw(one, "AB")
  click_all(other, ["Hint", "Listen", "Otto"])
  draw(other, "EF")
  one.click("Undo")
  expect threads(one) == "" and threads(other) == "EF" and one.is_visible("1 take · par 3")
}

test "another tab's Start over clears the steps, even if there were no threads to clear" {
  (one, other) = (open_tab("/"), open_tab("/"))
  draw(one, "AB AB")
  if each(true, false) { hear(one, "C3") } else { one.click("Hint") }
  expect one.is_enabled("Undo")
  start_over(other)
  expect one.is_disabled("Undo")
}

test "an Undo in a tab that missed a save is dropped without a word, and uses up no step" {
  (tab, other) = (open_tab("/"), open_tab("/", browser: "other"))
  for it in [tab, other] { draw(it, "AB") }
  has_drawn = each(true, false)
  if has_drawn { draw(other, "CD") } else { hear(other, "C3") }
  store_save(tab, saved_text(other), is_heard: false)
  tab.click("Undo")
  expect threads(tab) == threads(other) and caption(tab) == caption(other)
  expect tab.is_disabled("Undo") == has_drawn
}

test "steps go with a game that's lost to damage" {
  tab = open_tab("/")
  draw(tab, "AB AC")
  is_heard = each(true, false)
  store_save(tab, "not a save", is_heard: is_heard)
  if not is_heard { tab.click("Undo") }
  expect threads(tab) == "" and tab.is_disabled("Undo")
}

type Press =
  | thread(one: u8, other: u8)
  | nudge(foot: u8, is_up: Bool)
  | put_back
  | hint
  | undo
  | listen

type Presses = List<Press> where it.size <= 25

test "whatever is pressed, Undo goes back through just what the page has shown" (
  is_mapped: Bool,
  presses: Presses,
) {
  set_time_limit(120s)
  tab = if is_mapped { mapped_mabel() } else { open_tab("/") }
  var shown: List<Text> = [threads(tab) + pauses(tab)]
  for press in presses {
    labels: List<Text> = match press {
      :thread(one, other) => ["Thread {letter(one % 4)}", "Thread {letter(other % 4)}"]
      :nudge(foot, is_up) => ["{if is_up { "Lengthen" } else { "Shorten" }} {letter(foot % 5)}"]
      :put_back => ["Put pauses back"]
      :hint => ["Hint"]
      :undo => ["Undo"]
      :listen => ["Listen"]
    }

    if tab.count(role(:button, labels[0])) == 0 or tab.is_disabled(labels[0]) { continue }
    click_all(tab, labels)
    if tab.is_visible("An even roll!") { return }
    now = threads(tab) + pauses(tab)
    if press is :undo { _ = shown.pop() } else if shown.last() != now { shown.push(now) }
    expect shown.last() == now and tab.is_disabled("Undo") == (shown.size == 1)
  }

  for earlier in reverse shown[..shown.size - 1] {
    tab.click("Undo")
    expect threads(tab) + pauses(tab) == earlier
  }

  expect tab.is_disabled("Undo")
}
