import test_tabs { css, open_tab, wait }
import ./helpers { SilentSpeaker, caption, click_all, draw, drum_times, start_over, threads }
import ./layout { thread_path }
import ./notation { links_of }
import ./speaker { Speaker }

with test_tabs, Speaker = SilentSpeaker {}

test "two taps draw a thread in either order, and two more erase it" {
  tab = open_tab("/")
  draw(tab, "DC AB BB AC")
  expect threads(tab) == "AB AC CD"
  draw(tab, "BA")
  tab.click("Erase: C waits for A")
  expect threads(tab) == "CD"
  expect tab.attribute(css(".thread"), "d") == thread_path(links_of("CD")[0])
}

test "a thread can be drawn from the keyboard" {
  tab = open_tab("/")
  tab.press_in("Thread B", "enter")
  expect tab.count(css(".picked")) == 1
  tab.press_in("Thread D", "enter")
  expect threads(tab) == "BD" and tab.count(css(".picked")) == 0
}

test "a drag draws a thread only if it ends on another letter" {
  tab = open_tab("/")
  for target in ["Thread C", "Hold D", "Listen"] {
    tab.point_at("Thread A", 30.0, 30.0)
    tab.pointer_down()
    tab.point_at(target, 30.0, 30.0)
    expect tab.count(css(".loose")) == 1
    tab.pointer_up()
    expect threads(tab) == "AC" and tab.count(css(".loose, .picked")) == 0
  }
}

test "a touch that's interrupted draws nothing" {
  tab = open_tab("/")
  tab.finger_down("Thread A", 30.0, 30.0)
  tab.finger_move("Thread C", 30.0, 30.0)
  expect tab.count(css(".loose")) == 1
  tab.cancel_touch()
  expect tab.count(css(".drawn, .loose, .picked")) == 0
  tab.tap("Thread A")
  tab.tap("Thread B")
  expect threads(tab) == "AB"
}

test "a wrong drawing is answered with a take, which the notebook marks until it fits" {
  tab = open_tab("/")
  expect tab.is_disabled("Check")
  draw(tab, "AB AC AD")
  tab.click("Check")
  expect drum_times() == [220, 440, 1760, 1980]
  why = "Foot D was 9 late, but by your threads it would be on time."
  expect caption(tab) == "Not quite, and Pip plays a new take to show why. {why}"
  tab.click("Check")
  expect caption(tab) == "Not yet: look at this take again. {why}"
  wait(3s)
  expect tab.texts(css(".fit")) == [why, "Fits your threads"]
  expect tab.is_visible("1 take · par 3")
  draw(tab, "CD")
  expect tab.texts(css(".fit")) == ["Fits your threads", "Fits your threads"]
  expect tab.count(css(".wrong")) == 0
  expect tab.attribute(css(".thread.idle"), "d") == thread_path(links_of("AD")[0])
}

test "a thread that the original already rules out is refused for free, with the reason" {
  tab = open_tab("/")
  tab.click("Otto")
  draw(tab, "BC")
  tab.click("Check")
  expect caption(tab) == "Not yet: look at this take again. Foot C struck without waiting for B."
  expect tab.is_visible("0 takes · par 4") and tab.count(css(".wrong")) == 1
}

test "on a phone, checking brings the verdict into view" {
  tab = open_tab("/")
  tab.resize(360, 500)
  tab.click("Maestro")
  draw(tab, "BC")
  tab.click("Check")
  wait(1s)
  expect 0.0 <= tab.bounding_box(css(".caption")).y < 440.0
}

test "a refuting take moves the slider all the way, even after two feet were held" {
  tab = open_tab("/")
  tab.tap("Hold A")
  tab.tap("Hold C")
  draw(tab, "AB AC")
  tab.click("Check")
  expect tab.value("Ticks to hold C") == "9" and tab.count(css(".snail")) == 1
}

test "a second finger neither moves a thread nor ends it, wherever it lands" {
  set_time_limit(120s)
  tab = open_tab("/")
  tab.finger_down("Thread A", 30.0, 30.0)
  tab.finger_move("Thread C", 30.0, 30.0)
  landing = each(css(".picture"), "Thread A", "Thread B", "Hold B", css(".caption"))
  tab.finger_down(landing, 5.0, 5.0, finger: 2)
  if each(true, false) { tab.finger_move("Thread D", 30.0, 30.0, finger: 2) }
  tab.finger_up(finger: 2)
  expect tab.count(css(".loose")) == 1 and tab.count(css(".drawn, .picked")) == 0
  tab.finger_up()
  expect threads(tab) == "AC"
}

test "the verdict is about the take that's replayed, and goes with the next move" {
  tab = open_tab("/")
  click_all(tab, ["Hold C", "Hold D", "Listen", "Hold C", "Listen"])
  draw(tab, "AB AC AD")
  tab.click("Thread B")
  tab.click("Check")
  expect tab.texts(css(".take[aria-current=true] b")) == ["Held C by 3 and D by 3"]
  expect drum_times() == [220, 440, 1100, 1650]
  expect caption(tab).ends_with("Foot D was 6 late, but by your threads it would be 3 late.")
  tab.click("Hold A")
  expect caption(tab).ends_with("Join their letters with a thread.")
}

test "a verdict stays while its take is heard again" {
  tab = open_tab("/")
  draw(tab, "AB AC AD")
  tab.click("Check")
  verdict = caption(tab)
  click_all(tab, ["Stop", "Listen"])
  expect verdict.starts_with("Not quite") and caption(tab) == verdict
  expect tab.count(css(".wrong")) == 1
}

test "a second finger that lands on a letter doesn't take the thread from the first" {
  tab = open_tab("/")
  tab.finger_down("Thread A", 30.0, 30.0)
  tab.finger_move("Thread C", 30.0, 30.0)
  tab.finger_down("Thread D", 30.0, 30.0, finger: 2)
  tab.finger_up(finger: 2)
  tab.finger_up()
  expect threads(tab) == "AC" and tab.count(css(".picked")) == 0
}

test "a touch that the browser takes for scrolling leaves a tapped letter alone" {
  tab = open_tab("/")
  tab.resize(360, 500)
  tab.tap("Thread A")
  tab.finger_down("Hold C", 10.0, 30.0)
  tab.finger_move("Hold C", 10.0, -30.0)
  tab.finger_up()
  tab.tap("Thread B")
  expect threads(tab) == "AB"
}

type Replacement = other_centipede | start_over | other_tab_starts_over

test "a half-drawn thread never carries over into another game" {
  (one, other) = (open_tab("/"), open_tab("/"))
  draw(one, "AB C")
  expect one.count(css(".picked")) == 1
  match each(Replacement.all) {
    :other_centipede => one.click("Mabel")
    :start_over => start_over(one)
    :other_tab_starts_over => start_over(other)
  }

  expect one.count(css(".picked")) == 0
}
