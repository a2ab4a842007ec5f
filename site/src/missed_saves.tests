// A tab can be behind the save, since the browser may be slow to tell it of another tab's move.
import json
import test_tabs { BrowserTab, css, open_blank_tab, open_tab, role }
import ./helpers {
  Move, Moves, SilentSpeaker, caption, click_all, draw, make_move, opened, pauses, saved_progress,
  saved_text, sounding, start_over, store_save, threads,
}
import ./levels { Level }
import ./progress { Progress }
import ./speaker { Speaker }

with test_tabs, Speaker = SilentSpeaker {}

const pip = Level.band(:pip)
const mabel = Level.band(:mabel)

fn progress_after(take progress: Progress, moves: Moves) -> Progress {
  for (is_mabel, move) in moves {
    level = if is_mabel { mabel } else { pip }
    var game = progress.game_at(level)
    make_move(edit game, move)
    expect progress.record(level, progress.game_at(level), game)
  }

  progress
}

type Control = listen | replay | thread | check | lengthen | put_back | hint | start_over

fn operate(tab: BrowserTab, control: Control) {
  is_mapping = tab.count(css(".take")) > 0
  match control {
    :listen => for key in ["b", "l"] { tab.press(key) }
    :replay => if is_mapping { tab.click(css("li:first-child > .take")) }
    :thread => if is_mapping { draw(tab, "BD") }
    :check => click_if_offered(tab, "Check")
    :lengthen => click_if_offered(tab, "Lengthen A")
    :put_back => click_if_offered(tab, "Put pauses back")
    :hint => click_if_offered(tab, "Hint")
    :start_over => start_over(tab)
  }
}

fn click_if_offered(tab: BrowserTab, label: Str) {
  if tab.count(role(:button, label)) == 1 and tab.is_enabled(label) { tab.click(label) }
}

test "a move counts just when its game is still the saved one, and never undoes a missed save" (
  seen_moves: Moves,
  missed_moves: Moves,
  control: Control,
) {
  set_time_limit(120s)
  seen = progress_after(Progress(), seen_moves)
  newest = progress_after(seen, missed_moves)
  behind = opened(json.encode(seen), browser: "behind")
  store_save(behind, json.encode(newest), is_heard: false)
  operate(behind, control)

  var expected = copy newest
  if newest.game_at(pip) == seen.game_at(pip) {
    up_to_date = opened(json.encode(newest), browser: "up to date")
    operate(up_to_date, control)
    expected = saved_progress(up_to_date)
  }

  for level in [pip, mabel] {
    expect saved_progress(behind).game_at(level) == expected.game_at(level)
    expect saved_progress(behind).best_stars(level) == expected.best_stars(level)
    expect saved_progress(behind).has_crown(level) == expected.has_crown(level)
  }
}

test "a hint that's dropped isn't announced, and isn't charged" {
  var seen = progress_after(Progress(), [(true, :solve)])
  seen.visit(mabel)
  (behind, other) =
    (opened(json.encode(seen), browser: "behind"), opened(json.encode(seen), browser: "other"))
  expect pauses(behind) == "2 1 6 2 2"
  other.click("Lengthen A")
  store_save(behind, saved_text(other), is_heard: false)
  behind.click("Hint")
  expect pauses(behind) == "3 1 6 2 2"
  expect caption(behind) == "When a foot moves, the feet that wait for it may move too."
  expect not saved_progress(behind).game_at(mabel).was_hinted
}

fn expect_dropped_silently(seen_moves: [Move], missed_moves: [Move], control: Control) {
  seen = progress_after(Progress(), seen_moves.map(move => (false, move)))
  newest = progress_after(seen, missed_moves.map(move => (false, move)))
  behind = opened(json.encode(seen), browser: "behind")
  store_save(behind, json.encode(newest), is_heard: false)
  operate(behind, control)
  expect sounding().is_empty()
  expect behind.screen() == opened(json.encode(newest), browser: "up to date").screen()
}

test "a move that's dropped during the drawing shows and plays nothing of itself" {
  control = each(Control.listen, :replay, :thread, :check, :hint, :start_over)
  expect_dropped_silently([:toggle(0, 1)], [each(Move.toggle(2, 3), :solve)], control)
}

test "a move that's dropped during the tuning shows and plays nothing of itself" {
  control = each(Control.lengthen, :put_back, :hint, :start_over)
  missed: List<Move> = if each(true, false) {
    [:set_pause(0, 4)]
  } else {
    [:pause_hint, :pause_hint]
  }

  expect_dropped_silently([:solve, :set_pause(0, 3)], missed, control)
}

test "a tab that missed another's save doesn't save its old game over it" {
  (tab, other) = (open_tab("/"), open_tab("/", browser: "other"))
  draw(other, "AB AC")
  click_all(other, ["Hold C", "Listen"])
  store_save(tab, saved_text(other), is_heard: false)
  draw(tab, "BD")
  tab.reload()
  expect threads(tab) == "AB AC"
  expect tab.is_visible("1 take · par 3")
}

test "a missed save of another centipede doesn't take a move off the screen" {
  (tab, other) = (open_tab("/"), open_tab("/", browser: "other"))
  other.click("Otto")
  draw(other, "EF")
  store_save(tab, saved_text(other), is_heard: false)
  draw(tab, "BD")
  expect threads(tab) == "BD"
  tab.click("Otto")
  expect threads(tab) == "EF"
}
