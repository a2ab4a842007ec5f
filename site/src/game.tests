import ./levels { Level }
import ./notation { links_of }
import ./timing { link_between }
import ./wild { hatch }

fn pip_drawn(pairs: Str) -> Game {
  var game = Game(Level.band(:pip).puzzle())
  for link in links_of(pairs) { game.toggle_link(link) }
  game
}

fn holding(feet: [Foot]) -> Holds {
  var holds = Holds(9)
  for foot in feet { holds.toggle(foot) }
  holds
}

test "a take counts once, in whichever order its feet were held" {
  var game = pip_drawn("")
  game.listen(holding([]))
  game.listen(holding([2, 1]))
  game.listen(holding([1, 2]))
  expect game.takes_used() == 1 and game.heard(1).times == [2, 7, 10, 12]
}

test "a wrong guess is refuted once, and after that the new take contradicts it" {
  var game = pip_drawn("AB AC BD")
  expect game.check() == :refuted(1)
  expect game.check() == :contradicted(1)
  expect game.takes_used() == 1 and game.phase() is :mapping
}

test "any wrong drawing gets a take that shows it up" (seed: u16, changes: List<(u8, u8)>) {
  puzzle = hatch(seed, 6, 2)
  var game = Game(puzzle)
  for link in puzzle.links { game.toggle_link(link) }
  for (one, other) in changes[..min(changes.size, 3)] {
    game.toggle_link(link_between(one % 6, other % 6) else continue)
  }

  match game.check() {
    :right => expect game.phase() is :tuning
    :refuted(number) | :contradicted(number) => expect not game.objections_from(number).is_empty()
  }
}

test "pauses change only between the right drawing and the even roll" {
  var game = pip_drawn("AB AC CD")
  game.set_pause(2, 4)
  expect game.follow_pause_hint() is none
  expect game.check() is :right
  expect game.tuned_times() == [2, 4, 7, 9] and game.stars(3).is_empty()
  game.set_pause(2, 4)
  game.set_pause(2, 3)
  game.reset_pauses()
  expect game.tuned_times() == [2, 4, 6, 8] and game.stars(3).size == 3
}

test "par itself earns the star for takes, and a hint loses its own" {
  var game = pip_drawn("AB AC CD")
  game.listen(holding([0]))
  game.listen(holding([1]))
  expect game.check() is :right
  expect game.follow_pause_hint() == 2
  expect game.stars(2) == [:few_takes, :no_guessing] and game.stars(1) == [:no_guessing]
}
