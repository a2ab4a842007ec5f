import ./answer { is_idle, waits_for }
import ./evidence { Take, objection_at }
import ./holds { Hold }
import ./timing { Link }

// Every wrong set of leaders for one foot, with the rest of the drawing left out.
fn wrong_guesses(puzzle: Puzzle) -> List<(Size, List<Link>)> {
  var guesses = List<(Size, List<Link>)>()
  for follower in 1..puzzle.feet() {
    needed =
      puzzle.links.filter(link => link.follower == follower and not is_idle(puzzle.links, link))
    for choice in 0..(1 << follower) {
      guess = List
        .filled_by(follower, leader => Link { leader, follower })
        .filter(link => (choice >> link.leader) % 2 == 1)
      is_right = needed.all(link => guess.has(link))
        and guess.all(link => waits_for(puzzle.links, follower, link.leader))
      if not is_right { guesses.push((follower, guess)) }
    }
  }

  guesses
}

// Reads takes such as "A9 B3+C5".
fn read_takes(plan: Str) -> List<List<Hold>> {
  plan.words().list().map(word => {
    word.split('+')
      .list()
      .map(part => Hold { foot: part[0] - 'A', ticks: part[1..].to_int() else panic("no ticks") })
  })
}

table plan_for(drummer: Drummer) -> Str {
  :pip     => "A1+B8 C9"
  :mabel   => "A1+B11 D12"
  :otto    => "A1+C8 B9"
  :juno    => "B5+C8 A1+B12"
  :basil   => "B10+C5 A1+C14 D15"
  :zelda   => "C1+E15 A1+D15 B1+F15"
  :maestro => "B9+D10 A4+H15 C19"
}

test "each drummer's links can be known for certain within par" {
  drummer = each(Drummer.all)
  puzzle = Level.band(drummer).puzzle()
  takes = read_takes(plan_for(drummer))
  expect takes.size <= drummer.par
  var guesses = wrong_guesses(puzzle)
  for holds in takes + [List<Hold>()] {
    expect holds.sum(hold => hold.ticks) <= puzzle.patience
    heard = Take { holds, times: puzzle.play(holds) }
    guesses.retain(((foot, guess)) => objection_at(guess, puzzle.times, heard, foot) is none)
  }

  expect guesses.is_empty()
}

test "a wild centipede has from seven to ten feet" (number: WildNumber) {
  expect 7 <= Level.wild(number).puzzle().feet() <= 10
}
