import fnv
import ./answer { is_idle, waits_for }
import ./evidence { Take, objection_at }
import ./helpers { read_takes }
import ./holds { Hold }
import ./notation { letter }
import ./timing { Link }

// Every wrong set of leaders for one foot, with the rest of the drawing left out.
fn wrong_guesses(puzzle: Puzzle) -> List<(Size, List<Link>)> {
  var guesses = List<(Size, List<Link>)>()
  for follower in 1..puzzle.feet() {
    needed =
      puzzle.links.filter(link => link.follower == follower and not is_idle(puzzle.links, link))
    for choice in 0..(1 << follower) {
      guess = List
        .filled_by(follower, leader => Link { leader, follower })
        .filter(link => (choice >> link.leader) % 2 == 1)
      is_right = needed.all(link => guess.has(link))
        and guess.all(link => waits_for(puzzle.links, follower, link.leader))
      if not is_right { guesses.push((follower, guess)) }
    }
  }

  guesses
}

table plan_for(drummer: Drummer) -> Str {
  :pip     => "A1+B8 C9"
  :mabel   => "A1+B11 D12"
  :otto    => "A1+C8 B9"
  :juno    => "B5+C8 A1+B12"
  :basil   => "B10+C5 A1+C14 D15"
  :zelda   => "C1+E15 A1+D15 B1+F15"
  :maestro => "B9+D10 A4+H15 C19"
}

// These takes have to be within par, and to rule out every wrong guess.
fn expect_certainty(level: Level, takes: [List<Hold>]) {
  puzzle = level.puzzle()
  expect takes.size <= level.par()
  var guesses = wrong_guesses(puzzle)
  for holds in takes + [List<Hold>()] {
    expect holds.sum(hold => hold.ticks) <= puzzle.patience
    heard = Take { holds, times: puzzle.play(holds) }
    guesses.retain(((foot, guess)) => objection_at(guess, puzzle.times, heard, foot) is none)
  }

  expect guesses.is_empty()
}

test "each drummer's links can be known for certain within par" {
  drummer = each(Drummer.all)
  expect_certainty(:band(drummer), read_takes(plan_for(drummer)))
}

test "a wild centipede's links can be known for certain within par" (number: WildNumber) {
  puzzle = Level.wild(number).puzzle()
  takes = List.filled_by(puzzle.feet() - 1, foot => [Hold { foot, ticks: puzzle.patience }].list())
  expect_certainty(:wild(number), takes)
}

test "each level has its own par" {
  expect Drummer.all.map(drummer => Level.band(drummer).par()) == [3, 4, 4, 4, 5, 5, 6]
  expect [1, 2, 3, 4].map(number => Level.wild(number).par()) == [7, 8, 9, 6]
}

test "a wild centipede has from seven to ten feet" (number: WildNumber) {
  expect 7 <= Level.wild(number).puzzle().feet() <= 10
}

fn described(level: Level) -> Text {
  puzzle = level.puzzle()
  links = puzzle.links.map(link => letter(link.leader) + letter(link.follower)).sorted().join(" ")
  [links, digits(puzzle.pauses), digits(puzzle.cure)].join(" / ")
}

fn digits(pauses: [Int]) -> Text { pauses.map(pause => "{pause}").join("") }

// A save holds only the level's name or number, so if one of the next two tests fails, players'
// takes, threads and pauses now belong to another puzzle. Don't just copy in the new answer.
test described {
  :wild(1)    => "AC AF AG BD BE BF CD CE CG FH GH / 11526682 / 42226682"
  :wild(9999) => "AC AD BC BD BF CE CH DE DG DJ EF EG EJ FI GI / 4152252648 / 4242262648"
}

test "every centipede can be made, and is the one that players have saves for" {
  set_time_limit(120s)
  levels = Drummer.all.map(drummer => Level.band(drummer))
    + List.filled_by(9999, index => Level.wild(index + 1))
  expect fnv.hash_32(levels.map(described).join("\n")) == 602_667_919
}
