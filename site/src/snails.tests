import ./helpers { after_hearing }
import ./levels { Drummer, Level }

fn score(level: Level) -> Int { snails_score(level.puzzle()) }

test "the snails are never over par on the band or the first wild ones, which average 4 at most" {
  set_time_limit(120s)
  for drummer in Drummer.all { expect score(:band(drummer)) <= drummer.par }
  var total = 0
  for number in 1..=100 {
    takes = score(:wild(number))
    expect takes <= Level.wild(number).par()
    total += takes
  }

  expect total <= 400
}

// A crown is judged by these, so a change to how the snails choose changes who earns one.
test "the snails' scores are the ones that players have raced" {
  expect Drummer.all.map(drummer => score(:band(drummer))) == [2, 2, 2, 2, 3, 3, 4]
  expect [1, 2, 3, 4, 9999].map(number => score(:wild(number))) == [4, 2, 4, 3, 4]
}

test "two centipedes that have sounded the same get the same take" {
  (one, other) = (after_hearing(:wild(98), ""), after_hearing(:wild(578), ""))
  expect one.puzzle.times == [4, 2, 6, 9, 8, 14, 11, 18, 15]
    and one.puzzle.links != other.puzzle.links
  expect next_take(one.clues()) is some(holds) and next_take(other.clues()) == holds
}
