import ./answer { needed_links }
import ./notation { links_of }
import ./wild { hatch }

const original = [2, 4, 7, 9]

fn holding_c() -> Take {
  Take { holds: [Hold { foot: 2, ticks: 3 }], times: [2, 4, 10, 12] }
}

test "a late foot needs a late leader" {
  expect objections(links_of("BD"), original, holding_c()) == [:misjudged(3, 3, 0)]
  expect objections(links_of("CD"), original, holding_c()).is_empty()
}

test "a foot can't wait for one that strikes with it or after it" {
  heard = Take { holds: [Hold { foot: 1, ticks: 3 }], times: [2, 7, 7, 9] }
  expect objections(links_of("BC"), original, heard) == [:out_of_turn(links_of("BC")[0])]
}

test "nothing that's heard objects to a right drawing" (seed: u16, one: u8, other: u8) {
  puzzle = hatch(seed, 6, 2)
  holds = [one, other].map(n => Hold { foot: n % 6, ticks: 1 + n / 24 })
  heard = Take { holds, times: puzzle.play(holds) }
  expect objections(needed_links(puzzle.links), puzzle.times, heard).is_empty()
}
