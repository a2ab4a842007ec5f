import ./notation { links_of }

fn pairs(holds: Holds) -> List<(Int, Int)> { holds.held.map(hold => (Int(hold.foot), hold.ticks)) }

test "a third foot takes the place of the first, and a second tap lets go" {
  var holds = Holds(9)
  for foot in 0..3 { holds.toggle(foot) }
  expect pairs(holds) == [(1, 3), (2, 3)]
  holds.toggle(1)
  expect pairs(holds) == [(2, 3)]
}

test "one hold can use all of the patience, and two share it" {
  var holds = Holds(9)
  holds.toggle(0)
  holds.set_ticks(0, 99)
  expect pairs(holds) == [(0, 9)]
  holds.toggle(4)
  expect pairs(holds) == [(0, 6), (4, 3)]
  holds.set_ticks(4, 9)
  expect pairs(holds) == [(0, 1), (4, 8)]
  holds.set_ticks(4, 0)
  holds.set_ticks(2, 5)
  expect pairs(holds) == [(0, 1), (4, 1)]
}

test "holds add up along a chain, but not side by side" {
  links = links_of("AB AC BD CD")
  (a, b, c) = (Hold { foot: 0, ticks: 2 }, Hold { foot: 1, ticks: 3 }, Hold { foot: 2, ticks: 5 })
  expect held_times(links, [2, 5, 1, 2], [a, b]) == [4, 12, 5, 14]
  expect held_times(links, [2, 5, 1, 2], [b, c]) == [2, 10, 8, 12]
}

test "any two holds that fit can be set up again exactly" {
  for first in 1..9 {
    for second in 1..=9 - first {
      earlier: List<Hold> = [Hold { foot: 0, ticks: first }, Hold { foot: 1, ticks: second }]
      expect Holds.repeating(9, earlier).held == earlier
    }
  }
}
