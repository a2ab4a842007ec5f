import ./notation { links_of }

test "a puzzle knows its stumble and its roll" {
  puzzle = Puzzle.checked(links_of("AB AC"), [2, 3, 4], [2, 2, 4]) else panic("refused")
  expect puzzle.times == [2, 5, 6] and puzzle.cured_times == [2, 4, 6] and puzzle.patience == 6
  expect puzzle.play([Hold { foot: 1, ticks: 4 }]) == [2, 9, 6]
}

test "a puzzle is refused unless it stumbles and can be cured" {
  links = links_of("AB AC")
  expect Puzzle.checked(links, [2, 3, 4], [2, 2, 5]) is none
  expect Puzzle.checked(links, [2, 1, 2], [2, 2, 4]) is none
  expect Puzzle.checked(links, [2, 3, 4], [2, 5, 10]) is none
  expect Puzzle.checked(links, [2, 0, 4], [2, 2, 4]) is none
  expect Puzzle.checked(links_of("AB AC AD"), [2, 3, 4], [2, 2, 4]) is none
}
