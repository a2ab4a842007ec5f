import ./notation { links_of }

test "a foot that waits for nobody counts from the start" {
  expect strike_times([], [3, 1]) == [3, 1]
}

test "a foot counts from the last foot that it waits for" {
  expect strike_times(links_of("AB AC BD CD"), [2, 5, 1, 2]) == [2, 7, 3, 9]
}

test "a small delay vanishes behind a slower foot, and a longer one gets through" {
  links = links_of("AB AC BD CD")
  expect strike_times(links, [2, 5, 1 + 4, 2]) == [2, 7, 7, 9]
  expect strike_times(links, [2, 5, 1 + 5, 2]) == [2, 7, 8, 10]
}

test "two feet make the same link in either order" {
  expect link_between(3, 1) == Link { leader: 1, follower: 3 }
  expect link_between(1, 3) == link_between(3, 1)
}
