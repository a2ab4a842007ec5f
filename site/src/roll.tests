test "an even roll may have any order, start and gap" {
  expect is_even([2, 6, 4, 8]) and is_even([5, 6, 7]) and is_even([7, 1, 4])
}

test "a hole, a double beat or one big thump isn't a roll" {
  expect not is_even([2, 4, 8]) and not is_even([2, 4, 4, 6]) and not is_even([3, 3, 3])
  expect not is_even([2, 4, 7]) and not is_even([]) and not is_even([4])
}

test "a roll is even just when all of its gaps are the same" {
  for number in 0..4096 {
    times = [number % 8, number / 8 % 8, number / 64 % 8, number / 512]
    spaces = gaps(times)
    expect is_even(times) == spaces.all(gap => gap > 0 and gap == spaces[0])
  }
}
