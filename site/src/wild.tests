import ./roll { gaps }
import ./timing { strike_times }
import ./tuning { Tuning }

test "any seed hatches a centipede that the allowed changes can cure" (seed: u32, size: u8) {
  feet = 6 + Int(size % 5)
  puzzle = hatch(seed, feet, 3)
  var tuning = Tuning(puzzle)
  expect puzzle.feet() == feet and tuning.allowance() == 3
  for foot, pause in puzzle.cure { tuning.set(foot, pause) }
  expect gaps(strike_times(puzzle.links, tuning.pauses)) == List.filled(feet - 1, 2)
}

expect hatch(7, 8, 3) == hatch(7, 8, 3) and hatch(7, 8, 3) != hatch(8, 8, 3)
