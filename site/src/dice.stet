// Chance. It's a port, so that a test can choose what the page draws.
pub port Dice {
  // Returns a number from 0 up to but not including `n`.
  below(n: Int) -> Int
}

pub data FairDice {}

pub FairDice is Dice {
  fn below(self, n: Int) -> Int { Random.below(n) }
}
