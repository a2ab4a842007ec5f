// Makes up centipedes. It starts from an even roll and knocks a few pauses out of true, and
// Puzzle.checked decides whether the result can be used.
import random { Rng }
import ./answer { needed_links }
import ./puzzle { Puzzle }
import ./timing { Foot, Link, cue_time }

const roll_gap = 2

// The same arguments always give the same centipede.
pub fn hatch(seed: Int, feet: Size, stumbles: Size) -> Puzzle {
  var rng = random.new(seed)
  loop {
    roll = shuffled_roll(edit rng, feet)
    links = random_links(edit rng, roll)
    cure = List.filled_by(feet, foot => roll[foot] - cue_time(links, roll, foot))
    puzzle = Puzzle.checked(links, knocked(edit rng, cure, stumbles), cure) else continue
    if is_interesting(puzzle) { return puzzle }
  }
}

// The roll runs roughly from head to tail, with some neighbors out of turn.
fn shuffled_roll(edit rng: Rng, feet: Size) -> List<Int> {
  var times = List.filled_by(feet, foot => (foot + 1) * roll_gap)
  for _ in 0..feet / 2 {
    foot = rng.below(feet - 1)
    times.swap(foot, foot + 1)
  }

  times
}

fn random_links(edit rng: Rng, roll: [Int]) -> List<Link> {
  var links = List<Link>()
  for follower in 0..roll.size {
    var choices = List<Link>()
    for leader in 0..follower {
      if roll[leader] < roll[follower] { choices.push(Link { leader, follower }) }
    }

    count = rng.between(1, 2)
    links.extend(rng.sample(choices, count))
  }

  links
}

fn knocked(edit rng: Rng, cure: [Int], stumbles: Size) -> List<Int> {
  var pauses: List<Int> = cure
  for foot in rng.sample(List.filled_by(cure.size, index => index), stumbles) {
    pauses[foot] += [-3, -1, -1, 1, 1, 2, 3][rng.below(7)]
  }

  pauses
}

// Every foot takes part, several wait for two others, and the fill isn't much longer than its roll.
fn is_interesting(puzzle: Puzzle) -> Bool {
  links = needed_links(puzzle.links)
  feet: List<Foot> = List.filled_by(puzzle.feet(), foot => foot)
  joins = feet.count(foot => links.count(link => link.follower == foot) > 1)
  feet.all(foot => links.any(link => link.leader == foot or link.follower == foot))
    and joins >= feet.size / 2 - 1
    and puzzle.patience <= feet.size * roll_gap
}
