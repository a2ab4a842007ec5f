// How the snails choose a take. They imagine some centipedes that fit the notebook, and try the
// take that tells the most of them apart.
import random
import ./doubt { Clues }
import ./evidence { Take }
import ./holds { Hold, held_times }
import ./puzzle { Puzzle }
import ./timing { Link, cue_time }

// More would save a little on the average score, but opening a centipede would take longer.
const imagined_count = 24

data Imagined { links: List<Link>, pauses: List<Int> }

// The seed is fixed, so the same notebook always brings the same centipedes to mind.
fn imagine(clues: Clues) -> List<Imagined> {
  var rng = random.new(1), imagined = List<Imagined>()
  for _ in 0..imagined_count {
    var links = List<Link>()
    for choices in clues.choices { links.extend(choices[rng.below(choices.size)]) }
    times = clues.original
    pauses = List.filled_by(times.size, foot => times[foot] - cue_time(links, times, foot))
    imagined.push(Imagined { links, pauses })
  }

  imagined
}

// The takes that the snails choose among. Each uses all the ticks, on one foot or shared by two.
fn repertoire(original: [Int]) -> List<List<Hold>> {
  patience = max(original.max() else 0, 2)
  third = patience.ceil_div(3)
  var takes = List<List<Hold>>()
  for foot in 0..original.size {
    takes.push([Hold { foot, ticks: patience }])
    for other in foot + 1..original.size {
      for ticks in [1, third, patience - third, patience - 1] {
        takes.push([Hold { foot, ticks }, Hold { foot: other, ticks: patience - ticks }])
      }
    }
  }

  takes
}

// A take that hasn't been heard, or none if nothing's in doubt.
pub fn next_take(clues: Clues) -> List<Hold>? {
  in_doubt = clues.pairs().in_doubt
  if in_doubt.is_empty() { return none }
  imagined = imagine(clues)
  worth_trying = repertoire(clues.original).filter(
    holds => holds.all(hold => in_doubt.any(pair => pair.leader == hold.foot))
      and not clues.takes.any(heard => heard.holds == holds)
  )
  worth_trying.max_by(
    holds => Set.of(imagined.map(it => held_times(it.links, it.pauses, holds))).size
  )
}

// The takes that following hints uses, from a fresh game until nothing's in doubt.
pub fn snails_score(puzzle: Puzzle) -> Int {
  var clues = Clues(puzzle.times)
  clues.hear(Take { holds: [], times: puzzle.times })
  loop {
    holds = next_take(clues) else return clues.takes.size - 1
    clues.hear(Take { holds, times: puzzle.play(holds) })
  }
}
