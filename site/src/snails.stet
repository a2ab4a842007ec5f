// How the snails choose a take. They imagine some centipedes that fit the notebook, and try the
// take that tells the most of them apart.
import random
import ./certainty { can_be_drawn, long_hold_settles }
import ./doubt { Clues }
import ./evidence { Take }
import ./holds { Hold, are_within, held_times, patience_for }
import ./puzzle { Puzzle }
import ./timing { Foot, Link, cue_time }

// More would save a little on the average score, but opening a centipede would take longer.
const imagined_count = 24

data Imagined { links: List<Link>, pauses: List<Int> }

// The seed is fixed, so the same notebook always brings the same centipedes to mind.
fn imagine(clues: Clues) -> List<Imagined> {
  var rng = random.new(1), imagined = List<Imagined>()
  for _ in 0..imagined_count {
    var links = List<Link>()
    for choices in clues.choices { links.extend(choices[rng.below(choices.size)]) }
    times = clues.original
    pauses = List.filled_by(times.size, foot => times[foot] - cue_time(links, times, foot))
    imagined.push(Imagined { links, pauses })
  }

  imagined
}

// A take that the player could set up, written as the notebook would have it.
pub spec fn is_playable(holds: [Hold], original: [Int]) -> Bool {
  are_within(holds, patience_for(original))
    and (every hold in holds { hold.foot < original.size })
    and if holds.size == 2 { holds[0].foot < holds[1].foot }
}

fn long_hold(foot: Foot, original: [Int]) -> List<Hold> {
  [Hold { foot, ticks: patience_for(original) }]
}

// The takes that the snails choose among. Each uses all the ticks, on one foot or shared by two.
pub fn repertoire(original: [Int]) -> List<List<Hold>> {
  claim every holds in result { is_playable(holds, original) }
  claim every foot in 0..original.size { result.has(long_hold(foot, original)) }

  patience = patience_for(original)
  third = patience.ceil_div(3)
  var takes = List<List<Hold>>()
  for foot in 0..original.size {
    takes.push(long_hold(foot, original))
    for other in foot + 1..original.size {
      for ticks in [1, third, patience - third, patience - 1] {
        takes.push([Hold { foot, ticks }, Hold { foot: other, ticks: patience - ticks }])
      }
    }
  }

  takes
}

// Some centipede could have played these takes.
pub spec fn are_real(clues: Clues) -> Bool {
  can_be_drawn(clues) and every time in clues.original { time >= 0 }
}

pub spec fn has_doubt(clues: Clues) -> Bool {
  any pair: Link { clues.is_in_doubt(pair) }
}

pub spec fn is_new_take(holds: [Hold], clues: Clues) -> Bool {
  is_playable(holds, clues.original)
    and repertoire(clues.original).has(holds)
    and every heard in clues.takes { heard.holds != holds }
}

// A take that hasn't been heard, or none if nothing's in doubt.
pub fn next_take(clues: Clues) -> List<Hold>? {
  claim if are_real(clues) { (result is none) == not has_doubt(clues) }
  claim if result is some(holds) { is_new_take(holds, clues) }

  takes = worth_trying(clues)
  if takes.is_empty() { return none }
  imagined = imagine(clues)
  takes.max_by(holds => Set.of(imagined.map(it => held_times(it.links, it.pauses, holds))).size)
}

// The new takes that hold only feet that lead a pair in doubt.
fn worth_trying(clues: Clues) -> List<List<Hold>> {
  claim if are_real(clues) { result.is_empty() == not has_doubt(clues) }
  claim every holds in result { is_new_take(holds, clues) }

  in_doubt = clues.pairs().in_doubt
  if in_doubt.is_empty() { return [] }
  takes = repertoire(clues.original).filter(
    holds => holds.all(hold => in_doubt.any(pair => pair.leader == hold.foot))
      and not clues.takes.any(heard => heard.holds == holds)
  )

  // This take would have settled the first pair, so it can't have been heard.
  spec pair = in_doubt[0]
  spec decisive = long_hold(pair.leader, clues.original)
  prove if are_real(clues) { takes.has(decisive) } by {
    prove every heard in clues.takes { heard.holds != decisive } by {
      if heard.holds == decisive { long_hold_settles(clues, pair, heard, decisive[0].ticks) }
    }
  }

  takes
}

// The takes that following hints uses, from a fresh game until nothing's in doubt.
pub fn snails_score(puzzle: Puzzle) -> Int {
  var clues = Clues(puzzle.times)
  clues.hear(Take { holds: [], times: puzzle.times })
  loop {
    holds = next_take(clues) else return clues.takes.size - 1
    clues.hear(Take { holds, times: puzzle.play(holds) })
  }
}
