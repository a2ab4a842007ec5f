// Proofs that a drawing hint is never wrong about the hidden links, and always makes headway. None
// of this is built into the page.
import ./answer { has_chain, implies }
import ./certainty { settled_pairs_are_never_wrong }
import ./doubt { Clues }
import ./drawing_hints { DrawingHint, is_next }
import ./holds { Hold, patience_for }
import ./puzzle { Puzzle }
import ./snails { is_playable, repertoire }
import ./timing { Link }

pub spec fn is_sound(
  hint: DrawingHint,
  puzzle: Puzzle,
  takes: [List<Hold>],
  drawing: [Link],
) -> Bool {
  match hint {
    :erase(link) => drawing.has(link) and not has_chain(puzzle.links, link.follower, link.leader)
    :draw(link) => not drawing.has(link) and has_chain(puzzle.links, link.follower, link.leader)
    :listen(holds) => puzzle.allows(holds)
      and not takes.has(holds)
      and is_playable(holds, puzzle.times)
      and repertoire(puzzle.times).has(holds)
    :check => implies(drawing, puzzle.links) and implies(puzzle.links, drawing)
  }
}

pub proof fn next_hint_is_sound(
  hint: DrawingHint,
  puzzle: Puzzle,
  takes: [List<Hold>],
  drawing: [Link],
  clues: Clues,
) {
  require is_next(hint, clues, drawing) and every link in drawing { link.follower < puzzle.feet() }
  require clues.original == puzzle.times
    and clues.allow(puzzle.links)
    and clues.takes.size == takes.size
  require every number, holds in takes { clues.takes[number].holds == holds }
  claim is_sound(hint, puzzle, takes, drawing)

  prove every pair: Link {
    if pair.follower < puzzle.feet() and not clues.is_in_doubt(pair) {
      clues.is_certain(pair) == has_chain(puzzle.links, pair.follower, pair.leader)
    }
  } by {
    settled_pairs_are_never_wrong(clues, puzzle.links, pair)
  }
}

pub spec fn unheard(all: [List<Hold>], takes: [List<Hold>]) -> Int {
  all.count(holds => not takes.has(holds))
}

pub proof fn one_less_unheard(all: [List<Hold>], takes: [List<Hold>], holds: List<Hold>) {
  require all.has(holds) and not takes.has(holds)
  claim unheard(all, takes + [holds]) < unheard(all, takes)
}

// The pairs that have a thread and aren't really joined, or the other way round.
pub spec fn misdrawn(pairs: [Link], truth: [Link], drawing: [Link]) -> Int {
  pairs.count(pair => drawing.has(pair) != has_chain(truth, pair.follower, pair.leader))
}

pub proof fn one_less_misdrawn(
  pairs: [Link],
  truth: [Link],
  before: [Link],
  after: [Link],
  link: Link,
) {
  require pairs.has(link) and before.has(link) != has_chain(truth, link.follower, link.leader)
  require every other: Link { after.has(other) == (before.has(other) != (other == link)) }
  claim misdrawn(pairs, truth, after) < misdrawn(pairs, truth, before)
}
