// What a hint does while drawing. It sees only the notebook and the player's threads.
import ./answer { has_chain, waits_for }
import ./doubt { Clues }
import ./holds { Hold }
import ./snails { are_real, has_doubt, is_new_take, next_take }
import ./timing { Link }

pub type DrawingHint = erase(link: Link) | draw(link: Link) | listen(holds: List<Hold>) | check

// The first of the four steps that applies.
pub spec fn is_next(hint: DrawingHint, clues: Clues, drawing: [Link]) -> Bool {
  has_wrong = any link in drawing { clues.rule_out(link) }
  has_missing = any pair: Link { is_missing(clues, drawing, pair) }
  match hint {
    :erase(link) => drawing.has(link) and clues.rule_out(link) and every other in drawing {
      if clues.rule_out(other) { is_no_further(link, other) }
    }
    :draw(link) => not has_wrong and is_missing(clues, drawing, link) and every other: Link {
      if is_missing(clues, drawing, other) { is_no_further(link, other) }
    }
    :listen(holds) =>
      not has_wrong and not has_missing and has_doubt(clues) and is_new_take(holds, clues)
    :check => not has_wrong and not has_missing and not has_doubt(clues)
  }
}

pub fn next_hint(clues: Clues, drawing: [Link]) -> DrawingHint {
  proved require are_real(clues)
  claim is_next(result, clues, drawing)

  pairs = clues.pairs()
  wrong = drawing.filter(link => pairs.is_ruled_out(link))
  if foremost(wrong) is some(link) { return :erase(link) }
  missing = pairs.certain.filter(pair => not waits_for(drawing, pair.follower, pair.leader))
  if foremost(missing) is some(link) { return :draw(link) }
  if next_take(clues) is some(holds) { :listen(holds) } else { :check }
}

spec fn is_missing(clues: Clues, drawing: [Link], pair: Link) -> Bool {
  clues.is_certain(pair) and not has_chain(drawing, pair.follower, pair.leader)
}

// The follower nearest the head goes first, and then the leader nearest that follower.
spec fn is_no_further(link: Link, other: Link) -> Bool {
  link.follower < other.follower
    or (link.follower == other.follower and link.leader >= other.leader)
}

fn foremost(links: [Link]) -> Link? { links.min_by(link => (link.follower, -link.leader)) }
