// What a hint does while drawing. It sees only the notebook and the player's threads.
import ./answer { waits_for }
import ./doubt { Clues }
import ./holds { Hold }
import ./snails { next_take }
import ./timing { Link }

pub type Hint = erase(link: Link) | draw(link: Link) | listen(holds: List<Hold>) | check

pub fn next_hint(clues: Clues, drawing: [Link]) -> Hint {
  pairs = clues.pairs()
  wrong = drawing.filter(link => pairs.is_ruled_out(link))
  if foremost(wrong) is some(link) { return :erase(link) }
  missing = pairs.certain.filter(pair => not waits_for(drawing, pair.follower, pair.leader))
  if foremost(missing) is some(link) { return :draw(link) }
  if next_take(clues) is some(holds) { :listen(holds) } else { :check }
}

// The follower nearest the head, and then the leader nearest that follower.
fn foremost(links: [Link]) -> Link? { links.min_by(link => (link.follower, -link.leader)) }
