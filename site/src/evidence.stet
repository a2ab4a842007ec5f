// Compares a drawing with what has been heard. Nothing here sees the hidden links or pauses, so it
// only tells players what they could have worked out for themselves.
import ./holds { Hold, ticks_held }
import ./timing { Foot, Link, cue_time, last_leader }

// One playing of the fill. The original is a take with no holds.
pub data Take { holds: List<Hold>, times: List<Int> }

pub type Objection =
  // The follower doesn't strike after the leader, so it can't be waiting for it.
  | out_of_turn(link: Link)
  // The foot was this many ticks late, which isn't what its drawn leaders would have made it.
  | misjudged(foot: Foot, heard: Int, expected: Int)

// Each foot strikes after its drawn leaders, and is late by its own hold plus their delay.
pub spec fn explains(drawing: [Link], original: [Int], heard: Take) -> Bool {
  heard.times.size == original.size
    and every foot in 0..original.size { explains_foot(drawing, original, heard, foot) }
}

pub spec fn explains_foot(drawing: [Link], original: [Int], heard: Take, foot: Foot) -> Bool {
  require foot < original.size and heard.times.size == original.size

  pause = original[foot] - last_leader(drawing, original, foot)
  heard.times[foot]
      == last_leader(drawing, heard.times, foot) + pause + ticks_held(heard.holds, foot)
    and every link in drawing {
      if link.follower == foot { heard.times[link.leader] < heard.times[foot] }
    }
}

// What's wrong with the drawing for each foot that it doesn't explain, from head to tail.
pub fn objections(drawing: [Link], original: [Int], heard: Take) -> List<Objection> {
  require heard.times.size == original.size
  claim result.is_empty() == explains(drawing, original, heard)

  var found = List<Objection>()
  for foot in 0..original.size {
    if objection_at(drawing, original, heard, foot) is some(objection) { found.push(objection) }
  }

  found
}

pub fn objection_at(drawing: [Link], original: [Int], heard: Take, foot: Foot) -> Objection? {
  require foot < original.size and heard.times.size == original.size
  claim (result is none) == explains_foot(drawing, original, heard, foot)

  for link in drawing {
    if link.follower == foot and heard.times[link.leader] >= heard.times[foot] {
      return :out_of_turn(link)
    }
  }

  cue_delay = cue_time(drawing, heard.times, foot) - cue_time(drawing, original, foot)
  expected = cue_delay + ticks_held(heard.holds, foot)
  lateness = heard.times[foot] - original[foot]
  if lateness == expected { none } else { :misjudged(foot, lateness, expected) }
}
