// Proofs that the verdict on a drawing, and the evidence given for it, are fair. None of this is
// built into the page.
import ./answer { find_mistake, has_chain, implies }
import ./evidence { Take, explains, explains_foot }
import ./holds { Hold, held_pauses }
import ./puzzle { Puzzle }
import ./timing { Foot, Link, keeps_time, strikes_on_cue, timing_is_unique, timing_of }

spec fn are_positive(pauses: [Int]) -> Bool {
  every pause in pauses { pause >= 1 }
}

// Whichever feet are held, an accepted drawing gives just what the page plays.
pub proof fn accepted_plays_the_same(puzzle: Puzzle, drawing: [Link], holds: [Hold]) {
  require find_mistake(puzzle.links, drawing) is none
  claim timing_of(drawing, held_pauses(puzzle.pauses, holds)) == puzzle.play(holds)

  held = held_pauses(puzzle.pauses, holds)
  drawn = timing_of(drawing, held)
  accepted_sounds_the_same(puzzle.links, drawing, held, puzzle.play(holds), drawn)
}

// A refused drawing differs from what the page plays, in the original or in a take that the player
// is allowed to try. So nobody is refused over a link that can't be heard.
pub proof fn refused_plays_differently(puzzle: Puzzle, drawing: [Link], link: Link, hold: Hold) {
  require find_mistake(puzzle.links, drawing) == link and link.follower < puzzle.feet()
  require hold.foot == link.leader and hold.ticks == puzzle.patience
  claim puzzle.allows([hold])
  claim timing_of(drawing, puzzle.pauses) != puzzle.times
    or timing_of(drawing, held_pauses(puzzle.pauses, [hold])) != puzzle.play([hold])

  held = held_pauses(puzzle.pauses, [hold])
  drawn = timing_of(drawing, puzzle.pauses)
  drawn_held = timing_of(drawing, held)
  refused_sounds_different(puzzle, drawing, link, held, drawn, puzzle.play([hold]), drawn_held)
}

// The take that the centipede adds for a refused drawing always objects to it.
pub proof fn long_hold_objects(puzzle: Puzzle, drawing: [Link], link: Link, heard: Take) {
  require find_mistake(puzzle.links, drawing) == link and link.follower < puzzle.feet()
  require heard.holds == [Hold { foot: link.leader, ticks: puzzle.patience }]
  require keeps_time(puzzle.links, held_pauses(puzzle.pauses, heard.holds), heard.times)
  claim not explains(drawing, puzzle.times, heard)

  held = held_pauses(puzzle.pauses, heard.holds)
  if has_chain(puzzle.links, link.follower, link.leader) {
    // The follower really is late, but by the drawing it would be on time.
    prove heard.times[link.follower] > puzzle.patience
    if explains(drawing, puzzle.times, heard) {
      only_drawn_followers_are_late(drawing, puzzle.times, heard, link.leader, link.follower)
    }
  } else {
    only_followers_move(
      puzzle.links, puzzle.pauses, held, puzzle.times, heard.times, link.leader, link.follower,
    )

    // The follower is on time, so it strikes before the foot that it's drawn as waiting for.
    prove heard.times[link.leader] > puzzle.patience
    prove not explains_foot(drawing, puzzle.times, heard, link.follower)
  }
}

pub proof fn only_drawn_followers_are_late(
  drawing: [Link],
  original: [Int],
  heard: Take,
  leader: Foot,
  foot: Foot,
) {
  require explains(drawing, original, heard) and heard.times.size == original.size
  require every hold in heard.holds { hold.foot == leader }
  require foot < original.size and foot != leader and not has_chain(drawing, foot, leader)
  claim heard.times[foot] == original[foot]
  decreases foot

  prove every link in drawing {
    if link.follower == foot { heard.times[link.leader] == original[link.leader] }
  } by {
    only_drawn_followers_are_late(drawing, original, heard, leader, link.leader)
  }
}

// The notebook never leads a player away from a right drawing.
pub proof fn no_take_objects_to_a_right_drawing(puzzle: Puzzle, drawing: [Link], heard: Take) {
  require find_mistake(puzzle.links, drawing) is none
  require heard.times == puzzle.play(heard.holds)
  claim explains(drawing, puzzle.times, heard)

  held = held_pauses(puzzle.pauses, heard.holds)
  drawn = timing_of(drawing, puzzle.pauses)
  accepted_sounds_the_same(puzzle.links, drawing, puzzle.pauses, puzzle.times, drawn)
  accepted_sounds_the_same(puzzle.links, drawing, held, heard.times, timing_of(drawing, held))

  // So the drawing keeps time with both the original and the take.
  prove keeps_time(drawing, puzzle.pauses, puzzle.times) and keeps_time(drawing, held, heard.times)
}

// With no foot held, the page plays the original.
pub proof fn nothing_held_changes_nothing(puzzle: Puzzle) {
  claim puzzle.play([]) == puzzle.times

  timing_is_unique(puzzle.links, puzzle.pauses, puzzle.times, puzzle.play([]))
}

// An accepted drawing strikes just as the centipede does, whatever the pauses and the holds.
pub proof fn accepted_sounds_the_same(
  truth: [Link],
  drawing: [Link],
  pauses: [Int],
  real: [Int],
  drawn: [Int],
) {
  require implies(truth, drawing) and implies(drawing, truth) and are_positive(pauses)
  require keeps_time(truth, pauses, real) and keeps_time(drawing, pauses, drawn)
  claim real == drawn

  prove every foot in 0..pauses.size { real[foot] == drawn[foot] } by {
    implied_links_add_nothing(truth, drawing, pauses, real, drawn, foot)
    implied_links_add_nothing(drawing, truth, pauses, drawn, real, foot)
  }
}

// A refused drawing can be heard to be wrong. It differs from the centipede either with no foot
// held, or when one foot is held for as long as the centipede allows.
pub proof fn refused_sounds_different(
  puzzle: Puzzle,
  drawing: [Link],
  link: Link,
  held: [Int],
  drawn: [Int],
  real_held: [Int],
  drawn_held: [Int],
) {
  require find_mistake(puzzle.links, drawing) == link and link.follower < puzzle.feet()
  require differ_only_at(puzzle.pauses, held, link.leader)
  require held[link.leader] == puzzle.pauses[link.leader] + puzzle.patience
  require keeps_time(drawing, puzzle.pauses, drawn)
  require keeps_time(puzzle.links, held, real_held) and keeps_time(drawing, held, drawn_held)
  claim drawn != puzzle.times or drawn_held != real_held

  if has_chain(puzzle.links, link.follower, link.leader) {
    long_hold_tells(puzzle.links, drawing, link, puzzle.pauses, held, drawn, real_held, drawn_held)
  } else {
    long_hold_tells(
      drawing, puzzle.links, link, puzzle.pauses, held, puzzle.times, drawn_held, real_held,
    )
  }
}

// Say that one side has a link that the other doesn't imply. If its leader is held for long enough,
// its follower is late on the first side and on time on the second.
proof fn long_hold_tells(
  having: [Link],
  lacking: [Link],
  link: Link,
  pauses: [Int],
  held: [Int],
  original: [Int],
  having_held: [Int],
  lacking_held: [Int],
) {
  require having.has(link) and not has_chain(lacking, link.follower, link.leader)
  require link.follower < pauses.size and are_positive(held)
  require differ_only_at(pauses, held, link.leader)
  require keeps_time(lacking, pauses, original)
  require keeps_time(having, held, having_held) and keeps_time(lacking, held, lacking_held)
  claim having_held[link.follower] > held[link.leader]
  claim lacking_held[link.follower] == original[link.follower]

  only_followers_move(lacking, pauses, held, original, lacking_held, link.leader, link.follower)
}

spec fn differ_only_at(pauses: [Int], held: [Int], leader: Foot) -> Bool {
  held.size == pauses.size
    and every foot in 0..held.size { foot == leader or held[foot] == pauses[foot] }
}

// Holding a foot never moves one that doesn't wait for it.
pub proof fn only_followers_move(
  links: [Link],
  pauses: [Int],
  held: [Int],
  original: [Int],
  heard: [Int],
  leader: Foot,
  foot: Foot,
) {
  require keeps_time(links, pauses, original) and keeps_time(links, held, heard)
  require differ_only_at(pauses, held, leader)
  require foot < pauses.size and foot != leader and not has_chain(links, foot, leader)
  claim heard[foot] == original[foot]
  decreases foot

  prove every link in links {
    if link.follower == foot { heard[link.leader] == original[link.leader] }
  } by {
    only_followers_move(links, pauses, held, original, heard, leader, link.leader)
  }
}

proof fn chain_takes_time(links: [Link], pauses: [Int], times: [Int], foot: Foot, leader: Foot) {
  require keeps_time(links, pauses, times) and are_positive(pauses)
  require foot < times.size and has_chain(links, foot, leader)
  claim leader < foot and times[leader] + pauses[foot] <= times[foot]
  decreases foot

  prove every link in links {
    if link.follower == foot and has_chain(links, link.leader, leader) {
      leader < foot and times[leader] <= times[link.leader]
    }
  } by {
    chain_takes_time(links, pauses, times, link.leader, leader)
  }
}

proof fn implied_links_add_nothing(
  links: [Link],
  implied: [Link],
  pauses: [Int],
  times: [Int],
  implied_times: [Int],
  foot: Foot,
) {
  require implies(links, implied) and are_positive(pauses) and foot < pauses.size
  require keeps_time(links, pauses, times) and keeps_time(implied, pauses, implied_times)
  claim implied_times[foot] <= times[foot]
  decreases foot

  prove every link in implied {
    if link.follower == foot { implied_times[link.leader] + pauses[foot] <= times[foot] }
  } by {
    implied_links_add_nothing(links, implied, pauses, times, implied_times, link.leader)
    chain_takes_time(links, pauses, times, foot, link.leader)
  }
}
