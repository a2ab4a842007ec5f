// Proofs that what's certain, ruled out and in doubt is just what trying every drawing would show.
// None of this is built into the page.
import ./answer { chain_runs_tailward, has_chain }
import ./doubt { Clues, fits_foot, is_part, only_own_links_matter }
import ./evidence { Take, explains, explains_foot }
import ./fairness { only_drawn_followers_are_late }
import ./holds { Hold }
import ./timing { Foot, Link }

// Every drawing that fits joins a certain pair, and none joins one that's ruled out.
pub proof fn settled_pairs_are_never_wrong(clues: Clues, drawing: List<Link>, pair: Link) {
  require clues.allow(drawing) and pair.follower < clues.original.size
  claim if clues.is_certain(pair) { has_chain(drawing, pair.follower, pair.leader) }
  claim if clues.rule_out(pair) { not has_chain(drawing, pair.follower, pair.leader) }

  no_drawing_goes_further(clues, drawing, pair.follower, pair.leader, true)

  // Nor does any drawing have fewer feet waiting than the one with the fewest.
  no_drawing_goes_further(clues, drawing, pair.follower, pair.leader, false)
}

// A pair that's in doubt is joined by one drawing that fits, and not by another.
pub proof fn doubt_is_real(clues: Clues, pair: Link) {
  require can_be_drawn(clues) and clues.is_in_doubt(pair)

  spec most = extreme(clues, pair.leader, true, clues.original.size)
  spec fewest = extreme(clues, pair.leader, false, clues.original.size)
  claim clues.allow(most) and has_chain(most, pair.follower, pair.leader)
  claim clues.allow(fewest) and not has_chain(fewest, pair.follower, pair.leader)

  extreme_fits(clues, pair.leader, true, most)
  extreme_fits(clues, pair.leader, false, fewest)
  extreme_follows(clues, pair.leader, true, most, pair.follower)

  // The pair isn't certain, so the drawing with the fewest feet waiting leaves it apart.
  extreme_follows(clues, pair.leader, false, fewest, pair.follower)
}

// Holding a foot for the whole fill settles every pair that it leads. So while a pair is in doubt,
// there's a take left to try.
pub proof fn long_hold_settles(clues: Clues, pair: Link, heard: Take, ticks: Int) {
  require can_be_drawn(clues) and clues.takes.has(heard)
  require ticks >= 1 and every time in clues.original { 0 <= time <= ticks }
  require heard.holds == [Hold { foot: pair.leader, ticks }]
  claim not clues.is_in_doubt(pair)

  if clues.is_in_doubt(pair) {
    doubt_is_real(clues, pair)
    most = extreme(clues, pair.leader, true, clues.original.size)
    fewest = extreme(clues, pair.leader, false, clues.original.size)

    // By the one drawing the follower is on time, and by the other it strikes after the fill's end.
    only_drawn_followers_are_late(fewest, clues.original, heard, pair.leader, pair.follower)
    held_foot_is_late(most, clues.original, heard, pair.leader, ticks)
    followers_strike_later(most, clues.original, heard, pair.follower, pair.leader)
  }
}

proof fn held_foot_is_late(drawing: [Link], original: [Int], heard: Take, foot: Foot, ticks: Int) {
  require explains(drawing, original, heard) and foot < original.size
  require ticks >= 1 and heard.holds == [Hold { foot, ticks }]
  claim heard.times[foot] == original[foot] + ticks

  prove every link in drawing {
    if link.follower == foot { heard.times[link.leader] == original[link.leader] }
  } by {
    if has_chain(drawing, link.leader, foot) { chain_runs_tailward(drawing, link.leader, foot) }
    only_drawn_followers_are_late(drawing, original, heard, foot, link.leader)
  }
}

proof fn followers_strike_later(
  drawing: [Link],
  original: [Int],
  heard: Take,
  foot: Foot,
  leader: Foot,
) {
  require explains(drawing, original, heard)
    and foot < original.size
    and has_chain(drawing, foot, leader)
  claim leader < foot and heard.times[leader] < heard.times[foot]
  decreases foot

  prove every link in drawing {
    if link.follower == foot and has_chain(drawing, link.leader, leader) {
      leader < foot and heard.times[leader] < heard.times[link.leader]
    }
  } by {
    followers_strike_later(drawing, original, heard, link.leader, leader)
  }
}

pub spec fn can_be_drawn(clues: Clues) -> Bool {
  every choices in clues.choices { not choices.is_empty() }
}

pub proof fn one_drawing_is_enough(clues: Clues, drawing: List<Link>) {
  require clues.allow(drawing)
  claim can_be_drawn(clues)
}

proof fn no_drawing_goes_further(
  clues: Clues,
  drawing: List<Link>,
  foot: Foot,
  leader: Foot,
  is_wanted: Bool,
) {
  require clues.allow(drawing) and foot < clues.original.size
  claim if has_chain(drawing, foot, leader) == is_wanted {
    clues.follows(foot, leader, is_wanted) == is_wanted
  }

  decreases foot

  prove every link in drawing {
    if link.follower == foot and has_chain(drawing, link.leader, leader) == is_wanted {
      clues.follows(link.leader, leader, is_wanted) == is_wanted
    }
  } by {
    no_drawing_goes_further(clues, drawing, link.leader, leader, is_wanted)
  }
}

spec fn joins(clues: Clues, choice: [Link], leader: Foot, is_wanted: Bool) -> Bool {
  any link in choice {
    link.leader == leader or clues.follows(link.leader, leader, is_wanted)
  }
}

spec fn extreme_choice(clues: Clues, leader: Foot, is_wanted: Bool, foot: Foot) -> [Link] {
  require can_be_drawn(clues) and foot < clues.choices.size
  claim any choice in clues.choices[foot] { choice == result }
  claim joins(clues, result, leader, is_wanted) == clues.follows(foot, leader, is_wanted)

  choices = clues.choices[foot]
  choices[choices.find_where(choice => joins(clues, choice, leader, is_wanted) == is_wanted) else 0]
}

// The first few feet of the drawing that `follows` describes.
pub spec fn extreme(clues: Clues, leader: Foot, is_wanted: Bool, feet: Size) -> [Link] {
  require can_be_drawn(clues) and feet <= clues.choices.size
  claim every link in result { link.follower < feet }
  claim every foot in 0..feet {
    is_part(extreme_choice(clues, leader, is_wanted, foot), result, foot, foot)
  }

  if feet == 0 { return [] }
  extreme(clues, leader, is_wanted, feet - 1) + extreme_choice(clues, leader, is_wanted, feet - 1)
}

proof fn extreme_fits(clues: Clues, leader: Foot, is_wanted: Bool, drawing: [Link]) {
  require can_be_drawn(clues) and drawing == extreme(clues, leader, is_wanted, clues.choices.size)
  claim clues.allow(drawing)

  prove every foot in 0..clues.choices.size {
    fits_foot(drawing, clues.original, clues.takes, foot)
  } by {
    only_own_links_matter(
      extreme_choice(clues, leader, is_wanted, foot),
      drawing,
      clues.original,
      clues.takes,
      foot,
    )
  }
}

proof fn extreme_follows(clues: Clues, leader: Foot, is_wanted: Bool, drawing: [Link], foot: Foot) {
  require can_be_drawn(clues) and drawing == extreme(clues, leader, is_wanted, clues.choices.size)
  require foot < clues.choices.size
  claim has_chain(drawing, foot, leader) == clues.follows(foot, leader, is_wanted)
  decreases foot

  prove is_part(extreme_choice(clues, leader, is_wanted, foot), drawing, foot, foot)
  prove every link in drawing {
    if link.follower == foot {
      has_chain(drawing, link.leader, leader) == clues.follows(link.leader, leader, is_wanted)
    }
  } by {
    extreme_follows(clues, leader, is_wanted, drawing, link.leader)
  }
}
