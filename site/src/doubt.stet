// What the notebook has settled, and what it has left in doubt. Nothing here sees the hidden links
// or pauses.
//
// Whether a drawing explains a foot depends only on the links into that foot. So the drawings that
// fit are all the ways to make one choice of links for each foot, and ten feet have just 1,023
// choices between them, where they have 2^45 drawings. certainty.stet proves that this gives the
// same answers as trying them all.
import ./evidence { Take, explains, explains_foot, objection_at }
import ./timing { Foot, Link }

pub type Clues {
  pub readonly original: List<Int>,
  pub readonly takes: List<Take>,
  // For each foot, every choice of links into it that explains it in all the takes.
  pub readonly choices: List<List<List<Link>>>,
}
  claim @choices.size == @original.size
  claim every heard in @takes { heard.times.size == @original.size }
  claim every foot, choices in @choices { are_all_that_fit(choices, @original, @takes, foot) }

// Check would find nothing in the notebook against this drawing.
pub spec fn Clues.allow(self, drawing: [Link]) -> Bool {
  every heard in @takes { explains(drawing, @original, heard) }
}

pub spec fn fits_foot(links: [Link], original: [Int], takes: [Take], foot: Int) -> Bool {
  0 <= foot < original.size and every heard in takes {
    heard.times.size == original.size and explains_foot(links, original, heard, foot)
  }
}

// The choice has just the drawing's links into this foot from the first few feet.
pub spec fn is_part(choice: [Link], drawing: [Link], foot: Int, leaders: Int) -> Bool {
  (every link in choice {
    link.follower == foot and link.leader < leaders and drawing.has(link)
  })
    and every link in drawing {
      if link.follower == foot and link.leader < leaders { choice.has(link) }
    }
}

pub spec fn are_all_that_fit(
  choices: [List<Link>],
  original: [Int],
  takes: [Take],
  foot: Int,
) -> Bool {
  (every choice in choices {
    fits_foot(choice, original, takes, foot) and every link in choice { link.follower == foot }
  })
    and every drawing: List<Link> {
      if fits_foot(drawing, original, takes, foot) {
        any choice in choices { is_part(choice, drawing, foot, foot) }
      }
    }
}

pub proof fn only_own_links_matter(
  choice: [Link],
  drawing: [Link],
  original: [Int],
  takes: [Take],
  foot: Foot,
) {
  require is_part(choice, drawing, foot, foot)
  claim fits_foot(choice, original, takes, foot) == fits_foot(drawing, original, takes, foot)
}

pub fn Clues.new(original: [Int]) -> Clues {
  claim result.original == original and result.takes.is_empty()

  Clues {
    original,
    takes: [],
    choices: List.filled_by(original.size, foot => all_choices(foot, foot)),
  }
}

// Every set of links into a foot from the first few feet.
fn all_choices(follower: Foot, leaders: Size) -> List<List<Link>> {
  require leaders <= follower
  claim every choice in result {
    every link in choice { link.follower == follower }
  }

  claim every drawing: List<Link> {
    any choice in result { is_part(choice, drawing, follower, leaders) }
  }

  if leaders == 0 { return [[]] }
  without = all_choices(follower, leaders - 1)
  without + without.map(choice => choice + [Link { leader: leaders - 1, follower }])
}

pub fn Clues.hear(edit self, heard: Take) {
  require heard.times.size == @original.size
  claim @original == old @original and @takes == old @takes + [heard]

  for foot in 0..@original.size { narrow(edit @choices[foot], @original, @takes, heard, foot) }

  @takes.push(heard)
}

fn narrow(
  edit choices: List<List<Link>>,
  original: [Int],
  earlier: [Take],
  heard: Take,
  foot: Foot,
) {
  require foot < original.size and heard.times.size == original.size
  proved require are_all_that_fit(choices, original, earlier, foot)
  claim are_all_that_fit(choices, original, earlier + [heard], foot)

  choices.retain(choice => objection_at(choice, original, heard, foot) is none)
  prove every drawing: List<Link> {
    every choice in old choices {
      if is_part(choice, drawing, foot, foot)
          and fits_foot(drawing, original, earlier + [heard], foot) {
        choices.has(choice)
      }
    }
  }
}

// Whether a foot waits for the leader, in the drawing that fits and has as many feet waiting for it
// as can be, or else as few. One foot's choice never stands in the way of another's.
pub spec fn Clues.follows(self, foot: Foot, leader: Foot, is_wanted: Bool) -> Bool {
  decreases foot

  foot < @choices.size
    and is_wanted == any choice in @choices[foot] {
      is_wanted == any link in choice {
        link.follower == foot
          and (link.leader == leader or @follows(link.leader, leader, is_wanted))
      }
    }
}

fn Clues.followers(self, leader: Foot, is_wanted: Bool) -> List<Bool> {
  claim result.size == @original.size
  claim every foot, waits in result { waits == @follows(foot, leader, is_wanted) }

  var waits = List<Bool>()
  for choices in @choices {
    can_be = choices.any(
      choice => choice.any(link => link.leader == leader or waits[link.leader]) == is_wanted
    )
    waits.push(can_be == is_wanted)
  }

  waits
}

pub spec fn Clues.is_certain(self, pair: Link) -> Bool {
  @follows(pair.follower, pair.leader, false)
}

pub spec fn Clues.is_in_doubt(self, pair: Link) -> Bool {
  not @is_certain(pair) and @follows(pair.follower, pair.leader, true)
}

pub spec fn Clues.rule_out(self, pair: Link) -> Bool {
  not @is_certain(pair) and not @is_in_doubt(pair)
}

// A pair that's in neither list is ruled out.
pub data Pairs { certain: List<Link> = [], in_doubt: List<Link> = [] }

pub fn Pairs.is_ruled_out(self, pair: Link) -> Bool {
  not @certain.has(pair) and not @in_doubt.has(pair)
}

pub fn Clues.pairs(self) -> Pairs {
  claim every pair: Link { result.certain.has(pair) == @is_certain(pair) }
  claim every pair: Link { result.in_doubt.has(pair) == @is_in_doubt(pair) }
  claim are_distinct(result.in_doubt)

  most = List.filled_by(@original.size, leader => @followers(leader, true))
  fewest = List.filled_by(@original.size, leader => @followers(leader, false))
  all = pairs_among(@original.size)
  Pairs {
    certain: all.filter(pair => fewest[pair.leader][pair.follower]),
    in_doubt: all.filter(
      pair => most[pair.leader][pair.follower] and not fewest[pair.leader][pair.follower]
    ),
  }
}

pub fn pairs_among(feet: Size) -> List<Link> {
  claim every pair: Link { result.has(pair) == (pair.follower < feet) }
  claim are_distinct(result)

  if feet == 0 { return [] }
  into_last = List.filled_by(feet - 1, leader => Link { leader, follower: feet - 1 })
  prove every pair: Link {
    if pair.follower == feet - 1 { into_last[pair.leader] == pair }
  }

  pairs_among(feet - 1) + into_last
}

spec fn are_distinct(pairs: [Link]) -> Bool {
  every later in 0..pairs.size {
    every earlier in 0..later { pairs[earlier] != pairs[later] }
  }
}

fn Clues.choice_count(self) -> Int { @choices.sum(choices => choices.size) }

// How many pairs each take took out of doubt. Before the original, they're all in doubt.
pub fn settled_by_each(original: [Int], takes: [Take]) -> List<Int> {
  var clues = Clues(original), settled = List<Int>()
  var before = clues.pairs().in_doubt.size
  for heard in takes {
    choices_before = clues.choice_count()
    clues.hear(heard)

    // Most of a long notebook's takes rule out nothing, so there's no need to count again.
    after = if clues.choice_count() == choices_before {
      before
    } else {
      clues.pairs().in_doubt.size
    }

    settled.push(before - after)
    before = after
  }

  settled
}
