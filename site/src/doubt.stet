// What the notebook has settled, and what it has left in doubt. Nothing here sees the hidden links
// or pauses.
//
// Whether a drawing explains a foot depends only on the links into that foot. So the drawings that
// fit are all the ways to make one choice of links for each foot, and ten feet have just 1,023
// choices between them, where they have 2^45 drawings.
import ./evidence { Take, objection_at }
import ./timing { Foot, Link }

pub type Clues {
  pub readonly original: List<Int>,
  pub readonly takes: List<Take>,
  // For each foot, every choice of links into it that explains it in all the takes.
  pub readonly choices: List<List<List<Link>>>,
}

pub fn Clues.new(original: [Int]) -> Clues {
  Clues {
    original,
    takes: [],
    choices: List.filled_by(original.size, foot => all_choices(foot, foot)),
  }
}

// Every set of links into a foot from the first few feet.
fn all_choices(follower: Foot, leaders: Size) -> List<List<Link>> {
  require leaders <= follower

  if leaders == 0 { return [[]] }
  without = all_choices(follower, leaders - 1)
  without + without.map(choice => choice + [Link { leader: leaders - 1, follower }])
}

pub fn Clues.hear(edit self, heard: Take) {
  require heard.times.size == @original.size

  for foot in 0..@original.size {
    @choices[foot].retain(choice => objection_at(choice, @original, heard, foot) is none)
  }

  @takes.push(heard)
}

// Whether each foot waits for the leader, in the drawing that fits and has as many feet waiting for
// it as can be, or else as few. One foot's choice never stands in the way of another's.
fn Clues.followers(self, leader: Foot, is_wanted: Bool) -> List<Bool> {
  var waits = List<Bool>()
  for choices in @choices {
    can_be = choices.any(
      choice => choice.any(link => link.leader == leader or waits[link.leader]) == is_wanted
    )
    waits.push(can_be == is_wanted)
  }

  waits
}

// A pair that's in neither list is ruled out.
pub data Pairs { certain: List<Link> = [], in_doubt: List<Link> = [] }

pub fn Pairs.is_ruled_out(self, pair: Link) -> Bool {
  not @certain.has(pair) and not @in_doubt.has(pair)
}

pub fn Clues.pairs(self) -> Pairs {
  var pairs = Pairs {}
  for leader in 0..@original.size {
    (most, fewest) = (@followers(leader, true), @followers(leader, false))
    for follower in leader + 1..@original.size {
      if fewest[follower] {
        pairs.certain.push(Link { leader, follower })
      } else if most[follower] {
        pairs.in_doubt.push(Link { leader, follower })
      }
    }
  }

  pairs
}

fn Clues.choice_count(self) -> Int { @choices.sum(choices => choices.size) }

// How many pairs each take took out of doubt. Before the original, they're all in doubt.
pub fn settled_by_each(original: [Int], takes: [Take]) -> List<Int> {
  var clues = Clues(original), settled = List<Int>()
  var before = clues.pairs().in_doubt.size
  for heard in takes {
    choices_before = clues.choice_count()
    clues.hear(heard)

    // Most of a long notebook's takes rule out nothing, so there's no need to count again.
    after = if clues.choice_count() == choices_before {
      before
    } else {
      clues.pairs().in_doubt.size
    }

    settled.push(before - after)
    before = after
  }

  settled
}
