// One centipede's fill. A Puzzle can't be made unless it can be solved.
import ./holds { Hold, Patience, are_within, held_pauses, held_times, patience_for }
import ./roll { is_even, is_roll }
import ./timing { Link, keeps_time, strike_times }

pub const most_feet = 10
pub const longest_pause = 9

pub fn are_allowed(pauses: [Int]) -> Bool {
  claim result == every pause in pauses { 1 <= pause <= 9 }

  pauses.all(pause => 1 <= pause <= longest_pause)
}

pub type Puzzle {
  pub readonly links: List<Link>,
  // These are the pauses and the strikes of the stumble.
  pub readonly pauses: List<Int>,
  pub readonly times: List<Int>,
  // These are the pauses and the strikes of one even roll. There may be others.
  pub readonly cure: List<Int>,
  pub readonly cured_times: List<Int>,
  pub readonly patience: Patience,
}
  claim 2 <= @pauses.size <= most_feet and @cure.size == @pauses.size
  claim every link in @links { link.follower < @pauses.size }
  claim are_allowed(@pauses) and are_allowed(@cure)
  claim keeps_time(@links, @pauses, @times) and not is_roll(@times)
  claim keeps_time(@links, @cure, @cured_times) and is_roll(@cured_times)
  // A foot can be held for as long as the whole fill, which is enough to expose any link.
  claim every time in @times { time <= @patience }
  claim @patience == 2 or @times.has(@patience)

pub fn Puzzle.checked(links: [Link], pauses: [Int], cure: [Int]) -> Puzzle? {
  if not 2 <= pauses.size <= most_feet or cure.size != pauses.size { return none }
  if links.any(link => link.follower >= pauses.size) { return none }
  if not are_allowed(pauses) or not are_allowed(cure) { return none }

  times = strike_times(links, pauses)
  cured_times = strike_times(links, cure)
  if is_even(times) or not is_even(cured_times) { return none }
  Puzzle { links, pauses, times, cure, cured_times, patience: patience_for(times) }
}

pub fn Puzzle.feet(self) -> Size { @pauses.size }

pub spec fn Puzzle.allows(self, holds: [Hold]) -> Bool {
  are_within(holds, @patience) and every hold in holds { hold.foot < @pauses.size }
}

pub fn Puzzle.play(self, holds: [Hold]) -> List<Int> {
  claim keeps_time(@links, held_pauses(@pauses, holds), result)

  held_times(@links, @pauses, holds)
}
