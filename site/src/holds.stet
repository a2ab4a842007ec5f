// The player's experiment: one or two feet that are held back.
import json { Json }
import ./timing { Foot, Link, strike_times }

pub data Hold { key foot: Foot, ticks: Int } where ticks >= 1
pub Hold is Json

// The most ticks that a centipede can be held for in one take. Two holds have to share them.
pub type Patience = Int where it >= 2

// The snails share as many ticks as the original lasts.
pub fn patience_for(original: [Int]) -> Patience { max(original.max() else 0, 2) }

// At most two feet are held, each by one snail, and their ticks add up to no more than the limit.
pub spec fn are_within(held: [Hold], patience: Int) -> Bool {
  held.size <= 2
    and (every hold in held { hold.ticks <= patience })
    and if held.size == 2 {
      held[0].foot != held[1].foot and held[0].ticks + held[1].ticks <= patience
    }
}

pub type Holds { pub readonly patience: Patience, pub readonly held: List<Hold> = [] }
  claim are_within(@held, @patience)

pub fn Holds.new(patience: Patience) -> Holds { Holds { patience } }

// Sets up an earlier take's holds again.
pub fn Holds.repeating(patience: Patience, earlier: [Hold]) -> Holds {
  claim result.patience == patience
  claim if are_within(earlier, patience) { result.held == earlier }

  var holds = Holds(patience)
  for hold in earlier { holds.toggle(hold.foot) }
  for hold in earlier { holds.set_ticks(hold.foot, hold.ticks) }
  holds
}

pub fn Holds.has(self, foot: Foot) -> Bool { @held.any(hold => hold.foot == foot) }

// Holds a foot, or lets it go. A third foot takes the place of the one that was held first.
pub fn Holds.toggle(edit self, foot: Foot) {
  claim @has(foot) == not old @has(foot)
  claim @patience == old @patience
  claim every hold in @held { hold.foot == foot or (old self).has(hold.foot) }

  if @held.find_where(hold => hold.foot == foot) is some(index) {
    _ = @held.remove(index)
    return
  }

  added = Hold { foot, ticks: max(1, @patience / 3) }
  @held = if @held.last() is some(kept) {
    [squeezed(kept, @patience - added.ticks), added]
  } else {
    [added]
  }
}

pub fn Holds.longest(self) -> Int {
  if @held.size == 2 { @patience - 1 } else { @patience }
}

// Changes how long a held foot is held for. The other hold gives way if they don't both fit.
pub fn Holds.set_ticks(edit self, foot: Foot, wanted: Int) {
  claim @patience == old @patience and @held.size == old @held.size
  claim every index, hold in @held { hold.foot == (old @held)[index].foot }

  index = @held.find_where(hold => hold.foot == foot) else return
  ticks = wanted.clamp(1, @longest())
  @held[index] = Hold { foot, ticks }
  if @held.size == 2 {
    @held[1 - index] = squeezed(@held[1 - index], @patience - ticks)
  }
}

fn squeezed(hold: Hold, room: Int) -> Hold { Hold { ..hold, ticks: min(hold.ticks, room) } }

pub fn ticks_held(holds: [Hold], foot: Foot) -> Int {
  claim (result == 0) == every hold in holds { hold.foot != foot }
  claim result == 0 or any hold in holds { hold.foot == foot and hold.ticks == result }

  holds.first_where(hold => hold.foot == foot)?.ticks else 0
}

// A hold makes its foot's pause that much longer.
pub fn held_pauses(pauses: [Int], holds: [Hold]) -> List<Int> {
  claim result.size == pauses.size
  claim every foot, pause in pauses { result[foot] == pause + ticks_held(holds, foot) }

  List.filled_by(pauses.size, foot => pauses[foot] + ticks_held(holds, foot))
}

pub fn held_times(links: [Link], pauses: [Int], holds: [Hold]) -> List<Int> {
  strike_times(links, held_pauses(pauses, holds))
}
