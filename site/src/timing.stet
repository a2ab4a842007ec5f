// When each foot strikes. Everything that the page plays or draws comes from strike_times.
import json { Json }

// Feet are numbered from the head, starting at 0.
pub type Foot = Size

// The follower waits for the leader. A leader is always nearer the head, so no list of links can
// form a loop.
pub data Link { leader: Foot, follower: Foot } where leader < follower
pub Link is Json

// The link that joins two feet, whichever of them is named first.
pub fn link_between(one: Foot, other: Foot) -> Link? {
  claim (result is none) == (one == other)

  if one == other { return none }
  Link { leader: min(one, other), follower: max(one, other) }
}

// The rule of the game: each foot strikes its own pause after the last foot that it waits for, or
// after tick 0 if it waits for none.
pub spec fn keeps_time(links: [Link], pauses: [Int], times: [Int]) -> Bool {
  times.size == pauses.size and every foot in 0..times.size {
    strikes_on_cue(links, times, foot, times[foot] - pauses[foot])
  }
}

// No leader strikes after the cue, and the cue is either tick 0 or a leader's strike.
pub spec fn strikes_on_cue(links: [Link], times: [Int], foot: Int, cue: Int) -> Bool {
  cue >= 0
    and foot <= times.size
    and (every link in links {
      if link.follower == foot { times[link.leader] <= cue }
    })
    and (cue == 0 or any link in links { link.follower == foot and times[link.leader] == cue })
}

// When the last of a foot's leaders strikes, or 0 if it has none.
pub spec fn last_leader(links: [Link], times: [Int], foot: Int) -> Int {
  require foot <= times.size
  claim strikes_on_cue(links, times, foot, result)

  link = links.last() else return 0
  others = last_leader(links[..links.size - 1], times, foot)
  if link.follower == foot { max(others, times[link.leader]) } else { others }
}

// The timing that any links and pauses give. Claims use it for a drawing, and for the tuned fill.
pub spec fn timing_of(links: [Link], pauses: [Int]) -> [Int] {
  claim keeps_time(links, pauses, result)

  pause = pauses.last() else return []
  earlier = timing_of(links, pauses[..pauses.size - 1])
  earlier + [last_leader(links, earlier, earlier.size) + pause]
}

// The tick at which a foot has nobody left to wait for.
pub fn cue_time(links: [Link], times: [Int], foot: Foot) -> Int {
  require foot <= times.size
  claim strikes_on_cue(links, times, foot, result)

  var cue = 0
  for link in links {
    if link.follower == foot { cue = max(cue, times[link.leader]) }
  }

  cue
}

pub fn strike_times(links: [Link], pauses: [Int]) -> List<Int> {
  claim keeps_time(links, pauses, result)

  var times = List<Int>()
  for foot, pause in pauses { times.push(cue_time(links, times, foot) + pause) }

  times
}

// The rule leaves no choice of when to strike.
pub proof fn timing_is_unique(links: [Link], pauses: [Int], one: [Int], other: [Int]) {
  require keeps_time(links, pauses, one) and keeps_time(links, pauses, other)
  claim one == other

  prove every foot in 0..pauses.size { one[foot] == other[foot] }
}
