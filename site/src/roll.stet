// What counts as an even roll.

// The feet strike one at a time, in any order, with the same gap after each.
pub spec fn is_roll(times: [Int]) -> Bool {
  beats = times.sorted()
  beats.size >= 2 and beats[0] < beats[1] and has_gap(beats, beats[1] - beats[0])
}

pub spec fn has_gap(beats: [Int], gap: Int) -> Bool {
  every index in 1..beats.size { beats[index] == beats[index - 1] + gap }
}

pub fn is_even(times: [Int]) -> Bool {
  claim result == is_roll(times)

  first = times.min() else return false
  last = times.max() else return false
  if times.size < 2 { return false }
  gap = (last - first) / (times.size - 1)
  prove if is_roll(times) { has_every_beat(times, first, gap) } by {
    roll_has_every_beat(times, first, last, gap)
  }

  for beat in 0..times.size {
    if not times.has(first + beat * gap) { return false }
  }

  prove if gap >= 1 { is_roll(times) } by { every_beat_makes_a_roll(times, first, gap) }
  gap >= 1
}

spec fn has_every_beat(times: [Int], start: Int, gap: Int) -> Bool {
  gap >= 1 and every beat in 0..times.size {
    any time in times { time == start + beat * gap }
  }
}

proof fn roll_has_every_beat(times: [Int], first: Int, last: Int, gap: Int) {
  require is_roll(times) and times.min() == first and times.max() == last
  require gap == (last - first) / (times.size - 1)
  claim has_every_beat(times, first, gap)

  beats = times.sorted()
  step = beats[1] - beats[0]
  prove every beat in 0..beats.size { beats[beat] == beats[0] + beat * step }

  prove last == beats[beats.size - 1]
  prove last - first == (times.size - 1) * step
  prove gap == step
  prove every beat in 0..times.size { times.has(first + beat * gap) } by {
    prove times.has(beats[beat])
  }
}

// There are as many beats as feet, so if every beat is struck, each is struck just once.
proof fn every_beat_makes_a_roll(times: [Int], start: Int, gap: Int) {
  require times.size >= 2 and has_every_beat(times, start, gap)
  claim is_roll(times)

  ideal = range_list(0, times.size).map(beat => start + beat * gap)
  pigeonhole(ideal, time => time, times)
  beats = times.sorted()
  same_members_sorted(beats, ideal, (a, b) => a < b)
}

// The ticks from each beat to the next, in the order that they're heard.
pub fn gaps(times: [Int]) -> List<Int> {
  beats = times.sorted()
  List.filled_by(max(beats.size - 1, 0), index => beats[index + 1] - beats[index])
}
