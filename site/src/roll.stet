// What counts as an even roll.

// The feet strike one at a time, in any order, with the same gap after each.
pub fn is_even(times: [Int]) -> Bool {
  claim if result and times.min() is some(start) {
    any step: Int { has_every_beat(times, start, step) }
  }

  first = times.min() else return false
  last = times.max() else return false
  if times.size < 2 { return false }
  gap = (last - first) / (times.size - 1)
  for beat in 0..times.size {
    if not times.has(first + beat * gap) { return false }
  }

  prove if gap >= 1 { has_every_beat(times, first, gap) }
  gap >= 1
}

// There are as many beats as feet, so if every beat is struck, each is struck just once.
pub spec fn has_every_beat(times: [Int], start: Int, gap: Int) -> Bool {
  gap >= 1 and every beat in 0..times.size {
    any time in times { time == start + beat * gap }
  }
}

// The ticks from each beat to the next, in the order that they're heard.
pub fn gaps(times: [Int]) -> List<Int> {
  beats = times.sorted()
  List.filled_by(max(beats.size - 1, 0), index => beats[index + 1] - beats[index])
}
