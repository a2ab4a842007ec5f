// Adjusting the pauses. Only a few of them may differ from the stumble's at any one time.
import ./puzzle { Puzzle, are_allowed, longest_pause }
import ./timing { Foot }

pub type Tuning {
  pub readonly original: List<Int>,
  pub readonly cure: List<Int>,
  pub readonly pauses: List<Int>,
}
  claim @original.size == @pauses.size and @cure.size == @pauses.size
  claim are_allowed(@original) and are_allowed(@cure) and are_allowed(@pauses)
  claim distance(@original, @pauses) <= distance(@original, @cure)

pub fn Tuning.new(puzzle: Puzzle) -> Tuning {
  claim result.pauses == puzzle.pauses and result.original == puzzle.pauses
  claim result.cure == puzzle.cure

  Tuning { original: puzzle.pauses, cure: puzzle.cure, pauses: puzzle.pauses }
}

pub fn Tuning.allowance(self) -> Int { count_differences(@original, @cure) }
pub fn Tuning.changes(self) -> Int { count_differences(@original, @pauses) }
pub fn Tuning.is_changed(self, foot: Foot) -> Bool { @pauses[foot] != @original[foot] }

pub fn Tuning.can_set(self, foot: Foot, pause: Int) -> Bool {
  // A change is allowed just when it leaves no more pauses changed than the cure needs.
  claim if foot < @pauses.size and pause != @pauses[foot] {
    changed = @pauses.with_item_at(foot, pause)
    result == (1 <= pause <= 9 and distance(@original, changed) <= distance(@original, @cure))
  }

  foot < @pauses.size
    and 1 <= pause <= longest_pause
    and (@is_changed(foot) or @changes() < @allowance())
}

// A change that isn't allowed does nothing.
pub fn Tuning.set(edit self, foot: Foot, pause: Int) {
  claim if old @can_set(foot, pause) { @pauses[foot] == pause } else { identical(self, old self) }
  claim @cure == old @cure and @original == old @original
  claim every other in 0..@pauses.size { other == foot or @pauses[other] == (old @pauses)[other] }

  if @can_set(foot, pause) { @pauses[foot] = pause }
}

pub fn Tuning.reset(edit self) {
  claim identical(self, Tuning { ..old self, pauses: old @original })

  @pauses = @original
}

// Makes one allowed change toward the cure, and returns its foot. Since each hint gets closer, the
// even roll can be reached from wherever the player has got to.
pub fn Tuning.follow_pause_hint(edit self) -> Foot? {
  claim (result is none) == (old @pauses == @cure)
  claim @cure == old @cure and @original == old @original
  claim every foot in 0..@pauses.size { result == foot or @pauses[foot] == (old @pauses)[foot] }
  claim if result is some(foot) {
    (old self).can_set(foot, @pauses[foot])
      and distance(@cure, @pauses) == distance(@cure, old @pauses) - 1
  }

  // A needless change is undone first, since it may be using up the allowance.
  foot = try (@first_needless() else @first_uncured())
  prove if not @is_changed(foot) { distance(@original, @pauses) < distance(@original, @cure) } by {
    fewer_changes(@original, @pauses, @cure, foot, @pauses.size)
  }

  spec before = @pauses
  @set(foot, @cure[foot])
  proof one_closer(@cure, before, @pauses, foot, @pauses.size)
  foot
}

fn Tuning.first_needless(self) -> Foot? {
  for foot in 0..@pauses.size {
    if @is_changed(foot) and @cure[foot] == @original[foot] { return foot }
  }

  none
}

fn Tuning.first_uncured(self) -> Foot? {
  for foot in 0..@pauses.size {
    if @pauses[foot] != @cure[foot] { return foot }
  }

  none
}

// How many feet have different pauses.
pub spec fn distance(one: [Int], other: [Int]) -> Int {
  differences_before(one, other, min(one.size, other.size))
}

spec fn differences_before(one: [Int], other: [Int], end: Int) -> Int {
  require 0 <= end <= one.size and end <= other.size

  range_list(0, end).count(foot => one[foot] != other[foot])
}

fn count_differences(one: [Int], other: [Int]) -> Int {
  require one.size == other.size
  claim result == distance(one, other)

  var count = 0
  for foot in 0..one.size {
    if one[foot] != other[foot] { count += 1 }
  }

  count
}

proof fn fewer_changes(original: [Int], pauses: [Int], cure: [Int], foot: Foot, end: Size) {
  require end <= original.size and pauses.size == original.size and cure.size == original.size
  require foot < original.size and pauses[foot] == original[foot] and cure[foot] != original[foot]
  require every other in 0..end {
    pauses[other] == original[other] or cure[other] != original[other]
  }

  claim differences_before(original, pauses, end) + (if foot < end { 1 } else { 0 })
    <= differences_before(original, cure, end)
  decreases end

  if end > 0 { fewer_changes(original, pauses, cure, foot, end - 1) }
}

proof fn one_closer(cure: [Int], before: [Int], after: [Int], foot: Foot, end: Size) {
  require end <= cure.size and before.size == cure.size and after.size == cure.size
  require foot < cure.size and before[foot] != cure[foot] and after[foot] == cure[foot]
  require every other in 0..end { other == foot or after[other] == before[other] }
  claim differences_before(cure, after, end) + (if foot < end { 1 } else { 0 })
    == differences_before(cure, before, end)
  decreases end

  if end > 0 { one_closer(cure, before, after, foot, end - 1) }
}
