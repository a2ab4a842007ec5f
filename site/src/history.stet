// The changes that Undo can take back. They aren't saved.
import ./game { Draft, Game }
import ./timing { Foot, Link }

pub type Change = thread(link: Link) | pause(foot: Foot) | reset

pub data Step { change: Change, before: Draft }

pub type History { pub readonly steps: List<Step> = [] }

pub fn History.new() -> History { History {} }

// Notes a move. `change` is none for one that Undo leaves alone, such as a take. There's no going
// back past a right drawing or an even roll.
pub fn History.record(edit self, before: Game, after: Game, change: Change?) {
  // A change is one more step, however many there are, and leaves the earlier ones as they were.
  claim if after.phase() != before.phase() {
    @steps.is_empty()
  } else if change is some(made) and after.draft() != before.draft() {
    @steps == old @steps + [Step { change: made, before: before.draft() }]
  } else {
    @steps == old @steps
  }

  if after.phase() != before.phase() {
    @steps.clear()
  } else if change is some(made) and after.draft() != before.draft() {
    @steps.push(Step { change: made, before: before.draft() })
  }
}

// Notes a game that came from the save. The steps are kept only if it has just gained takes or lost
// a star, since going back would otherwise undo another tab's work.
pub fn History.follow(edit self, shown: Game, latest: Game) {
  claim @steps.is_empty() or (@steps == old @steps and latest.draft() == shown.draft())

  was_started_over =
    not latest.takes.starts_with(shown.takes) or (shown.was_hinted and not latest.was_hinted)
  if was_started_over or latest.draft() != shown.draft() { @steps.clear() }
}

// The game without its latest change. The step stays until `pop`, since the move may be dropped.
pub fn History.undone(self, take game: Game) -> Game? {
  claim (result is none) == @steps.is_empty()
  claim if result is some(next) { next.draft() == @steps[@steps.size - 1].before }

  // Undo can't be used to hear a take for free, or to win back a star.
  claim if result is some(next) {
    next.puzzle == old game.puzzle
      and next.takes == old game.takes
      and next.was_refuted == old game.was_refuted
      and next.was_hinted == old game.was_hinted
  }

  game.return_to((try @steps.last()).before)
  game
}

pub fn History.pop(edit self) -> Change? {
  claim result == (old @steps).last()?.change
  claim @steps == (old @steps)[..max(old @steps.size - 1, 0)]

  @steps.pop()?.change
}

// A change followed by Undo leaves the threads, the pauses and the steps just as they were. The
// page never calls this. It's here for its claims.
pub fn changed_and_undone(
  edit history: History,
  before: Game,
  after: Game,
  change: Change,
) -> Game {
  // A move changes the threads while drawing, or the pauses while evening out.
  require after.puzzle == before.puzzle and after.phase() == before.phase()
  require match before.phase() {
    :mapping => after.drawing != before.drawing
    :tuning => after.drawing == before.drawing and after.tuning != before.tuning
    :rolling => false
  }

  claim result.drawing == before.drawing and result.tuning == before.tuning
  claim result.phase() == before.phase() and history.steps == old history.steps

  // The step fits its game, so the claims don't rest on `undone` panicking.
  prove after.can_return_to(before.draft())
  history.record(before, after, change)
  game = history.undone(after) else never
  _ = history.pop()
  game
}
