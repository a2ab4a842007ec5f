// The changes that Undo can take back. They aren't saved.
import ./game { Draft, Game }
import ./timing { Foot, Link }

pub type Change = thread(link: Link) | pause(foot: Foot) | reset

pub data Step { change: Change, before: Draft }

pub type History { pub readonly steps: List<Step> = [] }

pub fn History.new() -> History { History {} }

// Notes a move. `change` is none for one that Undo leaves alone, such as a take. There's no going
// back past a right drawing or an even roll.
pub fn History.record(edit self, before: Game, after: Game, change: Change?) {
  if after.phase() != before.phase() {
    @steps.clear()
  } else if change is some(made) and after.draft() != before.draft() {
    @steps.push(Step { change: made, before: before.draft() })
  }
}

// Notes a game that came from the save. The steps are kept only if it has just gained takes or lost
// a star, since going back would otherwise undo another tab's work.
pub fn History.follow(edit self, shown: Game, latest: Game) {
  was_started_over = not latest.takes.starts_with(shown.takes)
    or (shown.was_hinted and not latest.was_hinted)
  if was_started_over or latest.draft() != shown.draft() { @steps.clear() }
}

// The game without its latest change. The step stays until `pop`, since the move may be dropped.
pub fn History.undone(self, take game: Game) -> Game? {
  game.return_to((try @steps.last()).before)
  game
}

pub fn History.pop(edit self) -> Change? { @steps.pop()?.change }
