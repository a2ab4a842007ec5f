// The changes that Undo can take back. They aren't saved.
import ./game { Draft, Game }
import ./timing { Foot, Link }

pub type Change = thread(link: Link) | pause(foot: Foot) | reset

pub data Step { change: Change, before: Draft }

pub type History { pub readonly steps: List<Step> = [] }

pub fn History.new() -> History { History {} }

// Notes a move. `change` is none for one that Undo leaves alone, such as a take. There's no going
// back past a right drawing or an even roll.
pub fn History.record(edit self, before: Game, after: Game, change: Change?) {
  if after.phase() != before.phase() {
    @steps.clear()
  } else if change is some(made) and after.draft() != before.draft() {
    @steps.push(Step { change: made, before: before.draft() })
  }
}

// The game without its latest change. The step stays until `pop`, since the move may be dropped.
pub fn History.undone(self, take game: Game) -> Game? {
  game.return_to((try @steps.last()).before)
  game
}

pub fn History.pop(edit self) -> Change? { @steps.pop()?.change }
