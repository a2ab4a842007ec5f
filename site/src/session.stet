// The game that's being played, and the player's moves in it.
import ./game { Game, Verdict }
import ./holds { Holds }
import ./levels { Level }
import ./player
import ./timing { Foot, Link }

pub var level = Level.band(:pip)
pub var game = Game(@level.puzzle())
pub var holds = Holds(@game.puzzle.patience)

// The answer to the last check lasts until the player's next move.
pub var verdict: Verdict? = none

pub live feet = @game.puzzle.feet()
pub live phase = @game.phase()

// Once the drawing is right, the centipede's own links take its place, idle ones and all.
pub live threads = (if @phase is :mapping { @game.drawing } else { @game.puzzle.links }).sorted_by(
  link => (link.follower, link.leader)
)

// These are none until the snails have been heard where they are now.
pub live take_number = @game.find_take(@holds.held)
pub live heard = @take_number.map(number => @game.heard(number))

pub fn toggle_hold(foot: Foot) {
  interrupt()
  @holds.toggle(foot)
}

pub fn set_hold(foot: Foot, ticks: Int) {
  interrupt()
  @holds.set_ticks(foot, ticks)
}

pub fn replay(number: Size) {
  interrupt()
  @holds = Holds.repeating(@game.puzzle.patience, @game.takes[number])
  play()
}

pub fn toggle_link(link: Link) {
  @verdict = none
  @game.toggle_link(link)
}

pub fn check() {
  answer = @game.check()
  match answer {
    :right => replay(0)
    :contradicted(number) | :refuted(number) => replay(number)
  }

  @verdict = answer
}

fn interrupt() {
  player.stop()
  @verdict = none
}

pub fn play_or_stop() {
  if player.is_playing { player.stop() } else { play() }
}

fn play() {
  @game.listen(@holds)
  player.compare(@game.puzzle.times, @game.puzzle.play(@holds.held))
}
