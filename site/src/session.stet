// The game that's being played, and the player's moves in it.
import ./game { Game }
import ./holds { Holds }
import ./levels { Level }
import ./player
import ./timing { Foot }

pub var level = Level.band(:pip)
pub var game = Game(@level.puzzle())
pub var holds = Holds(@game.puzzle.patience)

pub live feet = @game.puzzle.feet()
pub live phase = @game.phase()

// These are none until the snails have been heard where they are now.
pub live take_number = @game.find_take(@holds.held)
pub live heard = @take_number.map(number => @game.heard(number))

pub fn toggle_hold(foot: Foot) {
  player.stop()
  @holds.toggle(foot)
}

pub fn set_hold(foot: Foot, ticks: Int) {
  player.stop()
  @holds.set_ticks(foot, ticks)
}

pub fn replay(number: Size) {
  @holds = Holds.repeating(@game.puzzle.patience, @game.takes[number])
  play()
}

pub fn play_or_stop() {
  if player.is_playing { player.stop() } else { play() }
}

fn play() {
  @game.listen(@holds)
  player.compare(@game.puzzle.times, @game.puzzle.play(@holds.held))
}
