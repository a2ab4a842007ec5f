// The game that's being played, and the player's moves in it.
import ./game { Game }
import ./holds { Holds }
import ./levels { Level }
import ./timing { Foot }

pub var level = Level.band(:pip)
pub var game = Game(@level.puzzle())
pub var holds = Holds(@game.puzzle.patience)

pub live feet = @game.puzzle.feet()
pub live phase = @game.phase()

pub fn toggle_hold(foot: Foot) { @holds.toggle(foot) }
