// What's playing now, and how the player likes to hear it.
import ./music { Piece }
import ./speaker { Speaker, lead_in }
import ./timing { Foot }

pub var is_in_turn = false
pub var is_slow = false
pub var is_muted = false

var piece: Piece? = none
var now = 0.0

live tick_length = if @is_slow { 220 } else { 110 }
pub live is_playing = @piece is not none
pub live playhead = @piece?.tick_at(@now)

pub fn since_strike(foot: Foot) -> F64? { (try @piece).since_strike(foot, @now) }
pub fn is_awaited(foot: Foot) -> Bool { @piece?.is_awaited(foot, @now) else false }

// Plays the changed fill beside the original, or just the one if they're the same.
pub fn compare(original: [Int], changed: [Int]) {
  if original == changed {
    perform(music.alone(original, @tick_length))
  } else if @is_in_turn {
    perform(music.in_turn(original, changed, @tick_length))
  } else {
    perform(music.together(original, changed, @tick_length))
  }
}

// Plays a tuned fill with nothing over it, since the original would hide how even it is.
pub fn audition(original: [Int], tuned: [Int]) {
  if @is_in_turn { compare(original, tuned) } else { perform(music.alone(tuned, @tick_length)) }
}

pub action perform(next: Piece) {
  restart if running

  if not @is_muted { Speaker.play(next.notes) }
  (@piece, @now) = (next, -lead_in)
  start = await Window.next_frame() + lead_in
  while @now < F64(next.length()) { @now = await Window.next_frame() - start }
  @piece = none
}

pub fn stop() {
  perform.stop()
  @piece = none
  Speaker.play([])
}

pub fn toggle_in_turn() { @is_in_turn = not @is_in_turn }
pub fn toggle_slow() { @is_slow = not @is_slow }

pub fn toggle_muted() {
  @is_muted = not @is_muted
  Speaker.play(
    if not @is_muted and @piece is some(piece) { piece.notes_from(@now + lead_in) } else { [] }
  )
}
