// The game that's being played, and the player's moves in it.
import ./doubt { settled_by_each }
import ./drawing_hints { DrawingHint }
import ./game { Game, Verdict }
import ./history { Change, History }
import ./holds { Holds }
import ./levels { Level }
import ./music
import ./pen
import ./player
import ./saving { browser_save }
import ./snails
import ./timing { Foot, Link }

pub type Reply =
  | verdict(verdict: Verdict)
  | drawing_hint(hint: DrawingHint)
  | pause_hint(foot: Foot)
  | undone(change: Change)

pub live save = browser_save(on.outside_change: catch_up())

pub var level = @save.progress.level
pub var game = @save.progress.game_at(@level)
pub var holds = Holds(@game.puzzle.patience)

tested claim @holds.patience == @game.puzzle.patience

// The game on the screen is the one that a reload would bring back, once it's been saved.
tested claim @game == @save.progress.game_at(@level)

var history = History()
pub live can_undo = not @history.steps.is_empty()

// The latest step belongs to the game on the screen.
tested claim if @history.steps.last() is some(step) { @game.can_return_to(step.before) }

// How the latest Check, Hint or Undo turned out, which the caption tells until the next move.
pub var reply: Reply? = none

pub live feet = @game.puzzle.feet()
pub live phase = @game.phase()
pub live tuned_times = @game.tuned_times()
pub live stars = @game.stars(@level.par())
pub live snails_score = snails.snails_score(@level.puzzle())

live clues = @game.clues()
pub live pairs_in_doubt = @clues.pairs().in_doubt.size
pub live settled = settled_by_each(@clues.original, @clues.takes)

// Once the drawing is right, the centipede's own links take its place, idle ones and all.
pub live threads = (if @phase is :mapping { @game.drawing } else { @game.puzzle.links }).sorted_by(
  link => (link.follower, link.leader)
)

// These are none until the snails have been heard where they are now.
pub live take_number = @game.find_take(@holds.held)
pub live heard = @take_number.map(number => @game.heard(number))

// A damaged save isn't read until now, so the page may have begun on the wrong centipede.
task resume {
  @save.sync()
  @level = @save.progress.level
  catch_up()
}

pub fn open(chosen: Level) {
  if chosen != @level { @history = History() }
  @level = chosen
  @save.change(it => it.visit(chosen))
  begin(@save.progress.game_at(chosen))
}

pub fn start_over() {
  fresh = Game(@game.puzzle)
  if not advance(fresh) { return }
  @history = History()
  begin(fresh)
}

// Shows the saved game, if another tab or damage has changed it.
fn catch_up() {
  latest = @save.progress.game_at(@level)
  if latest != @game { begin(latest) }
}

fn begin(next: Game) {
  interrupt()
  pen.cancel()
  @history.follow(@game, next)
  @game = next
  @holds = Holds(next.puzzle.patience)
}

// Saves the game that a move leads to, and shows it. If another tab has moved first, this shows its
// game and returns false. The move is then dropped, since the player chose it without seeing that
// game. `change` is what Undo would take back, if anything.
fn advance(next: Game, change: Change? = none) -> Bool {
  (played_level, shown) = (@level, @game)
  is_recorded = @save.change(it => it.record(played_level, shown, next))
  if not is_recorded { return false }
  @history.record(shown, next, change)
  @game = next
  true
}

pub fn toggle_hold(foot: Foot) {
  interrupt()
  @holds.toggle(foot)
}

pub fn set_hold(foot: Foot, ticks: Int) {
  interrupt()
  @holds.set_ticks(foot, ticks)
}

pub fn replay(number: Size) {
  interrupt()
  @holds = Holds.repeating(@game.puzzle.patience, @game.takes[number])
  play()
}

pub fn toggle_link(link: Link) {
  @reply = none
  var next = copy @game
  next.toggle_link(link)
  _ = advance(next, change: :thread(link))
}

pub fn check() {
  pen.cancel()
  var next = copy @game
  verdict = next.check()
  if not advance(next) { return }
  match verdict {
    :right => replay(0)
    :contradicted(number) | :refuted(number) => replay(number)
  }

  @reply = :verdict(verdict)
}

pub fn follow_drawing_hint() {
  pen.cancel()
  interrupt()
  var next = copy @game
  hint = next.follow_drawing_hint()
  change: Change? = if hint is some(:erase(link) | :draw(link)) { :thread(link) } else { none }
  if not advance(next, change: change) { return }
  if hint is some(:listen(held)) { @holds = Holds.repeating(@game.puzzle.patience, held) }
  @reply = hint.map(it => Reply.drawing_hint(it))
}

pub fn nudge_pause(foot: Foot, ticks: Int) {
  interrupt()
  var next = copy @game
  next.set_pause(foot, next.tuning.pauses[foot] + ticks)
  if advance(next, change: :pause(foot)) and @phase is :rolling { play() }
}

pub fn reset_pauses() {
  interrupt()
  var next = copy @game
  next.reset_pauses()
  _ = advance(next, change: :reset)
}

pub fn follow_pause_hint() {
  interrupt()
  var next = copy @game
  foot = next.follow_pause_hint()
  if not advance(next, change: foot.map(it => Change.pause(it))) { return }
  @reply = foot.map(it => Reply.pause_hint(it))
  if @phase is :rolling { play() }
}

pub fn undo() {
  next = @history.undone(@game) else return
  pen.cancel()

  // The fill that's playing depends on the pauses, but not on the threads.
  if @phase is :tuning { interrupt() } else { @reply = none }
  if advance(next) { @reply = @history.pop().map(it => Reply.undone(it)) }
}

fn interrupt() {
  player.stop()
  @reply = none
}

pub fn play_or_stop() {
  if player.is_playing { player.stop() } else { play() }
}

fn play() {
  match @phase {
    :mapping => {
      // A take is a move, so it ends a reply. But a verdict is about the take that's set up, and
      // stays while the player hears that again.
      if @reply is not some(:verdict(_)) { @reply = none }
      var next = copy @game
      next.listen(@holds)
      if advance(next) {
        player.compare(@game.puzzle.times, @game.puzzle.play(@holds.held))
      }
    }
    :tuning => player.audition(@game.puzzle.times, @tuned_times)
    :rolling => player.perform(music.finale(@tuned_times))
  }
}
