// The game that's being played, and the player's moves in it.
import storage
import ./doubt { settled_by_each }
import ./game { Game, Verdict }
import ./hints { Hint }
import ./history { Change, History }
import ./holds { Holds }
import ./levels { Level }
import ./music
import ./pen
import ./player
import ./progress { Progress }
import ./salvage { read_save, read_wreck }
import ./snails
import ./timing { Foot, Link }

const save_key = "progress"

live slot =
  storage.slot(save_key, Progress(), from_text: read_save, on.outside_change: read_again())

// The slot reports only the outside changes that it can read, and none after a save has failed.
live save_watch = storage.watch(save_key, on.outside_change: read_again())

// The save as this tab last read or wrote it, and then with any moves that there was no room for.
var stored = @slot.value
pub var saved = @slot.value

pub var level = @saved.level
pub var game = @saved.game_at(@level)
pub var holds = Holds(@game.puzzle.patience)

tested claim @holds.patience == @game.puzzle.patience

// The game on the screen is the one that a reload would bring back, once it's been saved.
tested claim @game == @saved.game_at(@level)

var history = History()
pub live can_undo = not @history.steps.is_empty()

// The latest step belongs to the game on the screen.
tested claim if @history.steps.last() is some(step) { @game.can_return_to(step.before) }

// The answers to the last check, hint and Undo are shown until the player's next move.
pub var verdict: Verdict? = none
pub var hinted: Foot? = none
pub var drawing_hint: Hint? = none
pub var undone: Change? = none

pub live feet = @game.puzzle.feet()
pub live phase = @game.phase()
pub live tuned_times = @game.tuned_times()
pub live stars = @game.stars(@level.par())
pub live snails_score = snails.snails_score(@level.puzzle())

live clues = @game.clues()
pub live pairs_in_doubt = @clues.pairs().in_doubt.size
pub live settled = settled_by_each(@clues.original, @clues.takes)

// Once the drawing is right, the centipede's own links take its place, idle ones and all.
pub live threads = (if @phase is :mapping { @game.drawing } else { @game.puzzle.links }).sorted_by(
  link => (link.follower, link.leader)
)

// These are none until the snails have been heard where they are now.
pub live take_number = @game.find_take(@holds.held)
pub live heard = @take_number.map(number => @game.heard(number))

task mend_on_opening {
  read_again()
  @level = @saved.level
  catch_up()
}

task record_crowns {
  run while @saved.has_crowns_to_judge()

  change_save(it => it.judge_crowns())
}

// Takes in what other tabs have saved, and puts what can be read of a damaged save in its place.
fn read_again() {
  @slot.read_again()
  if not @slot.is_unreadable and not @slot.has_failed { return take_in(@slot.value) }
  text = Storage.get(:local, save_key) else return take_in(Progress())
  if read_save(text) is some(latest) { return take_in(latest) }
  take_in(Progress.salvaged(read_wreck(text)))
  write()
}

// The unsaved moves wait for this tab's next one, since the other tab may be about to save again.
fn take_in(latest: Progress) {
  if latest == @stored { return }
  var merged = copy latest
  merged.merge(@stored, @saved)
  (@stored, @saved) = (latest, merged)
  catch_up()
}

// The slot keeps a copy of a damaged text first, and tells the player if it can't save.
fn write() {
  // Half a surrogate pair is read as U+FFFD, and the slot won't replace a text that isn't the one
  // that it read. So the stand-in is stored first.
  if Storage.get(:local, save_key) is some(text) and text.contains("\u{FFFD}") {
    _ = Storage.set(:local, save_key, text)
  }

  @slot.set(@saved)
  if not @slot.has_failed { @stored = @saved }
}

// Every change goes through here, since this tab may not have been told of damage or of a move.
fn change_save<R: Owned>(change: pure fn(edit Progress) -> R) -> R {
  read_again()
  answer = change(edit @saved)
  write()
  answer
}

pub fn dismiss_losses() {
  shown = copy @saved.losses
  change_save(it => it.dismiss(shown))
}

pub fn open(chosen: Level) {
  if chosen != @level { @history = History() }
  @level = chosen
  change_save(it => it.visit(chosen))
  begin(@saved.game_at(chosen))
}

pub fn start_over() {
  fresh = Game(@game.puzzle)
  if not advance(fresh) { return }
  @history = History()
  begin(fresh)
}

// Another tab may have been playing the same centipede.
fn catch_up() {
  latest = @saved.game_at(@level)
  if latest != @game { begin(latest) }
}

fn begin(next: Game) {
  interrupt()
  pen.cancel()
  @history.follow(@game, next)
  @game = next
  @holds = Holds(next.puzzle.patience)
}

// Saves the game that a move leads to, and shows it. If another tab has moved first, this shows its
// game and returns false. The move is then dropped, since the player chose it without seeing that
// game. `change` is what Undo would take back, if anything.
fn advance(next: Game, change: Change? = none) -> Bool {
  (played_level, shown) = (@level, @game)
  is_recorded = change_save(it => it.record(played_level, shown, next))
  if not is_recorded { return false }
  @history.record(shown, next, change)
  @game = next
  true
}

pub fn toggle_hold(foot: Foot) {
  interrupt()
  @holds.toggle(foot)
}

pub fn set_hold(foot: Foot, ticks: Int) {
  interrupt()
  @holds.set_ticks(foot, ticks)
}

pub fn replay(number: Size) {
  interrupt()
  @holds = Holds.repeating(@game.puzzle.patience, @game.takes[number])
  play()
}

pub fn toggle_link(link: Link) {
  clear_answers()
  var next = copy @game
  next.toggle_link(link)
  _ = advance(next, change: :thread(link))
}

pub fn check() {
  var next = copy @game
  answer = next.check()
  if not advance(next) { return }
  match answer {
    :right => replay(0)
    :contradicted(number) | :refuted(number) => replay(number)
  }

  @verdict = answer
}

pub fn follow_drawing_hint() {
  interrupt()
  var next = copy @game
  hint = next.follow_drawing_hint()
  change: Change? = if hint is some(:erase(link) | :draw(link)) { :thread(link) } else { none }
  if not advance(next, change: change) { return }
  if hint is some(:listen(held)) { @holds = Holds.repeating(@game.puzzle.patience, held) }
  @drawing_hint = hint
}

pub fn nudge_pause(foot: Foot, ticks: Int) {
  interrupt()
  var next = copy @game
  next.set_pause(foot, next.tuning.pauses[foot] + ticks)
  if advance(next, change: :pause(foot)) and @phase is :rolling { play() }
}

pub fn reset_pauses() {
  interrupt()
  var next = copy @game
  next.reset_pauses()
  _ = advance(next, change: :reset)
}

pub fn follow_hint() {
  interrupt()
  var next = copy @game
  foot = next.follow_hint()
  if not advance(next, change: foot.map(it => Change.pause(it))) { return }
  @hinted = foot
  if @phase is :rolling { play() }
}

pub fn undo() {
  next = @history.undone(@game) else return
  pen.cancel()

  // The fill that's playing depends on the pauses, but not on the threads.
  if @phase is :tuning { interrupt() } else { clear_answers() }
  if advance(next) { @undone = @history.pop() }
}

fn interrupt() {
  player.stop()
  clear_answers()
}

fn clear_answers() {
  (@verdict, @hinted, @drawing_hint, @undone) = (none, none, none, none)
}

pub fn play_or_stop() {
  if player.is_playing { player.stop() } else { play() }
}

fn play() {
  match @phase {
    :mapping => {
      (@drawing_hint, @undone) = (none, none)
      var next = copy @game
      next.listen(@holds)
      if advance(next) {
        player.compare(@game.puzzle.times, @game.puzzle.play(@holds.held))
      }
    }
    :tuning => player.audition(@game.puzzle.times, @tuned_times)
    :rolling => player.perform(music.finale(@tuned_times))
  }
}
