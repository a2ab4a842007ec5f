// One go at one centipede: listen and draw, then tune, then roll.
import json { Json }
import ./answer { find_mistake, implies }
import ./certainty { one_drawing_is_enough }
import ./doubt { Clues, pairs_among }
import ./drawing_hints { DrawingHint, next_hint }
import ./evidence { Objection, Take, explains, objections }
import ./fairness { long_hold_objects, no_take_objects_to_a_right_drawing }
import ./guidance {
  is_sound, misdrawn, next_hint_is_sound, one_less_misdrawn, one_less_unheard, unheard,
}
import ./holds { Hold, Holds, held_pauses }
import ./puzzle { Puzzle }
import ./roll { is_even, is_roll }
import ./snails { are_real, repertoire }
import ./timing { Foot, Link, keeps_time, strike_times, timing_is_unique, timing_of }
import ./tuning { Tuning, distance }

pub type Phase = mapping | tuning | rolling

pub type Verdict =
  | right
  // A take that the player has already heard rules the drawing out.
  | contradicted(take_number: Size)
  // The drawing fitted every take, so the centipede has added one that it doesn't fit.
  | refuted(take_number: Size)

pub type Game {
  pub readonly puzzle: Puzzle,
  // The holds of each take that has been heard. Take 0 is the original.
  pub readonly takes: List<List<Hold>> = [[]],
  pub readonly drawing: List<Link> = [],
  is_mapped: Bool = false,
  pub readonly tuning: Tuning,
  pub readonly was_refuted: Bool = false,
  pub readonly was_hinted: Bool = false,
}
  // Every take keeps to this centipede's feet and its limit, whether the player chose it, the
  // centipede added it or a save brought it back.
  claim every holds in @takes { @puzzle.allows(holds) }
  claim @takes.size >= 1 and @takes[0].is_empty()
  claim every link in @drawing { link.follower < @puzzle.pauses.size }
  // Nobody gets past the drawing with a wrong one, or changes a pause before then.
  claim if @is_mapped {
    implies(@drawing, @puzzle.links) and implies(@puzzle.links, @drawing)
  }
  claim @is_mapped or @tuning.pauses == @puzzle.pauses
  // The tuning starts from this centipede's stumble, and its hints aim at this centipede's cure.
  claim @tuning.original == @puzzle.pauses and @tuning.cure == @puzzle.cure

pub fn Game.new(puzzle: Puzzle) -> Game { Game { puzzle, tuning: Tuning(puzzle) } }

pub fn Game.tuned_times(self) -> List<Int> {
  claim result == timing_of(@puzzle.links, @tuning.pauses)

  times = strike_times(@puzzle.links, @tuning.pauses)
  proof timing_is_unique(
    @puzzle.links,
    @tuning.pauses,
    times,
    timing_of(@puzzle.links, @tuning.pauses),
  )
  times
}

spec fn Game.is_won(self) -> Bool {
  @is_mapped and is_roll(timing_of(@puzzle.links, @tuning.pauses))
}

pub fn Game.phase(self) -> Phase {
  claim (result is :mapping) == not @is_mapped
  claim (result is :rolling) == @is_won()

  if not @is_mapped { return :mapping }
  if is_even(@tuned_times()) { :rolling } else { :tuning }
}

pub fn Game.takes_used(self) -> Int { @takes.size - 1 }

pub fn Game.heard(self, take_number: Size) -> Take {
  claim result.holds == @takes[take_number]
  claim keeps_time(@puzzle.links, held_pauses(@puzzle.pauses, result.holds), result.times)

  Take { holds: @takes[take_number], times: @puzzle.play(@takes[take_number]) }
}

// All that the player has heard.
pub fn Game.clues(self) -> Clues {
  claim result.original == @puzzle.times and result.takes.size == @takes.size
  claim every number, heard in result.takes {
    heard.holds == @takes[number] and heard.times == @puzzle.play(heard.holds)
  }

  // The centipede's own links are among the drawings that fit, so nothing settled can be wrong.
  claim result.allow(@puzzle.links) and are_real(result)

  var clues = Clues(@puzzle.times)
  for number in 0..@takes.size {
    heard = @heard(number)
    proof no_take_objects_to_a_right_drawing(@puzzle, @puzzle.links, heard)
    clues.hear(heard)
  }

  proof one_drawing_is_enough(clues, @puzzle.links)
  clues
}

pub fn Game.objections_from(self, take_number: Size) -> List<Objection> {
  claim result.is_empty() == explains(@drawing, @puzzle.times, @heard(take_number))

  objections(@drawing, @puzzle.times, @heard(take_number))
}

pub fn Game.find_take(self, holds: [Hold]) -> Size? {
  @takes.find(holds.sorted_by(hold => hold.foot))
}

// Records a take. Hearing the same one again is free.
pub fn Game.listen(edit self, holds: Holds) {
  require holds.patience == @puzzle.patience
  require holds.held.all(hold => hold.foot < @puzzle.feet())
  claim identical(self, Game { ..old self, takes: @takes })
  claim if @is_mapped or (old self).find_take(holds.held) is not none {
    @takes == old @takes
  } else {
    @takes == old @takes + [holds.held.sorted_by(hold => hold.foot)]
  }

  if @is_mapped or @find_take(holds.held) is not none { return }
  @takes.push(holds.held.sorted_by(hold => hold.foot))
}

pub fn Game.toggle_link(edit self, link: Link) {
  claim identical(self, Game { ..old self, drawing: @drawing })
  claim every other: Link {
    is_toggled = other == link and not @is_mapped and link.follower < @puzzle.pauses.size
    @drawing.has(other) == ((old @drawing).has(other) != is_toggled)
  }

  if @is_mapped or link.follower >= @puzzle.feet() { return }
  if @drawing.has(link) { @drawing.retain(other => other != link) } else { @drawing.push(link) }
}

pub fn Game.check(edit self) -> Verdict {
  claim (result is :right)
    == (implies(@drawing, @puzzle.links) and implies(@puzzle.links, @drawing))
  claim if result is :right { @is_mapped }
  claim @drawing == old @drawing and @puzzle == old @puzzle
  claim @tuning == old @tuning and @was_hinted == old @was_hinted

  // The take that's named does object, so the caption always has a reason to give.
  claim if result is :contradicted(number) | :refuted(number) {
    number < @takes.size and if @objections_from(number) returns found { not found.is_empty() }
  }

  // A check is free unless it's a wrong guess that fitted every take.
  claim @was_refuted == (old @was_refuted or result is :refuted(_))
  claim if result is :refuted(number) {
    number == old @takes.size
      and @takes[..number] == old @takes
      and @takes.size == number + 1
      and every earlier in 0..number { (old self).objections_from(earlier).is_empty() }
  } else {
    @takes == old @takes
  }

  mistake = find_mistake(@puzzle.links, @drawing) else {
    @is_mapped = true
    return :right
  }

  for number in 0..@takes.size {
    if not @objections_from(number).is_empty() { return :contradicted(number) }
  }

  @was_refuted = true
  @takes.push([Hold { foot: mistake.leader, ticks: @puzzle.patience }])
  proof long_hold_objects(@puzzle, @drawing, mistake, @heard(@takes.size - 1))
  :refuted(@takes.size - 1)
}

// Returns none once the drawing is done. Setting the snails is left to the caller, since their
// places aren't part of a game.
pub fn Game.follow_drawing_hint(edit self) -> DrawingHint? {
  claim (result is none) == @is_mapped
  claim identical(self, Game { ..old self, drawing: @drawing, was_hinted: @was_hinted })
  claim @was_hinted == (old @was_hinted or result is some(:erase(_) | :draw(_) | :listen(_)))
  claim if result is some(hint) { is_sound(hint, @puzzle, @takes, old @drawing) }
  claim if result is some(:erase(link) | :draw(link)) {
    every other: Link {
      @drawing.has(other) == ((old @drawing).has(other) != (other == link))
    }
  } else {
    @drawing == old @drawing
  }

  if @is_mapped { return none }
  clues = @clues()
  hint = next_hint(clues, @drawing)
  proof next_hint_is_sound(hint, @puzzle, @takes, @drawing, clues)
  if hint is :erase(link) | :draw(link) { @toggle_link(link) }
  if hint is not :check { @was_hinted = true }
  hint
}

// From any notebook and any threads, following hints ends, and it ends in a right drawing with no
// new wrong guess. The page never calls this. It's here for its claims.
pub fn checked_after_drawing_hints(take game: Game) -> Game {
  require not game.is_mapped
  claim terminates
  claim result.is_mapped and result.was_refuted == old game.was_refuted

  puzzle = copy game.puzzle
  (takes, pairs) = (repertoire(puzzle.times), pairs_among(puzzle.feet()))
  loop {
    invariant game.puzzle == puzzle
      and not game.is_mapped
      and game.was_refuted == old game.was_refuted
    decreases (unheard(takes, game.takes), misdrawn(pairs, puzzle.links, game.drawing))

    spec before = game
    match game.follow_drawing_hint() {
      some(:listen(holds)) => {
        game.listen(Holds.repeating(puzzle.patience, holds))
        proof one_less_unheard(takes, before.takes, holds)
      }
      some(:erase(link) | :draw(link)) => {
        proof one_less_misdrawn(pairs, puzzle.links, before.drawing, game.drawing, link)
      }
      else => {
        _ = game.check()
        return game
      }
    }
  }
}

pub fn Game.set_pause(edit self, foot: Foot, pause: Int) {
  claim identical(self, Game { ..old self, tuning: @tuning })
  claim if @is_mapped and not old @is_won() and old @tuning.can_set(foot, pause) {
    @tuning.pauses == (old @tuning.pauses).with_item_at(foot, pause)
  } else {
    identical(self, old self)
  }

  if @phase() is :tuning { @tuning.set(foot, pause) }
}

pub fn Game.reset_pauses(edit self) {
  claim identical(self, Game { ..old self, tuning: @tuning })
  claim @tuning.pauses == if old @is_won() { old @tuning.pauses } else { @puzzle.pauses }

  if @phase() is :tuning { @tuning.reset() }
}

pub fn Game.follow_pause_hint(edit self) -> Foot? {
  // Until the roll is even there's always a hint, and it gets one pause closer to the cure.
  claim (result is not none) == (old @is_mapped and not old @is_won())
  claim if result is none {
    identical(self, old self)
  } else {
    identical(self, Game { ..old self, tuning: @tuning, was_hinted: true })
      and @uncured() == old @uncured() - 1
  }

  if @phase() is not :tuning { return none }
  proof cure_wins(self)
  @was_hinted = true
  @tuning.follow_pause_hint()
}

spec fn Game.uncured(self) -> Int { distance(@tuning.cure, @tuning.pauses) }

proof fn cure_wins(game: Game) {
  claim if game.is_mapped and game.tuning.pauses == game.puzzle.cure { game.is_won() }

  puzzle = game.puzzle
  if game.tuning.pauses == puzzle.cure {
    timing_is_unique(
      puzzle.links,
      puzzle.cure,
      puzzle.cured_times,
      timing_of(puzzle.links, game.tuning.pauses),
    )
  }
}

// From any position after a right drawing, taking hints ends, and it ends on an even roll. The page
// never calls this. It's here for its claims.
pub fn phase_after_pause_hints(take game: Game) -> Phase {
  require game.is_mapped
  claim terminates
  claim result is :rolling

  loop {
    decreases game.uncured()

    if game.follow_pause_hint() is none { return game.phase() }
  }
}

// The part of a game that the player is working on.
pub type Draft = threads(drawing: List<Link>) | pauses(tuning: Tuning)

pub fn Game.draft(self) -> Draft {
  if @is_mapped { :pauses(@tuning) } else { :threads(@drawing) }
}

pub fn Game.can_return_to(self, draft: Draft) -> Bool {
  match draft {
    :threads(drawing) =>
      @phase() is :mapping and drawing.all(link => link.follower < @puzzle.feet())
    :pauses(tuning) =>
      @phase() is :tuning and tuning.original == @puzzle.pauses and tuning.cure == @puzzle.cure
  }
}

// The threads come back in their order too, since that decides which take refutes a wrong guess.
pub fn Game.return_to(edit self, draft: Draft) {
  require @can_return_to(draft)
  claim @draft() == draft
  claim identical(self, Game { ..old self, drawing: @drawing, tuning: @tuning })

  match draft {
    :threads(drawing) => @drawing = drawing
    :pauses(tuning) => @tuning = tuning
  }
}

pub type Star = few_takes | no_guessing | no_hints

pub fn Game.stars(self, par: Int) -> List<Star> {
  claim result.size <= 3
  claim result.has(:few_takes) == (@is_won() and @takes.size - 1 <= par)
  claim result.has(:no_guessing) == (@is_won() and not @was_refuted)
  claim result.has(:no_hints) == (@is_won() and not @was_hinted)

  if @phase() is not :rolling { return [] }
  Star.all.filter(star => match star {
    :few_takes => @takes_used() <= par
    :no_guessing => not @was_refuted
    :no_hints => not @was_hinted
  })
}

pub data SavedGame {
  takes: List<List<Hold>>,
  drawing: List<Link>,
  is_mapped: Bool,
  pauses: List<Int>,
  was_refuted: Bool,
  was_hinted: Bool,
}

pub SavedGame is Json

pub fn Game.saved(self) -> SavedGame {
  SavedGame {
    takes: @takes,
    drawing: @drawing,
    is_mapped: @is_mapped,
    pauses: @tuning.pauses,
    was_refuted: @was_refuted,
    was_hinted: @was_hinted,
  }
}

// Makes the saved moves again, so that even a damaged save has to keep the rules.
pub fn Game.restored(puzzle: Puzzle, saved: SavedGame) -> Game {
  claim result.puzzle == puzzle
  claim result.was_refuted == saved.was_refuted and result.was_hinted == saved.was_hinted

  var game = Game { ..Game(puzzle), was_refuted: saved.was_refuted, was_hinted: saved.was_hinted }
  for holds in saved.takes {
    game.listen(Holds.repeating(puzzle.patience, holds.filter(hold => hold.foot < puzzle.feet())))
  }

  for link in saved.drawing { game.toggle_link(link) }
  if saved.is_mapped and find_mistake(game.puzzle.links, game.drawing) is none {
    game.is_mapped = true
    for foot, pause in saved.pauses { game.tuning.set(foot, pause) }
  }

  game
}
