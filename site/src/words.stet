// Puts takes, links, objections, verdicts, hints, undone changes and losses into English.
import ./answer { needed_links }
import ./drawing_hints { DrawingHint }
import ./evidence { Objection, Take }
import ./game { Game, Verdict }
import ./history { Change }
import ./holds { Hold, ticks_held }
import ./levels { Level }
import ./notation { letter }
import ./progress { Loss }
import ./timing { Foot, Link }

pub fn listed(items: [Text]) -> Text {
  if items.size < 2 { return items.join("") }
  "{items[..items.size - 1].join(", ")} and {items[items.size - 1]}"
}

pub fn take_title(holds: [Hold]) -> Text {
  if holds.is_empty() { return "The original" }
  "Held {holds_phrase(holds)}"
}

fn holds_phrase(holds: [Hold]) -> Text {
  listed(holds.map(hold => "{letter(hold.foot)} by {hold.ticks}"))
}

// Names the feet that were later than their own holds made them.
pub fn knock_ons(original: [Int], heard: Take) -> Text {
  if heard.holds.is_empty() { return "No foot held" }
  var late = List<Text>()
  for foot, time in heard.times {
    delay = time - original[foot]
    if delay > ticks_held(heard.holds, foot) { late.push("{letter(foot)} +{delay}") }
  }

  if late.is_empty() { "No other foot was late" } else { "Late: {late.join(", ")}" }
}

pub fn doubt_count(pairs: Int) -> Text {
  if pairs == 0 { "Nothing in doubt" } else { "{pairs.with_noun("pair", "pairs")} in doubt" }
}

pub fn link_sentence(link: Link) -> Text {
  "{letter(link.follower)} waits for {letter(link.leader)}"
}

pub fn lateness(ticks: Int) -> Text {
  if ticks == 0 { "on time" } else { "{ticks} late" }
}

pub fn objection_sentence(objection: Objection) -> Text {
  match objection {
    :out_of_turn(link) =>
      "Foot {letter(link.follower)} struck without waiting for {letter(link.leader)}."
    :misjudged(foot, heard, expected) => "Foot {letter(foot)} was {lateness(heard)}, but by your threads it would be {lateness(expected)}."
  }
}

// `game` is as Check left it.
pub fn verdict_sentence(verdict: Verdict, level: Level, game: Game) -> Text {
  match verdict {
    :right => {
      has_idle = needed_links(game.puzzle.links) != game.puzzle.links
      aside = if has_idle { " A dotted thread is real too, but could never be heard." } else { "" }
      "That’s how {level.title()} does it!{aside} Now cure the stumble."
    }
    :contradicted(number) => "Not yet: look at this take again. {first_objection(game, number)}"
    :refuted(number) =>
      "Not quite, and {level.title()} plays a new take to show why. {first_objection(game, number)}"
  }
}

fn first_objection(game: Game, take_number: Size) -> Text {
  objection_sentence(game.objections_from(take_number)[0])
}

pub fn drawing_hint_sentence(hint: DrawingHint, pairs_in_doubt: Int) -> Text {
  match hint {
    :erase(link) => "The snails erased “{link_sentence(link)}”, since no drawing that fits your notebook joins those two."
    :draw(link) => "The snails drew “{link_sentence(link)}”, since every drawing that fits your notebook joins those two, directly or through others."
    :listen(holds) => "With {doubt_count(pairs_in_doubt)}, the snails hold {holds_phrase(holds)} to find out more. Press Listen."
    :check =>
      "Nothing’s in doubt, and your threads join just the pairs that are certain. Press Check."
  }
}

// `game` is as the hint left it.
pub fn pause_hint_sentence(foot: Foot, game: Game) -> Text {
  "The snails set {letter(foot)}’s pause to {game.tuning.pauses[foot]}."
}

// `game` is as Undo left it.
pub fn undo_sentence(change: Change, game: Game) -> Text {
  match change {
    :thread(link) if game.drawing.has(link) =>
      "Erasing “{link_sentence(link)}” was taken back, so it’s drawn again."
    :thread(link) => "“{link_sentence(link)}” was taken back."
    :pause(foot) => "The change to {letter(foot)}’s pause was taken back, so it’s {game.tuning.pauses[foot]} again."
    :reset => "“Put pauses back” was taken back, so the pauses are as you had them."
  }
}

pub fn loss_report(losses: [Loss]) -> Text {
  var games = Set<Level>(), stars = Set<Level>(), crowns = Set<Level>(), unnamed = 0
  for loss in losses {
    match loss {
      :game(level) => games.add(level)
      :stars(level) => stars.add(level)
      :crown(level) => crowns.add(level)
      :unnamed => unnamed += 1
      :everything => {}
    }
  }

  var sentences = List<Text>()
  if losses.has(:everything) {
    sentences.push("Your save couldn’t be read, so everything in it was lost.")
  }

  if losses.any(loss => loss != :everything) {
    sentences.push("Part of your save couldn’t be read.")
  }

  if games.size == 1 { sentences.push("{owners(games)} game was lost.") }
  if games.size > 1 { sentences.push("{owners(games)} games were lost.") }
  if stars.size > 0 {
    sentences.push("The record of {owners(stars)} best stars was lost.")
  }

  if crowns.size == 1 {
    sentences.push("The record of {owners(crowns)} crown was lost.")
  }

  if crowns.size > 1 {
    sentences.push("The record of {owners(crowns)} crowns was lost.")
  }

  other = if games.size + stars.size + crowns.size > 0 { "other " } else { "" }
  if unnamed == 1 {
    sentences.push("One {other}centipede’s game was lost, with any stars or crown.")
  }

  if unnamed > 1 {
    sentences.push("{unnamed} {other}centipedes’ games were lost, with any stars or crown.")
  }

  sentences.join(" ")
}

fn owners(levels: Set<Level>) -> Text { listed(levels.map(level => "{level.title()}’s")) }

expect listed(["A"]) == "A" and listed(["A", "B", "C"]) == "A, B and C"

expect loss_report([:everything, :game(:wild(7)), :unnamed, :game(:wild(7)), :unnamed])
  == "Your save couldn’t be read, so everything in it was lost. Part of your save couldn’t be read. Wild No. 7’s game was lost. 2 other centipedes’ games were lost, with any stars or crown."
