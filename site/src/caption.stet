// The line under the stage, which says what has just happened or what to try, and Undo.
import icons { Icon }
import ./answer { needed_links }
import ./levels { advice }
import ./notation { letter }
import ./pen
import ./session
import ./words

pub view Caption() {
  <div class="under-stage">
    <p
      role="status"
      class="caption"
      class.wrong={session.verdict is some(:refuted(_) | :contradicted(_))}
    >
      <span>
        match session.phase {
          :mapping => "{mapping_caption()}"
          :tuning => "{tuning_caption()}"
          :rolling => "{session.level.title()} has never sounded better."
        }
      </span>
      if session.phase is :tuning {
        for text in longest_tuning_captions() {
          <span class="room" aria-hidden="true" data-text={text}></span>
        }
      }
    </p>
    if session.phase is not :rolling {
      <button disabled={not session.can_undo} on.click={session.undo()}>
        <Icon name={icons.undo}/>"Undo"
      </button>
    }
  </div>
}

fn mapping_caption() -> Text {
  name = session.level.title()
  if pen.picked is some(foot) {
    return "Now tap another letter to join it to {letter(foot)}, or tap {letter(foot)} again to cancel."
  }

  if session.undone is some(change) { return words.undo_sentence(change, session.game) }
  if session.drawing_hint is some(hint) {
    return words.drawing_hint_sentence(hint, session.pairs_in_doubt)
  }

  match session.verdict {
    some(:contradicted(number)) => "Not yet: look at this take again. {first_objection(number)}"
    some(:refuted(number)) =>
      "Not quite, and {name} plays a new take to show why. {first_objection(number)}"
    none if session.level == :band(:pip) and session.game.takes_used() == 0 => welcome()
    else => advice(session.level)
  }
}

fn welcome() -> Text {
  if not session.holds.held.is_empty() {
    return "Now press Listen, and hear which other beats come late."
  }

  "Pip’s drum roll stumbles, and some feet are secretly waiting for others. Hold one back to find out which."
}

fn first_objection(take_number: Size) -> Text {
  words.objection_sentence(session.game.objections_from(take_number)[0])
}

const all_changed =
  "That’s as many pauses as you may change. Put one back to change a different foot."

fn tuning_caption() -> Text {
  tuning = session.game.tuning
  if session.undone is some(change) { return words.undo_sentence(change, session.game) }
  if session.verdict is some(:right) { return praise() }
  if session.hinted is some(foot) {
    return "The snails set {letter(foot)}’s pause to {tuning.pauses[foot]}."
  }

  if tuning.changes() == tuning.allowance() { return all_changed }
  "When a foot moves, the feet that wait for it may move too."
}

fn praise() -> Text {
  has_idle = needed_links(session.threads) != session.threads
  aside = if has_idle { " A dotted thread is real too, but could never be heard." } else { "" }
  "That’s how {session.level.title()} does it!{aside} Now cure the stumble."
}

// The caption keeps room for these, so that − and + stay under a finger at any size of text.
fn longest_tuning_captions() -> List<Text> {
  [praise(), all_changed, words.undo_sentence(:reset, session.game)]
}
