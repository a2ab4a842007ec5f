// The line under the stage, which says what has just happened or what to try, and Undo.
import icons { Icon }
import ./levels { advice }
import ./notation { letter }
import ./pen
import ./session { Reply }
import ./words

pub view Caption() {
  <div class="under-stage">
    <p
      role="status"
      class="caption"
      class.wrong={session.reply is some(:verdict(:refuted(_) | :contradicted(_)))}
    >
      <span>{caption_text()}</span>
      if session.phase is :tuning {
        for text in longest_tuning_captions() {
          <span class="room" aria-hidden="true" data-text={text}></span>
        }
      }
    </p>
    if session.phase is not :rolling {
      <button disabled={not session.can_undo} on.click={session.undo()}>
        <Icon name={icons.undo}/>"Undo"
      </button>
    }
  </div>
}

fn caption_text() -> Text {
  if session.phase is :rolling { return "{session.level.title()} has never sounded better." }
  if pen.picked is some(foot) {
    return "Now tap another letter to join it to {letter(foot)}, or tap {letter(foot)} again to cancel."
  }

  if session.reply is some(reply) { return reply_text(reply) }
  if session.phase is :mapping { mapping_advice() } else { tuning_advice() }
}

fn reply_text(reply: Reply) -> Text {
  match reply {
    :verdict(verdict) => words.verdict_sentence(verdict, session.level, session.game)
    :drawing_hint(hint) => words.drawing_hint_sentence(hint, session.pairs_in_doubt)
    :pause_hint(foot) => words.pause_hint_sentence(foot, session.game)
    :undone(change) => words.undo_sentence(change, session.game)
  }
}

fn mapping_advice() -> Text {
  if session.level != :band(:pip) or session.game.takes_used() > 0 { return advice(session.level) }
  if not session.holds.held.is_empty() {
    return "Now press Listen, and hear which other beats come late."
  }

  "Pip’s drum roll stumbles, and some feet are secretly waiting for others. Hold one back to find out which."
}

const all_changed =
  "That’s as many pauses as you may change. Put one back to change a different foot."

fn tuning_advice() -> Text {
  tuning = session.game.tuning
  if tuning.changes() == tuning.allowance() { return all_changed }
  "When a foot moves, the feet that wait for it may move too."
}

// The caption keeps room for these, so that − and + stay under a finger at any size of text.
fn longest_tuning_captions() -> List<Text> {
  [reply_text(:verdict(:right)), all_changed, reply_text(:undone(:reset))]
}
