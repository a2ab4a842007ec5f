// The line under the stage, which says what has just happened or what to try.
import ./levels { advice }
import ./notation { letter }
import ./pen
import ./session
import ./words

pub view Caption() {
  <p
    role="status"
    class="caption"
    class.wrong={session.verdict is some(:refuted(_) | :contradicted(_))}
  >
    {mapping_caption()}
  </p>
}

fn mapping_caption() -> Text {
  name = session.level.title()
  if pen.picked is some(foot) {
    return "Now tap another letter to join it to {letter(foot)}, or tap {letter(foot)} again to cancel."
  }

  match session.verdict {
    some(:contradicted(number)) => "Not yet: look at this take again. {first_objection(number)}"
    some(:refuted(number)) =>
      "Not quite, and {name} plays a new take to show why. {first_objection(number)}"
    else => advice(session.level)
  }
}

fn first_objection(take_number: Size) -> Text {
  words.objection_sentence(session.game.objections_from(take_number)[0])
}
