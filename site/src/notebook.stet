// Every take so far. Choosing one plays it again.
import icons { Icon }
import ./player
import ./session
import ./words

pub view Notebook() {
  <header class="panel-title">
    <h2>"Notebook"</h2>
    <span class="tally">
      <span>
        "{session.game.takes_used().with_noun("take", "takes")} · par {session.level.par()}"
      </span>
      " · snails {session.snails_score}"
    </span>
  </header>
  <p class="doubt" aria-live="polite" class.settled={session.pairs_in_doubt == 0}>
    {words.doubt_count(session.pairs_in_doubt)}
  </p>
  <ol>
    for number in reverse 0..session.game.takes.size { <li><Entry number={number}/></li> }
  </ol>
}

view Entry(number: Size) {
  live is_current = session.take_number == number

  heard = session.game.heard(number)

  <button class="plain take" aria-current={@is_current} on.click={session.replay(number)}>
    <b>{words.take_title(heard.holds)}</b>
    <span class="outcome">
      if @is_current and player.is_playing {
        "Listening…"
      } else {
        {words.knock_ons(session.game.puzzle.times, heard)}
      }
    </span>
    <span class="worth">"Settled {session.settled[number].with_noun("pair", "pairs")}"</span>
    if not session.threads.is_empty() { <Fit number={number}/> }
  </button>
}

view Fit(number: Size) {
  if session.game.objections_from(number).first() is some(objection) {
    <span class="fit objection"><Icon name={icons.x}/>{words.objection_sentence(objection)}</span>
  } else {
    <span class="fit"><Icon name={icons.check}/>"Fits your threads"</span>
  }
}
