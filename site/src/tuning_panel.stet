// What's beside the score while the pauses are adjusted.
import icons { Icon }
import ./roll { gaps }
import ./session

pub view TuningPanel() {
  live tuning = session.game.tuning

  <header class="panel-title">
    <h2>"Even it out"</h2>
    <span class="tally">
      "{@tuning.changes()} of {@tuning.allowance().with_noun("pause", "pauses")} changed"
    </span>
  </header>
  <p>
    "Each foot strikes its own pause after the last foot it waits for. Use − and + until the beats come one at a time, evenly spaced, in any order. One beat on every gold line will do it."
  </p>
  <div>
    <p>"Ticks from each beat to the next"</p>
    <ol class="gaps">
      for index, gap in gaps(session.tuned_times) key index { <li>"{gap}"</li> }
    </ol>
  </div>
  <div class="row">
    <button disabled={@tuning.changes() == 0} on.click={session.reset_pauses()}>
      <Icon name={icons.undo_2}/>"Put pauses back"
    </button>
    <button on.click={session.follow_pause_hint()}><Icon name={icons.lightbulb}/>"Hint"</button>
  </div>
  if not session.game.was_hinted { <p>"Taking a hint costs a star."</p> }
}
