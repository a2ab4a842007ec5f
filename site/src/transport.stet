// The buttons that play the fill.
import icons { Icon }
import ./player
import ./session

pub view Transport() {
  <div class="transport">
    <button class="primary play" on.click={session.play_or_stop()}>
      if player.is_playing {
        <Icon name={icons.square}/> "Stop"
      } else {
        <Icon name={icons.play}/> "Listen"
      }
    </button>
    if session.phase is not :rolling {
      <label>
        <input
          type="checkbox"
          role="switch"
          checked={player.is_in_turn}
          on.change={player.toggle_in_turn()}
        />
        "Original first"
      </label>
      <label>
        <input
          type="checkbox"
          role="switch"
          checked={player.is_slow}
          on.change={player.toggle_slow()}
        />
        "Slow"
      </label>
    }
  </div>
}
