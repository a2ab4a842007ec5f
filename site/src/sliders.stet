// How long each snail sits on its foot.
import ./notation { letter }
import ./session

pub view HoldSliders() {
  <div class="sliders">
    for hold in session.holds.held {
      <label>
        <span>"Hold {letter(hold.foot)} for " <b>{hold.ticks.with_noun("tick", "ticks")}</b></span>
        <input
          type="range"
          aria-label="Ticks to hold {letter(hold.foot)}"
          min="1"
          max={session.holds.longest()}
          value={hold.ticks}
          on.input={session.set_hold(hold.foot, value)}
        />
      </label>
    }
    match session.holds.held.size {
      0 => <p>"Tap a drum to sit a snail on that foot and hold it back."</p>
      1 => <p>"Tap its drum again to let go, or another to hold two."</p>
      else => <p>"Two snails share {session.holds.patience} ticks."</p>
    }
  </div>
}
