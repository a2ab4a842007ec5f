// The fill written out: a row for each foot, with time running from left to right.
import ./holds { ticks_held }
import ./notation { letter }
import ./player
import ./session
import ./timing { Foot }
import ./words

// There's room for the longest hold, so the score keeps still from one take to the next.
live last_tick = session.game.puzzle.patience * 2 + 1

pub view Score() {
  <div class="score" style.--ticks={@last_tick} style.--feet={session.feet}>
    <Ruler/>
    for foot in 0..session.feet {
      <div class="staff foot-{foot}">
        <b class="name">{letter(foot)}</b>
        <HeardRow foot={foot}/>
      </div>
    }
  </div>
  <p class="legend">
    <span><i class="ghost-beat"></i>"original"</span>
    <span><i class="beat"></i>"now"</span>
    <span><i class="span held"></i>"held by a snail"</span>
    <span><i class="span waited"></i>"kept waiting"</span>
  </p>
}

view Ruler() {
  <div class="staff ruler" aria-hidden="true">
    <span>"tick"</span>
    <div class="track">
      for tick in 1..@last_tick {
        if tick % (if @last_tick > 24 { 4 } else { 2 }) == 0 {
          <span style.--at={tick}>"{tick}"</span>
        }
      }
      if player.playhead is some(tick) {
        <i class="playhead" style.--at={min(tick, F64(@last_tick))}></i>
      }
    </div>
  </div>
}

// A beat stays hidden until it has been heard.
view HeardRow(foot: Foot) {
  original = session.game.puzzle.times.get(foot) else return
  held = ticks_held(session.holds.held, foot)
  heard = if player.is_awaited(foot) { none } else { session.heard?.times.get(foot) }

  <div class="track">
    if heard is some(time) {
      if time - held > original {
        <i class="span waited" style.--at={original} style.--to={time - held}></i>
      }
      if held > 0 {
        <i class="span held" style.--at={time - held} style.--to={time}></i>
      }
    } else if held > 0 {
      <i class="span held unheard" style.--at={original} style.--to={original + held}></i>
    }
    <Beats original={original} now={heard}/>
  </div>
  <span class="lateness" class.late={(heard else original) > original}>
    {heard.map(time => words.lateness(time - original)) else "?"}
  </span>
}

view Beats(original: Int, now: Int?) {
  <i
    class="ghost-beat"
    role="img"
    aria-label="originally on tick {original}"
    style.--at={original}
  ></i>
  if now is some(time) {
    <i class="beat" role="img" aria-label="now on tick {time}" style.--at={time}></i>
  }
}
