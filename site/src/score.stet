// The fill written out: a row for each foot, with time running from left to right.
import ./answer { needed_links }
import ./holds { ticks_held }
import ./notation { letter }
import ./player
import ./session
import ./timing { Foot, cue_time }
import ./words

// There's room for the longest hold, so the score keeps still from one take to the next.
live last_tick = if session.phase is :mapping {
  session.game.puzzle.patience * 2 + 1
} else {
  max(session.feet * 2 + 3, session.tuned_times.max() else 0) + 1
}

pub view Score() {
  <div class="score" style.--ticks={@last_tick} style.--feet={session.feet}>
    <Ruler/>
    for foot in 0..session.feet {
      <div class="staff foot-{foot}">
        <b class="name">{letter(foot)}</b>
        if session.phase is :mapping { <HeardRow foot={foot}/> } else { <TunedRow foot={foot}/> }
      </div>
    }
    if session.phase is not :mapping { <AllFeet/> }
  </div>
  <Legend/>
}

view Legend() {
  <p class="legend">
    <span><i class="ghost-beat"></i>"original"</span>
    <span><i class="beat"></i>"now"</span>
    if session.phase is :mapping {
      <span><i class="span held"></i>"held by a snail"</span>
      <span><i class="span waited"></i>"kept waiting"</span>
    } else {
      <span><i class="span pause"></i>"pause"</span>
    }
  </p>
}

view Ruler() {
  <div class="staff ruler" aria-hidden="true">
    <span>"tick"</span>
    <div class="track">
      for tick in 1..@last_tick {
        if tick % (if @last_tick > 24 { 4 } else { 2 }) == 0 {
          <span style.--at={tick}>"{tick}"</span>
        }
      }
      if session.phase is :tuning {
        for tick in session.game.puzzle.cured_times.sorted() {
          <i class="goal" style.--at={tick}></i>
        }
      }
      if player.playhead is some(tick) {
        <i class="playhead" style.--at={min(tick, F64(@last_tick))}></i>
      }
    </div>
  </div>
}

// A beat stays hidden until it has been heard.
view HeardRow(foot: Foot) {
  original = session.game.puzzle.times.get(foot) else return
  held = ticks_held(session.holds.held, foot)
  heard = if player.is_awaited(foot) { none } else { session.heard?.times.get(foot) }

  <div class="track">
    if heard is some(time) {
      if time - held > original {
        <i class="span waited" style.--at={original} style.--to={time - held}></i>
      }
      if held > 0 {
        <i class="span held" style.--at={time - held} style.--to={time}></i>
      }
    } else if held > 0 {
      <i class="span held unheard" style.--at={original} style.--to={original + held}></i>
    }
    <Beats original={original} now={heard}/>
  </div>
  <span class="lateness" class.late={(heard else original) > original}>
    {heard.map(time => words.lateness(time - original)) else "?"}
  </span>
}

view TunedRow(foot: Foot) {
  time = session.tuned_times.get(foot) else return
  cue = cue_time(session.threads, session.tuned_times, foot)

  <div class="track">
    for link in needed_links(session.threads).filter(link => link.follower == foot)
        key link.leader {
      <i
        class="cue foot-{link.leader}"
        style.--at={session.tuned_times[link.leader]}
        style.--to={cue}
        style.--rows={foot - link.leader}
      ></i>
    }
    <i class="span pause" style.--at={cue} style.--to={time}></i>
    <Beats original={session.game.puzzle.times[foot]} now={time}/>
  </div>
  <Stepper foot={foot}/>
}

view Stepper(foot: Foot) {
  tuning = session.game.tuning
  pause = tuning.pauses.get(foot) else return
  is_locked = session.phase is :rolling

  <div class="stepper" class.changed={tuning.is_changed(foot)}>
    <button
      aria-label="Shorten {letter(foot)}"
      disabled={is_locked or not tuning.can_set(foot, pause - 1)}
      on.click={session.nudge_pause(foot, -1)}
    >
      "−"
    </button>
    <b>"{pause}"</b>
    <button
      aria-label="Lengthen {letter(foot)}"
      disabled={is_locked or not tuning.can_set(foot, pause + 1)}
      on.click={session.nudge_pause(foot, 1)}
    >
      "+"
    </button>
  </div>
}

view AllFeet() {
  <div class="staff all-feet" aria-hidden="true">
    <span>"all"</span>
    <div class="track">
      for foot, time in session.tuned_times key foot {
        <i class="beat foot-{foot}" style.--at={time}></i>
      }
    </div>
  </div>
}

view Beats(original: Int, now: Int?) {
  <i
    class="ghost-beat"
    role="img"
    aria-label="originally on tick {original}"
    style.--at={original}
  ></i>
  if now is some(time) {
    <i class="beat" role="img" aria-label="now on tick {time}" style.--at={time}></i>
  }
}
