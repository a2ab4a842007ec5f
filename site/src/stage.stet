// The centipede at its drums. Real buttons lie over the picture, so that keys and screen readers
// work as well as a pointer does.
import ./centipede { Drum, Head, Leg, Segment, Tail }
import ./holds { ticks_held }
import ./layout { Point, boot_lift, drum_ring, foot_spacing, foot_x, stage_height, stage_width }
import ./levels { Level }
import ./notation { letter }
import ./pen
import ./player
import ./session
import ./threads { Threads }
import ./timing { Foot }

live width = stage_width(session.feet)

pub view Stage() {
  <section class="stage" id="stage" aria-label="Stage" style.--skin-hue={skin_hue(session.level)}>
    <Fireflies/>
    <div
      class="picture"
      style.--aspect={@width / stage_height}
      on.pointermove={if pen.drag is not none { pen.move(event.id, point_of(event)) }}
      on.pointerup={pen.release(event.id)}
      on.pointercancel={pen.lose(event.id)}
    >
      <svg
        viewBox="0 0 {@width} {stage_height}"
        role="img"
        aria-label="{session.level.title()}, a centipede with {session.feet} drums"
      >
        <Tail last_foot={session.feet - 1}/>
        for foot in reverse 0..session.feet {
          <DrummingFoot foot={foot}/>
        }
        <Head is_happy={session.phase is :rolling}/>
        <Threads/>
      </svg>
      if session.phase is :mapping {
        for foot in 0..session.feet { <FootButtons foot={foot}/> }
      }
    </div>
    if session.phase is :rolling and player.is_playing { <Confetti/> }
  </section>
}

// Steps of the golden angle keep neighbors' colors far apart.
fn skin_hue(level: Level) -> Int {
  match level {
    :band(drummer) => 55 + Int(drummer) * 137
    :wild(number) => number * 137 % 360
  }
}

fn point_of(event: PointerEvent) -> Point {
  scale = @width / event.width
  Point { x: event.x * scale, y: event.y * scale }
}

view DrummingFoot(foot: Foot) {
  live since_strike = player.since_strike(foot)

  <Drum foot={foot} label={drum_label(foot)} ring={drum_ring(@since_strike)}/>
  <Leg foot={foot} lift={boot_lift(@since_strike)} is_held={session.holds.has(foot)}/>
  <Segment foot={foot}/>
}

fn drum_label(foot: Foot) -> Text {
  if session.phase is not :mapping {
    return session.game.tuning.pauses.get(foot).map(pause => "{pause}") else ""
  }

  if session.holds.has(foot) { "+{ticks_held(session.holds.held, foot)}" } else { "" }
}

view FootButtons(foot: Foot) {
  <div
    class="buttons"
    style.left="{100.0 * foot_x(foot) / @width}%"
    style.width="{100.0 * foot_spacing / @width}%"
  >
    // The empty handler makes the button follow a drag, and a click with no count is from a key.
    <button
      class="plain on-letter"
      aria-label="Thread {letter(foot)}"
      aria-pressed={pen.picked == foot}
      on.pointerdown={if event.button == 0 { pen.press(event.id, foot) }}
      on.pointermove={}
      on.click={if event.click_count == 0 { pen.pick(foot) }}
    ></button>
    <button
      class="plain on-drum"
      aria-label="Hold {letter(foot)}"
      aria-pressed={session.holds.has(foot)}
      on.click={session.toggle_hold(foot)}
    ></button>
  </div>
}

view Fireflies() {
  for index in 0..16 {
    <span
      class="firefly"
      style.left="{(index * 37 + 3) % 98}%"
      style.top="{(index * index * 13 + 9) % 70}%"
      style.animation-delay="{index * -700}ms"
    ></span>
  }
}

view Confetti() {
  for index in 0..50 {
    <span
      class="confetti foot-{index % 10}"
      style.left="{index * 2}%"
      style.animation-delay="{index * index * 373 % 2600}ms"
    ></span>
  }
}
