// Drawing a thread, either by dragging from one letter to another or by tapping both.
import ./layout { Point, segment_at }
import ./session
import ./timing { Foot, link_between }

// `to` is none until the pointer leaves the letter that it went down on.
pub data Drag { pointer: Int, from: Foot, to: Point? = none }

pub var picked: Foot? = none
pub var drag: Drag? = none

// A thread can be half drawn only while there's a drawing to add it to.
tested claim session.phase is :mapping or (@picked is none and @drag is none)

pub fn pick(foot: Foot) {
  if @picked is some(first) { join(first, foot) } else { @picked = foot }
}

// A drag belongs to the pointer that began it, and others are ignored until it ends.
pub fn press(pointer: Int, foot: Foot) {
  if @drag is some(drag) and drag.pointer != pointer { return }
  @drag = Drag { pointer, from: foot }
}

pub fn move(pointer: Int, point: Point) {
  if edit @drag is some(drag) and drag.pointer == pointer {
    if drag.to is not none or segment_at(point, session.feet) != drag.from { drag.to = point }
  }
}

pub fn release(pointer: Int) {
  ended = @drag else return
  if ended.pointer != pointer { return }
  @drag = none
  point = ended.to else return pick(ended.from)
  if segment_at(point, session.feet) is some(foot) { join(ended.from, foot) } else { cancel() }
}

// The browser has taken this pointer away, as it does to scroll.
pub fn lose(pointer: Int) {
  if @drag?.pointer == pointer { cancel() }
}

pub fn cancel() { (@picked, @drag) = (none, none) }

fn join(one: Foot, other: Foot) {
  cancel()
  if link_between(one, other) is some(link) { session.toggle_link(link) }
}
