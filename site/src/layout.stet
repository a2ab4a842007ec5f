// Where things are on the stage, in the units of its viewBox.
import ./timing { Foot, Link }

pub data Point { x: F64, y: F64 }

pub const stage_height = 340.0
pub const foot_spacing = 88.0
pub const drum_top = 278.0
const first_foot_x = 178.0

pub fn stage_width(feet: Size) -> F64 { foot_x(feet) + 14.0 }
pub fn foot_x(foot: Foot) -> F64 { first_foot_x + foot_spacing * F64(foot) }
pub fn body_y(foot: Foot) -> F64 { 160.0 + 6.0 * (F64(foot) * 1.1).sin() }

// The foot whose part of the body is at this point.
pub fn segment_at(point: Point, feet: Size) -> Foot? {
  for foot in 0..feet {
    is_in_column = (point.x - foot_x(foot)).abs() <= foot_spacing / 2.0
    if is_in_column and (point.y - body_y(foot)).abs() <= 60.0 { return foot }
  }

  none
}

// A longer thread arches higher and lands farther out, so threads that share a foot stay apart.
pub fn thread_path(link: Link) -> Text {
  span = F64(link.follower - link.leader).sqrt()
  inset = 40.0 - 20.0 * span
  (from, to) = (foot_x(link.leader) + max(inset, 4.0), foot_x(link.follower) - inset)
  top = 128.0 - 52.0 * span
  "M{from} {body_y(link.leader) - 36.0} C{from + 6.0} {top} {to - 6.0} {top} {to} {body_y(link.follower) - 42.0}"
}

pub fn loose_thread_path(foot: Foot, end: Point) -> Text {
  (x, y) = (foot_x(foot), body_y(foot) - 20.0)
  "M{x} {y} Q{(x + end.x) / 2.0} {min(y, end.y) - 90.0} {end.x} {end.y}"
}

const resting_lift = 20.0

// A boot winds up, stamps and floats back. The time is in milliseconds from its strike.
pub fn boot_lift(since_strike: F64?) -> F64 {
  since = since_strike else return resting_lift
  if since < -160.0 { return resting_lift }
  if since < -50.0 { return resting_lift + (since + 160.0) / 10.0 }
  if since < 0.0 { return since * -0.6 }
  ((since - 40.0) / 6.0).clamp(0.0, resting_lift)
}

// How strongly a drum is ringing, from 1 as it's struck down to 0.
pub fn drum_ring(since_strike: F64?) -> F64 {
  since = since_strike else return 0.0
  if since < 0.0 { 0.0 } else { max(1.0 - since / 350.0, 0.0) }
}

expect boot_lift(0.0) == 0.0 and boot_lift(400.0) == boot_lift(none)
expect drum_ring(0.0) == 1.0 and drum_ring(-1.0) == 0.0

test "a thread starts over its leader and ends over its follower" {
  path = thread_path(Link { leader: 1, follower: 9 }).replace("M", "").replace("C", "")
  numbers = path.words().list().filter_map(word => word.to_float())
  expect segment_at(Point { x: numbers[0], y: numbers[1] }, 10) == 1
  expect segment_at(Point { x: numbers[6], y: numbers[7] }, 10) == 9
}
