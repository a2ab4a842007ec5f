// Where things are on the stage, in the units of its viewBox.
import ./timing { Foot }

pub const stage_height = 340.0
pub const foot_spacing = 88.0
pub const drum_top = 278.0
const first_foot_x = 178.0

pub fn stage_width(feet: Size) -> F64 { foot_x(feet) + 14.0 }
pub fn foot_x(foot: Foot) -> F64 { first_foot_x + foot_spacing * F64(foot) }
pub fn body_y(foot: Foot) -> F64 { 160.0 + 6.0 * (F64(foot) * 1.1).sin() }

const resting_lift = 20.0

// A boot winds up, stamps and floats back. The time is in milliseconds from its strike.
pub fn boot_lift(since_strike: F64?) -> F64 {
  since = since_strike else return resting_lift
  if since < -160.0 { return resting_lift }
  if since < -50.0 { return resting_lift + (since + 160.0) / 10.0 }
  if since < 0.0 { return since * -0.6 }
  ((since - 40.0) / 6.0).clamp(0.0, resting_lift)
}

// How strongly a drum is ringing, from 1 as it's struck down to 0.
pub fn drum_ring(since_strike: F64?) -> F64 {
  since = since_strike else return 0.0
  if since < 0.0 { 0.0 } else { max(1.0 - since / 350.0, 0.0) }
}

expect boot_lift(0.0) == 0.0 and boot_lift(400.0) == boot_lift(none)
expect drum_ring(0.0) == 1.0 and drum_ring(-1.0) == 0.0
