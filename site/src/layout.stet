// Where things are on the stage, in the units of its viewBox.
import ./timing { Foot }

pub const stage_height = 340.0
pub const foot_spacing = 88.0
pub const drum_top = 278.0
const first_foot_x = 178.0

pub fn stage_width(feet: Size) -> F64 { foot_x(feet) + 14.0 }
pub fn foot_x(foot: Foot) -> F64 { first_foot_x + foot_spacing * F64(foot) }
pub fn body_y(foot: Foot) -> F64 { 160.0 + 6.0 * (F64(foot) * 1.1).sin() }
