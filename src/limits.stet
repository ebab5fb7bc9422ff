// How closely a move has to follow its shot, as --tolerance and --swing set it.
import ./angles { Degrees }

// Rounding three angles can turn the camera by 0.0015°, so no writer could promise less than this.
pub const rounding_allowance: Degrees = 0.002

pub type Tolerance = Degrees where rounding_allowance <= it <= 180
pub type SwingLimit = Degrees where 0 <= it <= 180

pub const default_tolerance: Tolerance = 0.01
pub const default_swing_limit: SwingLimit = 0.1

pub data Limits {
  tolerance: Tolerance = default_tolerance,  // how far off the camera may be on a frame
  swing: SwingLimit = default_swing_limit,   // how far it may stray between frames, unflagged
}
