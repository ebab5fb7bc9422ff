// The margins that let a search or an estimate stand in for the old reader, all in degrees.
//
// A step's *figure* is the widest gap that the old reader shows on it, rounded to a thousandth. The
// shortcuts work from Angles.blend instead, and the functions here say what such a gap shows about
// the figure. No other code needs to reason about that rounding.
import ./angles { Degrees }

// Rounding to a figure moves a gap by at most this much.
const half_digit = 0.0005

// Angles.blend is within this of the old reader, even for angles near 10^9.
pub const blend_error = 0.00001

// How far short of the true peak its search may stop. With `half_digit`, that stays under the
// 0.001° that README.md promises. Changing it changes some figures.
pub const search_shortfall = 0.0004

// How close a peak may be to a limit before a search stops trying to tell which side it's on. This
// only makes sure that the search ends, and changes no figure.
pub const undecided_width = 0.00001

// More than floating point can take off a gap's ceiling.
pub const ceiling_error = 0.00001

// A plain spin changes the gap at the full speed, so it only just reaches 180°. A gap that could
// come within this much is taken to reach it, in case floating point has left it short.
pub const half_turn_margin = 0.0004

// Returns the least that the figure can be, if the blend shows this gap.
pub fn lowest_figure(gap: F64) -> Degrees { angles.rounded(gap - blend_error) }

// Returns the figure for this gap, or none if it's so near a tie that the old reader has to decide.
pub fn sure_figure(gap: F64) -> Degrees? {
  lowest = lowest_figure(gap)
  if lowest == angles.rounded(gap + blend_error) { lowest } else { none }
}

// Returns the gap below which the blend is sure to give this figure or a lower one.
pub fn gap_within(figure: Degrees) -> F64 { F64(figure) + half_digit - blend_error }
