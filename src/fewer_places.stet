// Chooses the move to write when --places is given.
import ./angles { Degrees }
import ./limits { Limits, Tolerance, rounding_allowance }
import ./margins { blend_error }
import ./move { Move, has_frames_of, is_rounding_of }
import ./old_module { OldMove }
import ./order { Order }
import ./orientation { degrees_between }
import ./places { Places, all_places }
import ./planner
import ./playback
import ./shot { Shot }

// Rounds the usual move. Off the pole, that turns the camera by about one and a half of the last
// digit at most, so a tolerance of two should be enough. If it isn't, a frame has used it up in
// being moved onto the pole, and the move is planned again with room to spare there.
pub fn plan(shot: Shot, permitted: [Order], limits: Limits, places: Places) -> Move {
  require permitted.size > 0
  claim if succeeds {
    permitted.has(result.order) and has_frames_of(result, shot) and result.places == places
  }

  claim if succeeds {
    any planner.plan(_, _, given) returned planned {
      is_rounding_of(result, planned) and (given == limits or is_within_tolerance returned false)
    }
  }

  usual = planner.plan(shot, permitted, limits).to_places(places)
  last_digit = 10.pow(all_places - places)
  should_fit = places < all_places and limits.tolerance.units >= 2 * last_digit
  if not should_fit or is_within_tolerance(usual, shot, limits.tolerance) { return usual }

  narrower = Limits { ..limits, tolerance: leaving_room(limits.tolerance, last_digit) }
  planner.plan(shot, permitted, narrower).to_places(places)
}

// Returns true if `playback.verify` would find every frame within the tolerance. The old reader is
// only asked if some frame is near that, or beyond it.
fn is_within_tolerance(move: Move, shot: Shot, tolerance: Tolerance) -> Bool {
  proved require has_frames_of(move, shot)

  var worst = 0.0
  for at, key in move.keys {
    stored = key.angles.orientation(move.order)
    worst = max(worst, degrees_between(stored, shot.poses[at].orientation))
  }

  if worst + blend_error <= F64(tolerance) { return true }
  played = OldMove.read(move.file_text())
  _ = playback.play_frames(played, shot, tolerance) catch :out_of_tolerance(_) { return false }
  true
}

// On a pole, rounding turns the camera by at most `last_digit` thousandths, about the axis that the
// first and last angles share. That's at right angles to the move onto the pole.
fn leaving_room(tolerance: Tolerance, last_digit: Int) -> Tolerance {
  reach = (tolerance - rounding_allowance).units
  Tolerance(Degrees.units((reach.pow(2) - last_digit.pow(2)).isqrt()) + rounding_allowance)
}
