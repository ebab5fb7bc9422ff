// Plays a move file through the old reader, and compares what it shows with the shot.
import ./angles { Degrees }
import ./limits { Limits, SwingLimit, Tolerance }
import ./measure { play_motion }
import ./move { Key, Move, has_frames_of }
import ./old_module { OldKey, OldMove }
import ./order { Order }
import ./orientation { degrees_between }
import ./shot { Frame, Shot }
import ./step { Step, Verdict, covers, is_verdict_on }

pub data Playback {
  worst_frame_error: Degrees,
  worst_deviation: Degrees,  // the farthest that any step strays, whether or not it's a swing
  steps: List<Step>,
}

// Rounding to fewer places can take a frame out of tolerance. Otherwise either of these means a bug
// in the writer, or that the old reader has changed.
pub type Mismatch = misread | out_of_tolerance(Frame)

pub Mismatch is Shown {
  fn text(self) -> LogLine {
    match self {
      :misread => "the old reader doesn't read back the angles that were chosen"
      :out_of_tolerance(frame) => "the old reader shows frame {frame} outside the tolerance"
    }
  }
}

// The old reader was given this text, and said that it holds the move's order, frames and angles.
pub spec fn was_read_back(text: [u8], move: Move) -> Bool {
  any OldMove.read(given) returned played {
    given.bytes == text
      and any OldMove.order(asked) returned order {
        identical(asked, played) and order == move.order.name
      }
      and any OldMove.keys(asked) returned keys {
        identical(asked, played) and are_keys_of(keys, move.order, move.keys)
      }
  }
}

pub spec fn are_keys_of(keys: [OldKey], order: Order, stored: [Key]) -> Bool {
  keys.size == stored.size and every at, key in stored {
    keys[at].frame == key.frame
      and keys[at].x == F64(key.angles.about('x', order))
      and keys[at].y == F64(key.angles.about('y', order))
      and keys[at].z == F64(key.angles.about('z', order))
  }
}

// The old reader was asked for each of the shot's frames, and showed it within the tolerance.
spec fn showed_frames(played: OldMove, shot: Shot, tolerance: Tolerance) -> Bool {
  any OldMove.orientations_at(asked, times) returned seen {
    identical(asked, played)
      and times.size == shot.poses.size
      and seen.size == shot.poses.size
      and every at, pose in shot.poses {
        times[at] == F64(pose.frame)
          and degrees_between(seen[at], pose.orientation) <= F64(tolerance)
      }
  }
}

pub spec fn was_within_tolerance(text: [u8], shot: Shot, tolerance: Tolerance) -> Bool {
  any OldMove.read(given) returned played {
    given.bytes == text and showed_frames(played, shot, tolerance)
  }
}

// Fails unless the old reader finds exactly `move` in `text`, and every frame is within tolerance.
pub fn verify(text: Str, move: Move, shot: Shot, limits: Limits) -> Playback {
  proved require has_frames_of(move, shot)
  claim if succeeds { was_read_back(text.bytes, move) }
  claim if succeeds { was_within_tolerance(text.bytes, shot, limits.tolerance) }
  claim if succeeds { covers(result.steps, move.keys) }
  claim if succeeds {
    any OldMove.read(given) returned played {
      given == text and were_played(played, result, move.order, move.keys, shot, limits.swing)
    }
  }

  played = OldMove.read(text)
  if played.order() != move.order.name or played.keys() != keys_as_floats(move) {
    fail Mismatch.misread
  }

  play(played, move.order, move.keys, shot, limits)
}

fn keys_as_floats(move: Move) -> List<OldKey> {
  move.keys.map(key => {
    [x, y, z] = key.angles.columns(move.order)
    OldKey { frame: key.frame, x: F64(x), y: F64(y), z: F64(z) }
  })
}

// Returns the worst error on any frame, or fails if that's beyond the tolerance.
pub fn play_frames(played: OldMove, shot: Shot, tolerance: Tolerance) -> Degrees {
  claim if succeeds { showed_frames(played, shot, tolerance) }

  var worst = 0.0
  seen = played.orientations_at(shot.poses.map(pose => F64(pose.frame)))
  for at, pose in shot.poses {
    error = degrees_between(seen[at], pose.orientation)
    if not (error <= F64(tolerance)) { fail Mismatch.out_of_tolerance(pose.frame) }
    worst = max(worst, error)
  }

  angles.rounded(worst)
}

// Plays every frame and step. `order` and `keys` are what the file holds.
fn play(played: OldMove, order: Order, keys: [Key], shot: Shot, limits: Limits) -> Playback {
  proved require keys.size == shot.poses.size
  claim if succeeds { showed_frames(played, shot, limits.tolerance) }
  claim if succeeds { were_played(played, result, order, keys, shot, limits.swing) }

  worst_frame_error = play_frames(played, shot, limits.tolerance)
  var steps = List<Step>(), worst_deviation: Degrees = 0
  for at in 1..keys.size {
    (start, end, intended) = (keys[at - 1], keys[at], shot.motion_to(at))
    deviation = play_motion(played, order, start, end, intended)
    is_reversed = intended.is_reversed_by(start.angles, end.angles, order)
    verdict = Verdict.of(deviation, is_reversed, limits.swing)
    steps.push(Step { from: start.frame, to: end.frame, verdict })
    worst_deviation = max(worst_deviation, deviation)
  }

  Playback { worst_frame_error, worst_deviation, steps }
}

// No two neighboring frames go unmeasured, and each step names its frames.
spec fn were_played(
  played: OldMove,
  found: Playback,
  order: Order,
  keys: [Key],
  shot: Shot,
  limit: SwingLimit,
) -> Bool {
  found.steps.size == keys.size - 1
    and keys.size == shot.poses.size
    and every at, step in found.steps {
      (start, end) = (keys[at], keys[at + 1])
      is_reversed = shot.motion_to(at + 1).is_reversed_by(start.angles, end.angles, order)
      step.from == start.frame
        and step.to == end.frame
        and was_played(played, step, is_reversed, limit, found.worst_deviation)
    }
}

// The step's verdict is the one on what playing its two frames gave, which was at most `worst`.
spec fn was_played(
  played: OldMove,
  step: Step,
  is_reversed: Bool,
  limit: SwingLimit,
  worst: Degrees,
) -> Bool {
  any play_motion(asked, _, start, end, _) returned deviation {
    identical(asked, played)
      and start.frame == step.from
      and end.frame == step.to
      and is_verdict_on(step.verdict, deviation, is_reversed, limit)
      and deviation <= worst
  }
}
