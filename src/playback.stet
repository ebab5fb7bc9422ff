// Plays a move file through the old reader, and compares what it shows with the shot.
import ./angles { Degrees, Order }
import ./motion { Motion, Turn, sample_count, share_at }
import ./move { Key, Move }
import ./old_module { OldKey, OldMove }
import ./orientation { degrees_between }
import ./peak
import ./shot { Frame, Pose, Shot }

// Rounding three angles can turn the camera by 0.0015°, so no writer could promise less than this.
pub const rounding_allowance: Degrees = 0.002

pub type Tolerance = Degrees where rounding_allowance <= it <= 180
pub type SwingLimit = Degrees where 0 <= it <= 180

pub const default_tolerance: Tolerance = 0.01
pub const default_swing_limit: SwingLimit = 0.1

pub data Limits {
  tolerance: Tolerance = default_tolerance,  // how far off the camera may be on a frame
  swing: SwingLimit = default_swing_limit,   // how far it may stray between frames, unflagged
}

// How far the old reader strays from the intended motion between two neighboring frames.
pub data Step { from: Frame, to: Frame, deviation: Degrees }

pub data Playback { worst_frame_error: Degrees, steps: List<Step> }

pub fn Playback.swings(self, limit: SwingLimit) -> List<Step> {
  claim every step in @steps { result.has(step) == (step.deviation > limit) }

  @steps.filter(step => step.deviation > limit)
}

// No two neighboring frames go unmeasured, and each measurement names its frames.
spec fn covers(steps: [Step], poses: [Pose]) -> Bool {
  steps.size == poses.size - 1 and every at, step in steps {
    step.from == poses[at].frame and step.to == poses[at + 1].frame
  }
}

// Either of these means a bug in the writer, or that the old reader has changed.
pub type Mismatch = misread | out_of_tolerance(Frame)

pub Mismatch is Shown {
  fn text(self) -> LogLine {
    match self {
      :misread => "the old reader doesn't read back the angles that were chosen"
      :out_of_tolerance(frame) => "the old reader shows frame {frame} outside the tolerance"
    }
  }
}

// Fails unless the old reader finds exactly `move` in `text`, and every frame is within tolerance.
pub fn verify(text: Str, move: Move, shot: Shot, tolerance: Tolerance) -> Playback {
  claim if succeeds { covers(result.steps, shot.poses) }

  played = OldMove.read(text)
  if played.order() != move.order.name or played.keys() != keys_as_floats(move) {
    fail Mismatch.misread
  }

  compare(played, move.order, move.keys, shot, tolerance)
}

fn keys_as_floats(move: Move) -> List<OldKey> {
  move.keys.map(key => {
    [x, y, z] = key.angles.columns(move.order)
    OldKey { frame: key.frame, x: F64(x), y: F64(y), z: F64(z) }
  })
}

// `order` and `keys` are what the file holds, and only guide the search for each step's peak.
fn compare(
  played: OldMove,
  order: Order,
  keys: [Key],
  shot: Shot,
  tolerance: Tolerance,
) -> Playback {
  claim if succeeds { covers(result.steps, shot.poses) }

  var worst_frame_error = 0.0, steps = List<Step>()
  on_frames = played.orientations_at(shot.poses.map(pose => F64(pose.frame)))
  for at, pose in shot.poses {
    invariant if at == 0 { steps.is_empty() } else { covers(steps, shot.poses[..at]) }

    frame_error = degrees_between(on_frames[at], pose.orientation)
    if not (frame_error <= F64(tolerance)) { fail Mismatch.out_of_tolerance(pose.frame) }
    worst_frame_error = max(worst_frame_error, frame_error)
    if at == 0 { continue }

    previous = shot.poses[at - 1]
    deviation = Motion.between(previous.orientation, pose.orientation)
      .deviation_by(turn => { play_step(played, order, keys[at - 1], keys[at], turn) })

    steps.push(Step { from: previous.frame, to: pose.frame, deviation: angles.rounded(deviation) })
  }

  Playback { worst_frame_error: angles.rounded(worst_frame_error), steps }
}

// Returns how far the old reader strays from one turn. It's asked for the peak, and also for each
// eighth, which would show it if the reader didn't blend as the search expects.
fn play_step(played: OldMove, order: Order, start: Key, end: Key, intended: Turn) -> F64 {
  var shares = List.filled_by(sample_count, share_at)
  shares.push(peak.find(start.angles, end.angles, order, intended))

  (from, length) = (F64(start.frame), F64(end.frame - start.frame))
  times = shares.map(share => from + length * share)

  // Beside a large frame number a time gets rounded, so its share is worked out again.
  motion.widest_gap(
    times.map(time => intended.at((time - from) / length)),
    played.orientations_at(times),
  )
}
