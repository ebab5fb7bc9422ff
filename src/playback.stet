// Plays a move file through the old reader, and compares what it shows with the shot.
import ./angles { Degrees, Order }
import ./limits { SwingLimit, Tolerance }
import ./motion { Motion, Turn, sample_count, share_at }
import ./move { Key, Move, has_frames_of }
import ./old_module { OldKey, OldMove }
import ./orientation { degrees_between }
import ./peak { blend_error }
import ./shot { Frame, Pose, Shot }

// How far the old reader strays from the intended motion between two neighboring frames.
pub data Step {
  from: Frame,
  to: Frame,
  deviation: Degrees,
  is_reversed: Bool = false,  // it takes a half turn against the direction that the shot gives it
}

// A reversal strays by 180°, which the widest limit would let pass.
pub spec fn is_swing(step: Step, limit: SwingLimit) -> Bool {
  step.deviation > limit or step.is_reversed
}

pub data Playback { worst_frame_error: Degrees, steps: List<Step> }

pub fn Playback.swings(self, limit: SwingLimit) -> List<Step> {
  claim every step in @steps { result.has(step) == is_swing(step, limit) }

  @steps.filter(step => step.deviation > limit or step.is_reversed)
}

// No two neighboring frames go unmeasured, and each measurement names its frames.
spec fn covers(steps: [Step], poses: [Pose]) -> Bool {
  steps.size == poses.size - 1 and every at, step in steps {
    step.from == poses[at].frame and step.to == poses[at + 1].frame
  }
}

// Each step was compared with the direction that the shot gives it.
spec fn marks_reversals(steps: [Step], order: Order, keys: [Key], shot: Shot) -> Bool {
  steps.size < keys.size and keys.size == shot.poses.size and every at, step in steps {
    step.is_reversed
      == shot.motion_to(at + 1).is_reversed_by(keys[at].angles, keys[at + 1].angles, order)
  }
}

// Rounding to fewer places can take a frame out of tolerance. Otherwise either of these means a bug
// in the writer, or that the old reader has changed.
pub type Mismatch = misread | out_of_tolerance(Frame)

pub Mismatch is Shown {
  fn text(self) -> LogLine {
    match self {
      :misread => "the old reader doesn't read back the angles that were chosen"
      :out_of_tolerance(frame) => "the old reader shows frame {frame} outside the tolerance"
    }
  }
}

// The old reader was given this text, and said that it holds the move's order, frames and angles.
pub spec fn was_read_back(text: [u8], move: Move) -> Bool {
  any OldMove.read(given) returned played {
    given.bytes == text
      and any OldMove.order(asked) returned order {
        identical(asked, played) and order == move.order.name
      }
      and any OldMove.keys(asked) returned keys {
        identical(asked, played) and are_keys_of(keys, move.order, move.keys)
      }
  }
}

pub spec fn are_keys_of(keys: [OldKey], order: Order, stored: [Key]) -> Bool {
  keys.size == stored.size and every at, key in stored {
    keys[at].frame == key.frame
      and keys[at].x == F64(key.angles.about('x', order))
      and keys[at].y == F64(key.angles.about('y', order))
      and keys[at].z == F64(key.angles.about('z', order))
  }
}

// The old reader was asked for each of the shot's frames, and showed it within the tolerance.
spec fn showed_frames(played: OldMove, shot: Shot, tolerance: Tolerance) -> Bool {
  any OldMove.orientations_at(asked, times) returned seen {
    identical(asked, played)
      and times.size == shot.poses.size
      and seen.size == shot.poses.size
      and every at, pose in shot.poses {
        times[at] == F64(pose.frame)
          and degrees_between(seen[at], pose.orientation) <= F64(tolerance)
      }
  }
}

pub spec fn was_within_tolerance(text: [u8], shot: Shot, tolerance: Tolerance) -> Bool {
  any OldMove.read(given) returned played {
    given.bytes == text and showed_frames(played, shot, tolerance)
  }
}

// Fails unless the old reader finds exactly `move` in `text`, and every frame is within tolerance.
pub fn verify(text: Str, move: Move, shot: Shot, tolerance: Tolerance) -> Playback {
  proved require has_frames_of(move, shot)
  claim if succeeds { was_read_back(text.bytes, move) }
  claim if succeeds { was_within_tolerance(text.bytes, shot, tolerance) }
  claim if succeeds { covers(result.steps, shot.poses) }
  claim if succeeds { marks_reversals(result.steps, move.order, move.keys, shot) }
  claim if succeeds {
    any OldMove.read(given) returned played {
      given == text and every step in result.steps { was_played(played, step) }
    }
  }

  played = OldMove.read(text)
  if played.order() != move.order.name or played.keys() != keys_as_floats(move) {
    fail Mismatch.misread
  }

  Playback {
    worst_frame_error: play_frames(played, shot, tolerance),
    steps: play_steps(played, move.order, move.keys, shot),
  }
}

// Returns true if `verify` would find every frame within the tolerance. The old reader is only
// asked if some frame is near that, or beyond it.
pub fn is_within_tolerance(move: Move, shot: Shot, tolerance: Tolerance) -> Bool {
  proved require has_frames_of(move, shot)

  var worst = 0.0
  for at, key in move.keys {
    stored = key.angles.blend(key.angles, 0.0, move.order)
    worst = max(worst, degrees_between(stored, shot.poses[at].orientation))
  }

  if worst + blend_error <= F64(tolerance) { return true }
  played = OldMove.read(move.file_text())
  _ = play_frames(played, shot, tolerance) catch :out_of_tolerance(_) { return false }
  true
}

fn keys_as_floats(move: Move) -> List<OldKey> {
  move.keys.map(key => {
    [x, y, z] = key.angles.columns(move.order)
    OldKey { frame: key.frame, x: F64(x), y: F64(y), z: F64(z) }
  })
}

// Returns the worst error on any frame, or fails if that's beyond the tolerance.
fn play_frames(played: OldMove, shot: Shot, tolerance: Tolerance) -> Degrees {
  claim if succeeds { showed_frames(played, shot, tolerance) }

  var worst = 0.0
  seen = played.orientations_at(shot.poses.map(pose => F64(pose.frame)))
  for at, pose in shot.poses {
    error = degrees_between(seen[at], pose.orientation)
    if not (error <= F64(tolerance)) { fail Mismatch.out_of_tolerance(pose.frame) }
    worst = max(worst, error)
  }

  angles.rounded(worst)
}

// `order` and `keys` are what the file holds, and only guide the search for each step's peak.
fn play_steps(played: OldMove, order: Order, keys: [Key], shot: Shot) -> List<Step> {
  proved require keys.size == shot.poses.size
  proved require every at, key in keys { key.frame == shot.poses[at].frame }
  claim covers(result, shot.poses) and marks_reversals(result, order, keys, shot)
  claim every step in result { was_played(played, step) }

  var steps = List<Step>()
  for at in 1..shot.poses.size {
    (start, end) = (shot.poses[at - 1], shot.poses[at])
    intended = shot.motion_to(at)
    deviation =
      intended.deviation_by(turn => play_step(played, order, keys[at - 1], keys[at], turn))
    steps.push(Step {
      from: start.frame,
      to: end.frame,
      deviation: angles.rounded(deviation),
      is_reversed: intended.is_reversed_by(keys[at - 1].angles, keys[at].angles, order),
    })
  }

  steps
}

// The step's deviation is what playing its two frames gave.
spec fn was_played(played: OldMove, step: Step) -> Bool {
  any play_step(asked, _, start, end, _) returned gap {
    identical(asked, played)
      and start.frame == step.from
      and end.frame == step.to
      and step.deviation == angles.rounded(gap)
  }
}

// Returns how far the old reader strays from one turn.
fn play_step(played: OldMove, order: Order, start: Key, end: Key, intended: Turn) -> F64 {
  times = times_to_play(order, start, end, intended)
  motion.widest_gap(
    times.map(time => intended.at(share_of(time, start, end))),
    played.orientations_at(times),
  )
}

// The old reader is asked for the peak, and also for each eighth, which would show it if the reader
// didn't blend as the search expects. The eighths include both ends.
fn times_to_play(order: Order, start: Key, end: Key, intended: Turn) -> List<F64> {
  var shares = List.filled_by(sample_count, share_at)
  if peak.above_ends(start.angles, end.angles, order, intended) is some(share) {
    shares.push(share)
  }

  shares.map(share => F64(start.frame) + F64(end.frame - start.frame) * share)
}

// Beside a large frame number a time gets rounded, so its share is worked out again.
fn share_of(time: F64, start: Key, end: Key) -> F64 {
  (time - F64(start.frame)) / F64(end.frame - start.frame)
}

// Returns the deviation that `verify` would give a step, if that's over the limit. Python takes
// most of a run's time, so the old reader is only asked where it could change the last digit.
pub fn swing_size(
  played: OldMove,
  order: Order,
  start: Key,
  end: Key,
  intended: Motion,
  limit: SwingLimit,
) -> Degrees? {
  claim if result is some(size) { size > limit }

  // What this search can miss is too little to round to more than the limit.
  if not intended.turns.all(
    turn => peak.exceeds(start.angles, end.angles, order, turn, F64(limit))
  ) {
    return none
  }

  estimate = intended.deviation_by(turn => estimate_step(order, start, end, turn))
  var size = angles.rounded(estimate - blend_error)
  if size != angles.rounded(estimate + blend_error) {
    size = angles.rounded(intended.deviation_by(turn => play_step(played, order, start, end, turn)))
  }

  if size > limit { size } else { none }
}

// Returns what `play_step` would, to within `blend_error`.
fn estimate_step(order: Order, start: Key, end: Key, intended: Turn) -> F64 {
  shares = times_to_play(order, start, end, intended).map(time => share_of(time, start, end))
  motion.widest_gap(
    shares.map(share => intended.at(share)),
    shares.map(share => start.angles.blend(end.angles, share, order)),
  )
}
