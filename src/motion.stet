// The motion that the artist intended between two frames: an even turn about one axis, the shorter
// way round. Half a turn may go either way, unless a move file has shown which.
import math { tau }
import vectors { Vec3 }
import extra/space { Quat }
import ./angles { Angles, Degrees }
import ./order { Order }
import ./orientation { Orientation, agree_in_sign, degrees_between }

// A step from one frame to the next is sampled at both ends, and at each eighth between them.
pub const sample_count = 9

// Two frames that are this many degrees apart, or more, don't say which way round the camera went.
const about_half_turn = 179.998

pub fn share_at(sample: Int) -> F64 { F64(sample) / F64(sample_count - 1) }

// An even turn about one axis. The planner asks for the eighths many times, so they're kept.
pub type Turn { start: Orientation, vector: Vec3<F64>, eighths: List<Orientation> }

fn Turn.new(start: Orientation, vector: Vec3<F64>) -> Turn {
  eighths = List.filled_by(sample_count, sample => turned(start, vector, share_at(sample)))
  Turn { start, vector, eighths }
}

fn turned(start: Orientation, vector: Vec3<F64>, share: F64) -> Orientation {
  start.times(Quat.from_rotation_vector(vector.scale(share)))
}

pub fn Turn.at(self, share: F64) -> Orientation { turned(@start, @vector, share) }
pub fn Turn.degrees(self) -> F64 { @vector.length().to_degrees() }

// Returns how fast it turns, in radians a step about the world's axes.
pub fn Turn.velocity(self) -> Vec3<F64> { @start.rotate(@vector) }

// Returns true if blending these angles goes the same way round. Otherwise it strays by 180°.
fn Turn.is_followed_by(self, start: Angles, end: Angles, order: Order) -> Bool {
  agree_in_sign(start.orientation(order), @eighths[0])
    == agree_in_sign(end.orientation(order), @eighths[sample_count - 1])
}

// Which way round a step goes: counterclockwise about this axis of the world, which has any length.
pub data Direction { axis: Vec3<F64> }

// Returns the way round that blending these angles goes. A blend's quaternion changes smoothly, so
// the one that takes its start to its end is the turn that it made, and not the rest of the circle.
pub fn Direction.of_blend(start: Angles, end: Angles, order: Order) -> Direction {
  [x, y, z, _] = end.orientation(order).times(start.orientation(order).inverse()).parts
  Direction { axis: Vec3 { x, y, z } }
}

// There's one turn, or two if either way round will do.
pub type Motion {
  pub readonly turns: List<Turn>,
  pub readonly degrees: Degrees,  // how far the camera turns, the shorter way
  is_directed_half_turn: Bool = false,
}

pub fn Motion.between(start: Orientation, end: Orientation) -> Motion {
  vector = start.inverse().times(end).to_rotation_vector()
  var turns: List<Turn> = [Turn(start, vector)]
  if vector.length().to_degrees() >= about_half_turn {
    turns.push(Turn(start, vector.scale(1.0 - tau / vector.length())))
  }

  Motion { turns, degrees: angles.rounded(vector.length().to_degrees()) }
}

// The same, but half a turn has to go in this direction.
pub fn Motion.directed(start: Orientation, end: Orientation, direction: Direction) -> Motion {
  either = Motion.between(start, end)
  [one, other] = either.turns else return either
  turn = if one.velocity().dot(direction.axis) > 0.0 { one } else { other }
  Motion { turns: [turn], degrees: either.degrees, is_directed_half_turn: true }
}

// Returns true if this is a directed half turn, and blending these angles goes the other way round.
pub fn Motion.is_reversed_by(self, start: Angles, end: Angles, order: Order) -> Bool {
  @is_directed_half_turn and not @turns[0].is_followed_by(start, end, order)
}

// Returns the turn that blending these angles strays least from.
pub fn Motion.nearest_turn(self, start: Angles, end: Angles, order: Order) -> read Turn {
  if @turns is [one, other] and not one.is_followed_by(start, end, order) {
    other
  } else {
    @turns[0]
  }
}

// Returns the deviation from this motion, given a way to measure it from one turn.
pub fn Motion.deviation_by(self, measure: fn(Turn) -> F64) -> F64 {
  var least = measure(@turns[0])
  for turn in @turns[1..] { least = min(least, measure(turn)) }
  least
}

// Returns how many degrees the samples in `seen` stray from this motion, at their worst.
pub fn Motion.deviation(self, seen: [Orientation]) -> F64 {
  require seen.size == sample_count

  @deviation_by(turn => widest_gap(turn.eighths, seen))
}

// Returns how far `seen` is from this motion's halfway point, which is one of those samples.
pub fn Motion.deviation_halfway(self, seen: Orientation) -> F64 {
  @deviation_by(turn => degrees_between(turn.eighths[sample_count / 2], seen))
}

pub fn widest_gap(path: [Orientation], seen: [Orientation]) -> F64 {
  var widest = 0.0
  for sample, intended in path {
    widest = max(widest, degrees_between(intended, seen[sample]))
  }

  widest
}
