// Bounds on how fast the gap between a straight blend of angles and an even turn can change.
import vectors { Vec3 }
import extra/space { Quat }
import ./angles { Angles, radians_along }
import ./motion { Turn }
import ./order { Order }

// The gap is the size of a quaternion, which takes the intended turn to the blend. Over a step, the
// gap changes by at most `speed` degrees, and the quaternion's second derivative is at most `bend`.
pub data Pace { speed: F64, bend: F64 }

// The quaternion is a product of four even turns: the three angles and the intended turn. If they
// cover r radians in all, its second derivative is at most (r / 2)².
pub fn Pace.rough(start: Angles, end: Angles, intended: Turn) -> Pace {
  covered = (end.first - start.first).abs()
    + (end.middle - start.middle).abs()
    + (end.last - start.last).abs()
  speed = F64(covered) + intended.degrees()
  Pace { speed, bend: (speed.to_radians() / 2.0).powi(2) }
}

// Those turns nearly cancel if the blend follows the intended one, however far two angles spin
// beside a pole. If the intended velocity is w, and the blend's is w + d, the quaternion's second
// derivative is as large as d' / 2 + d² / 4 + d × w / 2.
pub fn Pace.close(start: Angles, end: Angles, order: Order, intended: Turn) -> Pace {
  rough = Pace.rough(start, end, intended)
  (velocity, acceleration) = (intended.velocity(), blend_acceleration(start, end))
  drift = (blend_velocity(start, end, 0.5, order) - velocity).length() + acceleration / 2.0
  bend = acceleration / 2.0 + drift.powi(2) / 4.0 + drift * velocity.length() / 2.0
  Pace { speed: min(drift.to_degrees(), rough.speed), bend: min(bend, rough.bend) }
}

// Returns how fast the blend is turning, in radians a step about the world's axes.
fn blend_velocity(start: Angles, end: Angles, share: F64, order: Order) -> Vec3<F64> {
  (first, middle, last) = (axis_of(order.name[0]), axis_of(order.name[1]), axis_of(order.name[2]))
  last_turn = Quat.from_rotation_vector(last.scale(radians_along(start.last, end.last, share)))
  start.blend(end, share, order).rotate(first).scale(F64(end.first - start.first).to_radians())
    + last_turn.rotate(middle).scale(F64(end.middle - start.middle).to_radians())
    + last.scale(F64(end.last - start.last).to_radians())
}

fn axis_of(letter: u8) -> Vec3<F64> {
  match letter {
    'x' => Vec3 { x: 1.0, y: 0.0, z: 0.0 }
    'y' => Vec3 { x: 0.0, y: 1.0, z: 0.0 }
    else => Vec3 { x: 0.0, y: 0.0, z: 1.0 }
  }
}

// Returns the most that the velocity can change in a step, as each axis is carried round by the
// later turns. On a pole, the last turn leaves the first axis where it is.
fn blend_acceleration(start: Angles, end: Angles) -> F64 {
  first = F64(end.first - start.first).to_radians().abs()
  middle = F64(end.middle - start.middle).to_radians().abs()
  last = F64(end.last - start.last).to_radians().abs()
  off_pole = min(radians_along(start.middle, end.middle, 0.5).cos().abs() + middle / 2.0, 1.0)
  middle * (first + last) + first * last * off_pole
}
