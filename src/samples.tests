// Shots for the other modules' tests.
import vectors { Vec3 }
import extra/space { Quat }
import ./angles { Angles, Degrees }
import ./motion { Direction }
import ./old_module { OldModule, OldPose }
import ./order { Order }
import ./orientation { Orientation }
import ./shot { Pose, Shot }

// Each of these is a turn about one of the world's axes.
pub fn about_x(degrees: F64) -> Orientation { about(0, degrees) }
pub fn about_y(degrees: F64) -> Orientation { about(1, degrees) }
pub fn about_z(degrees: F64) -> Orientation { about(2, degrees) }

fn about(axis: Int, degrees: F64) -> Orientation {
  half = degrees.to_radians() / 2.0
  var parts = [0.0, 0.0, 0.0, half.cos()]
  parts[axis] = half.sin()
  Quat { parts }
}

// Turns about x, then y and then z. It's at gimbal lock for the order xyz when y is 90°.
pub fn xyz(x: F64, y: F64, z: F64) -> Orientation { about_z(z).times(about_y(y)).times(about_x(x)) }

// Numbers the frames from 1.
pub fn shot_of(orientations: [Orientation]) -> Shot {
  Shot.new(List.filled_by(orientations.size, at => {
    Pose { frame: at + 1, orientation: orientations[at] }
  }))
}

pub fn old_writers_file(shot: Shot, order: Str) -> Text {
  poses = shot.poses.map(pose => {
    [x, y, z, w] = pose.orientation.parts
    OldPose { frame: pose.frame, w, x, y, z }
  })

  OldModule.write(poses, order)
}

// How far an angle can go on one step, without a jump.
pub type Stride = Degrees where -180 <= it <= 180

// A step of any size that a move may have, from anywhere.
pub data AnyStep { order: Order, start: [Stride; 3], strides: [Stride; 3] }

pub fn AnyStep.ends(self) -> (Angles, Angles) {
  [first, middle, last] = @start
  [a, b, c] = @strides
  (Angles { first, middle, last }, Angles { first: first + a, middle: middle + b, last: last + c })
}

pub const counterclockwise_about_z = Direction { axis: Vec3 { x: 0.0, y: 0.0, z: 1.0 } }
