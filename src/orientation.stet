// Which way a camera points, and how far apart two such ways are.
import extra/space { Quat }

pub type Orientation = Quat<F64>

// Returns the orientation that a quaternion of any length stands for. It's none if the parts are
// all zero, or aren't all finite.
pub fn from_parts(w: F64, x: F64, y: F64, z: F64) -> Orientation? {
  // Scaling first keeps the squares of very large and very small parts in range.
  largest = max(max(w.abs(), x.abs()), max(y.abs(), z.abs()))
  Quat { parts: [x / largest, y / largest, z / largest, w / largest] }.normalize()
}

// A quaternion and its negative stand for the same orientation, and a whole turn takes one to the
// other. Returns true if `a` is nearer to `b` than to its negative.
pub fn agree_in_sign(a: Orientation, b: Orientation) -> Bool { a.inverse().times(b).parts[3] > 0.0 }

// Returns the size of the one turn that takes `a` to `b`, from 0 to 180.
pub fn degrees_between(a: Orientation, b: Orientation) -> F64 {
  [x, y, z, w] = a.inverse().times(b).parts
  (2.0 * (x * x + y * y + z * z).sqrt().atan2(w.abs())).to_degrees()
}
