import ./samples { about_z, xyz }

// Compares a pan about z from `start` to `end` with the motion between the same two orientations.
fn deviation_of_pan(start: F64, end: F64) -> F64 {
  seen = List.filled_by(sample_count, sample => about_z(start + (end - start) * share_at(sample)))
  Motion.between(about_z(start), about_z(end)).deviation(seen)
}

expect deviation_of_pan(30.0, 30.0) < 1e-9
expect deviation_of_pan(179.0, 181.0) < 1e-9
expect deviation_of_pan(179.0, -179.0).is_near(180.0, 1e-9)

test "either way round is right for half a turn, but not for less" {
  expect deviation_of_pan(10.0, 190.0) < 1e-9 and deviation_of_pan(10.0, -170.0) < 1e-9
  expect deviation_of_pan(10.0, 189.99) < 1e-9 and deviation_of_pan(10.0, -170.01) > 179.0
}

test "the motion is the library's spherical interpolation" (a: [i8; 3], b: [i8; 3]) {
  start = xyz(F64(a[0]), F64(a[1]), F64(a[2]))
  end = xyz(F64(b[0]), F64(b[1]), F64(b[2]))
  seen = List.filled_by(sample_count, sample => start.slerp(end, share_at(sample)))
  expect Motion.between(start, end).deviation(seen) < 1e-4
}

test "a half turn goes in its direction, whatever its quaternions' signs" {
  order = each(Order.all)
  start = Angles { first: 30, middle: -50, last: 10 }
  stride: Degrees = each(180, 179.999, -180)
  [along, against] = [stride, stride - stride.units.sign() * Degrees(360)].map(by => Angles {
    ..start,
    last: start.last + by,
  }) else panic("there are two ways round")

  // A whole turn negates a quaternion.
  from = start.orientation(order).times(about_z(each(0.0, 360.0)))
  to = along.orientation(order).times(about_z(each(0.0, 360.0)))
  motion = Motion.directed(from, to, Direction.of_blend(start, along, order))
  expect not motion.is_reversed_by(start, along, order)
  expect motion.is_reversed_by(start, against, order)
}
