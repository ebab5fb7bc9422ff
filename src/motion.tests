import ./samples { about_z, xyz }

// Compares a pan about z from `start` to `end` with the motion between the same two orientations.
fn deviation_of_pan(start: F64, end: F64) -> F64 {
  seen = List.filled_by(sample_count, sample => about_z(start + (end - start) * share_at(sample)))
  Motion.between(about_z(start), about_z(end)).deviation(seen)
}

expect deviation_of_pan(30.0, 30.0) < 1e-9
expect deviation_of_pan(179.0, 181.0) < 1e-9
expect deviation_of_pan(179.0, -179.0).is_near(180.0, 1e-9)

test "either way round is right for half a turn, but not for less" {
  expect deviation_of_pan(10.0, 190.0) < 1e-9 and deviation_of_pan(10.0, -170.0) < 1e-9
  expect deviation_of_pan(10.0, 189.99) < 1e-9 and deviation_of_pan(10.0, -170.01) > 179.0
}

test "the motion is the library's spherical interpolation" (a: [i8; 3], b: [i8; 3]) {
  start = xyz(F64(a[0]), F64(a[1]), F64(a[2]))
  end = xyz(F64(b[0]), F64(b[1]), F64(b[2]))
  seen = List.filled_by(sample_count, sample => start.slerp(end, share_at(sample)))
  expect Motion.between(start, end).deviation(seen) < 1e-4
}
