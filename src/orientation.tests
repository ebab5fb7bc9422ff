fn turned_from_rest(w: F64, x: F64, y: F64, z: F64) -> F64 {
  degrees_between(Quat.identity(), from_parts(w, x, y, z) else panic("that's an orientation"))
}

test "a quaternion's length and sign don't matter" {
  scale = each(1.0, -1.0, 7.0, 1e-320, 1e308)
  expect turned_from_rest(scale, 0.0, 0.0, 0.0) == 0.0
  expect turned_from_rest(scale, scale, 0.0, 0.0).is_near(90.0, 1e-9)
  expect turned_from_rest(scale, scale, scale, scale).is_near(120.0, 1e-9)
  expect turned_from_rest(0.0, 0.0, scale, 0.0).is_near(180.0, 1e-9)
}

test "a tiny turn is measured precisely" {
  expect turned_from_rest(1.0, 0.0, 0.0, 5e-7.to_radians()).is_near(1e-6, 1e-12)
}

expect from_parts(0.0, 0.0, 0.0, 0.0) is none
expect from_parts(1.0, F64.nan(), 0.0, 0.0) is none
expect from_parts(1.0, 0.0, F64.infinity(), 0.0) is none
