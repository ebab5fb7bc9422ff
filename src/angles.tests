import ./orientation { degrees_between }

test "an orientation's angles, and their flip, give it back" (w: i8, x: i8, y: i8, z: i8) {
  original = orientation.from_parts(F64(w), F64(x), F64(y), F64(z)) else return
  for order in Order.all {
    usual = Angles.of(original, order)
    expect usual.middle.abs() <= 90 and usual.first.abs() <= 180 and usual.last.abs() <= 180
    expect degrees_between(usual.orientation(order), original) <= 0.0015
    expect degrees_between(usual.flipped().orientation(order), original) <= 0.0015
  }
}

test "an orientation at or beside gimbal lock is kept too" {
  order = each(Order.all)
  middle = each(90.0, -90.0) + each(0.0, 1e-12, -1e-9, 1e-6, -1e-4, 1e-2)
  original = Quat.from_euler(order.about_moving_axes, 0.7, middle.to_radians(), -2.1)
  expect degrees_between(Angles.of(original, order).orientation(order), original) <= 0.0015
}

test "a turn about one axis lands in that axis's column" {
  order = each(Order.all)
  axis = each(0..3)
  var parts = [0.0, 0.0, 0.0, 15.0.to_radians().cos()], expected = [Degrees(0); 3]
  parts[axis] = 15.0.to_radians().sin()
  expected[axis] = 30
  expect Angles.of(Quat { parts }, order).columns(order) == expected
}

test "a blend starts and ends where its angles point" (
  start: [i16; 3],
  end: [i16; 3],
  order: Order,
) {
  from = Angles { first: Degrees(start[0]), middle: Degrees(start[1]), last: Degrees(start[2]) }
  to = Angles { first: Degrees(end[0]), middle: Degrees(end[1]), last: Degrees(end[2]) }
  expect from.blend(to, 0.0, order) == from.orientation(order)
  expect from.blend(to, 1.0, order) == to.orientation(order)
}
