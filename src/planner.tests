import ./playback { Playback }
import ./samples { about_x, about_y, about_z, old_writers_file, shot_of, xyz }

// Plans a move, and has the old reader check it and play it.
fn play(shot: Shot, permitted: [Order], limits: Limits = Limits {}) -> Playback {
  planned = plan(shot, permitted, limits)
  playback.verify(planned.file_text(), planned, shot, limits.tolerance)
}

fn columns(shot: Shot, order: Order) -> List<[Degrees; 3]> {
  plan(shot, [order], Limits {}).keys.map(key => key.angles.columns(order))
}

test "a pan counts on through several turns" {
  pan = shot_of(List.filled_by(8, at => about_z(F64(at) * 130.0)))
  expect columns(pan, :xyz) == List.filled_by(8, at => [0, 0, Degrees(at * 130)])
}

test "a tilt goes on over the pole, without a flip" {
  tilt = shot_of([70.0, 85.0, 100.0, 115.0].map(angle => xyz(5.0, angle, 20.0)))
  expect columns(tilt, :xyz) == [[5, 70, 20], [5, 85, 20], [5, 100, 20], [5, 115, 20]]
}

test "a shot that never went wrong gets the old writer's file" {
  gentle = shot_of(List.filled_by(20, at => xyz(F64(at), 10.0 - F64(at) / 3.0, F64(at) * 2.0)))
  order = each(Order.all)
  expect plan(gentle, [order], Limits {}).file_text() == old_writers_file(gentle, order.name)
}

test "a near miss of the pole is mended by another order, if one is permitted" {
  near_miss = shot_of([80.0, 85.0, 90.0, 95.0].map(angle => about_y(angle).times(about_z(1.0))))
  expect play(near_miss, [:xyz]).swings(0.1).map(step => Int(step.from)) == [1, 2, 3]
  expect play(near_miss, Order.all).swings(0).is_empty()
}

test "of equally good orders, the first is used" {
  still = shot_of(List.filled(each(1, 3), about_x(0.0)))
  expect plan(still, [:zxy, :xyz], Limits {}).order == :zxy
}

test "the cheapest route is found, as trying every one shows" (frames: [[i8; 3]; 4], order: Order) {
  shot = shot_of(frames.map(f => xyz(F64(f[0]) * 15.0, F64(f[1]) * 15.0, F64(f[2]) * 15.0)))
  choices = candidates.for_each_frame(shot, order)
  every_cost = choices[0].flat_map(a => choices[1].flat_map(b => choices[2].flat_map(c => {
    choices[3].map(d => total_cost(shot, [a, b, c, d], order))
  })))

  route = cheapest_route(shot, order, Limits {})
  expect route.cost == every_cost.min() and route.cost == total_cost(shot, route.angles, order)
}

fn total_cost(shot: Shot, chosen: [Angles], order: Order) -> Cost {
  var total = Cost {}
  for at in 1..chosen.size {
    intended = Motion.between(shot.poses[at - 1].orientation, shot.poses[at].orientation)
    ends = chosen[at].unwrappings(chosen[at - 1])
    costs = ends.map(end => step_cost(chosen[at - 1], end, intended, order, Limits {}))
    total = total.plus(costs.min() else panic("there's always a way to unwrap"))
  }

  total
}

test "an angle that steps by exactly half a turn goes the way that the camera did" {
  roll = each(10.0, -10.0)
  shot = shot_of([xyz(0.0, 40.0, each(0.0, 90.0)), xyz(roll, 40.0, 180.0)])
  expect play(shot, [:xyz]).steps[0].deviation < 10
}
