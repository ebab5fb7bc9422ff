import extra/space { Quat }
import ./limits { Tolerance, default_tolerance }
import ./motion { Direction }
import ./old_module { OldMove }
import ./orientation { Orientation }
import ./playback { Playback }
import ./pole { on_pole }
import ./samples { about_x, about_y, about_z, old_writers_file, shot_of, xyz }
import ./step { all_smooth }
import ./unwrapping { unwrapped }

// Plans a move, and has the old reader check it and play it.
fn play(shot: Shot, permitted: [Order], limits: Limits = Limits {}) -> Playback {
  planned = plan(shot, permitted, limits)
  playback.verify(planned.file_text(), planned, shot, limits)
}

fn columns(shot: Shot, order: Order) -> List<[Degrees; 3]> {
  plan(shot, [order], Limits {}).keys.map(key => key.angles.columns(order))
}

test "a pan counts on through several turns" {
  pan = shot_of(List.filled_by(8, at => about_z(F64(at) * 130.0)))
  expect columns(pan, :xyz) == List.filled_by(8, at => [0, 0, Degrees(at * 130)])
}

test "a tilt goes on over the pole, without a flip" {
  tilt = shot_of([70.0, 85.0, 100.0, 115.0].map(angle => xyz(5.0, angle, 20.0)))
  expect columns(tilt, :xyz) == [[5, 70, 20], [5, 85, 20], [5, 100, 20], [5, 115, 20]]
}

test "a shot that never went wrong gets the old writer's file" {
  gentle = shot_of(List.filled_by(20, at => xyz(F64(at), 10.0 - F64(at) / 3.0, F64(at) * 2.0)))
  order = each(Order.all)
  expect plan(gentle, [order], Limits {}).file_text() == old_writers_file(gentle, order.name)
}

test "a near miss of the pole is mended by another order, if one is permitted" {
  near_miss = shot_of([80.0, 85.0, 90.0, 95.0].map(angle => about_y(angle).times(about_z(1.0))))
  expect play(near_miss, [:xyz]).steps.map(step => step.verdict is :swing(_)) == [true, true, true]
  expect play(near_miss, Order.all).worst_deviation == 0
}

test "a slow pan past the pole gets an order whose angles don't spin" {
  pan = shot_of(List.filled_by(40, at => about_y(85.0 + F64(at) / 4.0).times(about_z(1.0))))
  planned = plan(pan, Order.all, Limits {})
  expect planned.keys.map(key => key.angles.columns(planned.order))
    == List.filled_by(40, at => [0, 85 + Degrees.units(at * 250), 1])
}

test "of equally good orders, the first is used" {
  tilt = shot_of(List.filled_by(each(1, 30), at => about_x(F64(at) * 7.0)))
  first = each(Order.all)
  expect plan(tilt, [first] + Order.all, Limits {}).order == first
}

test "the cheapest route is found, as trying every one shows" (frames: [[i8; 3]; 4], order: Order) {
  shot = shot_of(frames.map(f => xyz(F64(f[0]) * 15.0, F64(f[1]) * 15.0, F64(f[2]) * 15.0)))
  choices = candidates.for_each_frame(shot, order, 0.01)
  every_cost = choices[0].flat_map(a => choices[1].flat_map(b => choices[2].flat_map(c => {
    choices[3].map(d => total_cost(shot, [a, b, c, d], order))
  })))

  route = cheapest_route(shot, order, Limits {}) else panic("it has nothing to beat")
  expect route.cost == every_cost.min() and route.cost == total_cost(shot, route.angles, order)
}

fn total_cost(shot: Shot, chosen: [Angles], order: Order) -> Cost {
  var total = Cost {}
  for at in 1..chosen.size {
    intended = shot.motion_to(at)
    ends = unwrappings(chosen[at], chosen[at - 1])
    costs = ends.map(end => step_cost(chosen[at - 1], end, intended, order, Limits {}))
    total = total.plus(costs.min() else panic("there's always a way to unwrap"))
  }

  total
}

test "an angle that steps by exactly half a turn goes the way that the camera did" {
  roll = each(10.0, -10.0)
  shot = shot_of([xyz(0.0, 40.0, each(0.0, 90.0)), xyz(roll, 40.0, 180.0)])
  expect play(shot, [:xyz]).worst_deviation < 10
}

// A tilt about `order`'s middle axis, with the given turns about its first and last.
fn turned(order: Order, first: F64, middle: F64, last: F64) -> Orientation {
  Quat.from_euler(
    order.about_moving_axes,
    last.to_radians(),
    middle.to_radians(),
    first.to_radians(),
  )
}

test "a tilt that lands exactly on the pole goes straight through" {
  order = each(Order.all)
  side = each(1.0, -1.0)
  tilt = shot_of([70.0, 80.0, 90.0, 100.0].map(angle => turned(order, 35.0, side * angle, -60.0)))
  keys = plan(tilt, [order], Limits {}).keys
  expect keys.all(key => key.angles.first == 35 and key.angles.last == -60)
  expect play(tilt, [order], Limits { tolerance: 0.002 }).worst_deviation == 0
}

test "a shot that starts or ends on the pole takes its angles from the other frames" {
  middles = each([90.0, 90.0, 80.0], [80.0, 90.0, 90.0])
  tilt = shot_of(middles.map(angle => xyz(35.0, angle, -60.0)))
  expect columns(tilt, :xyz) == middles.map(angle => [35, angles.rounded(angle), -60])
}

test "a camera that pans as it tilts onto the pole, or off it, doesn't swing" {
  onto: List<Orientation> = [xyz(0.0, 80.0, 0.0), xyz(0.0, 90.0, 20.0)]
  shot = shot_of(each(onto, onto.reversed()))
  expect all_smooth(play(shot, Order.all).steps)
}

test "a rest on the pole is used to line up with the way out" {
  rest = List.filled(4, xyz(10.0, 90.0, 10.0))
  shot = shot_of([xyz(10.0, 80.0, 10.0)] + rest + [xyz(70.0, 80.0, 70.0)])
  expect play(shot, [:xyz], Limits { tolerance: each(0.01, 20) }).worst_deviation == 0
}

test "a camera that stays on the pole turns one angle, despite noise" {
  spin = shot_of(List.filled_by(50, at => {
    xyz(0.0, 90.0, F64(at) * 20.0).times(about_y(F64(at % 3) * 0.002)).times(about_z(0.001))
  }))

  // On the pole, it doesn't matter where the first angle stands, as long as it stands still.
  keys = plan(spin, [:xyz], Limits {}).keys
  start = keys[0].angles
  for at, key in keys {
    expect key.angles.first == start.first and key.angles.last == start.last + Degrees(at * 20)
  }
}

test "a wider tolerance lets a near miss go through the pole" {
  near_miss = shot_of([80.0, 85.0, 90.0, 95.0].map(angle => about_y(angle).times(about_z(0.05))))
  expect not all_smooth(play(near_miss, [:xyz]).steps)

  loose = play(near_miss, [:xyz], Limits { tolerance: 0.06 })
  expect all_smooth(loose.steps) and loose.worst_frame_error == 0.05
}

test "a wider tolerance doesn't spoil a smooth way through the pole" {
  shot = shot_of([xyz(67.0, 88.0, -21.0), xyz(81.0, 90.0, -36.0), xyz(96.0, 90.3, -42.0)])
  expect all_smooth(play(shot, [:xyz], Limits { tolerance: each(0.01, 0.5, 5) }).steps)
}

type Tilt = Int where -15 <= it <= 15
type Pan = Int where -30 <= it <= 30

// How far a frame's middle angle is from the pole, and how far its other two are from 40° and -70°.
data BesidePole { first: Pan, tilt: Tilt, last: Pan }

fn BesidePole.angles(self, is_upper: Bool) -> Angles {
  Angles {
    first: Degrees(40 + @first),
    middle: Degrees(@tilt + (if is_upper { 90 } else { -90 })),
    last: Degrees(@last - 70),
  }
}

fn shot_through(stored: [Angles], order: Order) -> Shot {
  shot_of(stored.map(key => key.orientation(order)))
}

// Returns how far a move with these angles strays at its worst.
fn worst_deviation(shot: Shot, stored: [Angles], order: Order) -> Degrees {
  var worst: Degrees = 0
  for at in 1..stored.size {
    intended = shot.motion_to(at)
    end = unwrapped(stored[at], stored[at - 1])
    seen = List.filled_by(9, eighth => stored[at - 1].blend(end, F64(eighth) / 8.0, order))
    worst = max(worst, angles.rounded(intended.deviation(seen)))
  }

  worst
}

// The planner's candidates play no part in the limit, which comes from trying each whole degree.
test "a frame on the pole doesn't swing if some first angle is well within the limit" (
  poses: [BesidePole; 3],
  order: Order,
  is_upper: Bool,
  reach: Tilt,
) {
  var stored = poses.map(pose => pose.angles(is_upper))
  at = each(0..3)
  stored[at] = BesidePole { ..poses[at], tilt: 0 }.angles(is_upper)
  shot = shot_through(stored, order)

  var least: Degrees = 180
  for first in -180..180 {
    stored[at] = on_pole(stored[at], Degrees(first), order)
    least = min(least, worst_deviation(shot, stored, order))
  }

  // A wide tolerance lets the neighbors onto the pole too, which mustn't make things worse.
  swing = least + Degrees.units(least.units / 4) + 0.005
  for tolerance in [default_tolerance, Degrees(reach.abs()) + 0.002] {
    expect all_smooth(play(shot, [order], Limits { tolerance, swing }).steps)
  }
}

// The planner with no shortcuts, which measures every step between candidates in every order.
fn plain_plan(shot: Shot, permitted: [Order], limits: Limits) -> Move {
  routes = permitted.map(order => plain_route(shot, order, limits))
  best = routes.min_by(route => Cost { ..route.cost, twist: 0 }) else panic("one is permitted")
  Move.new(shot, best.order, best.angles)
}

fn plain_route(shot: Shot, order: Order, limits: Limits) -> Route {
  choices = candidates.for_each_frame(shot, order, limits.tolerance)
  var routes = choices[0].map(start => Route { order, cost: Cost {}, angles: [start] })
  for at in 1..choices.size {
    routes = choices[at].map(candidate => {
      longer = routes.flat_map(route => unwrappings(candidate, route.angles[at - 1]).map(end => {
        cost = plain_cost(route.angles[at - 1], end, shot.motion_to(at), order, limits)
        Route { order, cost: route.cost.plus(cost), angles: route.angles + [end] }
      }))

      longer.min_by(route => route.cost) else panic("every frame has a candidate")
    })
  }

  routes.min_by(route => route.cost) else panic("every frame has a candidate")
}

fn plain_cost(start: Angles, end: Angles, intended: Motion, order: Order, limits: Limits) -> Cost {
  var gap = intended.deviation(List.filled_by(9, at => start.blend(end, F64(at) / 8.0, order)))
  if angles.rounded(gap) <= limits.swing < angles.rounded(gap * 1.2) {
    gap = max(gap, intended.deviation_by(turn => peak.find(start, end, order, turn).gap))
  }

  Cost {
    ..step_cost(start, end, intended, order, limits, :angles_only),
    excess: max(angles.rounded(gap) - limits.swing, 0),
    deviation: angles.rounded(gap).units / 10,
  }
}

type Pace = Int where 0 <= it <= 18

test "a pan beside the pole gets the move that it would with no shortcuts" (
  distance: u8,
  pace: Pace,
  shakes: [[i8; 3]; 4],
  is_directed: [Bool; 3],
  permitted: [Order; 3],
) {
  // The limit is often just what moving a frame onto the pole comes to.
  tilt = 90.0 - F64(distance) * 0.0005
  swing = Degrees.units(Int(distance) / 2) + each(0, 0.005)
  noise = each(0.0, 0.0002)
  either_way = shot_of(List.filled_by(4, at => {
    [x, y, z] = shakes[at]
    turned(permitted[1], 0.0, tilt, F64(at * pace * 10))
      .times(xyz(F64(x) * noise, F64(y) * noise, F64(z) * noise))
  }))

  level = Angles { first: 0, middle: 0, last: 0 }
  forward = Direction.of_blend(level, Angles { ..level, last: 90 }, permitted[1])
  shot =
    either_way.with_directions(is_directed.map(is_held => if is_held { forward } else { none }))

  limits = Limits { tolerance: 0.2, swing }
  for orders in [permitted[1..2], permitted[..]] {
    expect plan(shot, orders, limits) == plain_plan(shot, orders, limits)
  }
}

test "a move that only swings between two eighths loses to one that doesn't swing" {
  stored: [Angles] = [
    Angles { first: 15, middle: -81, last: -99 },
    Angles { first: 50, middle: -90, last: -73 },
    Angles { first: 47, middle: -84, last: -60 },
  ]

  // One way through the pole strays by 0.221° at the eighths, and by 0.223° at its peak.
  swing: Degrees = each(0.220, 0.221, 0.222, 0.223)
  expect all_smooth(play(shot_through(stored, :zxy), [:zxy], Limits { swing }).steps)
}

// Multiples of 45° often land on a pole, or half a turn apart. The nudges are around the tolerance.
data RoughPose { eighths: [i8; 3], nudges: [i8; 3] }

fn RoughPose.orientation(self) -> Orientation { xyz(@degrees(0), @degrees(1), @degrees(2)) }

fn RoughPose.degrees(self, axis: Int) -> F64 {
  F64(@eighths[axis]) * 45.0 + F64(@nudges[axis]) * 0.0007
}

test "any shot keeps its frames and orientations, and never jumps" (
  poses: List<RoughPose>,
  order: Order,
  tolerance: Tolerance,
) {
  if poses.is_empty() { return }
  shot = shot_of(poses.map(pose => pose.orientation()))
  planned = plan(shot, [order], Limits { tolerance })
  _ = playback.verify(planned.file_text(), planned, shot, Limits { tolerance })

  keys = OldMove.read(planned.file_text()).keys()
  expect keys.map(key => key.frame) == List.filled_by(poses.size, at => at + 1)
  for at in 1..keys.size {
    (a, b) = (keys[at - 1], keys[at])
    expect [b.x - a.x, b.y - a.y, b.z - a.z].all(step => step.abs().round_to(3) <= 180.0)
  }
}

// Wherever the camera points, some order is far from gimbal lock.
test "a camera that barely turns gets angles that barely move" (
  start: RoughPose,
  turns: [[i8; 3]; 5],
) {
  var orientations: List<Orientation> = [start.orientation()]
  for at, [x, y, z] in turns {
    turn = xyz(F64(x) * 0.002, F64(y) * 0.002, F64(z) * 0.002)  // That's under half a degree.
    orientations.push(orientations[at].times(turn))
  }

  keys = plan(shot_of(orientations), Order.all, Limits {}).keys
  for at in 1..keys.size {
    (a, b) = (keys[at - 1].angles, keys[at].angles)
    expect [b.first - a.first, b.middle - a.middle, b.last - a.last].all(step => step.abs() < 1.5)
  }
}

test "the planner counts a step as a swing exactly when the report would" (
  start: RoughPose,
  stride: (i8, i8, i8),
  order: Order,
) {
  from = Angles.of(start.orientation(), order)
  (a, b, c) = (Degrees(Int(stride.0)), Degrees(Int(stride.1)), Degrees(Int(stride.2)))
  to = Angles { first: from.first + a, middle: from.middle + b, last: from.last + c }
  shot = shot_through([from, to], order)
  stepped = Move.new(shot, order, [from, to])
  reported = playback.verify(stepped.file_text(), stepped, shot, Limits {}).worst_deviation

  intended = shot.motion_to(1)
  for swing in [reported - 0.001, reported].filter_map(limit => SwingLimit.of(limit)) {
    cost = step_cost(from, to, intended, order, Limits { swing })
    expect (cost.excess > 0) == (reported > swing)
  }
}

fn with_usual_angles(shot: Shot, order: Order) -> Move {
  Move.new(shot, order, shot.poses.map(pose => Angles.of(pose.orientation, order)))
}

// Adds up how far the old reader strays beyond the swing limit, at the points that the planner
// looks at.
fn excess_at_eighths(move: Move, shot: Shot) -> Degrees {
  _ = playback.verify(move.file_text(), move, shot, Limits {})
  played = OldMove.read(move.file_text())
  var excess: Degrees = 0
  for at in 1..shot.poses.size {
    seen = played.orientations_at(List.filled_by(9, eighth => F64(at) + F64(eighth) / 8.0))
    intended = shot.motion_to(at)
    excess += max(angles.rounded(intended.deviation(seen)) - 0.1, 0)
  }

  excess
}

// The old writer's own file isn't the baseline, since a forbidden jump can happen to stray less.
test "no shot swings more than with its usual angles, merely unwrapped" (
  poses: List<RoughPose>,
  order: Order,
) {
  if poses.is_empty() { return }
  shot = shot_of(poses.map(pose => pose.orientation()))
  baseline = excess_at_eighths(with_usual_angles(shot, order), shot)

  // Python and the planner may round a step's deviation to different sides.
  expect excess_at_eighths(plan(shot, [order], Limits {}), shot)
    <= baseline + Degrees.units(poses.size)
}

test "the move that's best at the eighths can peak a little higher, and is reported as it is" {
  shot = shot_of([
    RoughPose { eighths: [0, 7, 13], nudges: [0, 0, 0] }.orientation(),
    RoughPose { eighths: [29, 29, 29], nudges: [8, 0, 18] }.orientation(),
  ])

  (planned, usual) = (plan(shot, [:yzx], Limits {}), with_usual_angles(shot, :yzx))
  expect excess_at_eighths(planned, shot) <= excess_at_eighths(usual, shot)
  expect playback.verify(usual.file_text(), usual, shot, Limits {}).worst_deviation == 49.918
  expect play(shot, [:yzx]).worst_deviation == 49.921
}
