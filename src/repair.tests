import vectors { Vec3 }
import ./angles { Angles }
import ./limits { default_tolerance }
import ./old_module { OldMove }
import ./orientation { degrees_between }
import ./playback

fn file_of(order: Order, lines: Str) -> MoveFile {
  MoveFile.read("camera-move 1\norder {order.name}\n{lines}")
}

fn repaired(file: MoveFile, permitted: [Order] = Order.all, limits: Limits = Limits {}) -> Move {
  of_file(file, permitted, limits).move
}

fn Move.is_copy_of(self, file: MoveFile) -> Bool { @order == file.order and @keys == file.keys }

test "a jump is unwrapped in the file's own order, though another is listed first" {
  order = each(Order.all)
  file = file_of(order, "1 0 0 0\n2 179 0 0\n3 -179 0 0\n")
  expect repaired(file).file_text().ends_with("3 181.000 0.000 0.000\n")
  expect repaired(file).order == order
}

test "the file's order is kept if it has no swings, even where another strays less" {
  file = file_of(:xyz, "1 0 70 178\n2 4 73 -178\n")
  expect planner.plan(file.shot, Order.all, Limits {}).order != :xyz
  expect repaired(file).order == :xyz
}

test "a flip over the pole is mended in the file's own order" {
  expect repaired(file_of(:zyx, "1 0 89 0\n2 180 89 180\n")).file_text()
    == "camera-move 1\norder zyx\n1 0.000 89.000 0.000\n2 0.000 91.000 0.000\n"
}

test "an order that isn't permitted is replaced, even in a good file" {
  expect repaired(file_of(:xyz, "1 0 0 370\n2 0 0 380\n"), [:zyx, :yxz]).file_text()
    == "camera-move 1\norder zyx\n1 0.000 0.000 10.000\n2 0.000 0.000 20.000\n"
}

test "a good file keeps its angles, whatever they start at and however they twist on the pole" {
  file = file_of(:xyz, each("1 720 100 -999999999\n", "1 0 90 0\n2 50 90 50\n3 10 90 10\n"))
  expect repaired(file).is_copy_of(file)
}

test "a file that swings stays as it is if the planned move only ties with it" {
  file = file_of(:xyz, "1 0 0 360\n2 0 20 380\n")
  expect repaired(file, [:xyz]).is_copy_of(file)
}

test "a file that swings stays as it is if the planned move only seems better at the eighths" {
  file = file_of(:yzx, "1 180 135 -45\n2 73.705 16.357 58.602\n")
  planned = planner.plan(file.shot, [:yzx], Limits {})
  expect reported_excess(planned, file, Limits {}) > total_excess(check.of_file(file, 0.1), 0.1)
  expect repaired(file, [:yzx]).is_copy_of(file)
}

test "a turn that may have been keyed by hand is refused, at the first such step" {
  (from, to) = each(("0", "360"), ("360", "0"), ("0", "180.001"), ("-180.001", "170"))
  (before, after) = each(("", " 0 0"), ("0 ", " 0"), ("0 0 ", ""))
  lines = "0 0 0 0\n1 {before}{from}{after}\n3 {before}{to}{after}\n9 900 900 900\n"
  expect repaired(file_of(each(Order.all), lines)) fails KeyedTurn { from: 1, to: 3 }
}

test "every other jump is taken as an accident" {
  lines = each(
    "1 0 0 0\n2 0 360 0\n",           // No frame is skipped.
    "1 0 180 0\n101 0 -180 0\n",      // Neither end is beyond half a turn.
    "1 400 179 0\n101 400 -179 0\n",  // The angle that's beyond it isn't the one that jumps.
  )

  [start, end] = repaired(file_of(:xyz, lines)).keys else panic("there are two frames")
  expect start.angles.longest_step_to(end.angles) <= 2
}

test "half turns about any one axis keep their direction, in any order" {
  (from, to) = (each(Order.all), each(Order.all))
  (before, after) = each(("", " 0.000 0.000"), ("0.000 ", " 0.000"), ("0.000 0.000 ", ""))
  var lines = ""
  for at, angle in [0, 180, 360, 180, 0, -180, -360] {
    lines.add("{at} {before}{angle}.000{after}\n")
  }

  expect repaired(file_of(from, "{lines}7 0 0 0\n"), [to])
    .file_text()
    .starts_with("camera-move 1\norder {to.name}\n{lines}")
}

test "a half turn that was a jump or a swing may go either way" {
  // The last of these goes round z by way of half a turn about both x and y.
  file =
    file_of(:xyz, each("1 0 0 0\n2 0 0 540\n", "1 0 0 0\n2 0 0 -540\n", "1 0 0 0\n2 180 180 0\n"))
  expect of_file(file, [:yxz], Limits {}).original.shot.motion_to(1).turns.size == 2
}

// An angle moves by this many notches of 15°. So it often lands on a pole or reaches half a turn,
// and now and then jumps.
type Notches = Int where -13 <= it <= 13
data AnyFile { order: Order, start: [i8; 3], steps: List<[(Notches, i8); 3]> }

fn AnyFile.read(self) -> MoveFile {
  var columns = @start.map(angle => Degrees(Int(angle) * 15))
  var lines = "0 {columns[0]} {columns[1]} {columns[2]}\n"
  for at, step in @steps {
    for axis, (notches, nudge) in step {
      columns[axis] += Degrees(notches * 15) + Degrees.units(nudge)
    }

    lines.add("{at + 1} {columns[0]} {columns[1]} {columns[2]}\n")
  }

  file_of(@order, lines)
}

// The old reader's quaternions change smoothly, so they show which way round it went on each step.
fn intended_by(file: MoveFile, limits: Limits) -> Shot {
  var directions = List<Direction?>()
  for at, step in check.of_file(file, limits.swing) {
    (start, end) = (file.shot.poses[at].orientation, file.shot.poses[at + 1].orientation)
    [x, y, z, _] = end.times(start.inverse()).parts
    is_faulty = step.verdict is :jump | :swing(_)
    directions.push(if is_faulty { none } else { Direction { axis: Vec3 { x, y, z } } })
  }

  file.shot.with_directions(directions)
}

// Adds up the sizes that a move's report would print, less the limit.
fn reported_excess(move: Move, file: MoveFile, limits: Limits) -> Degrees {
  played = playback.verify(move.file_text(), move, intended_by(file, limits), limits)
  sizes = played.steps.filter_map(step => if step.verdict is :swing(size) { size } else { none })
  sizes.sum(size => size - limits.swing)
}

// Takes the planned steps one by one from the file's first angles. On the far side of the pole, the
// middle angle runs backward.
fn slow_restart(planned: Move, file: MoveFile, limits: Limits) -> Move {
  own = file.keys[0].angles
  off_pole = (own.middle.units.floor_mod(180_000) - 90_000).abs()
  if planned.order != file.order or off_pole + 2 <= limits.tolerance.units { return planned }

  sign = if F64(own.middle).to_radians().cos() > 0.0 { 1 } else { -1 }
  var stored: List<Angles> = [own]
  for at in 1..planned.keys.size {
    (from, to, last) = (planned.keys[at - 1].angles, planned.keys[at].angles, stored[at - 1])
    stored.push(Angles {
      first: last.first + to.first - from.first,
      middle: last.middle + (to.middle - from.middle) * sign,
      last: last.last + to.last - from.last,
    })
  }

  Move.new(file.shot, file.order, stored)
}

// A repair with no shortcuts, which plays every move through the old reader. It keeps the file's
// order if that's permitted and the move planned in it stays within the swing limit. A file with no
// jumps, in a permitted order, is only changed to a move that strays strictly less beyond the
// limit.
fn slow_repair(file: MoveFile, permitted: [Order], limits: Limits) -> Move {
  var planned = planner.plan(intended_by(file, limits), [file.order], limits)
  if not permitted.has(file.order) or reported_excess(planned, file, limits) > 0 {
    planned = planner.plan(intended_by(file, limits), permitted, limits)
  }

  planned = slow_restart(planned, file, limits)
  own = Move.new(file.shot, file.order, file.keys.map(key => key.angles))
  has_jumps = own.keys != file.keys
  if has_jumps or not permitted.has(file.order) { return planned }
  is_better = reported_excess(planned, file, limits) < reported_excess(own, file, limits)
  if is_better { planned } else { own }
}

test "any file is repaired as the slow version does it" (
  any_file: AnyFile,
  other: Order,
  limits: Limits,
) {
  file = any_file.read()
  choices: [List<Order>] = [copy Order.all, [other], [other, file.order]]
  for permitted in choices {
    expect repaired(file, permitted, limits) == slow_repair(file, permitted, limits)
  }
}

test "a repair starts from the usual angles if one would otherwise pass 10^9" {
  (before, after) = each(("", " 0.000 0.000"), ("0.000 ", " 0.000"), ("0.000 0.000 ", ""))
  sign = each(1, -1)

  // 10^9 is 80° short of a whole turn.
  (given, expected): ([Degrees; 2], [Degrees; 2]) = each(
    ([999_999_999, -80], [999_999_999, 1_000_000_000]),
    ([999_999_999, -79.999], [-81, -79.999]),
  )

  [lines, mended] = [given, expected].map(([start, end]) => {
    "1 {before}{start * sign}{after}\n2 {before}{end * sign}{after}\n"
  }) else panic("there are two files")

  expect repaired(file_of(:xyz, lines)).file_text() == "camera-move 1\norder xyz\n{mended}"
}

test "a repair starts as planned if its first frame could be moved onto the pole" {
  (tilt, start) = each(("89.991", 720), ("89.992", 0), ("90.008", 180), ("90.009", 720))
  file = file_of(:xyz, "1 0 {tilt} 720\n2 0 {tilt} 1\n")
  expect repaired(file).keys[0].angles.last.abs() == Degrees(start)
}

// Far enough from 10^9° that none of these files can reach it.
type TurnsWithRoom = Int where -2_777_000 <= it <= 2_777_000

test "a repair in the file's order starts from the file's angles, and moves as planned" (
  any_file: AnyFile,
  whole_turns: [TurnsWithRoom; 3],
  nudge: i8,
  limits: Limits,
) {
  var lines = ""
  drawn = any_file.read()
  for key in drawn.keys {
    nudged = Angles { ..key.angles, middle: key.angles.middle + Degrees.units(nudge) }
    lines.add("{key.frame}")
    for axis, angle in nudged.columns(drawn.order) {
      lines.add(" {angle + Degrees(whole_turns[axis] * 360)}")
    }

    lines.add("\n")
  }

  file = file_of(drawn.order, lines)
  off_pole = (file.keys[0].angles.middle.units.floor_mod(180_000) - 90_000).abs()
  for tolerance in [0.002, default_tolerance, limits.tolerance] {
    given = Limits { ..limits, tolerance }
    mended = repaired(file, [file.order], given)
    if mended.is_copy_of(file) { continue }
    planned = planner.plan(intended_by(file, given), [file.order], given)
    if off_pole + 2 <= given.tolerance.units {
      expect mended == planned
    } else {
      expect mended.keys[0] == file.keys[0]
      expect_same_motion(mended, planned)
    }
  }
}

fn expect_same_motion(a: Move, b: Move) {
  times = List.filled_by(4 * a.keys.size, quarter => F64(quarter) / 4.0)
  [seen, expected] = [a, b].map(move => OldMove.read(move.file_text()).orientations_at(times))
    else panic("there are two moves")
  for at in 0..times.size { expect degrees_between(seen[at], expected[at]) < 0.00001 }
}
