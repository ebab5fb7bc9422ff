// Repairing a move file.
import server/scenarios { CommandResult, read_file, run_command }
import ../angles { Degrees }
import ../limits { Limits, default_swing_limit }
import ../main { expect_lines, move_with, reported, run_on, with_tool }
import ../old_module { OldMove }
import ../order { Order }
import ../orientation { degrees_between }

test "a file with nothing to repair is copied" with scenarios {
  with_tool(() => {
    lines = "1 0.000 0.000 376.200\n2 0.000 0.000 556.200\n5 0.000 0.000 560.000\n"
    expect run_on(move_with(lines, :yxz), "-o new.move")
      == reported(3, :yxz, before: "axis order yxz, 0 jumps, 0 swings")
    expect read_file("new.move") == read_file("input")
  })
}

test "a jump is repaired in the file's order, and the result passes the check" with scenarios {
  with_tool(() => {
    lines = "1001 0.000 177.000 0.000\n1002 0.000 179.000 0.000\n"
      + "1003 0.000 -179.000 0.000\n1004 0.000 -177.000 0.000\n"
    input = move_with(lines, :zxy)
    expect run_on(input.replace("\n", "\r\n"), "-o new.move")
      == reported(4, :zxy, before: "axis order zxy, 1 jump, 0 swings")
    expect read_file("new.move") == input.replace("-179", "181").replace("-177", "183")
    expect run_command("new.move --check")
      == CommandResult { stdout: "4 frames, axis order zxy\n0 jumps, 0 swings\n" }
  })
}

test "swings are repaired by another order that's permitted" with scenarios {
  with_tool(() => {
    input = """
      camera-move 1
      order zyx
      1 49.107 48.590 -40.893
      2 59.358 54.469 -53.948
      3 73.260 58.525 -70.575
      4 90.000 60.000 -90.000

      """
    expect run_on(input, "-o new.move --order zyx --order zxy") == reported(
      4,
      :zxy,
      before: "axis order zyx, 0 jumps, 3 swings",
      on_frames: 0.001,
      between: 0.001,
    )
  })
}

test "a swing that a repair leaves is flagged" with scenarios {
  with_tool(() => {
    expect run_command("old.move --out new.move --order xyz")
      == reported(5, :xyz, before: "axis order xyz, 1 jump, 1 swing", between: 0.877, swings: [
        (3, 4, 0.877),
      ])
    expect run_command("old.move --out new.move --order xyz --swing 1").stdout
      .starts_with("before: axis order xyz, 1 jump, 0 swings\n")
  })
}

test "mending a jump leaves the first frame over the pole, where the file had it" with scenarios {
  with_tool(() => {
    start = "1 0.000 120.000 178.000\n2 0.000 120.000 179.000\n"
    expect run_on(move_with("{start}3 0.000 120.000 -180.000\n"), "-o new.move --order xyz")
      == reported(3, :xyz, before: "axis order xyz, 1 jump, 0 swings")
    expect_lines("{start}3 0.000 120.000 180.000\n")
  })
}

test "mending a jump leaves the first frame the whole turns that it had" with scenarios {
  with_tool(() => {
    start = "1 0.000 0.000 720.000\n2 0.000 0.000 721.000\n"
    expect run_on(move_with("{start}3 0.000 0.000 2.000\n"), "-o new.move")
      == reported(3, :xyz, before: "axis order xyz, 1 jump, 0 swings")
    expect_lines("{start}3 0.000 0.000 722.000\n")
  })
}

test "mending a jump starts from the usual angles, if the file's own would pass 10^9"
    with scenarios {
  with_tool(() => {
    expect run_on(move_with("1 0 0 999999999\n2 0 0 -79\n"), "-o new.move")
      == reported(2, :xyz, before: "axis order xyz, 1 jump, 0 swings")
    expect_lines("1 0.000 0.000 -81.000\n2 0.000 0.000 -79.000\n")
  })
}

const turntable = "1001 0.000 0.000 0.000\n1051 0.000 0.000 180.000\n1101 0.000 0.000 360.000\n"

test "a turntable that's keyed in half turns keeps going when a jump is mended" with scenarios {
  with_tool(() => {
    expect run_on(move_with("{turntable}1102 0.000 0.000 1.000\n"), "-o new.move")
      == reported(4, :xyz, before: "axis order xyz, 1 jump, 0 swings")
    expect_lines("{turntable}1102 0.000 0.000 361.000\n")
  })
}

test "a turntable that's keyed in half turns keeps going when its order is changed" with scenarios {
  with_tool(() => {
    expect run_on(move_with(turntable), "-o new.move --order yxz")
      == reported(3, :yxz, before: "axis order xyz, 0 jumps, 0 swings")
    expect_lines(turntable, :yxz)
  })
}

test "a half turn that the order can't follow is a swing, though the other way is smooth"
    with scenarios {
  with_tool(() => {
    // On the pole, x and z add up to 180.001° about z. In the order yxz, z would have to jump.
    before = "axis order xyz, 0 jumps, 0 swings"
    expect run_on(move_with("1 0 90 0\n2 -40 90 140.001\n"), "-o new.move --order yxz")
      == reported(2, :yxz, before: before, between: 90, swings: [(1, 2, 90)])
    expect_lines("1 0.000 90.000 0.000\n2 180.000 270.000 0.001\n", :yxz)

    expect run_on(move_with("1 0 90 0\n2 -40 90 140\n"), "-o new.move --order yxz").exit_code == 0
    expect read_file("new.move")?.ends_with("2 0.000 90.000 180.000\n") == true
  })
}

// Each of these adds to a file's x, y and z. The first four can turn the camera half a turn.
type Keying =
  | half_turn(axis: Axis, is_forward: Bool)
  | nearly_half_turn(axis: Axis, is_forward: Bool, also: Axis)
  | shared_half_turn(axis: Axis, other: Axis, share: i8)  // On a pole, two angles add up to one.
  | two_half_turns(still: Axis, is_forward: Bool)
  | stray(axis: Axis, by: i8)
  | jump(axis: Axis)

type Axis = Int where 0 <= it <= 2

fn Keying.add_to(self, edit columns: [Degrees]) {
  match self {
    :half_turn(axis, is_forward) => columns[axis] += if is_forward { 180 } else { -180 }
    :nearly_half_turn(axis, is_forward, also) => {
      columns[axis] += if is_forward { 179.999 } else { -179.999 }
      columns[also] += 0.001
    }
    :shared_half_turn(axis, other, share) => {
      columns[axis] += Degrees(Int(share))
      columns[other] += Degrees(180 - Int(share).abs())
    }
    :two_half_turns(still, is_forward) => {
      columns[(still + 1) % 3] += 180
      columns[(still + 2) % 3] += if is_forward { 180 } else { -180 }
    }
    :stray(axis, by) => columns[axis] += Degrees(Int(by))
    :jump(axis) => columns[axis] -= 359
  }
}

// The old reader's quaternion changes smoothly, and changes sign in a whole turn. So two files go
// the same way round on a step exactly if their quaternions agree in sign at both ends, or neither.
fn agree_in_sign(a: OldMove, b: OldMove, frame: Int) -> Bool {
  (p, q) = (a.quaternions_at([F64(frame)]), b.quaternions_at([F64(frame)]))
  p[0] * q[0] + p[1] * q[1] + p[2] * q[2] + p[3] * q[3] > 0.0
}

test "repair lists each half turn that it reverses, unless that was a jump or a swing" (
  from: Order,
  to: Order,
  start: [i8; 3],
  keyings: [Keying; 6],
  limits: Limits,
) with scenarios {
  var columns = start.map(angle => Degrees(Int(angle) * 30))
  var input = move_with("0 {columns[0]} {columns[1]} {columns[2]}\n", from)
  for at, keying in keyings {
    keying.add_to(edit columns)
    input.add("{at + 1} {columns[0]} {columns[1]} {columns[2]}\n")
  }

  with_tool(() => {
    for swing in [default_swing_limit, limits.swing, 180] {
      options = "--order {to.name} --tolerance {limits.tolerance} --swing {swing}"
      checked = run_on(input, "--check {options}")
      repaired = run_on(input, "-o new.move {options}")
      before = OldMove.read(input)
      after = OldMove.read(read_file("new.move") else panic("{repaired.stderr}"))
      for frame in 0..keyings.size {
        step = "frames {frame} to {frame + 1}"
        ends = before.orientations_at([F64(frame), F64(frame + 1)])
        if degrees_between(ends[0], ends[1]) < 179.9985 or checked.stdout.contains(step) {
          continue
        }

        is_kept = agree_in_sign(before, after, frame) == agree_in_sign(before, after, frame + 1)
        expect is_kept or (repaired.exit_code == 1 and repaired.stdout.contains("swing: {step}"))
      }
    }
  })
}
