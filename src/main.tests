// These tests run the real main, and the real Python module, on a simulated machine.
import server/scenarios {
  CommandResult, check_all_or_nothing, check_concurrent, read_file, run_command, write_file,
}
import ./angles { Angles, Degrees }
import ./old_module { OldMove }
import ./orientation { Orientation, degrees_between }
import ./samples { xyz }

// A pan about z, from 179° to 181°, with its frames out of order.
const pan = "frame,qw,qx,qy,qz\n2,-0.0087265,0,0,0.9999619\n1,0.0087265,0,0,0.9999619\n"
const pan_move = "camera-move 1\norder xyz\n1 0.000 0.000 179.000\n2 0.000 0.000 181.000\n"

// A third of a turn about the diagonal, which no straight blend of angles can follow. Halfway,
// the order xyz is off by the angle whose sine is 1/3, which is 19.471°.
const whip = "frame,qw,qx,qy,qz\n1,1,0,0,0\n2,1,0,0,0\n3,0.5,0.5,0.5,0.5\n"

// In the order xyz this strays by 0.1016°, but by no more than 0.100° at any eighth of the way.
const graze = """
  frame,qw,qx,qy,qz
  1,0.63658316,-0.355488816,0.58741563,0.351187215
  2,0.689508605,0.08787901,0.713949837,-0.084444019
  """

// A pan whose stored angle wraps round after frame 2, and then whips.
const old_move = """
  camera-move 1
  order xyz
  1 0.000 0.000 170.000
  2 0.000 0.000 179.000
  3 0.000 0.000 -172.000
  4 0.000 20.000 -152.000
  5 0.000 22.000 -150.000

  """

const turn: [u8] = embed "../examples/turn.csv"

fn with_tool(scene: fn()) {
  files: [(Str, [u8])] = [
    ("pan.csv", pan),
    ("whip.csv", whip),
    ("graze.csv", graze),
    ("turn.csv", turn),
    ("twice.csv", "{pan}2,1,0,0,0\n"),
    ("old.move", old_move),
    ("fine.move", "camera-move 1\norder xyz\n1 0.000 0.000 0.000\n2 0.000 1.0005 0.000\n"),
    ("table.move", "camera-move 1\norder zxy\n1001 0.000 0.000 0.000\n1101 0.000 360.000 0.000\n"),
    ("latin.csv", [0xb0]),
    ("out.move", "earlier"),
  ]

  scenarios.run(main, autostart: false, files: files, scene)
}

// Runs the command on a file that's named "input", and holds this text.
fn run_on(input: Str, options: Str) -> CommandResult {
  write_file("input", input)
  run_command("input {options}")
}

fn move_with(lines: Str, order: Order = :xyz) -> Text {
  "camera-move 1\norder {order.name}\n{lines}"
}

fn csv_with(rows: Str) -> Text { "frame,qw,qx,qy,qz\n{rows}" }

fn csv_row(frame: Int, pointing: Orientation) -> Text {
  [x, y, z, w] = pointing.parts
  "{frame},{w},{x},{y},{z}\n"
}

// Returns the shot that these angles point along, with its frames numbered from 1.
fn csv_through(stored: [Angles], order: Order) -> Text {
  rows =
    List.filled_by(stored.size, at => csv_row(at + 1, stored[at].blend(stored[at], 0.0, order)))
  csv_with(rows.join(""))
}

// Returns how a run ends if it writes a move, with the default swing limit. `on_frames` and
// `between` are the worst errors, and `before` is what a repair found in its input.
fn reported(
  frame_count: Int,
  order: Order,
  before: Str? = none,
  tolerance: Degrees = 0.01,
  on_frames: Degrees = 0,
  between: Degrees = 0,
  swings: [(Int, Int, Degrees)] = [],
) -> CommandResult {
  var stdout = ""
  if before is some(found) { stdout.add("before: {found}\n") }
  stdout.add("""
    {frame_count.with_noun("frame", "frames")}, axis order {order.name}
    worst error on a frame: {on_frames}° (tolerance {tolerance}°)
    worst error found between frames: {between}° (swing limit 0.100°)
    {swings.size.with_noun("swing", "swings")}

    """)
  for (from, to, size) in swings { stdout.add("swing: frames {from} to {to}, {size}°\n") }
  CommandResult { exit_code: if swings.is_empty() { 0 } else { 1 }, stdout }
}

fn expect_lines(lines: Str, order: Order = :xyz) {
  expect read_file("new.move") == move_with(lines, order)
}

test "a smooth shot is written, and reported as such" with scenarios {
  with_tool(() => {
    expect run_command("pan.csv --out out.move") == reported(2, :xyz)
    expect read_file("out.move") == pan_move
  })
}

test "a swing that remains is flagged, and the move is still written" with scenarios {
  with_tool(() => {
    flagged = run_command("whip.csv -o new.move --order xyz")
    expect flagged.exit_code == 1
    expect flagged.stdout.ends_with("1 swing\nswing: frames 2 to 3, 19.471°\n")
    expect read_file("new.move")?.ends_with("3 90.000 0.000 90.000\n") == true
    expect run_command("whip.csv -o new.move --order xyz --swing 19.470").exit_code == 1
    expect run_command("whip.csv -o new.move --order xyz --swing 19.471").exit_code == 0
  })
}

test "the README's example lists each swing, and the worst of them" with scenarios {
  with_tool(() => {
    stdout = """
      5 frames, axis order zyx
      worst error on a frame: 0.000° (tolerance 0.010°)
      worst error found between frames: 1.579° (swing limit 0.100°)
      3 swings
      swing: frames 1002 to 1003, 0.949°
      swing: frames 1003 to 1004, 1.579°
      swing: frames 1004 to 1005, 0.125°

      """
    expect run_command("turn.csv -o out.move --order zyx") == CommandResult { exit_code: 1, stdout }
  })
}

test "a swing that only peaks between two eighths is flagged" with scenarios {
  with_tool(() => {
    flagged = run_command("graze.csv -o new.move --order xyz")
    expect flagged.exit_code == 1
    expect flagged.stdout.ends_with("1 swing\nswing: frames 1 to 2, 0.102°\n")
  })
}

test "only a permitted order is used" with scenarios {
  with_tool(() => {
    expect run_command("pan.csv -o out.move --order zyx --order yxz").exit_code == 0
    expect read_file("out.move") == pan_move.replace("xyz", "zyx")
  })
}

const keyed_turn = "frames 1001 to 1101 may be a turn that was keyed by hand"
const csv_only = "--places is for CSV shots, and this is a move file"
const bad_angle = "an angle has to be a whole number of thousandths, within 10^9 of zero"

test "a refused run says why, and changes no file" with scenarios {
  (command, message) = each(
    ("twice.csv -o out.move", "twice.csv: frame 2 appears more than once"),
    ("missing.csv -o out.move", `"missing.csv": no such file or folder`),
    ("pan.csv -o missing/out.move", `"missing/out.move": no such file or folder`),
    ("pan.csv -o ./pan.csv", "--out would overwrite the shot"),
    ("pan.csv -o out.move --tolerance 0.001", "--tolerance must be 0.002 to 180 (see --help)"),
    ("pan.csv", "--out is needed (see --help)"),
    ("old.move --check -o out.move", "--check writes nothing, so it takes no --out (see --help)"),
    ("pan.csv --check", `pan.csv: --check needs a move file, whose first line is "camera-move 1"`),
    ("fine.move --check", "fine.move: line 4: {bad_angle}"),
    ("fine.move -o out.move", "fine.move: line 4: {bad_angle}"),
    ("old.move -o ./old.move", "--out would overwrite the shot"),
    ("table.move -o out.move", "table.move: nothing was written, because {keyed_turn}"),
    ("latin.csv -o out.move", `"latin.csv": it isn't UTF-8 text`),
    ("pan.csv -o out.move --places 4", "--places must be 0 to 3 (see --help)"),
    ("pan.csv -o out.move --places -1", "--places must be 0 to 3 (see --help)"),
    ("pan.csv -o out.move --places 1.5", "--places has to be an integer (see --help)"),
    ("old.move -o out.move --places 2", "old.move: {csv_only}"),
    ("old.move -o out.move --places 3", "old.move: {csv_only}"),
    ("old.move --check --places 3", "--check writes nothing, so it takes no --places (see --help)"),
  )

  with_tool(() => {
    expect run_command(command) == CommandResult { exit_code: 2, stderr: "movewriter: {message}\n" }
    expect read_file("out.move") == "earlier" and read_file("pan.csv") == pan
    expect read_file("old.move") == old_move
  })
}

test "nothing is saved if the old reader misreads the text" with scenarios {
  with_tool(() => {
    OldMove.order.answer_next("zyx")
    expect_not_written("the old reader doesn't read back the angles that were chosen")
  })
}

test "nor if it points the camera elsewhere on a frame" with scenarios {
  with_tool(() => {
    OldMove.quaternions_at.answer_next([0.0087265, 0.0, 0.0, 0.9999619, 1.0, 0.0, 0.0, 0.0])
    expect_not_written("the old reader shows frame 2 outside the tolerance")
  })
}

fn expect_not_written(reason: Str) {
  stderr = "movewriter: nothing was written, because {reason}\n"
  expect run_command("pan.csv -o out.move") == CommandResult { exit_code: 2, stderr }
  expect read_file("out.move") == "earlier"
}

// Each angle is a multiple of 15°, so that some frames are on a pole, or half a turn apart.
data AnyRow { frame: i8, angles: [i8; 3] }

// The claims would all hold of a command that refused everything.
test "any valid shot is written and reported, with any options" (
  first: AnyRow,
  others: List<AnyRow>,
  orders: List<Order>,
  limits: Limits,
) with scenarios {
  rows = Map.of([first] + others, row => (Int(row.frame), row.angles))
  var input = csv_with("")
  for frame, [a, b, c] in rows {
    input.add(csv_row(frame, xyz(F64(a) * 15.0, F64(b) * 15.0, F64(c) * 15.0)))
  }

  var options = "-o out.move --tolerance {limits.tolerance} --swing {limits.swing}"
  for order in orders { options.add(" --order {order.name}") }

  with_tool(() => {
    ran = run_on(input, options)
    saved = OldMove.read(read_file("out.move") else panic("there was one before the run"))
    expect saved.keys().map(key => key.frame) == rows.keys().sorted()
    expect orders.is_empty() or orders.any(order => order.name == saved.order())

    [title, on_frames, between, count, ..] = ran.stdout.lines() else panic("{ran.stderr}")
    swings = ran.stdout.count("swing: ")
    expect title == "{rows.size.with_noun("frame", "frames")}, axis order {saved.order()}"
    expect on_frames.ends_with("(tolerance {limits.tolerance}°)")
    expect between.ends_with("(swing limit {limits.swing}°)")
    expect count == swings.with_noun("swing", "swings") and ran.exit_code == min(swings, 1)
  })
}

test "without --order, each of the six orders is used where it alone suits the shot"
    with scenarios {
  order = each(Order.all)

  // A turn about the middle axis alone is even in this order, and in no other.
  start = Angles { first: 30, middle: 20, last: 50 }
  with_tool(() => {
    ran = run_on(csv_through([start, Angles { ..start, middle: 60 }], order), "-o out.move")
    expect ran.exit_code == 0 and ran.stdout.starts_with("2 frames, axis order {order.name}\n")
  })
}

test "whatever fails, the move file is the old one or the new one" with scenarios {
  input = each("pan.csv", "old.move")
  with_tool(() => check_all_or_nothing("{input} -o out.move"))
}

test "two runs at once leave one of their files, whole" with scenarios {
  with_tool(() => check_concurrent("pan.csv -o out.move", "whip.csv -o out.move"))
}

test "checking lists jumps and swings, whatever --order and --tolerance say" with scenarios {
  options = each("", " --order zyx --tolerance 30")
  with_tool(() => {
    stdout = """
      5 frames, axis order xyz
      1 jump, 1 swing
      jump: frames 2 to 3
      swing: frames 3 to 4, 0.877°

      """
    expect run_command("old.move --check{options}") == CommandResult { exit_code: 1, stdout }
    expect read_file("old.move") == old_move and read_file("out.move") == "earlier"
  })
}

test "jumps and swings are listed together, in frame order" with scenarios {
  with_tool(() => {
    stdout = """
      5 frames, axis order xyz
      2 jumps, 2 swings
      swing: frames 1 to 2, 0.877°
      jump: frames 2 to 3
      swing: frames 3 to 4, 0.877°
      jump: frames 4 to 5

      """
    expect run_on(move_with("1 0 0 0\n2 0 20 20\n3 0 0 360\n4 0 20 380\n5 0 0 0\n"), "--check")
      == CommandResult { exit_code: 1, stdout }
  })
}

test "checking exits with 0 only if it finds neither a jump nor a swing" with scenarios {
  with_tool(() => {
    expect run_on(move_with("1 0 0 0\n"), "--check")
      == CommandResult { stdout: "1 frame, axis order xyz\n0 jumps, 0 swings\n" }
    expect run_on(move_with("1001 0 0 0\n1101 0 360 0\n"), "--check").exit_code == 1
    expect run_on(move_with("1 0 0 0\n2 0 20 20\n"), "--check --swing 0.876").exit_code == 1
    expect run_on(move_with("1 0 0 0\n2 0 20 20\n"), "--check --swing 0.877").exit_code == 0
  })
}

test "a jump is repaired in the file's order, and the result passes the check" with scenarios {
  with_tool(() => {
    lines = "1001 0.000 177.000 0.000\n1002 0.000 179.000 0.000\n"
      + "1003 0.000 -179.000 0.000\n1004 0.000 -177.000 0.000\n"
    input = move_with(lines, :zxy)
    expect run_on(input.replace("\n", "\r\n"), "-o new.move")
      == reported(4, :zxy, before: "axis order zxy, 1 jump, 0 swings")
    expect read_file("new.move") == input.replace("-179", "181").replace("-177", "183")
    expect run_command("new.move --check")
      == CommandResult { stdout: "4 frames, axis order zxy\n0 jumps, 0 swings\n" }
  })
}

test "swings are repaired by another order that's permitted" with scenarios {
  with_tool(() => {
    input = """
      camera-move 1
      order zyx
      1 49.107 48.590 -40.893
      2 59.358 54.469 -53.948
      3 73.260 58.525 -70.575
      4 90.000 60.000 -90.000

      """
    expect run_on(input, "-o new.move --order zyx --order zxy") == reported(
      4,
      :zxy,
      before: "axis order zyx, 0 jumps, 3 swings",
      on_frames: 0.001,
      between: 0.001,
    )
  })
}

test "a file with nothing to repair is copied" with scenarios {
  with_tool(() => {
    lines = "1 0.000 0.000 376.200\n2 0.000 0.000 556.200\n5 0.000 0.000 560.000\n"
    expect run_on(move_with(lines, :yxz), "-o new.move")
      == reported(3, :yxz, before: "axis order yxz, 0 jumps, 0 swings")
    expect read_file("new.move") == read_file("input")
  })
}

test "a swing that a repair leaves is flagged" with scenarios {
  with_tool(() => {
    expect run_command("old.move --out new.move --order xyz")
      == reported(5, :xyz, before: "axis order xyz, 1 jump, 1 swing", between: 0.877, swings: [
        (3, 4, 0.877),
      ])
    expect run_command("old.move --out new.move --order xyz --swing 1").stdout
      .starts_with("before: axis order xyz, 1 jump, 0 swings\n")
  })
}

const slow_pan = """
  1001,0.025103923764,0,0,0.999684846845
  1002,0.004747277734,0,0,0.999988731614
  1003,-0.015611335973,0,0,0.999878135669
  """

test "with two places, the report describes the rounded file, which passes the check"
    with scenarios {
  with_tool(() => {
    expect run_on(csv_with(slow_pan), "-o new.move --places 2")
      == reported(3, :xyz, on_frames: 0.004, between: 0.004)
    expect_lines("1001 0.00 0.00 177.12\n1002 0.00 0.00 179.46\n1003 0.00 0.00 181.79\n")
    expect run_command("new.move --check")
      == CommandResult { stdout: "3 frames, axis order xyz\n0 jumps, 0 swings\n" }
  })
}

test "three places are the default" with scenarios {
  options = each("", "--places 3")
  with_tool(() => {
    expect run_on(csv_with(slow_pan), "-o new.move {options}") == reported(3, :xyz)
    expect_lines("1001 0.000 0.000 177.123\n1002 0.000 0.000 179.456\n1003 0.000 0.000 181.789\n")
  })
}

test "halves are rounded away from zero" with scenarios {
  with_tool(() => {
    row = "7,0.980777696058,-0.086881634253,-0.015417002034,0.174037377001"
    expect run_on(csv_with(row), "-o new.move --places 2 --order xyz")
      == reported(1, :xyz, on_frames: 0.008)
    expect_lines("7 -10.13 0.00 20.13\n")
  })
}

test "with one place, an angle that rounds to zero loses its sign" with scenarios {
  with_tool(() => {
    rows = """
      1,0.999999999657,0,0,-0.000026179939
      2,0.99976202708,0,0,0.021814885035
      3,0.999048982732,0,0,0.043601950678
      """
    expect run_on(csv_with(rows), "-o new.move --places 1")
      == reported(3, :xyz, on_frames: 0.003, between: 0.003)
    expect_lines("1 0.0 0.0 0.0\n2 0.0 0.0 2.5\n3 0.0 0.0 5.0\n")
  })
}

test "whole degrees have no point, and their swings are flagged" with scenarios {
  with_tool(() => {
    rows = """
      3,0.069756473744,0,0,-0.99756405026
      4,0.23824655841,0.168490084666,0.042009296309,-0.955554753951
      5,0.254063810267,0.184307336522,0.04938500198,-0.948179048279
      """
    expect run_on(csv_with(rows), "-o new.move --places 0 --order xyz")
      == reported(3, :xyz, between: 0.877, swings: [(3, 4, 0.877)])
    expect_lines("3 0 0 -172\n4 0 20 -152\n5 0 22 -150\n")
  })
}

test "rounding that takes a frame outside the tolerance writes nothing" with scenarios {
  with_tool(() => {
    stderr = "movewriter: nothing was written, because the old reader shows frame 1002 outside the "
      + "tolerance (give more --places, or a wider --tolerance)\n"
    expect run_on(csv_with(slow_pan), "-o new.move --places 0 --tolerance 0.455")
      == CommandResult { exit_code: 2, stderr }
    expect run_on(csv_with(slow_pan), "-o new.move --places 1").exit_code == 2
    expect read_file("new.move") is none
  })
}

test "a wider tolerance lets it through, and a swing that rounding makes is flagged"
    with scenarios {
  with_tool(() => {
    expect run_on(csv_with(slow_pan), "-o new.move --places 0 --tolerance 0.457")
      == reported(3, :xyz, tolerance: 0.457, on_frames: 0.456, between: 0.456, swings: [
        (1001, 1002, 0.456),
        (1002, 1003, 0.456),
      ])
    expect_lines("1001 0 0 177\n1002 0 0 179\n1003 0 0 182\n")
  })
}

test "rounding doesn't make a jump of half a turn" with scenarios {
  with_tool(() => {
    // This pans from -90.005° to 89.995°.
    rows = "1,0.707075926,0,0,-0.707137634\n2,0.707137634,0,0,0.707075926"
    expect run_on(csv_with(rows), "-o new.move --places 2 --order xyz").exit_code == 0
    expect_lines("1 0.00 0.00 -90.01\n2 0.00 0.00 89.99\n")
  })
}

test "the help lists --places" with scenarios {
  with_tool(() => {
    expect run_command("--help").stdout.contains("\n  --places N ")
  })
}

const turntable = "1001 0.000 0.000 0.000\n1051 0.000 0.000 180.000\n1101 0.000 0.000 360.000\n"

test "a turntable that's keyed in half turns keeps going when a jump is mended" with scenarios {
  with_tool(() => {
    expect run_on(move_with("{turntable}1102 0.000 0.000 1.000\n"), "-o new.move")
      == reported(4, :xyz, before: "axis order xyz, 1 jump, 0 swings")
    expect_lines("{turntable}1102 0.000 0.000 361.000\n")
  })
}

test "and when its order is changed" with scenarios {
  with_tool(() => {
    expect run_on(move_with(turntable), "-o new.move --order yxz")
      == reported(3, :yxz, before: "axis order xyz, 0 jumps, 0 swings")
    expect_lines(turntable, :yxz)
  })
}

test "a half turn that the order can't follow is a swing, though the other way is smooth"
    with scenarios {
  with_tool(() => {
    // On the pole, x and z add up to 180.001° about z. In the order yxz, z would have to jump.
    flagged = run_on(move_with("1 0 90 0\n2 -40 90 140.001\n"), "-o new.move --order yxz")
    expect flagged.exit_code == 1 and flagged.stdout.contains("\n1 swing\nswing: frames 1 to 2, ")
    expect run_on(move_with("1 0 90 0\n2 -40 90 140\n"), "-o new.move --order yxz").exit_code == 0
    expect read_file("new.move")?.ends_with("2 0.000 90.000 180.000\n") == true
  })
}

// Each of these adds to a file's x, y and z. The first four can turn the camera half a turn.
type Keying =
  | half_turn(axis: Axis, is_forward: Bool)
  | nearly_half_turn(axis: Axis, is_forward: Bool, also: Axis)
  | shared_half_turn(axis: Axis, other: Axis, share: i8)  // On a pole, two angles add up to one.
  | two_half_turns(still: Axis, is_forward: Bool)
  | stray(axis: Axis, by: i8)
  | jump(axis: Axis)

type Axis = Int where 0 <= it <= 2

fn Keying.add_to(self, edit columns: [Degrees]) {
  match self {
    :half_turn(axis, is_forward) => columns[axis] += if is_forward { 180 } else { -180 }
    :nearly_half_turn(axis, is_forward, also) => {
      columns[axis] += if is_forward { 179.999 } else { -179.999 }
      columns[also] += 0.001
    }
    :shared_half_turn(axis, other, share) => {
      columns[axis] += Degrees(Int(share))
      columns[other] += Degrees(180 - Int(share).abs())
    }
    :two_half_turns(still, is_forward) => {
      columns[(still + 1) % 3] += 180
      columns[(still + 2) % 3] += if is_forward { 180 } else { -180 }
    }
    :stray(axis, by) => columns[axis] += Degrees(Int(by))
    :jump(axis) => columns[axis] -= 359
  }
}

// The old reader's quaternion changes smoothly, and changes sign in a whole turn. So two files go
// the same way round on a step exactly if their quaternions agree in sign at both ends, or neither.
fn agree_in_sign(a: OldMove, b: OldMove, frame: Int) -> Bool {
  (p, q) = (a.quaternions_at([F64(frame)]), b.quaternions_at([F64(frame)]))
  p[0] * q[0] + p[1] * q[1] + p[2] * q[2] + p[3] * q[3] > 0.0
}

test "repair lists each half turn that it reverses, unless that was a jump or a swing" (
  from: Order,
  to: Order,
  start: [i8; 3],
  keyings: [Keying; 6],
  limits: Limits,
) with scenarios {
  var columns = start.map(angle => Degrees(Int(angle) * 30))
  var input = move_with("0 {columns[0]} {columns[1]} {columns[2]}\n", from)
  for at, keying in keyings {
    keying.add_to(edit columns)
    input.add("{at + 1} {columns[0]} {columns[1]} {columns[2]}\n")
  }

  with_tool(() => {
    for swing in [playback.default_swing_limit, limits.swing, 180] {
      options = "--order {to.name} --tolerance {limits.tolerance} --swing {swing}"
      checked = run_on(input, "--check {options}")
      repaired = run_on(input, "-o new.move {options}")
      before = OldMove.read(input)
      after = OldMove.read(read_file("new.move") else panic("{repaired.stderr}"))
      for frame in 0..keyings.size {
        step = "frames {frame} to {frame + 1}"
        ends = before.orientations_at([F64(frame), F64(frame + 1)])
        if degrees_between(ends[0], ends[1]) < 179.9985 or checked.stdout.contains(step) {
          continue
        }

        is_kept = agree_in_sign(before, after, frame) == agree_in_sign(before, after, frame + 1)
        expect is_kept or (repaired.exit_code == 1 and repaired.stdout.contains("swing: {step}"))
      }
    }
  })
}

const noted_pan = [
  "1,1.000000000000,0.000000000000,0.000000000000,0.000000000000",
  "2,0.999961923064,0.000000000000,0.000000000000,0.008726535498",
  "3,0.999847695156,0.000000000000,0.000000000000,0.017452406437",
  "4,0.999657324976,0.000000000000,0.000000000000,0.026176948308",
]

// Returns a pan that has a frame for each of these notes.
fn csv_with_notes(notes: [Str]) -> Text {
  var text = "frame,qw,qx,qy,qz,note\n"
  for at, note in notes { text.add("{noted_pan[at]},{note}\n") }
  text
}

test "ditto marks that would swallow a frame are refused" with scenarios {
  with_tool(() => {
    stderr = "movewriter: input: a quote isn't closed, on line 3 (a cell can't hold a line break)\n"
    expect run_on(csv_with_notes(["slow pan", `"`, `"`, "end"]), "-o new.move")
      == CommandResult { exit_code: 2, stderr }
    expect read_file("new.move") is none
  })
}

test "quoted cells on one line are read" with scenarios {
  with_tool(() => {
    expect run_on(csv_with_notes([`"slow, level pan"`, `""""`, `"a 6"" riser"`]), "-o new.move")
      == reported(3, :xyz)
    expect_lines("1 0.000 0.000 0.000\n2 0.000 0.000 1.000\n3 0.000 0.000 2.000\n")
  })
}

test "mending a jump leaves the first frame over the pole, where the file had it" with scenarios {
  with_tool(() => {
    start = "1 0.000 120.000 178.000\n2 0.000 120.000 179.000\n"
    expect run_on(move_with("{start}3 0.000 120.000 -180.000\n"), "-o new.move --order xyz")
      == reported(3, :xyz, before: "axis order xyz, 1 jump, 0 swings")
    expect_lines("{start}3 0.000 120.000 180.000\n")
  })
}

test "and leaves it the whole turns that it had" with scenarios {
  with_tool(() => {
    start = "1 0.000 0.000 720.000\n2 0.000 0.000 721.000\n"
    expect run_on(move_with("{start}3 0.000 0.000 2.000\n"), "-o new.move")
      == reported(3, :xyz, before: "axis order xyz, 1 jump, 0 swings")
    expect_lines("{start}3 0.000 0.000 722.000\n")
  })
}

// The second frame is 0.19° from the pole.
const near_miss = """
  1,-0.398153751636,-0.565365493269,-0.425171592936,0.584007333549
  2,0.220619116466,-0.672514224946,0.222026359484,0.670638589994
  """

test "a frame stays off the pole if rounding it there would take it outside a wide tolerance"
    with scenarios {
  with_tool(() => {
    expect run_on(csv_with(near_miss), "-o new.move --order xyz --places 1 --tolerance 0.2")
      == reported(2, :xyz, tolerance: 0.2, on_frames: 0.050, between: 0.283, swings: [
        (1, 2, 0.283),
      ])
    expect_lines("1 -91.0 87.3 160.2\n2 -18.6 90.2 124.9\n")
  })
}

test "a shot beside the pole whose usual move fits still gets that one" with scenarios {
  with_tool(() => {
    rows = """
      1,0.012351479545,-0.706381843179,0.012329940937,0.707615789208
      2,0.006175974935,-0.706462543991,0.006165205221,0.707696630991
      3,0.000000000000,-0.706489444944,0.000000000000,0.707723578937
      4,-0.006175974935,-0.706462543991,-0.006165205221,0.707696630991
      5,-0.012351479545,-0.706381843179,-0.012329940937,0.707615789208
      """
    expect run_on(csv_with(rows), "-o new.move --places 1 --tolerance 0.2")
      == reported(5, :xyz, tolerance: 0.2)
    expect_lines("""
      1 0.0 89.9 178.0
      2 0.0 89.9 179.0
      3 0.0 89.9 180.0
      4 0.0 89.9 181.0
      5 0.0 89.9 182.0

      """)
  })
}

type FewerPlaces = Int where 0 <= it <= 2

// Either it's well off the pole, or it's `inside` hundredths of the tolerance short of the farthest
// that can be moved onto it.
data EdgeFrame { first: i16, last: i16, inside: u8, is_well_off: Bool }

fn EdgeFrame.angles(self, tolerance: Degrees) -> Angles {
  edge = tolerance - 0.002 - Degrees.units(tolerance.units * (Int(@inside) % 4) / 100)
  Angles {
    first: Degrees.units(Int(@first) * 41_237),
    middle: 90 - (if @is_well_off { tolerance * 15 } else { edge }),
    last: Degrees.units(Int(@last) * 72_713),
  }
}

test "twice the last digit is always tolerance enough, and no move that fits is changed" (
  frames: [EdgeFrame; 5],
  order: Order,
  places: FewerPlaces,
  extra: u8,
) with scenarios {
  enough: Degrees = [Degrees(2), 0.2, 0.02][places]
  with_tool(() => {
    for tolerance in [enough - 0.001, enough, enough + Degrees.units(enough.units * extra / 100)] {
      input = csv_through(frames.map(frame => frame.angles(tolerance)), order)
      options = "--order {order.name} --places {places} --tolerance {tolerance}"
      ran = run_on(input, "-o new.move {options}")
      usual = usual_file(Shot.from_csv(input), order, places, Limits { tolerance })
      expect (ran.exit_code == 2) == (usual is none and tolerance < enough)
      if usual is some(text) { expect read_file("new.move") == text }
    }
  })
}

// Returns the planner's move once it's rounded, unless that's outside the tolerance.
fn usual_file(shot: Shot, order: Order, places: Places, limits: Limits) -> Text? {
  usual = planner.plan(shot, [order], limits).to_places(places)
  _ = playback.verify(
    usual.file_text(),
    usual,
    shot,
    limits.tolerance,
  ) catch Mismatch(:out_of_tolerance(_)) {
    return none
  }

  usual.file_text()
}
