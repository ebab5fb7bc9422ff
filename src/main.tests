// Helpers for the tests in command/, which run the real main, and the real Python module, on a
// simulated machine.
import server/scenarios { CommandResult, read_file, run_command, write_file }
import ./angles { Angles, Degrees }
import ./orientation { Orientation }

// A pan about z, from 179° to 181°, with its frames out of order.
pub const pan = "frame,qw,qx,qy,qz\n2,-0.0087265,0,0,0.9999619\n1,0.0087265,0,0,0.9999619\n"

// A third of a turn about the diagonal, which no straight blend of angles can follow. Halfway,
// the order xyz is off by the angle whose sine is 1/3, which is 19.471°.
const whip = "frame,qw,qx,qy,qz\n1,1,0,0,0\n2,1,0,0,0\n3,0.5,0.5,0.5,0.5\n"

// In the order xyz this strays by 0.1016°, but by no more than 0.100° at any eighth of the way.
const graze = """
  frame,qw,qx,qy,qz
  1,0.63658316,-0.355488816,0.58741563,0.351187215
  2,0.689508605,0.08787901,0.713949837,-0.084444019
  """

// A pan whose stored angle wraps round after frame 2, and then whips.
pub const old_move: [u8] = embed "../examples/old.move"

const turn: [u8] = embed "../examples/turn.csv"

// Plays the scene on a machine that has the files above, and a few that are refused.
pub fn with_tool(scene: fn()) {
  files: [(Str, [u8])] = [
    ("pan.csv", pan),
    ("whip.csv", whip),
    ("graze.csv", graze),
    ("turn.csv", turn),
    ("twice.csv", "{pan}2,1,0,0,0\n"),
    ("old.move", old_move),
    ("fine.move", "camera-move 1\norder xyz\n1 0.000 0.000 0.000\n2 0.000 1.0005 0.000\n"),
    ("table.move", "camera-move 1\norder zxy\n1001 0.000 0.000 0.000\n1101 0.000 360.000 0.000\n"),
    ("latin.csv", [0xb0]),
    ("out.move", "earlier"),
  ]

  scenarios.run(main, autostart: false, files: files, scene)
}

// Runs the command on a file that's named "input", and holds this text.
pub fn run_on(input: Str, options: Str) -> CommandResult {
  write_file("input", input)
  run_command("input {options}")
}

pub fn move_with(lines: Str, order: Order = :xyz) -> Text {
  "camera-move 1\norder {order.name}\n{lines}"
}

pub fn csv_with(rows: Str) -> Text { "frame,qw,qx,qy,qz\n{rows}" }

pub fn csv_row(frame: Int, pointing: Orientation) -> Text {
  [x, y, z, w] = pointing.parts
  "{frame},{w},{x},{y},{z}\n"
}

// Returns the shot that these angles point along, with its frames numbered from 1.
pub fn csv_through(stored: [Angles], order: Order) -> Text {
  rows = List.filled_by(stored.size, at => csv_row(at + 1, stored[at].orientation(order)))
  csv_with(rows.join(""))
}

// Returns how a run ends if it writes a move. `on_frames` and `between` are the worst errors, and
// `before` is what a repair found in its input.
pub fn reported(
  frame_count: Int,
  order: Order,
  before: Str? = none,
  tolerance: Degrees = 0.01,
  swing: Degrees = 0.1,
  on_frames: Degrees = 0,
  between: Degrees = 0,
  swings: [(Int, Int, Degrees)] = [],
) -> CommandResult {
  var stdout = ""
  if before is some(found) { stdout.add("before: {found}\n") }
  stdout.add("""
    {frame_count.with_noun("frame", "frames")}, axis order {order.name}
    worst error on a frame: {on_frames}° (tolerance {tolerance}°)
    worst error found between frames: {between}° (swing limit {swing}°)
    {swings.size.with_noun("swing", "swings")}

    """)
  for (from, to, size) in swings { stdout.add("swing: frames {from} to {to}, {size}°\n") }
  CommandResult { exit_code: if swings.is_empty() { 0 } else { 1 }, stdout }
}

pub fn expect_lines(lines: Str, order: Order = :xyz) {
  expect read_file("new.move") == move_with(lines, order)
}
