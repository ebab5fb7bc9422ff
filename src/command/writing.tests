// Writing a move from a CSV shot.
import server/scenarios { CommandResult, read_file, run_command }
import ../angles { Angles }
import ../limits { Limits }
import ../main { csv_row, csv_through, csv_with, expect_lines, reported, run_on, with_tool }
import ../old_module { OldMove }
import ../order { Order }
import ../samples { xyz }

const pan_move = "camera-move 1\norder xyz\n1 0.000 0.000 179.000\n2 0.000 0.000 181.000\n"

test "a smooth shot is written, and reported as such" with scenarios {
  with_tool(() => {
    expect run_command("pan.csv --out out.move") == reported(2, :xyz)
    expect read_file("out.move") == pan_move
  })
}

test "a tilt goes on over the pole, whatever its rows' order and its quaternions' lengths"
    with scenarios {
  with_tool(() => {
    rows = """
      12,-0.638222072481,0.105283572387,-0.758557226812,-0.078605910943
      -3,1.620567980895,-0.128635255600,1.141059009944,0.234939835149
      4,0.730502582323,-0.085532341129,0.670277684400,0.098883879556
      """
    expect run_on(csv_with(rows), "-o new.move --order xyz") == reported(3, :xyz)
    expect_lines("-3 5.000 70.000 20.000\n4 5.000 85.000 20.000\n12 5.000 100.000 20.000\n")
  })
}

test "a swing that remains is flagged, and the move is still written" with scenarios {
  with_tool(() => {
    flagged = run_command("whip.csv -o new.move --order xyz")
    expect flagged.exit_code == 1
    expect flagged.stdout.ends_with("1 swing\nswing: frames 2 to 3, 19.471°\n")
    expect read_file("new.move")?.ends_with("3 90.000 0.000 90.000\n") == true
    expect run_command("whip.csv -o new.move --order xyz --swing 19.470").exit_code == 1
    expect run_command("whip.csv -o new.move --order xyz --swing 19.471").exit_code == 0
  })
}

test "the README's first example goes on over the pole" with scenarios {
  with_tool(() => {
    expect run_command("turn.csv -o new.move") == reported(5, :xyz, between: 0.017)
    expect_lines("""
      1001 1.000 82.000 176.000
      1002 1.000 86.000 178.000
      1003 1.000 90.000 180.000
      1004 1.000 94.000 182.000
      1005 1.000 98.000 184.000

      """)
  })
}

test "the README's second example lists each swing, and the worst of them" with scenarios {
  with_tool(() => {
    stdout = """
      5 frames, axis order zyx
      worst error on a frame: 0.000° (tolerance 0.010°)
      worst error found between frames: 1.579° (swing limit 0.100°)
      3 swings
      swing: frames 1002 to 1003, 0.949°
      swing: frames 1003 to 1004, 1.579°
      swing: frames 1004 to 1005, 0.125°

      """
    expect run_command("turn.csv -o out.move --order zyx") == CommandResult { exit_code: 1, stdout }
  })
}

test "a swing that only peaks between two eighths is flagged" with scenarios {
  with_tool(() => {
    flagged = run_command("graze.csv -o new.move --order xyz")
    expect flagged.exit_code == 1
    expect flagged.stdout.ends_with("1 swing\nswing: frames 1 to 2, 0.102°\n")
  })
}

test "only a permitted order is used" with scenarios {
  with_tool(() => {
    expect run_command("pan.csv -o out.move --order zyx --order yxz").exit_code == 0
    expect read_file("out.move") == pan_move.replace("xyz", "zyx")
  })
}

test "without --order, each of the six orders is used where it alone suits the shot"
    with scenarios {
  order = each(Order.all)

  // A turn about the middle axis alone is even in this order, and in no other.
  start = Angles { first: 30, middle: 20, last: 50 }
  with_tool(() => {
    ran = run_on(csv_through([start, Angles { ..start, middle: 60 }], order), "-o out.move")
    expect ran.exit_code == 0 and ran.stdout.starts_with("2 frames, axis order {order.name}\n")
  })
}

// Each angle is a multiple of 15°, so that some frames are on a pole, or half a turn apart.
data AnyRow { frame: i8, angles: [i8; 3] }

// The claims would all hold of a command that refused everything.
test "any valid shot is written and reported, with any options" (
  first: AnyRow,
  others: List<AnyRow>,
  orders: List<Order>,
  limits: Limits,
) with scenarios {
  rows = Map.of([first] + others, row => (Int(row.frame), row.angles))
  var input = csv_with("")
  for frame, [a, b, c] in rows {
    input.add(csv_row(frame, xyz(F64(a) * 15.0, F64(b) * 15.0, F64(c) * 15.0)))
  }

  var options = "-o out.move --tolerance {limits.tolerance} --swing {limits.swing}"
  for order in orders { options.add(" --order {order.name}") }

  with_tool(() => {
    ran = run_on(input, options)
    saved = OldMove.read(read_file("out.move") else panic("there was one before the run"))
    expect saved.keys().map(key => key.frame) == rows.keys().sorted()
    expect orders.is_empty() or orders.any(order => order.name == saved.order())

    [title, on_frames, between, count, ..] = ran.stdout.lines() else panic("{ran.stderr}")
    swings = ran.stdout.count("swing: ")
    expect title == "{rows.size.with_noun("frame", "frames")}, axis order {saved.order()}"
    expect on_frames.ends_with("(tolerance {limits.tolerance}°)")
    expect between.ends_with("(swing limit {limits.swing}°)")
    expect count == swings.with_noun("swing", "swings") and ran.exit_code == min(swings, 1)
  })
}

test "a frame that's given twice is refused, even with the same orientation" with scenarios {
  with_tool(() => {
    expect run_on(csv_with("7,1,0,0,0\n8,1,0,0,0\n7,1,0,0,0\n"), "-o new.move") == CommandResult {
      exit_code: 2,
      stderr: "movewriter: input: frame 7 appears more than once\n",
    }

    expect read_file("new.move") is none
  })
}

const noted_pan = [
  "1,1.000000000000,0.000000000000,0.000000000000,0.000000000000",
  "2,0.999961923064,0.000000000000,0.000000000000,0.008726535498",
  "3,0.999847695156,0.000000000000,0.000000000000,0.017452406437",
  "4,0.999657324976,0.000000000000,0.000000000000,0.026176948308",
]

// Returns a pan that has a frame for each of these notes.
fn csv_with_notes(notes: [Str]) -> Text {
  var text = "frame,qw,qx,qy,qz,note\n"
  for at, note in notes { text.add("{noted_pan[at]},{note}\n") }
  text
}

test "ditto marks that would swallow a frame are refused" with scenarios {
  with_tool(() => {
    stderr = "movewriter: input: a quote isn't closed, on line 3 (a cell can't hold a line break)\n"
    expect run_on(csv_with_notes(["slow pan", `"`, `"`, "end"]), "-o new.move")
      == CommandResult { exit_code: 2, stderr }
    expect read_file("new.move") is none
  })
}

test "quoted cells on one line are read" with scenarios {
  with_tool(() => {
    expect run_on(csv_with_notes([`"slow, level pan"`, `""""`, `"a 6"" riser"`]), "-o new.move")
      == reported(3, :xyz)
    expect_lines("1 0.000 0.000 0.000\n2 0.000 0.000 1.000\n3 0.000 0.000 2.000\n")
  })
}
