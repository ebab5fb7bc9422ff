// What the command leaves on the disk when it refuses a run, fails, or runs twice at once.
import server/scenarios {
  CommandResult, check_all_or_nothing, check_concurrent, read_file, read_file_bytes, run_command,
}
import ../main { old_move, pan, with_tool }
import ../old_module { OldMove }

const keyed_turn = "frames 1001 to 1101 may be a turn that was keyed by hand"
const csv_only = "--places is for CSV shots, and this is a move file"
const bad_angle = "an angle has to be a whole number of thousandths, within 10^9 of zero"

test "a refused run says why, and changes no file" with scenarios {
  (command, message) = each(
    ("twice.csv -o out.move", "twice.csv: frame 2 appears more than once"),
    ("missing.csv -o out.move", `"missing.csv": no such file or folder`),
    ("pan.csv -o missing/out.move", `"missing/out.move": no such file or folder`),
    ("pan.csv -o ./pan.csv", "--out would overwrite the shot"),
    ("pan.csv -o out.move --tolerance 0.001", "--tolerance must be 0.002 to 180 (see --help)"),
    ("pan.csv", "--out is needed (see --help)"),
    ("old.move --check -o out.move", "--check writes nothing, so it takes no --out (see --help)"),
    ("pan.csv --check", `pan.csv: --check needs a move file, whose first line is "camera-move 1"`),
    ("fine.move --check", "fine.move: line 4: {bad_angle}"),
    ("fine.move -o out.move", "fine.move: line 4: {bad_angle}"),
    ("old.move -o ./old.move", "--out would overwrite the shot"),
    ("table.move -o out.move", "table.move: nothing was written, because {keyed_turn}"),
    ("latin.csv -o out.move", `"latin.csv": it isn't UTF-8 text`),
    ("pan.csv -o out.move --places 4", "--places must be 0 to 3 (see --help)"),
    ("pan.csv -o out.move --places -1", "--places must be 0 to 3 (see --help)"),
    ("pan.csv -o out.move --places 1.5", "--places has to be an integer (see --help)"),
    ("old.move -o out.move --places 2", "old.move: {csv_only}"),
    ("old.move -o out.move --places 3", "old.move: {csv_only}"),
    ("old.move --check --places 3", "--check writes nothing, so it takes no --places (see --help)"),
  )

  with_tool(() => {
    expect run_command(command) == CommandResult { exit_code: 2, stderr: "movewriter: {message}\n" }
    expect read_file("out.move") == "earlier" and read_file("pan.csv") == pan
    expect read_file_bytes("old.move") == old_move
  })
}

fn expect_not_written(reason: Str) {
  stderr = "movewriter: nothing was written, because {reason}\n"
  expect run_command("pan.csv -o out.move") == CommandResult { exit_code: 2, stderr }
  expect read_file("out.move") == "earlier"
}

test "nothing is saved if the old reader misreads the text" with scenarios {
  with_tool(() => {
    OldMove.order.answer_next("zyx")
    expect_not_written("the old reader doesn't read back the angles that were chosen")
  })
}

test "nothing is saved if the old reader points the camera elsewhere on a frame" with scenarios {
  with_tool(() => {
    OldMove.quaternions_at.answer_next([0.0087265, 0.0, 0.0, 0.9999619, 1.0, 0.0, 0.0, 0.0])
    expect_not_written("the old reader shows frame 2 outside the tolerance")
  })
}

test "whatever fails, the move file is the old one or the new one" with scenarios {
  input = each("pan.csv", "old.move")
  with_tool(() => check_all_or_nothing("{input} -o out.move"))
}

test "two runs at once leave one of their files, whole" with scenarios {
  with_tool(() => check_concurrent("pan.csv -o out.move", "whip.csv -o out.move"))
}
