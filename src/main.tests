// These tests run the real main, and the real Python module, on a simulated machine.
import server/scenarios {
  CommandResult, check_all_or_nothing, check_concurrent, read_file, run_command,
}

// A pan about z, from 179° to 181°, with its frames out of order.
const pan = "frame,qw,qx,qy,qz\n2,-0.0087265,0,0,0.9999619\n1,0.0087265,0,0,0.9999619\n"
const pan_move = "camera-move 1\norder xyz\n1 0.000 0.000 179.000\n2 0.000 0.000 181.000\n"

// A third of a turn about the diagonal, which no straight blend of angles can follow. Halfway,
// the order xyz is off by the angle whose sine is 1/3, which is 19.471°.
const whip = "frame,qw,qx,qy,qz\n1,1,0,0,0\n2,1,0,0,0\n3,0.5,0.5,0.5,0.5\n"

// In the order xyz this strays by 0.1016°, but by no more than 0.100° at any eighth of the way.
const graze = """
  frame,qw,qx,qy,qz
  1,0.63658316,-0.355488816,0.58741563,0.351187215
  2,0.689508605,0.08787901,0.713949837,-0.084444019
  """

fn with_tool(scene: fn()) {
  files: [(Str, [u8])] = [
    ("pan.csv", pan),
    ("whip.csv", whip),
    ("graze.csv", graze),
    ("twice.csv", "{pan}2,1,0,0,0\n"),
    ("out.move", "earlier"),
  ]

  scenarios.run(main, autostart: false, files: files, scene)
}

test "a smooth shot is written, and reported as such" with scenarios {
  with_tool(() => {
    stdout = """
      2 frames, axis order xyz
      worst error on a frame: 0.000° (tolerance 0.010°)
      worst error found between frames: 0.000° (swing limit 0.100°)
      0 swings

      """
    expect run_command("pan.csv --out out.move") == CommandResult { stdout }
    expect read_file("out.move") == pan_move
  })
}

test "a swing that remains is flagged, and the move is still written" with scenarios {
  with_tool(() => {
    flagged = run_command("whip.csv -o new.move --order xyz")
    expect flagged.exit_code == 1
    expect flagged.stdout.ends_with("1 swing\nswing: frames 2 to 3, 19.471°\n")
    expect read_file("new.move")?.ends_with("3 90.000 0.000 90.000\n") == true
    expect run_command("whip.csv -o new.move --order xyz --swing 19.470").exit_code == 1
    expect run_command("whip.csv -o new.move --order xyz --swing 19.471").exit_code == 0
  })
}

test "a swing that only peaks between two eighths is flagged" with scenarios {
  with_tool(() => {
    flagged = run_command("graze.csv -o new.move --order xyz")
    expect flagged.exit_code == 1
    expect flagged.stdout.ends_with("1 swing\nswing: frames 1 to 2, 0.102°\n")
  })
}

test "only a permitted order is used" with scenarios {
  with_tool(() => {
    expect run_command("pan.csv -o out.move --order zyx --order yxz").exit_code == 0
    expect read_file("out.move") == pan_move.replace("xyz", "zyx")
  })
}

test "a refused run says why, and changes no file" with scenarios {
  (command, message) = each(
    ("twice.csv -o out.move", "twice.csv: frame 2 appears more than once"),
    ("missing.csv -o out.move", `"missing.csv": no such file or folder`),
    ("pan.csv -o missing/out.move", `"missing/out.move": no such file or folder`),
    ("pan.csv -o ./pan.csv", "--out would overwrite the shot"),
    ("pan.csv -o out.move --tolerance 0.001", "--tolerance must be 0.002 to 180 (see --help)"),
  )

  with_tool(() => {
    expect run_command(command) == CommandResult { exit_code: 2, stderr: "movewriter: {message}\n" }
    expect read_file("out.move") == "earlier" and read_file("pan.csv") == pan
  })
}

test "whatever fails, the move file is the old one or the new one" with scenarios {
  with_tool(() => check_all_or_nothing("pan.csv -o out.move"))
}

test "two runs at once leave one of their files, whole" with scenarios {
  with_tool(() => check_concurrent("pan.csv -o out.move", "whip.csv -o out.move"))
}
