// Checking a move file.
import server/scenarios { CommandResult, read_file, read_file_bytes, run_command }
import ../main { move_with, old_move, run_on, with_tool }

test "checking lists jumps and swings, whatever --order and --tolerance say" with scenarios {
  options = each("", " --order zyx --tolerance 30")
  with_tool(() => {
    stdout = """
      5 frames, axis order xyz
      1 jump, 1 swing
      jump: frames 2 to 3
      swing: frames 3 to 4, 0.877°

      """
    expect run_command("old.move --check{options}") == CommandResult { exit_code: 1, stdout }
    expect read_file_bytes("old.move") == old_move and read_file("out.move") == "earlier"
  })
}

test "jumps and swings are listed together, in frame order" with scenarios {
  with_tool(() => {
    stdout = """
      5 frames, axis order xyz
      2 jumps, 2 swings
      swing: frames 1 to 2, 0.877°
      jump: frames 2 to 3
      swing: frames 3 to 4, 0.877°
      jump: frames 4 to 5

      """
    expect run_on(move_with("1 0 0 0\n2 0 20 20\n3 0 0 360\n4 0 20 380\n5 0 0 0\n"), "--check")
      == CommandResult { exit_code: 1, stdout }
  })
}

test "checking exits with 0 only if it finds neither a jump nor a swing" with scenarios {
  with_tool(() => {
    expect run_on(move_with("1 0 0 0\n"), "--check")
      == CommandResult { stdout: "1 frame, axis order xyz\n0 jumps, 0 swings\n" }
    expect run_on(move_with("1001 0 0 0\n1101 0 360 0\n"), "--check").exit_code == 1
    expect run_on(move_with("1 0 0 0\n2 0 20 20\n"), "--check --swing 0.876").exit_code == 1
    expect run_on(move_with("1 0 0 0\n2 0 20 20\n"), "--check --swing 0.877")
      == CommandResult { stdout: "2 frames, axis order xyz\n0 jumps, 0 swings\n" }
  })
}
