const header = "frame,qw,qx,qy,qz\n"

fn refusal(text: Str) -> Text {
  _ = Shot.from_csv(text) catch e { return "{e}" }
  "accepted"
}

test "frames are sorted, and each keeps its orientation" {
  shot = Shot.from_csv("{header}7,0,1,0,0\n-2,0,0,2,0\n3,1,0,0,0\n")
  expect shot.poses.map(pose => Int(pose.frame)) == [-2, 3, 7]
  expect shot.poses.map(pose => pose.orientation.parts)
    == [[0.0, 1.0, 0.0, 0.0], [0.0, 0.0, 0.0, 1.0], [1.0, 0.0, 0.0, 0.0]]
}

test "columns are found by name, and others are ignored" {
  shot = Shot.from_csv("\u{feff}qx,qy,qz,qw,lens,frame\r\n0, 0, 1, 0, 35mm, 12\r\n")
  expect shot.poses.size == 1 and shot.poses[0].frame == 12
  expect shot.poses[0].orientation.parts == [0.0, 0.0, 1.0, 0.0]
}

test "a bad shot is refused, with the reason" {
  expect refusal("") == "frame: there's no column with this name, on line 1"
  expect refusal(header) == "the shot has no frames"
  expect refusal("{header}4,1,0,0,0\n5,1,0,0,0\n4,1,0,0,0\n") == "frame 4 appears more than once"
  expect refusal("{header}4,0,0,0,0\n") == "frame 4: the quaternion is zero or isn't finite"
  expect refusal("{header}4,nan,0,0,1\n") == "frame 4: the quaternion is zero or isn't finite"
  expect refusal("{header}4.5,1,0,0,0\n") == "frame: must be a whole number, on line 2"
  expect refusal("{header}100000000000001,1,0,0,0\n")
    == "frame: must be -100000000000000 to 100000000000000, on line 2"
  expect refusal("{header}4,1,0,0\n")
    == "a row has a different number of cells than the header, on line 2"
  expect refusal("frame,qw,qx,qy\n4,1,0,0\n") == "qz: there's no column with this name, on line 1"
}
