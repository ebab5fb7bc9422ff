import ./orientation { degrees_between }
import ./samples { xyz }

const header = "camera-move 1\norder xyz\n"

fn refusal(input: [u8]) -> Text {
  _ = MoveFile.read(input) catch e { return "{e}" }
  "accepted"
}

test "only an input whose whole first line is the title is a move file" {
  expect has_title("camera-move 1{each("", "\n", "\r\norder xyz", "\r", "\u{2028}")}")
  expect not has_title(
    each(
      "",
      "camera-move 10\n",
      "camera-move 1 \n",
      "camera-move 1,frame,qw,qx,qy,qz\n",
      "\ncamera-move 1\n",
      "\u{feff}camera-move 1\n",
    )
  )
}

test "any line end will do, and the last line needs none" {
  end = each(line_ends.char_list().map(char => "{char}") + ["\r\n"])
  input = "camera-move 1{end}order zxy{end}-4 1 2 3{end}7 4 5 6{each(end, "")}"
  file = MoveFile.read(input)
  expect has_title(input) and file.order == :zxy
  expect file.keys == [
    Key { frame: -4, angles: Angles { first: 3, middle: 1, last: 2 } },
    Key { frame: 7, angles: Angles { first: 6, middle: 4, last: 5 } },
  ]
}

test "a number may be written in any way that the old reader accepts" {
  file = MoveFile.read("{header} +1_0\t1e-3  -0 1.50000 \n١١ .5 1_0. 0.10000000000000001\n")
  expect file.keys == [
    Key { frame: 10, angles: Angles { first: 0.001, middle: 0, last: 1.5 } },
    Key { frame: 11, angles: Angles { first: 0.5, middle: 10, last: 0.1 } },
  ]
}

test "the shot is what the old reader shows on each frame" {
  file = MoveFile.read("{header}1 10 20 30\n5 370 100 -400\n")
  poses = file.shot.poses
  expect poses.map(pose => Int(pose.frame)) == [1, 5]
  expect degrees_between(poses[0].orientation, xyz(10.0, 20.0, 30.0)) < 1e-9
  expect degrees_between(poses[1].orientation, xyz(10.0, 100.0, -40.0)) < 1e-9
}

type AnyAngle = Degrees where -1_000_000_000 <= it <= 1_000_000_000

test "any angles within the limit are read exactly, and half a thousandth more is refused" (
  frame: Frame,
  columns: [AnyAngle; 3],
  order: Order,
) {
  [x, y, z] = columns
  input = "camera-move 1\norder {order.name}\n{frame} {x} {y} {z}"
  [key] = MoveFile.read(input).keys else panic("there's one line")
  expect key.frame == frame and key.angles.columns(order) == [x, y, z]
  expect MoveFile.read("{input}5") fails MoveFileError.bad_angle(3)
}

test "frames and angles may reach their limits" {
  expect refusal("{header}-100000000000000 1e9 -1e9 0\n100000000000000 0 0 999999999.999\n")
    == "accepted"
}

test "an angle beyond its limits is refused, in any column" {
  angle = each("1.0005", "1e-9", "1000000000.001", "-1000000000.001", "1e17", "-1e300")
  row = each("{angle} 0 0", "0 {angle} 0", "0 0 {angle}")
  expect refusal("{header}1 0 0 0\n2 {row}\n3 0 0 0\n")
    == "line 4: an angle has to be a whole number of thousandths, within 10^9 of zero"
}

test "a frame beyond its limit is refused, even if it fits no integer or float" {
  frame = each("100000000000001", "9223372036854775808", "9".repeat(400))
  reason = "the frame number has to be within 10^14 of zero"
  expect refusal("{header}1 0 0 0\n{frame} 0 0 0\n") == "line 4: {reason}"
  expect refusal("{header}-{frame} 0 0 0\n1 0 0 0\n") == "line 3: {reason}"
}

test "what the old reader refuses is refused, with its reason" {
  expect refusal(header) == "not a camera move file with at least one frame"
  expect refusal("camera-move 1\norder xyx\n1 0 0 0\n") == "line 2: expected an axis order"
  expect refusal("{header}1 0 0 0\n\n") == "line 4: expected a frame and three angles"
  expect refusal("{header}1 0 nan 0\n") == "line 3: an angle isn't finite"
  expect refusal("{header}2 0 0 0\n2 0 0 0\n") == "line 4: frame numbers have to rise"
  expect refusal(concat([header, "1 0 0 0\n2 0 0 5", [0xb0]]))
    == "line 4: expected a frame and three angles"
}
