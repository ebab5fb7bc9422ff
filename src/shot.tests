const header = "frame,qw,qx,qy,qz\n"

fn refusal(text: Str) -> Text {
  _ = Shot.from_csv(text) catch e { return "{e}" }
  "accepted"
}

test "frames are sorted, and each keeps its orientation" {
  shot = Shot.from_csv("{header}7,0,1,0,0\n-2,0,0,2,0\n3,1,0,0,0\n")
  expect shot.poses.map(pose => Int(pose.frame)) == [-2, 3, 7]
  expect shot.poses.map(pose => pose.orientation.parts)
    == [[0.0, 1.0, 0.0, 0.0], [0.0, 0.0, 0.0, 1.0], [1.0, 0.0, 0.0, 0.0]]
}

test "columns are found by name, and others are ignored" {
  shot = Shot.from_csv("\u{feff}qx,qy,qz,qw,lens,frame\r\n0, 0, 1, 0, 35mm, 12\r\n")
  expect shot.poses.size == 1 and shot.poses[0].frame == 12
  expect shot.poses[0].orientation.parts == [0.0, 0.0, 1.0, 0.0]
}

test "a bad shot is refused, with the reason" {
  expect refusal("") == "frame: there's no column with this name, on line 1"
  expect refusal(header) == "the shot has no frames"
  expect refusal("{header}4,1,0,0,0\n5,1,0,0,0\n4,1,0,0,0\n") == "frame 4 appears more than once"
  expect refusal("{header}4,0,0,0,0\n") == "frame 4: the quaternion is zero or isn't finite"
  expect refusal("{header}4,nan,0,0,1\n") == "frame 4: the quaternion is zero or isn't finite"
  expect refusal("{header}4.5,1,0,0,0\n") == "frame: must be a whole number, on line 2"
  expect refusal("{header}100000000000001,1,0,0,0\n")
    == "frame: must be -100000000000000 to 100000000000000, on line 2"
  expect refusal("{header}4,1,0,0\n")
    == "a row has a different number of cells than the header, on line 2"
  expect refusal("frame,qw,qx,qy\n4,1,0,0\n") == "qz: there's no column with this name, on line 1"
}

table Mark | text: Str {
  quote    | `"`
  comma    | ","
  space    | " "
  letter   | "a"
}

// People type notes with no thought for CSV's rules.
test "whatever is typed beside its frames, a shot has them all or is refused" (
  notes: [[Mark?; 2]; 3],
  is_note_first: Bool,
  is_crlf: Bool,
) {
  end = if is_crlf { "\r\n" } else { "\n" }
  var text = if is_note_first { "note,frame,qw,qx,qy,qz" } else { "frame,qw,qx,qy,qz,note" }
  for frame, marks in notes {
    note = marks.filter_map(mark => mark?.text).join("")
    text.add(end + if is_note_first { "{note},{frame},1,0,0,0" } else { "{frame},1,0,0,0,{note}" })
  }

  shot = Shot.from_csv(text) catch _ { return }
  expect shot.poses.map(pose => Int(pose.frame)) == [0, 1, 2]
}

table Break | text: Str {
  lf        | "\n"
  crlf      | "\r\n"
  cr        | "\r"
}

data Note { before: List<Mark>, line_break: Break?, after: List<Mark> }

fn Note.quoted(self) -> Text {
  parts =
    @before.map(mark => mark.text) + [@line_break?.text else ""] + @after.map(mark => mark.text)
  "\"{parts.join("").replace(`"`, `""`)}\""
}

// The first note names its column.
test "quoted notes are read, unless one holds a line break, and then its first line is named" (
  notes: [(Note, Bool); 3],
  is_note_first: Bool,
) {
  var text = each("", "\u{feff}"), first_broken: Int? = none
  for at, (note, has_blank_line) in notes {
    if note.line_break is not none and first_broken is none { first_broken = text.count("\n") + 1 }
    cells = if at == 0 { "frame,qw,qx,qy,qz" } else { "{at},1,0,0,0" }
    text.add(
      if is_note_first { "{note.quoted()},{cells}\n" } else { "{cells},{note.quoted()}\r\n" }
    )
    if has_blank_line { text.add("\n") }
  }

  if first_broken is some(line) {
    expect refusal(text) == "a quote isn't closed, on line {line} (a cell can't hold a line break)"
  } else {
    expect Shot.from_csv(text).poses.map(pose => Int(pose.frame)) == [1, 2]
  }
}
