import ./angles { Angles, Degrees }
import ./move { Move }
import ./order { Order }
import ./orientation { degrees_between }
import ./samples { old_writers_file, shot_of, xyz }

test "the old reader blends a new file just as Angles.blend expects" (
  order: Order,
  start: [i16; 3],
  step: [i8; 3],
) {
  from = Angles { first: Degrees(start[0]), middle: Degrees(start[1]), last: Degrees(start[2]) }
  to = Angles {
    first: from.first + Degrees(step[0]),
    middle: from.middle + Degrees(step[1]),
    last: from.last + Degrees(step[2]),
  }

  two_frames = shot_of([xyz(0.0, 0.0, 0.0), xyz(0.0, 0.0, 0.0)])
  played = OldMove.read(Move.new(two_frames, order, [from, to]).file_text())
  expect played.order() == order.name
  for quarter, seen in played.orientations_at([1.0, 1.25, 1.5, 1.75, 2.0]) {
    expect degrees_between(seen, from.blend(to, F64(quarter) / 4.0, order)) < 1e-8
  }
}

test "the old writer and the new agree on a single frame" {
  order = each(Order.all)
  pointing = xyz(each(-130.0, 12.0), each(-50.0, 100.0), each(-7.0, 165.0))
  one_frame = shot_of([pointing])
  expect old_writers_file(one_frame, order.name)
    == Move.new(one_frame, order, [Angles.of(pointing, order)]).file_text()
}

test "the old reader's keys and its refusals reach Stet" {
  expect OldMove.read("camera-move 1\norder yzx\n-3 1.5 0 400\n").keys()
    == [OldKey { frame: -3, x: 1.5, y: 0.0, z: 400.0 }]
  expect OldMove.read("something else") fails glue.LibraryError { .. }
}
