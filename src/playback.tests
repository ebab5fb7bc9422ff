import ./angles { Angles }
import ./check
import ./samples { about_y, about_z, counterclockwise_about_z, old_writers_file, shot_of, xyz }
import ./shot { Pose }

fn old_writers_swings(shot: Shot) -> List<Step> {
  keys =
    shot.poses.map(pose => Key { frame: pose.frame, angles: Angles.of(pose.orientation, :xyz) })
  played = OldMove.read(old_writers_file(shot, "xyz"))
  play(played, :xyz, keys, shot, Limits {}).steps.filter(step => step.verdict is not :smooth)
}

fn pan() -> Shot {
  shot_of([177.0, 179.0, 181.0, 183.0].map(angle => about_z(angle)))
}

fn pan_move() -> Move {
  Move.new(pan(), :xyz, pan().poses.map(pose => Angles.of(pose.orientation, :xyz)))
}

test "the old writer's spin is flagged, at the step where it happens" {
  expect old_writers_swings(pan()) == [Step { from: 2, to: 3, verdict: :swing(180) }]
}

test "the old writer's flip over the pole is flagged" {
  swings = old_writers_swings(shot_of([87.0, 89.0, 91.0, 93.0].map(angle => about_y(angle))))

  // It circles the pole at a distance of 1°, where it should have gone straight across.
  expect swings == [Step { from: 2, to: 3, verdict: :swing(1) }]
}

test "a spin is found across a gap, and at the largest frame numbers" {
  (from, to) = each((1, 50), (99_999_999_999_999, 100_000_000_000_000))
  two_frames = Shot.new([
    Pose { frame: from, orientation: about_z(179.0) },
    Pose { frame: to, orientation: about_z(181.0) },
  ])

  expect old_writers_swings(two_frames) == [Step { from, to, verdict: :swing(180) }]
}

// Plays one step of a move in the order xyz, whose shot is exactly those angles.
fn deviation_of_step(from: Frame, to: Frame, start: Angles, end: Angles) -> Degrees {
  two_frames = Shot.new([(from, start), (to, end)].map(((frame, stored)) => {
    Pose { frame, orientation: xyz(F64(stored.first), F64(stored.middle), F64(stored.last)) }
  }))

  stepped = Move.new(two_frames, :xyz, [start, end])
  verify(stepped.file_text(), stepped, two_frames, Limits { tolerance: 0.002 }).worst_deviation
}

test "a peak between two eighths is measured, wherever the frames are" {
  (from, to) = each(
    (1, 2),
    (-3, 4),
    (99_999_999_999_999, 100_000_000_000_000),
    (-100_000_000_000_000, 100_000_000_000_000),
  )

  // At the eighths, this step strays by no more than 0.100°.
  start = Angles { first: -35, middle: 86, last: 25 }
  expect deviation_of_step(from, to, start, Angles { first: -1, middle: 92, last: -15 }) == 0.102
}

test "a fast pan doesn't seem to swing where the old reader's times are coarse" {
  from = each(1, 99_999_999_999_990, -100_000_000_000_000)
  start = Angles { first: 12, middle: 34, last: 0 }
  end = Angles { ..start, last: each(50, 100, 179) }
  expect deviation_of_step(from, from + each(1, 3), start, end) == 0
}

test "an unwrapped pan plays back exactly" {
  played = verify(pan_move().file_text(), pan_move(), pan(), Limits { tolerance: 0.002 })
  expect played.worst_frame_error == 0 and played.steps.size == 3 and played.worst_deviation == 0
}

test "a half turn that goes against its direction is a swing, whatever the limit" {
  forward = shot_of([about_z(0.0), about_z(180.0)])
  directed = forward.with_directions([counterclockwise_about_z])
  swing: SwingLimit = each(0.1, 180)
  for (shot, pan_to, is_listed) in [
    (directed, 180, false),
    (directed, -180, true),
    (forward, -180, false),
  ] {
    stored = [0, pan_to].map(angle => Angles { first: 0, middle: 0, last: Degrees(angle) })
    panned = Move.new(shot, :xyz, stored)
    steps = [Step { from: 1, to: 2, verdict: if is_listed { :swing(180) } else { :smooth } }]
    expect verify(panned.file_text(), panned, shot, Limits { swing }).steps == steps
    expect check.of_move(panned, shot, swing) == steps
    expect check.has_excess(panned, shot, swing) == (is_listed and swing < 180)
  }
}

test "a file that isn't the chosen move is refused" {
  (right, wrong) = each(
    ("order xyz", "order yxz"),
    ("181.000", "-179.000"),
    ("3 0.000", "3 0.001"),
    ("0.000 181.000", "0.001 181.000"),
    ("\n4 ", "\n5 "),
    ("4 0.000 0.000 183.000\n", ""),
  )

  text = pan_move().file_text().replace(right, wrong)
  expect verify(text, pan_move(), pan(), Limits {}) fails Mismatch.misread
}

test "a frame that's outside the tolerance is refused" {
  other = shot_of([177.0, 179.0, 181.0, 183.011].map(angle => about_z(angle)))
  text = pan_move().file_text()
  expect verify(text, pan_move(), other, Limits {}) fails Mismatch.out_of_tolerance(4)
  expect verify(text, pan_move(), other, Limits { tolerance: 0.012 }).worst_frame_error == 0.011
}

test "whichever frame is off, and about whichever axis, it's refused" {
  frame = each(1..5)
  nudge = each(xyz(0.011, 0.0, 0.0), xyz(0.0, -0.011, 0.0), xyz(0.0, 0.0, 0.011))
  other = shot_of(pan().poses.map(pose => {
    if pose.frame == frame { pose.orientation.times(nudge) } else { pose.orientation }
  }))

  expect verify(
    pan_move().file_text(),
    pan_move(),
    other,
    Limits {},
  ) fails Mismatch.out_of_tolerance(frame)
}
