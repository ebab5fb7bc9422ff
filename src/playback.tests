import ./angles { Angles }
import ./samples { about_y, about_z, old_writers_file, shot_of }

fn old_writers_swings(shot: Shot) -> List<Step> {
  compare(OldMove.read(old_writers_file(shot, "xyz")), shot, 0.01).swings(0.1)
}

fn pan() -> Shot {
  shot_of([177.0, 179.0, 181.0, 183.0].map(angle => about_z(angle)))
}

fn pan_move() -> Move {
  Move.new(pan(), :xyz, pan().poses.map(pose => Angles.of(pose.orientation, :xyz)))
}

test "the old writer's spin is flagged, at the step where it happens" {
  expect old_writers_swings(pan()) == [Step { from: 2, to: 3, deviation: 180 }]
}

test "so is its flip over the pole" {
  swings = old_writers_swings(shot_of([87.0, 89.0, 91.0, 93.0].map(angle => about_y(angle))))

  // It circles the pole at a distance of 1°, where it should have gone straight across.
  expect swings == [Step { from: 2, to: 3, deviation: 1 }]
}

test "a spin is found across a gap, and at the largest frame numbers" {
  (from, to) = each((1, 50), (99_999_999_999_999, 100_000_000_000_000))
  two_frames = Shot.new([
    Pose { frame: from, orientation: about_z(179.0) },
    Pose { frame: to, orientation: about_z(181.0) },
  ])

  expect old_writers_swings(two_frames) == [Step { from, to, deviation: 180 }]
}

test "an unwrapped pan plays back exactly" {
  played = verify(pan_move().file_text(), pan_move(), pan(), 0.002)
  expect played.worst_frame_error == 0 and played.steps.size == 3 and played.swings(0).is_empty()
}

test "a file that isn't the chosen move is refused" {
  (right, wrong) = each(
    ("order xyz", "order yxz"),
    ("181.000", "-179.000"),
    ("\n4 ", "\n5 "),
    ("4 0.000 0.000 183.000\n", ""),
  )

  text = pan_move().file_text().replace(right, wrong)
  expect verify(text, pan_move(), pan(), 0.01) fails Mismatch.misread
}

test "a frame that's outside the tolerance is refused" {
  other = shot_of([177.0, 179.0, 181.0, 183.011].map(angle => about_z(angle)))
  text = pan_move().file_text()
  expect verify(text, pan_move(), other, 0.01) fails Mismatch.out_of_tolerance(4)
  expect verify(text, pan_move(), other, 0.012).worst_frame_error == 0.011
}
