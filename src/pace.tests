import ./samples { AnyStep }

test "a blend's velocity and acceleration are what a close look shows" (step: AnyStep, at: u8) {
  (start, end) = step.ends()
  (share, order) = (F64(at) / 256.0, step.order)
  velocity = blend_velocity(start, end, share, order)
  (before, after) = (start.blend(end, share - 1e-5, order), start.blend(end, share + 1e-5, order))
  expect (after.times(before.inverse()).to_rotation_vector().scale(5e4) - velocity).length() < 1e-6
  expect (blend_velocity(start, end, share + 1e-3, order) - velocity).length() * 1e3
    <= blend_acceleration(start, end) + 1e-9
}
