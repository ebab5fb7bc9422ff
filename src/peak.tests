import ./angles { Degrees }
import ./motion { Motion }

type Stride = Degrees where -180 <= it <= 180

// A step of any size that a move may have, from anywhere.
data AnyStep { order: Order, start: [Stride; 3], strides: [Stride; 3] }

fn AnyStep.ends(self) -> (Angles, Angles) {
  [first, middle, last] = @start
  [a, b, c] = @strides
  (Angles { first, middle, last }, Angles { first: first + a, middle: middle + b, last: last + c })
}

fn turns_between(start: Angles, end: Angles, order: Order) -> List<Turn> {
  Motion.between(start.blend(end, 0.0, order), start.blend(end, 1.0, order)).turns
}

fn expect_peak_is_found(start: Angles, end: Angles, order: Order) {
  for turn in turns_between(start, end, order) {
    found = sample_at(find(start, end, order, turn).share, start, end, order, turn)
    expect found.gap == find(start, end, order, turn).gap
    expect 0.0 <= found.share <= 1.0

    // 499 is prime, so the search never looks at these shares itself.
    gaps = List.filled_by(500, at => sample_at(F64(at) / 499.0, start, end, order, turn).gap)
    expect gaps.all(gap => gap <= found.gap + 0.0004)

    expect exceeds(start, end, order, turn, found.gap - 0.00041)
    expect not exceeds(start, end, order, turn, found.gap + 0.00041)
  }
}

test "a close look finds nothing above the peak, on a step of any size" (step: AnyStep) {
  (start, end) = step.ends()
  expect_peak_is_found(start, end, step.order)
}

test "nor beside gimbal lock, where the angles cover much more than the camera does" {
  order = each(Order.xyz, :zyx)
  start = Angles { first: 10, middle: each(90, 89.9, 87, -90.3), last: -40 }
  stride: Degrees = each(35, 110, 180)
  end = Angles {
    first: start.first + stride,
    middle: start.middle + each(0, 0.25, 7),
    last: start.last + each(stride, -stride, stride - 4),
  }

  expect_peak_is_found(start, end, order)
}

test "a spin's peak is 180°, even when no sample would land on it" {
  start = Angles { first: 0, middle: 0, last: 170 }
  end = Angles { first: 20, middle: 50, last: -175 }
  [turn] = turns_between(start, end, :xyz) else panic("that's less than half a turn")
  expect sample_at(find(start, end, :xyz, turn).share, start, end, :xyz, turn).gap >= 179.9996
}

test "no gap in a span is above its ceiling" (step: AnyStep, from: u8, halvings: u8) {
  (start, end) = step.ends()
  width = 0.5.powi(Int(halvings % 8))
  offset = (1.0 - width) * F64(from) / 255.0
  for turn in turns_between(start, end, step.order) {
    samples = List.filled_by(17, at => {
      sample_at(offset + width * F64(at) / 16.0, start, end, step.order, turn)
    })

    highest = ceiling(samples[0], samples[16], F64(start.distance_to(end)) + turn.degrees())
    expect samples.all(sample => sample.gap <= highest + 1e-9)
  }
}

test "a gap that grows and shrinks at the full rate is seen to reach 180°, despite rounding" {
  start = Angles { first: -0.197, middle: -0.001, last: -0.001 }
  end = Angles { ..start, middle: -179.999 }
  [_, opposite] = turns_between(start, end, :xyz) else panic("that's about half a turn")
  offset = 0.5 * 88.0 / 255.0
  left = sample_at(offset, start, end, :xyz, opposite)
  right = sample_at(offset + 0.5, start, end, :xyz, opposite)
  expect ceiling(left, right, F64(start.distance_to(end)) + opposite.degrees()) == 180.0
}
