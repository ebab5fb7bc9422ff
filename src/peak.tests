import ./angles { Degrees }
import ./motion { Motion }
import ./samples { AnyStep, xyz }

fn turns_between(start: Angles, end: Angles, order: Order) -> List<Turn> {
  Motion.between(start.orientation(order), end.orientation(order)).turns
}

// The search with only the rough pace to go by.
fn plain_find(start: Angles, end: Angles, order: Order, turn: Turn) -> Sample {
  var spans: List<(F64, F64)> = [(0.0, 1.0)], at = 0
  var worst = sample_at(0.0, start, end, order, turn)
  while spans.get(at) is some((from, to)) {
    (left, right) =
      (sample_at(from, start, end, order, turn), sample_at(to, start, end, order, turn))
    if right.gap > worst.gap { worst = right }
    at += 1
    if ceiling(left, right, Pace.rough(start, end, turn)) > worst.gap + 0.0004 {
      middle = sample_at((from + to) / 2.0, start, end, order, turn)
      if middle.gap > worst.gap { worst = middle }
      spans += [(from, middle.share), (middle.share, to)]
    }
  }

  worst
}

fn expect_peak_is_found(start: Angles, end: Angles, order: Order) {
  for turn in turns_between(start, end, order) {
    found = sample_at(find(start, end, order, turn).share, start, end, order, turn)
    expect found.gap == find(start, end, order, turn).gap
    expect 0.0 <= found.share <= 1.0

    // 499 is prime, so the search never looks at these shares itself.
    gaps = List.filled_by(500, at => sample_at(F64(at) / 499.0, start, end, order, turn).gap)
    expect gaps.all(gap => gap <= found.gap + 0.0004)

    expect exceeds(start, end, order, turn, found.gap - 0.00041)
    expect not exceeds(start, end, order, turn, found.gap + 0.00041)

    // The shortcuts change no figure.
    figure = angles.rounded(found.gap)
    expect may_round_above(start, end, order, turn, figure - 0.001)
    expect not may_round_above(start, end, order, turn, figure + 0.001)
    expect found == plain_find(start, end, order, turn)
    shares = [0.0, 1.0, above_ends(start, end, order, turn) else 0.0]
    expect shares.map(share => angles.rounded(sample_at(share, start, end, order, turn).gap)).max()
      == figure
  }
}

test "a close look finds nothing above the peak, on a step of any size" (step: AnyStep) {
  (start, end) = step.ends()
  expect_peak_is_found(start, end, step.order)
}

test "a close look finds nothing above the peak beside gimbal lock, where angles outrun the camera" {
  order = each(Order.xyz, :zyx)
  start = Angles { first: 10, middle: each(90, 89.9, 87, -90.3), last: -40 }
  stride: Degrees = each(35, 110, 180)
  end = Angles {
    first: start.first + stride,
    middle: start.middle + each(0, 0.25, 7),
    last: start.last + each(stride, -stride, stride - 4),
  }

  expect_peak_is_found(start, end, order)
}

test "the search goes as far as the rough pace asks, which can decide a figure's last digit" {
  start = Angles { first: 0, middle: 60, last: 0 }
  end = Angles { first: 20, middle: 63, last: 35 }
  [turn] = turns_between(start, end, :xyz) else panic("that's less than half a turn")

  // Going by the close pace alone, it would stop at 0.80648°.
  expect angles.rounded(find(start, end, :xyz, turn).gap) == 0.807
}

test "a spin's peak is 180°, even when no sample would land on it" {
  start = Angles { first: 0, middle: 0, last: 170 }
  end = Angles { first: 20, middle: 50, last: -175 }
  [turn] = turns_between(start, end, :xyz) else panic("that's less than half a turn")
  expect sample_at(find(start, end, :xyz, turn).share, start, end, :xyz, turn).gap >= 179.9996
}

test "no gap in a span is above its ceiling" (step: AnyStep, from: u8, halvings: u8) {
  (start, end) = step.ends()
  width = 0.5.powi(Int(halvings % 8))
  offset = (1.0 - width) * F64(from) / 255.0
  for turn in turns_between(start, end, step.order) {
    samples = List.filled_by(17, at => {
      sample_at(offset + width * F64(at) / 16.0, start, end, step.order, turn)
    })

    for pace in [Pace.rough(start, end, turn), Pace.close(start, end, step.order, turn)] {
      highest = ceiling(samples[0], samples[16], pace)
      expect samples.all(sample => sample.gap <= highest + 1e-9)
    }
  }
}

// The close pace is much slower than the rough one here, so a missing term would show.
test "no gap is above its ceiling beside gimbal lock, with the frames a little off the shot" (
  step: AnyStep,
  tilts: [i8; 2],
  errors: [[i8; 3]; 2],
) {
  (from, to) = step.ends()
  grain = each(1, 30)
  start = Angles { ..from, middle: 90 + Degrees.units(Int(tilts[0]) * grain) }
  end = Angles { ..to, middle: 90 + Degrees.units(Int(tilts[1]) * grain) }
  [a, b] = errors.map(([x, y, z]) => xyz(F64(x) * 0.001, F64(y) * 0.001, F64(z) * 0.001))
    else panic("there are two ends")
  order = step.order
  shot = Motion.between(start.orientation(order).times(a), end.orientation(order).times(b))
  for turn in shot.turns {
    samples = List.filled_by(65, at => sample_at(F64(at) / 64.0, start, end, order, turn))
    for width in [2, 8, 64] {
      for left in 0..64 by width {
        highest = ceiling(samples[left], samples[left + width], Pace.close(start, end, order, turn))
        expect samples[left..left + width].all(sample => sample.gap <= highest + 1e-9)
      }
    }

    expect find(start, end, order, turn) == plain_find(start, end, order, turn)
  }
}

test "a gap that grows and shrinks at the full rate is seen to reach 180°, despite rounding" {
  start = Angles { first: -0.197, middle: -0.001, last: -0.001 }
  end = Angles { ..start, middle: -179.999 }
  [_, opposite] = turns_between(start, end, :xyz) else panic("that's about half a turn")
  offset = 0.5 * 88.0 / 255.0
  left = sample_at(offset, start, end, :xyz, opposite)
  right = sample_at(offset + 0.5, start, end, :xyz, opposite)
  pace = each(Pace.rough(start, end, opposite), Pace.close(start, end, :xyz, opposite))
  expect ceiling(left, right, pace) == 180.0
}
