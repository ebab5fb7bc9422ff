// Adds whole turns to a frame's angles, so that none jumps from the frame before.
import ./angles { Angles, Degrees, full_turn, half_turn }

// Adds whole turns to each angle, to bring it within half a turn of the one before.
pub fn unwrapped(next: Angles, previous: Angles) -> Angles {
  claim differ_by_whole_turns(result, next)
  claim within_half_turn(result, previous)
  claim if within_half_turn(next, previous) { result == next }

  Angles {
    first: unwrap(next.first, previous.first),
    middle: unwrap(next.middle, previous.middle),
    last: unwrap(next.last, previous.last),
  }
}

// Returns every way to unwrap the angles. A step of exactly half a turn can go in either
// direction.
pub fn unwrappings(next: Angles, previous: Angles) -> List<Angles> {
  nearest = unwrapped(next, previous)
  var all = List<Angles>()
  for first in both_ways(nearest.first, previous.first) {
    for middle in both_ways(nearest.middle, previous.middle) {
      for last in both_ways(nearest.last, previous.last) {
        all.push(Angles { first, middle, last })
      }
    }
  }

  all
}

fn both_ways(angle: Degrees, previous: Degrees) -> List<Degrees> {
  step = angle - previous
  if step.abs() == half_turn { [angle, previous - step] } else { [angle] }
}

pub fn unwrap(angle: Degrees, previous: Degrees) -> Degrees {
  step = (angle - previous) % full_turn
  if step > half_turn { return previous + step - full_turn }
  if step < -half_turn { return previous + step + full_turn }
  previous + step
}

// These two count in thousandths of a degree, and share no constant with the code.
pub spec fn within_half_turn(a: Angles, b: Angles) -> Bool {
  -180_000 <= a.first.units - b.first.units <= 180_000
    and -180_000 <= a.middle.units - b.middle.units <= 180_000
    and -180_000 <= a.last.units - b.last.units <= 180_000
}

pub spec fn differ_by_whole_turns(a: Angles, b: Angles) -> Bool {
  (a.first.units - b.first.units) % 360_000 == 0
    and (a.middle.units - b.middle.units) % 360_000 == 0
    and (a.last.units - b.last.units) % 360_000 == 0
}
