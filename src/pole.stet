// At a pole, where the middle angle is 90° or -90°, the first and last axes line up. That's gimbal
// lock. There the first angle can be anything, as long as the last makes up for it.
import ./angles { Angles, Degrees, quarter_turn }
import ./limits { Tolerance, rounding_allowance }
import ./order { Order }
import ./unwrapping { unwrap }

// Moves the usual angles onto the nearer pole, and gives them a new first angle.
pub fn on_pole(usual: Angles, first: Degrees, order: Order) -> Angles {
  is_upper = usual.middle > 0
  shift = first - usual.first
  Angles {
    first,
    middle: if is_upper { quarter_turn } else { -quarter_turn },
    last: if is_upper == order.is_cyclic { usual.last + shift } else { usual.last - shift },
  }
}

// Returns the first angle that the usual ones should have on their pole, for the straightest way to
// or from `neighbor`. An even turn shares its roll equally between the first and last angles.
pub fn first_facing(usual: Angles, neighbor: Angles, order: Order) -> Degrees {
  roll = unwrap(on_pole(usual, neighbor.first, order).last, neighbor.last) - neighbor.last
  half = Degrees.units(roll.units / 2)
  if (usual.middle > 0) == order.is_cyclic { neighbor.first - half } else { neighbor.first + half }
}

// Returns true if `on_pole` would keep the camera within the tolerance.
pub fn can_reach_pole(usual: Angles, tolerance: Tolerance) -> Bool {
  quarter_turn - usual.middle.abs() + rounding_allowance <= tolerance
}
