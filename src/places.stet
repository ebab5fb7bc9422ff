// Rounds angles to a number of decimal places, and writes them with just that many.
import ./angles { Angles, Degrees, half_turn }
import ./unwrapping { within_half_turn }

// How many digits a file has after each angle's point.
pub type Places = Int where 0 <= it <= 3
pub const all_places: Places = 3

// Rounds each angle, with halves going away from zero. But that would take -0.5 and 179.5 to -1 and
// 180, so a half goes the other way if it would jump from `previous`, which is already rounded.
pub fn to_places(exact: Angles, places: Places, previous: Angles?) -> Angles {
  claim is_rounding(result, exact, places, previous)

  Angles {
    first: round_after(exact.first, previous?.first, places),
    middle: round_after(exact.middle, previous?.middle, places),
    last: round_after(exact.last, previous?.last, places),
  }
}

fn round_after(angle: Degrees, previous: Degrees?, places: Places) -> Degrees {
  claim rounds_to(angle, result, places, previous)

  away = round(angle, places, :half_up)
  would_jump = previous is some(before) and (away - before).abs() > half_turn
  if would_jump { round(angle, places, :half_down) } else { away }
}

fn round(angle: Degrees, places: Places, rounding: Round) -> Degrees {
  angle.round(places, rounding) else panic("an angle is far from a Decimal's limits")
}

type Tenths = Decimal(1)
type Hundredths = Decimal(2)

// Returns the text of an angle that has been rounded to `places`.
pub fn text_of(angle: Degrees, places: Places) -> Text {
  claim result.bytes == written(angle, places)

  match places {
    0 => "{angle.units / 1000}"
    1 => "{Tenths.units(angle.units / 100)}"
    2 => "{Hundredths.units(angle.units / 10)}"
    else => "{angle}"
  }
}

// How many thousandths of a degree the last digit stands for.
spec fn last_digit(places: Places) -> Int {
  match places {
    0 => 1000
    1 => 100
    2 => 10
    else => 1
  }
}

// Nothing is lost by writing these angles with that many places.
pub spec fn fit(angles: Angles, places: Places) -> Bool {
  angles.first.units % last_digit(places) == 0
    and angles.middle.units % last_digit(places) == 0
    and angles.last.units % last_digit(places) == 0
}

// `to` is the nearest that can be written. A half goes away from zero, unless that would put it
// more than half a turn from `previous`.
spec fn rounds_to(from: Degrees, to: Degrees, places: Places, previous: Degrees?) -> Bool {
  unit = last_digit(places)
  error = to.units - from.units
  to.units % unit == 0
    and -unit <= 2 * error <= unit
    and if 2 * error == unit or 2 * error == -unit {
      away = if from > 0 { from.units + unit / 2 } else { from.units - unit / 2 }
      would_jump = previous is some(before) and not (-180_000 <= away - before.units <= 180_000)
      (to.units == away) == not would_jump
    }
}

pub spec fn is_rounding(rounded: Angles, of: Angles, places: Places, previous: Angles?) -> Bool {
  rounds_to(of.first, rounded.first, places, previous?.first)
    and rounds_to(of.middle, rounded.middle, places, previous?.middle)
    and rounds_to(of.last, rounded.last, places, previous?.last)
}

// If two neighbors don't jump, then neither do their roundings.
pub proof fn rounding_never_jumps(
  start: Angles,
  end: Angles,
  rounded_start: Angles,
  rounded_end: Angles,
  places: Places,
  earlier: Angles?,
) {
  require within_half_turn(end, start)
  require is_rounding(rounded_start, start, places, earlier)
  require is_rounding(rounded_end, end, places, rounded_start)
  claim within_half_turn(rounded_end, rounded_start) by { cases places }
}

// The library's layout for a number with that many places. It has exactly that many digits after
// the point, no point if there are none, and a minus sign only if it's below zero.
pub spec fn written(angle: Degrees, places: Places) -> [u8] {
  fixed_point_text(angle.units / last_digit(places), places)
}
