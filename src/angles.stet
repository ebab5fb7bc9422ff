// The three rounded angles that a move file stores for a frame, and what they mean.
import vectors { Vec3 }
import extra/space { EulerOrder, Quat }
import ./orientation { Orientation }

pub type Degrees = Decimal(3)

// How many digits a file has after each angle's point.
pub type Places = Int where 0 <= it <= 3
pub const all_places: Places = 3

pub const quarter_turn: Degrees = 90
pub const half_turn: Degrees = 180
pub const full_turn: Degrees = 360

// Which turn is made first, second and last, about the world's fixed axes. The library names an
// order by axes that move with the camera, which is the same three turns in reverse. An order is
// cyclic if it follows x, y, z, x.
pub table Order | about_moving_axes: EulerOrder | is_cyclic: Bool {
  xyz           | :zyx                          | true
  xzy           | :yzx                          | false
  yxz           | :zxy                          | false
  yzx           | :xzy                          | true
  zxy           | :yxz                          | true
  zyx           | :xyz                          | false
}

// The angles are in the order that they're applied, whichever axes those are.
pub data Angles { first: Degrees, middle: Degrees, last: Degrees }

// Returns the angles as a file lists them, about x, y and z.
pub fn Angles.columns(self, order: Order) -> [Degrees; 3] {
  claim result[0] == @about('x', order)
    and result[1] == @about('y', order)
    and result[2] == @about('z', order)

  match order {
    :xyz => [@first, @middle, @last]
    :xzy => [@first, @last, @middle]
    :yxz => [@middle, @first, @last]
    :yzx => [@last, @first, @middle]
    :zxy => [@middle, @last, @first]
    :zyx => [@last, @middle, @first]
  }
}

pub fn Angles.from_columns(columns: [Degrees; 3], order: Order) -> Angles {
  claim result.about('x', order) == columns[0]
    and result.about('y', order) == columns[1]
    and result.about('z', order) == columns[2]

  [x, y, z] = columns
  match order {
    :xyz => Angles { first: x, middle: y, last: z }
    :xzy => Angles { first: x, middle: z, last: y }
    :yxz => Angles { first: y, middle: x, last: z }
    :yzx => Angles { first: y, middle: z, last: x }
    :zxy => Angles { first: z, middle: x, last: y }
    :zyx => Angles { first: z, middle: y, last: x }
  }
}

// The angle about an axis, going by where its letter stands in the order's name.
pub spec fn Angles.about(self, axis: u8, order: Order) -> Degrees {
  if order.name[0] == axis { @first } else if order.name[1] == axis { @middle } else { @last }
}

// Returns the usual angles for an orientation: the middle within 90°, and the others within 180°.
pub fn Angles.of(pointing: Orientation, order: Order) -> Angles {
  (last, middle, first) = pointing.to_euler(order.about_moving_axes)
  Angles {
    first: rounded(first.to_degrees()),
    middle: rounded(middle.to_degrees()),
    last: rounded(last.to_degrees()),
  }
}

pub fn rounded(degrees: F64) -> Degrees {
  Degrees.from_float(degrees, :half_even) else panic("an orientation's angles are finite")
}

// Returns the other angles for the same orientation, which go over the pole of the middle axis.
pub fn Angles.flipped(self) -> Angles {
  Angles { first: @first + half_turn, middle: half_turn - @middle, last: @last + half_turn }
}

// At a pole, where the middle angle is 90° or -90°, the first and last axes line up. That's gimbal
// lock. There the first angle can be anything, as long as the last makes up for it.
//
// Moves the usual angles onto the nearer pole, and gives them a new first angle.
pub fn Angles.on_pole(self, first: Degrees, order: Order) -> Angles {
  is_upper = @middle > 0
  shift = first - @first
  Angles {
    first,
    middle: if is_upper { quarter_turn } else { -quarter_turn },
    last: if is_upper == order.is_cyclic { @last + shift } else { @last - shift },
  }
}

// Returns the first angle that these ones should have on their pole, for the straightest way to or
// from `neighbor`. An even turn shares its roll equally between the first and last angles.
pub fn Angles.first_facing(self, neighbor: Angles, order: Order) -> Degrees {
  roll = unwrap(@on_pole(neighbor.first, order).last, neighbor.last) - neighbor.last
  half = Degrees.units(roll.units / 2)
  if (@middle > 0) == order.is_cyclic { neighbor.first - half } else { neighbor.first + half }
}

// Returns the angles that are as far from `to`, on each axis, as these are from `from`.
pub fn Angles.shifted(self, from: Angles, to: Angles) -> Angles {
  Angles {
    first: to.first + (@first - from.first),
    middle: to.middle + (@middle - from.middle),
    last: to.last + (@last - from.last),
  }
}

// Returns how far `on_pole` turns the camera.
pub fn Angles.distance_to_pole(self) -> Degrees { quarter_turn - @middle.abs() }

// Returns how far the three angles have to go to reach `end`, added up.
pub fn Angles.distance_to(self, end: Angles) -> Degrees {
  (end.first - @first).abs() + (end.middle - @middle).abs() + (end.last - @last).abs()
}

// Returns the farthest that any one angle has to go to reach `end`.
pub fn Angles.longest_step_to(self, end: Angles) -> Degrees {
  max((end.first - @first).abs(), max((end.middle - @middle).abs(), (end.last - @last).abs()))
}

// Returns the orientation at `share` of the way along a straight line from these angles to `end`.
pub fn Angles.blend(self, end: Angles, share: F64, order: Order) -> Orientation {
  Quat.from_euler(
    order.about_moving_axes,
    radians_along(@last, end.last, share),
    radians_along(@middle, end.middle, share),
    radians_along(@first, end.first, share),
  )
}

// Returns how fast that blend is turning, in radians a step about the world's axes.
pub fn Angles.velocity(self, end: Angles, share: F64, order: Order) -> Vec3<F64> {
  (first, middle, last) = (axis_of(order.name[0]), axis_of(order.name[1]), axis_of(order.name[2]))
  last_turn = Quat.from_rotation_vector(last.scale(radians_along(@last, end.last, share)))
  @blend(end, share, order).rotate(first).scale(F64(end.first - @first).to_radians())
    + last_turn.rotate(middle).scale(F64(end.middle - @middle).to_radians())
    + last.scale(F64(end.last - @last).to_radians())
}

fn axis_of(letter: u8) -> Vec3<F64> {
  match letter {
    'x' => Vec3 { x: 1.0, y: 0.0, z: 0.0 }
    'y' => Vec3 { x: 0.0, y: 1.0, z: 0.0 }
    else => Vec3 { x: 0.0, y: 0.0, z: 1.0 }
  }
}

// Returns the most that the velocity can change in a step, as each axis is carried round by the
// later turns. On a pole, the last turn leaves the first axis where it is.
pub fn Angles.acceleration(self, end: Angles) -> F64 {
  first = F64(end.first - @first).to_radians().abs()
  middle = F64(end.middle - @middle).to_radians().abs()
  last = F64(end.last - @last).to_radians().abs()
  off_pole = min(radians_along(@middle, end.middle, 0.5).cos().abs() + middle / 2.0, 1.0)
  middle * (first + last) + first * last * off_pole
}

fn radians_along(start: Degrees, end: Degrees, share: F64) -> F64 {
  (F64(start) + F64(end - start) * share).to_radians()
}

// Adds whole turns to each angle, to bring it within half a turn of the one before.
pub fn Angles.unwrapped(self, previous: Angles) -> Angles {
  claim differ_by_whole_turns(result, self)
  claim within_half_turn(result, previous)
  claim if within_half_turn(self, previous) { result == self }

  Angles {
    first: unwrap(@first, previous.first),
    middle: unwrap(@middle, previous.middle),
    last: unwrap(@last, previous.last),
  }
}

// Returns every way to unwrap these angles. A step of exactly half a turn can go in either
// direction.
pub fn Angles.unwrappings(self, previous: Angles) -> List<Angles> {
  nearest = @unwrapped(previous)
  var all = List<Angles>()
  for first in both_ways(nearest.first, previous.first) {
    for middle in both_ways(nearest.middle, previous.middle) {
      for last in both_ways(nearest.last, previous.last) {
        all.push(Angles { first, middle, last })
      }
    }
  }

  all
}

fn both_ways(angle: Degrees, previous: Degrees) -> List<Degrees> {
  step = angle - previous
  if step.abs() == half_turn { [angle, previous - step] } else { [angle] }
}

fn unwrap(angle: Degrees, previous: Degrees) -> Degrees {
  step = (angle - previous) % full_turn
  if step > half_turn { return previous + step - full_turn }
  if step < -half_turn { return previous + step + full_turn }
  previous + step
}

// Rounds each angle, with halves going away from zero. But that would take -0.5 and 179.5 to -1 and
// 180, so a half goes the other way if it would jump from `previous`, which is already rounded.
pub fn Angles.to_places(self, places: Places, previous: Angles?) -> Angles {
  claim is_rounding(result, self, places, previous)

  Angles {
    first: round_after(@first, previous?.first, places),
    middle: round_after(@middle, previous?.middle, places),
    last: round_after(@last, previous?.last, places),
  }
}

fn round_after(angle: Degrees, previous: Degrees?, places: Places) -> Degrees {
  claim rounds_to(angle, result, places, previous)

  away = round(angle, places, :half_up)
  would_jump = previous is some(before) and (away - before).abs() > half_turn
  if would_jump { round(angle, places, :half_down) } else { away }
}

fn round(angle: Degrees, places: Places, rounding: Round) -> Degrees {
  angle.round(places, rounding) else panic("an angle is far from a Decimal's limits")
}

type Tenths = Decimal(1)
type Hundredths = Decimal(2)

// Returns the text of an angle that has been rounded to `places`.
pub fn text_of(angle: Degrees, places: Places) -> Text {
  claim result.bytes == written(angle, places)

  match places {
    0 => "{angle.units / 1000}"
    1 => "{Tenths.units(angle.units / 100)}"
    2 => "{Hundredths.units(angle.units / 10)}"
    else => "{angle}"
  }
}

// These two count in thousandths of a degree, and share no constant with the code.
pub spec fn within_half_turn(a: Angles, b: Angles) -> Bool {
  -180_000 <= a.first.units - b.first.units <= 180_000
    and -180_000 <= a.middle.units - b.middle.units <= 180_000
    and -180_000 <= a.last.units - b.last.units <= 180_000
}

pub spec fn differ_by_whole_turns(a: Angles, b: Angles) -> Bool {
  (a.first.units - b.first.units) % 360_000 == 0
    and (a.middle.units - b.middle.units) % 360_000 == 0
    and (a.last.units - b.last.units) % 360_000 == 0
}

// How many thousandths of a degree the last digit stands for.
spec fn last_digit(places: Places) -> Int {
  match places {
    0 => 1000
    1 => 100
    2 => 10
    else => 1
  }
}

// Nothing is lost by writing these angles with that many places.
pub spec fn fit(angles: Angles, places: Places) -> Bool {
  angles.first.units % last_digit(places) == 0
    and angles.middle.units % last_digit(places) == 0
    and angles.last.units % last_digit(places) == 0
}

// `to` is the nearest that can be written. A half goes away from zero, unless that would put it
// more than half a turn from `previous`.
spec fn rounds_to(from: Degrees, to: Degrees, places: Places, previous: Degrees?) -> Bool {
  unit = last_digit(places)
  error = to.units - from.units
  to.units % unit == 0
    and -unit <= 2 * error <= unit
    and if 2 * error == unit or 2 * error == -unit {
      away = if from > 0 { from.units + unit / 2 } else { from.units - unit / 2 }
      would_jump = previous is some(before) and not (-180_000 <= away - before.units <= 180_000)
      (to.units == away) == not would_jump
    }
}

pub spec fn is_rounding(rounded: Angles, of: Angles, places: Places, previous: Angles?) -> Bool {
  rounds_to(of.first, rounded.first, places, previous?.first)
    and rounds_to(of.middle, rounded.middle, places, previous?.middle)
    and rounds_to(of.last, rounded.last, places, previous?.last)
}

// If two neighbors don't jump, then neither do their roundings.
pub proof fn rounding_never_jumps(
  start: Angles,
  end: Angles,
  rounded_start: Angles,
  rounded_end: Angles,
  places: Places,
  earlier: Angles?,
) {
  require within_half_turn(end, start)
  require is_rounding(rounded_start, start, places, earlier)
  require is_rounding(rounded_end, end, places, rounded_start)
  claim within_half_turn(rounded_end, rounded_start) by { cases places }
}

// The library's layout for a number with that many places. It has exactly that many digits after
// the point, no point if there are none, and a minus sign only if it's below zero.
pub spec fn written(angle: Degrees, places: Places) -> [u8] {
  fixed_point_text(angle.units / last_digit(places), places)
}
