// The three rounded angles that a move file stores for a frame, and what they mean.
import extra/space { Quat }
import ./order { Order }
import ./orientation { Orientation }

pub type Degrees = Decimal(3)

pub const quarter_turn: Degrees = 90
pub const half_turn: Degrees = 180
pub const full_turn: Degrees = 360

// The angles are in the order that they're applied, whichever axes those are.
pub data Angles { first: Degrees, middle: Degrees, last: Degrees }

// Returns the angles as a file lists them, about x, y and z.
pub fn Angles.columns(self, order: Order) -> [Degrees; 3] {
  claim result[0] == @about('x', order)
    and result[1] == @about('y', order)
    and result[2] == @about('z', order)

  match order {
    :xyz => [@first, @middle, @last]
    :xzy => [@first, @last, @middle]
    :yxz => [@middle, @first, @last]
    :yzx => [@last, @first, @middle]
    :zxy => [@middle, @last, @first]
    :zyx => [@last, @middle, @first]
  }
}

pub fn Angles.from_columns(columns: [Degrees; 3], order: Order) -> Angles {
  claim result.about('x', order) == columns[0]
    and result.about('y', order) == columns[1]
    and result.about('z', order) == columns[2]

  [x, y, z] = columns
  match order {
    :xyz => Angles { first: x, middle: y, last: z }
    :xzy => Angles { first: x, middle: z, last: y }
    :yxz => Angles { first: y, middle: x, last: z }
    :yzx => Angles { first: y, middle: z, last: x }
    :zxy => Angles { first: z, middle: x, last: y }
    :zyx => Angles { first: z, middle: y, last: x }
  }
}

// The angle about an axis, going by where its letter stands in the order's name.
pub spec fn Angles.about(self, axis: u8, order: Order) -> Degrees {
  if order.name[0] == axis { @first } else if order.name[1] == axis { @middle } else { @last }
}

// Returns the usual angles for an orientation: the middle within 90°, and the others within 180°.
pub fn Angles.of(pointing: Orientation, order: Order) -> Angles {
  (last, middle, first) = pointing.to_euler(order.about_moving_axes)
  Angles {
    first: rounded(first.to_degrees()),
    middle: rounded(middle.to_degrees()),
    last: rounded(last.to_degrees()),
  }
}

pub fn rounded(degrees: F64) -> Degrees {
  Degrees.from_float(degrees, :half_even) else panic("an orientation's angles are finite")
}

// Returns the other angles for the same orientation, which go over the pole of the middle axis.
pub fn Angles.flipped(self) -> Angles {
  Angles { first: @first + half_turn, middle: half_turn - @middle, last: @last + half_turn }
}

// Returns the angles that are as far from `to`, on each axis, as these are from `from`.
pub fn Angles.shifted(self, from: Angles, to: Angles) -> Angles {
  Angles {
    first: to.first + (@first - from.first),
    middle: to.middle + (@middle - from.middle),
    last: to.last + (@last - from.last),
  }
}

// Returns the farthest that any one angle has to go to reach `end`.
pub fn Angles.longest_step_to(self, end: Angles) -> Degrees {
  max((end.first - @first).abs(), max((end.middle - @middle).abs(), (end.last - @last).abs()))
}

// Returns which way these angles point the camera.
pub fn Angles.orientation(self, order: Order) -> Orientation {
  Quat.from_euler(
    order.about_moving_axes,
    F64(@last).to_radians(),
    F64(@middle).to_radians(),
    F64(@first).to_radians(),
  )
}

// Returns the orientation at `share` of the way along a straight line from these angles to `end`.
pub fn Angles.blend(self, end: Angles, share: F64, order: Order) -> Orientation {
  Quat.from_euler(
    order.about_moving_axes,
    radians_along(@last, end.last, share),
    radians_along(@middle, end.middle, share),
    radians_along(@first, end.first, share),
  )
}

// Returns one angle at `share` of the way along that line.
pub fn radians_along(start: Degrees, end: Degrees, share: F64) -> F64 {
  (F64(start) + F64(end - start) * share).to_radians()
}
