// The motion that the artist intended between two frames: an even turn about one axis, the shorter
// way round.
import math { tau }
import vectors { Vec3 }
import extra/space { Quat }
import ./orientation { Orientation, degrees_between }

// A step from one frame to the next is sampled at both ends, and at each eighth between them.
pub const sample_count = 9

// Two frames that are this many degrees apart, or more, don't say which way round the camera went.
const about_half_turn = 179.998

pub fn share_at(sample: Int) -> F64 { F64(sample) / F64(sample_count - 1) }

pub type Motion { path: List<Orientation>, opposite_path: List<Orientation>? }

pub fn Motion.between(start: Orientation, end: Orientation) -> Motion {
  turn = start.inverse().times(end).to_rotation_vector()
  is_ambiguous = turn.length().to_degrees() >= about_half_turn
  Motion {
    path: sampled(start, turn),
    opposite_path: if is_ambiguous {
      sampled(start, turn.scale(1.0 - tau / turn.length()))
    } else {
      none
    },
  }
}

fn sampled(start: Orientation, turn: Vec3<F64>) -> List<Orientation> {
  List.filled_by(sample_count, sample => {
    start.times(Quat.from_rotation_vector(turn.scale(share_at(sample))))
  })
}

// Returns how many degrees the samples in `seen` stray from this motion, at their worst.
pub fn Motion.deviation(self, seen: [Orientation]) -> F64 {
  require seen.size == sample_count

  gap = widest_gap(@path, seen)
  if @opposite_path is some(opposite) { min(gap, widest_gap(opposite, seen)) } else { gap }
}

fn widest_gap(path: [Orientation], seen: [Orientation]) -> F64 {
  var widest = 0.0
  for sample, intended in path {
    widest = max(widest, degrees_between(intended, seen[sample]))
  }

  widest
}
