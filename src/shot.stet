// A shot is the command's input: the camera's orientation on each of its frames.
import csv
import ./motion { Direction, Motion }
import ./orientation { Orientation }

// The old reader takes a time as a float. Not far beyond this, that can't hold an eighth of a
// frame.
pub const max_frame = 100_000_000_000_000

pub type Frame = Int where -max_frame <= it <= max_frame
pub data Pose { frame: Frame, orientation: Orientation }

pub type Shot {
  pub readonly poses: List<Pose>,

  // For each step, which way round it goes if it's half a turn, or none if either way will do.
  pub readonly directions: List<Direction?>,
}
  claim @poses.size > 0 and @directions.size == @poses.size - 1
  claim every at in 1..@poses.size { @poses[at - 1].frame < @poses[at].frame }

pub type ShotError =
  | no_frames
  | repeated_frame(Frame)
  | no_orientation(Frame)
  | line_break_in_cell(line: Int)

pub ShotError is Shown {
  fn text(self) -> LogLine {
    match self {
      :no_frames => "the shot has no frames"
      :repeated_frame(frame) => "frame {frame} appears more than once"
      :no_orientation(frame) => "frame {frame}: the quaternion is zero or isn't finite"
      :line_break_in_cell(line) =>
        "a quote isn't closed, on line {line} (a cell can't hold a line break)"
    }
  }
}

// The poses may come in any order.
pub fn Shot.new(poses: [Pose]) -> Shot {
  claim if succeeds {
    is_permutation(result.poses, poses) and is_undirected(result)
  }

  claim succeeds == (poses.size > 0 and has_distinct_frames(poses))

  if poses.is_empty() { fail ShotError.no_frames }
  sorted = poses.sorted_by(pose => pose.frame)
  for at in 1..sorted.size {
    if sorted[at - 1].frame == sorted[at].frame { fail ShotError.repeated_frame(sorted[at].frame) }
  }

  Shot { poses: sorted, directions: List.filled(sorted.size - 1, none) }
}

pub fn Shot.with_directions(self, take directions: List<Direction?>) -> Shot {
  proved require directions.size == @poses.size - 1
  claim identical(result.poses, @poses) and identical(result.directions, directions)

  Shot { poses: @poses, directions }
}

// Returns the intended motion on the step that ends at `poses[at]`.
pub fn Shot.motion_to(self, at: Size) -> Motion {
  (start, end) = (@poses[at - 1].orientation, @poses[at].orientation)
  direction = @directions[at - 1] else return Motion.between(start, end)
  Motion.directed(start, end, direction)
}

pub spec fn is_undirected(shot: Shot) -> Bool {
  every direction in shot.directions { direction is none }
}

spec fn has_distinct_frames(poses: [Pose]) -> Bool {
  every j in 0..poses.size {
    every i in 0..j { poses[i].frame != poses[j].frame }
  }
}

data Row { frame: Frame, qw: F64, qx: F64, qy: F64, qz: F64 }
Row is csv.Csv

pub fn Shot.from_csv(text: Str) -> Shot {
  // Each row is in the shot, with its own orientation, and nothing else is.
  claim if succeeds {
    any csv.decode<Row>(decoded, _, _) returned rows {
      decoded == text
        and any Shot.new(poses) returned made {
          identical(made, result)
            and poses.size == rows.size
            and every at, row in rows { is_pose_of(poses[at], row) }
        }
    }
  }

  // CSV lets a quoted cell span lines, so two ditto marks would make a note of the frames between.
  if text.lines().find_where(line => breaks_inside_quotes(line)) is some(at) {
    fail ShotError.line_break_in_cell(at + 1)
  }

  rows = csv.decode<Row>(text, ',', csv.RecordOptions { trim_cells: true })
  Shot.new(rows.map(row => {
    pointing = orientation.from_parts(row.qw, row.qx, row.qy, row.qz)
      else fail ShotError.no_orientation(row.frame)
    Pose { frame: row.frame, orientation: pointing }
  }))
}

// Returns true if a row that begins on this line has a quoted cell that runs past its end, or holds
// a CR. Any other fault is left for `csv.decode` to report.
fn breaks_inside_quotes(line: Str) -> Bool {
  if not line.has('"') { return false }
  _ = csv.rows(line, ',') catch e { return e.kind is :unclosed_quote }
  line.has('\r')
}

spec fn is_pose_of(pose: Pose, row: Row) -> Bool {
  pose.frame == row.frame
    and orientation.from_parts(row.qw, row.qx, row.qy, row.qz) is some(given)
    and identical(pose.orientation, given)
}
