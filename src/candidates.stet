// The angles that could be stored for each frame, leaving whole turns aside.
import ./angles { Angles, Degrees, Order, half_turn, quarter_turn }
import ./playback { Tolerance, rounding_allowance }
import ./shot { Shot }

pub fn for_each_frame(shot: Shot, order: Order, tolerance: Tolerance) -> List<List<Angles>> {
  claim result.size == shot.poses.size

  usual = shot.poses.map(pose => Angles.of(pose.orientation, order))
  var choices: List<List<Angles>> = usual.map(angles => [angles])
  for run in locked_runs(usual, tolerance) {
    for at in run.start..run.end {
      for first in first_angles_to_try(usual, run, at) {
        choices[at].push_unique(usual[at].on_pole(first, order))
      }
    }
  }

  // Flipping every frame of a move changes nothing that the reader shows. So the first frame is
  // never flipped, and starts the move where the old writer would.
  for at in 1..choices.size { choices[at] += choices[at].map(angles => angles.flipped()) }

  choices
}

// The frames from `start` up to `end` can all be moved onto a pole, within the tolerance.
data LockedRun { start: Size, end: Size }

fn locked_runs(usual: [Angles], tolerance: Tolerance) -> List<LockedRun> {
  var runs = List<LockedRun>()
  for at, angles in usual {
    if angles.distance_to_pole() + rounding_allowance > tolerance { continue }
    if edit runs.last() is some(run) and run.end == at {
      run.end = at + 1
    } else {
      runs.push(LockedRun { start: at, end: at + 1 })
    }
  }

  runs
}

// On a pole, any first angle would do for the frame itself. A neighbor's gives a straight way on or
// off the pole, and the ramp spreads the change between those two over the run.
fn first_angles_to_try(usual: [Angles], run: LockedRun, at: Size) -> List<Degrees> {
  var firsts: List<Degrees> = [ramp(usual, run, at)]
  if usual.get(at - 1) is some(previous) { firsts.push(previous.first) }
  if usual.get(at + 1) is some(next) { firsts.push(next.first) }
  firsts
}

fn ramp(usual: [Angles], run: LockedRun, at: Size) -> Degrees {
  before = usual.get(run.start - 1)?.first
  after = usual.get(run.end)?.first
  (some(from), some(to)) = (before, after) else return before else after else 0

  // A flip adds half a turn to the first angle, so the ramp never has to cover more than a quarter.
  rise = (to - from + quarter_turn).units.floor_mod(half_turn.units) - quarter_turn.units
  from + Degrees.units(rise * (at - run.start + 1) / (run.end - run.start + 1))
}
