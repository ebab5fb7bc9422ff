// The angles that could be stored for each frame, leaving whole turns aside.
import ./angles { Angles, Degrees, half_turn, quarter_turn }
import ./limits { Tolerance }
import ./order { Order }
import ./pole { can_reach_pole, first_facing, on_pole }
import ./shot { Shot }

pub fn for_each_frame(shot: Shot, order: Order, tolerance: Tolerance) -> List<List<Angles>> {
  claim result.size == shot.poses.size

  usual = shot.poses.map(pose => Angles.of(pose.orientation, order))
  var choices: List<List<Angles>> = usual.map(angles => [angles])
  for run in locked_runs(usual, tolerance) {
    for at in run.start..run.end {
      for first in first_angles_to_try(usual, run, at, order) {
        choices[at].push_unique(on_pole(usual[at], first, order))
      }
    }
  }

  // Flipping every frame of a move changes nothing that the reader shows. So the first frame is
  // never flipped, and starts the move where the old writer would.
  for at in 1..choices.size { choices[at] += choices[at].map(angles => angles.flipped()) }

  choices
}

// The frames from `start` up to `end` can all be moved onto a pole, within the tolerance.
data LockedRun { start: Size, end: Size }

fn locked_runs(usual: [Angles], tolerance: Tolerance) -> List<LockedRun> {
  var runs = List<LockedRun>()
  for at, angles in usual {
    if not can_reach_pole(angles, tolerance) { continue }
    if edit runs.last() is some(run) and run.end == at {
      run.end = at + 1
    } else {
      runs.push(LockedRun { start: at, end: at + 1 })
    }
  }

  runs
}

// On a pole, any first angle would do for the frame itself. The ramp spreads the change between the
// way on and the way off over the run. But any neighbor may stay off the pole, even one in the run,
// so there's also the straightest way to each, and the compromise at which both stray equally.
fn first_angles_to_try(usual: [Angles], run: LockedRun, at: Size, order: Order) -> List<Degrees> {
  ways = [at - 1, at + 1].filter_map(beside => way_to(usual, at, beside, order))
  var firsts: List<Degrees> = [ramp(usual, run, at, order)]
  for way in ways { firsts.push(way.first) }
  if ways is [on, off] {
    firsts.push(part_way(on.first, off.first, off.tilt.units, (on.tilt + off.tilt).units))
  }

  firsts
}

// The straightest way from a pole to a neighbor starts from `first`. Any other strays in proportion
// to `tilt`, which is how far the neighbor is from that pole.
data Way { first: Degrees, tilt: Degrees }

// Returns none if the shot has no frame `beside`, or it's on the same pole, where all ways are
// straight.
fn way_to(usual: [Angles], at: Size, beside: Int, order: Order) -> Way? {
  neighbor = try usual.get(beside)
  tilt = (on_pole(usual[at], 0, order).middle - neighbor.middle).abs()
  if tilt == 0 { return none }
  Way { first: first_facing(usual[at], neighbor, order), tilt }
}

fn ramp(usual: [Angles], run: LockedRun, at: Size, order: Order) -> Degrees {
  on = way_to(usual, run.start, run.start - 1, order)?.first
  off = way_to(usual, run.end - 1, run.end, order)?.first
  (some(from), some(to)) = (on, off) else return on else off else 0
  part_way(from, to, at - run.start, max(run.end - run.start - 1, 1))
}

// A flip adds half a turn to the first angle, so the whole way is never more than a quarter.
fn part_way(from: Degrees, to: Degrees, part: Int, whole: Int) -> Degrees {
  rise = (to - from + quarter_turn).units.floor_mod(half_turn.units) - quarter_turn.units
  from + Degrees.units(rise * part / whole)
}
