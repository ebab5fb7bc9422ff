// Chooses the axis order and the angles that the old reader will play back most faithfully.
import ./angles { Angles, Degrees, Order }
import ./candidates
import ./motion { Motion, sample_count, share_at }
import ./move { Move, has_frames_of }
import ./peak
import ./playback { Limits, SwingLimit }
import ./shot { Shot }

// Deviations count in steps of this size, so that rounding noise seldom decides between two moves.
const deviation_grain: Degrees = 0.01

// In any order an angle can run a little ahead of the camera, which is no reason to change orders.
const spin_grain: Degrees = 1

// A peak is taken to be at most this many times the worst of the eighths. A smooth one is about 3%
// higher at most, and a full spin's 15%.
const peak_headroom = 1.2

// How bad a stretch of a move is. Each field only breaks ties in the ones above it.
data Cost {
  reversals: Int = 0,   // the half turns that go against their direction
  excess: Degrees = 0,  // the deviation beyond the swing limit, which is 0 if nothing is flagged
  deviation: Int = 0,   // all the deviation, in grains

  // The whole degrees by which an angle outruns the camera. Beside a pole, two angles can spin
  // against each other while the camera hardly strays.
  spin: Int = 0,

  // The squares of the first angle's steps. That angle is free on a pole, where this keeps it
  // still, or spreads its change evenly.
  twist: i128 = 0,
}

Cost is Ordered

fn Cost.plus(self, other: Cost) -> Cost {
  Cost {
    reversals: @reversals + other.reversals,
    excess: @excess + other.excess,
    deviation: @deviation + other.deviation,
    spin: @spin + other.spin,
    twist: @twist + other.twist,
  }
}

// Orders are compared without the twist, since each has a different first axis.
fn Cost.is_visibly_less(self, other: Cost) -> Bool {
  Cost { ..self, twist: 0 } < Cost { ..other, twist: 0 }
}

// Searching for a step's peak is slow, so that's only done where it could make the step a swing.
fn deviation_of(
  start: Angles,
  end: Angles,
  intended: Motion,
  order: Order,
  limit: SwingLimit,
) -> Degrees {
  seen = List.filled_by(sample_count, sample => start.blend(end, share_at(sample), order))
  var deviation = intended.deviation(seen)
  if angles.rounded(deviation) <= limit < angles.rounded(deviation * peak_headroom) {
    at_peak = intended.deviation_by(turn => peak.find(start, end, order, turn).gap)
    deviation = max(deviation, at_peak)
  }

  angles.rounded(deviation)
}

fn step_cost(start: Angles, end: Angles, intended: Motion, order: Order, limits: Limits) -> Cost {
  deviation = deviation_of(start, end, intended, order, limits.swing)
  outrun = start.longest_step_to(end) - angles.rounded(intended.degrees())
  Cost {
    reversals: if intended.is_reversed_by(start, end, order) { 1 } else { 0 },
    excess: max(deviation - limits.swing, 0),
    deviation: deviation.units / deviation_grain.units,
    spin: max(outrun, 0).units / spin_grain.units,
    twist: (end.first - start.first).units.pow(2),
  }
}

// The cheapest way to reach one of a frame's candidates. `angles` are the candidate's, unwrapped,
// and `from` is the position of the arrival that comes before it, on the previous frame.
data Arrival { cost: Cost, angles: Angles, from: Size }

fn cheapest_arrival(
  candidate: Angles,
  previous: [Arrival],
  cost_of_step: fn(Angles, Angles) -> Cost,
) -> Arrival {
  var ways = List<Arrival>()
  for from, start in previous {
    for end in candidate.unwrappings(start.angles) {
      ways.push(Arrival {
        cost: start.cost.plus(cost_of_step(start.angles, end)),
        angles: end,
        from,
      })
    }
  }

  cheapest(ways)
}

fn cheapest(arrivals: [Arrival]) -> Arrival {
  arrivals.min_by(arrival => arrival.cost) else panic("every frame has a candidate")
}

data Route { order: Order, cost: Cost, angles: List<Angles> }

// Finds the cheapest way through the whole shot's candidates, by Viterbi's algorithm.
fn cheapest_route(shot: Shot, order: Order, limits: Limits) -> Route {
  claim result.order == order and result.angles.size == shot.poses.size

  choices = candidates.for_each_frame(shot, order, limits.tolerance)
  var arrivals: List<List<Arrival>> = [
    choices[0].map(start => Arrival { cost: Cost {}, angles: start, from: 0 }),
  ]

  for at in 1..choices.size {
    intended = shot.motion_to(at)
    arrivals.push(choices[at].map(candidate => {
      cheapest_arrival(candidate, arrivals[at - 1], (start, end) => {
        step_cost(start, end, intended, order, limits)
      })
    }))
  }

  finish = cheapest(arrivals[arrivals.size - 1])
  var chosen = List.filled(arrivals.size, finish.angles), from = finish.from
  for at in reverse 0..arrivals.size - 1 {
    chosen[at] = arrivals[at][from].angles
    from = arrivals[at][from].from
  }

  Route { order, cost: finish.cost, angles: chosen }
}

// If several orders are equally good, the first of them is used.
pub fn plan(shot: Shot, permitted: [Order], limits: Limits) -> Move {
  require permitted.size > 0
  claim permitted.has(result.order)
  claim has_frames_of(result, shot) and result.places == 3

  var best = cheapest_route(shot, permitted[0], limits)
  for order in permitted[1..] {
    route = cheapest_route(shot, order, limits)
    if route.cost.is_visibly_less(best.cost) { best = route }
  }

  Move.new(shot, best.order, best.angles)
}
