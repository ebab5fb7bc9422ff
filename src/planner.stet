// Chooses the axis order and the angles that the old reader will play back most faithfully.
import ./angles { Angles, Degrees }
import ./candidates
import ./limits { Limits, SwingLimit }
import ./motion { Motion, sample_count, share_at }
import ./move { Move, has_frames_of }
import ./order { Order }
import ./peak
import ./shot { Shot }
import ./unwrapping { unwrappings }

// Deviations count in steps of this size, so that rounding noise seldom decides between two moves.
const deviation_grain: Degrees = 0.01

// In any order an angle can run a little ahead of the camera, which is no reason to change orders.
const spin_grain: Degrees = 1

// A peak is taken to be at most this many times the worst of the eighths. A smooth one is about 3%
// higher at most, and a full spin's 15%.
const peak_headroom = 1.2

// How bad a stretch of a move is. Each field only breaks ties in the ones above it.
data Cost {
  reversals: Int = 0,   // the half turns that go against their direction
  excess: Degrees = 0,  // the deviation beyond the swing limit, which is 0 if nothing is flagged
  deviation: Int = 0,   // all the deviation, in grains

  // The whole degrees by which an angle outruns the camera. Beside a pole, two angles can spin
  // against each other while the camera hardly strays.
  spin: Int = 0,

  // The squares of the first angle's steps. That angle is free on a pole, where this keeps it
  // still, or spreads its change evenly.
  twist: i128 = 0,
}

Cost is Ordered

fn Cost.plus(self, other: Cost) -> Cost {
  Cost {
    reversals: @reversals + other.reversals,
    excess: @excess + other.excess,
    deviation: @deviation + other.deviation,
    spin: @spin + other.spin,
    twist: @twist + other.twist,
  }
}

// Orders are compared without the twist, since each has a different first axis.
fn Cost.is_visibly_less(self, other: Cost) -> Bool {
  Cost { ..self, twist: 0 } < Cost { ..other, twist: 0 }
}

// Searching for a step's peak is slow, so that's only done where it could make the step a swing.
fn deviation_of(
  start: Angles,
  end: Angles,
  intended: Motion,
  order: Order,
  limit: SwingLimit,
) -> Degrees {
  seen = List.filled_by(sample_count, sample => start.blend(end, share_at(sample), order))
  at_eighths = intended.deviation(seen)
  size = angles.rounded(at_eighths)
  if not (size <= limit < angles.rounded(at_eighths * peak_headroom)) { return size }

  turn = intended.nearest_turn(start, end, order)
  top = peak.find_above(start, end, order, turn, most_at_same_cost(size, limit)) else return size
  max(size, angles.rounded(top.gap))
}

// Returns the largest deviation that costs no more than `size`, which is within the limit. That's
// the last one in its grain, unless the limit comes first.
fn most_at_same_cost(size: Degrees, limit: SwingLimit) -> Degrees {
  next_grain = size - size % deviation_grain + deviation_grain
  min(next_grain - Degrees.units(1), limit)
}

// How closely a step has been looked at. A closer look takes longer, and never lowers its cost.
type Look = angles_only | halfway | whole

fn step_cost(
  start: Angles,
  end: Angles,
  intended: Motion,
  order: Order,
  limits: Limits,
  look: Look = :whole,
) -> Cost {
  deviation: Degrees = match look {
    :angles_only => 0
    :halfway => angles.rounded(intended.deviation_halfway(start.blend(end, 0.5, order)))
    :whole => deviation_of(start, end, intended, order, limits.swing)
  }

  outrun = start.longest_step_to(end) - intended.degrees
  Cost {
    reversals: if intended.is_reversed_by(start, end, order) { 1 } else { 0 },
    excess: max(deviation - limits.swing, 0),
    deviation: deviation.units / deviation_grain.units,
    spin: max(outrun, 0).units / spin_grain.units,
    twist: (end.first - start.first).units.pow(2),
  }
}

// The cheapest way to reach one of a frame's candidates. `angles` are the candidate's, unwrapped,
// and `from` is the position of the arrival that comes before it, on the previous frame.
data Arrival { cost: Cost, angles: Angles, from: Size }

// Beside a pole there are many ways, so only the one that seems cheapest gets a closer look. Once
// that's one that has been seen whole, no other can beat it.
fn cheapest_arrival(
  candidate: Angles,
  previous: [Arrival],
  cost_of_step: fn(Angles, Angles, Look) -> Cost,
) -> Arrival {
  var ways = List<(Arrival, Look)>()
  for from, start in previous {
    for end in unwrappings(candidate, start.angles) {
      cost = start.cost.plus(cost_of_step(start.angles, end, :angles_only))
      ways.push((Arrival { cost, angles: end, from }, :angles_only))
    }
  }

  loop {
    at = ways.find_min_by(way => way.0.cost) else panic("every frame has a candidate")
    (way, look) = ways[at]
    closer: Look = match look {
      :angles_only => :halfway
      :halfway => :whole
      :whole => return way
    }

    start = previous[way.from]
    cost = start.cost.plus(cost_of_step(start.angles, way.angles, closer))
    ways[at] = (Arrival { ..way, cost }, closer)
  }
}

fn cheapest(arrivals: [Arrival]) -> Arrival {
  arrivals.min_by(arrival => arrival.cost) else panic("every frame has a candidate")
}

fn can_beat(arrivals: [Arrival], to_beat: Cost?) -> Bool {
  rival = to_beat else return true
  cheapest(arrivals).cost.is_visibly_less(rival)
}

data Route { order: Order, cost: Cost, angles: List<Angles> }

// Finds the cheapest way through the whole shot's candidates, by Viterbi's algorithm. It gives up
// as soon as that can't cost visibly less than `to_beat`.
fn cheapest_route(shot: Shot, order: Order, limits: Limits, to_beat: Cost? = none) -> Route? {
  claim if result is some(route) {
    route.order == order and route.angles.size == shot.poses.size
  }

  choices = candidates.for_each_frame(shot, order, limits.tolerance)
  var arrivals: List<List<Arrival>> = [
    choices[0].map(start => Arrival { cost: Cost {}, angles: start, from: 0 }),
  ]

  for at in 1..choices.size {
    if not can_beat(arrivals[at - 1], to_beat) { return none }
    intended = shot.motion_to(at)
    arrivals.push(choices[at].map(candidate => {
      cheapest_arrival(candidate, arrivals[at - 1], (start, end, look) => {
        step_cost(start, end, intended, order, limits, look)
      })
    }))
  }

  if not can_beat(arrivals[arrivals.size - 1], to_beat) { return none }
  finish = cheapest(arrivals[arrivals.size - 1])
  var chosen = List.filled(arrivals.size, finish.angles), from = finish.from
  for at in reverse 0..arrivals.size - 1 {
    chosen[at] = arrivals[at][from].angles
    from = arrivals[at][from].from
  }

  Route { order, cost: finish.cost, angles: chosen }
}

// If several orders are equally good, the first of them is used.
pub fn plan(shot: Shot, permitted: [Order], limits: Limits) -> Move {
  require permitted.size > 0
  claim permitted.has(result.order)
  claim has_frames_of(result, shot) and result.places == 3

  var best = cheapest_route(shot, permitted[0], limits) else panic("it has nothing to beat")
  for order in permitted[1..] {
    if cheapest_route(shot, order, limits, best.cost) is some(route) { best = route }
  }

  Move.new(shot, best.order, best.angles)
}
