// Chooses the axis order and the angles that the old reader will play back most faithfully.
import ./angles { Angles, Degrees, Order }
import ./candidates
import ./motion { Motion, sample_count, share_at }
import ./move { Move, has_frames_of }
import ./playback { Limits }
import ./shot { Shot }

// Deviations count in steps of this size, so that rounding noise seldom decides between two moves.
const deviation_grain: Degrees = 0.01

// How bad a stretch of a move is. Each field only breaks ties in the ones above it.
data Cost {
  excess: Degrees = 0,  // the deviation beyond the swing limit, which is 0 if nothing is flagged
  deviation: Int = 0,   // all the deviation, in grains
  travel: i128 = 0,     // the squares of the angles' steps, which are least when they're even
}

Cost is Ordered

fn Cost.plus(self, other: Cost) -> Cost {
  Cost {
    excess: @excess + other.excess,
    deviation: @deviation + other.deviation,
    travel: @travel + other.travel,
  }
}

fn step_cost(start: Angles, next: Angles, intended: Motion, order: Order, limits: Limits) -> Cost {
  end = next.unwrapped(start)
  seen = List.filled_by(sample_count, sample => start.blend(end, share_at(sample), order))
  deviation = angles.rounded(intended.deviation(seen))
  steps = [end.first - start.first, end.middle - start.middle, end.last - start.last]
  Cost {
    excess: max(deviation - limits.swing, 0),
    deviation: deviation.units / deviation_grain.units,
    travel: steps.sum(step => step.units * step.units),
  }
}

// The cheapest way to reach one of a frame's candidates, and the previous frame's candidate on it.
data Arrival { cost: Cost, from: Size }

data Route { order: Order, cost: Cost, angles: List<Angles> }

// Finds the cheapest way through the whole shot's candidates, by Viterbi's algorithm.
fn cheapest_route(shot: Shot, order: Order, limits: Limits) -> Route {
  claim result.order == order and result.angles.size == shot.poses.size

  choices = candidates.for_each_frame(shot, order)
  var costs = choices[0].map(_ => Cost {})
  var came_from = List<List<Size>>()
  for at in 1..choices.size {
    intended = Motion.between(shot.poses[at - 1].orientation, shot.poses[at].orientation)
    arrivals = choices[at].map(next => {
      ways = List.filled_by(costs.size, from => {
        costs[from].plus(step_cost(choices[at - 1][from], next, intended, order, limits))
      })

      from = find_cheapest(ways)
      Arrival { cost: ways[from], from }
    })

    costs = arrivals.map(arrival => arrival.cost)
    came_from.push(arrivals.map(arrival => arrival.from))
  }

  var choice = find_cheapest(costs)
  cost = costs[choice]
  var chosen = List<Angles>()
  for at in reverse 0..choices.size {
    chosen.push(choices[at][choice])
    if at > 0 { choice = came_from[at - 1][choice] }
  }

  chosen.reverse()
  Route { order, cost, angles: chosen }
}

fn find_cheapest(costs: [Cost]) -> Size {
  costs.find_min_by(cost => cost) else panic("every frame has a candidate")
}

// If several orders are equally good, the first of them is used.
pub fn plan(shot: Shot, permitted: [Order], limits: Limits) -> Move {
  require permitted.size > 0
  claim permitted.has(result.order)
  claim has_frames_of(result, shot)

  var best = cheapest_route(shot, permitted[0], limits)
  for order in permitted[1..] {
    route = cheapest_route(shot, order, limits)
    if route.cost < best.cost { best = route }
  }

  Move.new(shot, best.order, best.angles)
}
