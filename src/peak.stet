// Finds where a straight blend of angles strays farthest from an even turn.
import ./angles { Angles, Order }
import ./motion { Turn }
import ./orientation { degrees_between }

// How many degrees short of the true peak the search may stop. Rounding a deviation adds up to
// 0.0005°, so together they stay under the report's last digit.
const precision = 0.0004

// The blend is `gap` degrees from the turn at `share` of the way through the step.
pub data Sample { share: F64, gap: F64 }

// Returns the sample at the peak. Each span of the step is halved until it can't hide anything
// worse than what's been seen.
pub fn find(start: Angles, end: Angles, order: Order, intended: Turn) -> Sample {
  sweep = F64(start.distance_to(end)) + intended.degrees()
  first = sample_at(0.0, start, end, order, intended)
  last = sample_at(1.0, start, end, order, intended)

  var worst = if last.gap > first.gap { last } else { first }
  var spans = Deque<(Sample, Sample)>()
  spans.push_back((first, last))
  while spans.pop_front() is some((left, right)) {
    if ceiling(left, right, sweep) <= worst.gap + precision { continue }
    middle = sample_at((left.share + right.share) / 2.0, start, end, order, intended)
    if middle.gap > worst.gap { worst = middle }
    spans.push_back((left, middle))
    spans.push_back((middle, right))
  }

  worst
}

// Returns true if a gap is wider than `limit`. Otherwise the peak is at most `precision` above it.
// That's much quicker to settle than where the peak is.
pub fn exceeds(start: Angles, end: Angles, order: Order, intended: Turn, limit: F64) -> Bool {
  sweep = F64(start.distance_to(end)) + intended.degrees()
  var spans: List<(Sample, Sample)> = [
    (sample_at(0.0, start, end, order, intended), sample_at(1.0, start, end, order, intended)),
  ]

  while spans.pop() is some((left, right)) {
    if max(left.gap, right.gap) > limit { return true }
    if ceiling(left, right, sweep) <= limit + precision { continue }
    middle = sample_at((left.share + right.share) / 2.0, start, end, order, intended)
    spans.push((left, middle))
    spans.push((middle, right))
  }

  false
}

fn sample_at(share: F64, start: Angles, end: Angles, order: Order, intended: Turn) -> Sample {
  Sample { share, gap: degrees_between(intended.at(share), start.blend(end, share, order)) }
}

// Returns a gap that can't be exceeded between two samples. `sweep` is the degrees that the three
// angles and the intended turn cover in the whole step, added up.
//
// The gap is the size of a quaternion that's a product of those four even turns. If they cover r
// radians in the span, its second derivative is at most (r / 2)², so it stays within r² / 32 of
// the chord between its ends. No point on that chord has a wider gap than both ends have, unless
// it passes through 180°.
fn ceiling(left: Sample, right: Sample, sweep: F64) -> F64 {
  covered = sweep * (right.share - left.share)

  // The gap changes by at most `covered`. A plain spin meets that exactly, so allow for rounding.
  could_reach_half_turn = (left.gap + right.gap + covered) / 2.0 >= 180.0 - precision
  if could_reach_half_turn { return 180.0 }

  off_chord = min(covered.to_radians().powi(2) / 32.0, 1.0)
  max(left.gap, right.gap) + 2.0 * off_chord.asin().to_degrees()
}
