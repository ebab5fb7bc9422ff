// Finds where a straight blend of angles strays farthest from an even turn.
import ./angles { Angles, Degrees }
import ./motion { Turn }
import ./order { Order }
import ./orientation { degrees_between }
import ./pace { Pace }

// How many degrees short of the true peak the search may stop. Rounding a deviation adds up to
// 0.0005°, so together they stay under the report's last digit.
const precision = 0.0004

// Angles.blend is within this many degrees of the old reader, even for angles near 10^9.
pub const blend_error = 0.00001

// The blend is `gap` degrees from the turn at `share` of the way through the step.
pub data Sample { share: F64, gap: F64 }

// Returns false if no gap rounds to more than `size`, however it's sampled. Where the gap hardly
// changes, that's much quicker to show than where the peak is.
pub fn may_round_above(
  start: Angles,
  end: Angles,
  order: Order,
  intended: Turn,
  size: Degrees,
) -> Bool {
  exceeds(start, end, order, intended, F64(size) + 0.0005 - 2.0 * blend_error, slack: blend_error)
}

// Returns the share of the step at which it peaks, or none if the peak rounds as one of the ends
// does.
pub fn above_ends(start: Angles, end: Angles, order: Order, intended: Turn) -> F64? {
  worst =
    wider(sample_at(0.0, start, end, order, intended), sample_at(1.0, start, end, order, intended))
  size = angles.rounded(worst.gap - blend_error)
  if not may_round_above(start, end, order, intended, size) { return none }
  find(start, end, order, intended).share
}

// Returns the sample at the peak. Each span of the step is halved until it can't hide anything
// worse than what's been seen.
pub fn find(start: Angles, end: Angles, order: Order, intended: Turn) -> Sample {
  (rough, close) = (Pace.rough(start, end, intended), Pace.close(start, end, order, intended))
  first = sample_at(0.0, start, end, order, intended)
  last = sample_at(1.0, start, end, order, intended)

  var worst = wider(first, last)
  var spans = Deque<(Sample, Sample)>()
  spans.push_back((first, last))
  while spans.pop_front() is some((left, right)) {
    if ceiling(left, right, rough) <= worst.gap + precision { continue }

    // Allowing `precision` here too would stop on another sample, and change some reports.
    if ceiling(left, right, close) <= worst.gap - blend_error { continue }
    middle = sample_at((left.share + right.share) / 2.0, start, end, order, intended)
    worst = wider(worst, middle)
    spans.push_back((left, middle))
    spans.push_back((middle, right))
  }

  worst
}

// Returns true if a gap is wider than `limit`. Otherwise the peak is at most `slack` above it.
// That's much quicker to settle than where the peak is.
pub fn exceeds(
  start: Angles,
  end: Angles,
  order: Order,
  intended: Turn,
  limit: F64,
  slack: F64 = precision,
) -> Bool {
  pace = Pace.close(start, end, order, intended)
  var spans: List<(Sample, Sample)> = [
    (sample_at(0.0, start, end, order, intended), sample_at(1.0, start, end, order, intended)),
  ]

  while spans.pop() is some((left, right)) {
    if max(left.gap, right.gap) > limit { return true }
    if ceiling(left, right, pace) <= limit + slack { continue }
    middle = sample_at((left.share + right.share) / 2.0, start, end, order, intended)
    spans.push((left, middle))
    spans.push((middle, right))
  }

  false
}

fn sample_at(share: F64, start: Angles, end: Angles, order: Order, intended: Turn) -> Sample {
  Sample { share, gap: degrees_between(intended.at(share), start.blend(end, share, order)) }
}

fn wider(a: Sample, b: Sample) -> Sample {
  if b.gap > a.gap { b } else { a }
}

// Returns a gap that can't be exceeded between two samples. In a span of width h, the quaternion
// stays within bend × h² / 8 of the chord between its ends. No point on that chord has a wider gap
// than both ends have, unless it passes through 180°.
fn ceiling(left: Sample, right: Sample, pace: Pace) -> F64 {
  width = right.share - left.share

  // A plain spin changes the gap at the full speed, so allow for rounding.
  could_reach_half_turn = (left.gap + right.gap + pace.speed * width) / 2.0 >= 180.0 - precision
  if could_reach_half_turn { return 180.0 }

  off_chord = min(pace.bend * width.powi(2) / 8.0, 1.0)
  max(left.gap, right.gap) + 2.0 * off_chord.asin().to_degrees()
}
