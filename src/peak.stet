// Finds where a straight blend of angles strays farthest from an even turn.
import ./angles { Angles, Degrees }
import ./margins { ceiling_error, half_turn_margin, search_shortfall, undecided_width }
import ./motion { Turn }
import ./order { Order }
import ./orientation { degrees_between }
import ./pace { Pace }

// The blend is `gap` degrees from the turn at `share` of the way through the step.
pub data Sample { share: F64, gap: F64 }

// Returns the sample at the peak, to within `search_shortfall`. Each span of the step is halved
// until it can't hide anything worse than that.
//
// The two paces have different jobs. Many samples are near enough to the peak, and they don't all
// round alike, so the rough pace fixes which one is the answer. The close pace only saves time, by
// skipping spans that can't beat the best sample at all. If it allowed the shortfall too, the
// search would stop on a lower sample. In the order xyz, the step from (0, 60, 0) to (20, 63, 35)
// would then be 0.806° and not 0.807°, and pass a limit that it's over.
pub fn find(start: Angles, end: Angles, order: Order, intended: Turn) -> Sample {
  (rough, close) = (Pace.rough(start, end, intended), Pace.close(start, end, order, intended))
  (first, last) = ends_of(start, end, order, intended)

  var worst = wider(first, last)
  var spans = Deque<(Sample, Sample)>()
  spans.push_back((first, last))
  while spans.pop_front() is some((left, right)) {
    is_near_enough = ceiling(left, right, rough) <= worst.gap + search_shortfall
    if is_near_enough or ceiling(left, right, close) <= worst.gap - ceiling_error { continue }
    middle = sample_at((left.share + right.share) / 2.0, start, end, order, intended)
    worst = wider(worst, middle)
    spans.push_back((left, middle))
    spans.push_back((middle, right))
  }

  worst
}

// Every shortcut past `find` rests on this. It returns false only if no gap on the step can round
// to more than `figure`, in the blend or the old reader. That's much quicker to show than where the
// peak is.
pub fn may_round_above(
  start: Angles,
  end: Angles,
  order: Order,
  intended: Turn,
  figure: Degrees,
) -> Bool {
  exceeds(start, end, order, intended, margins.gap_within(figure) - undecided_width)
}

// Returns the sample at the peak, or none if that can't round to more than `figure`.
pub fn find_above(
  start: Angles,
  end: Angles,
  order: Order,
  intended: Turn,
  figure: Degrees,
) -> Sample? {
  if not may_round_above(start, end, order, intended, figure) { return none }
  find(start, end, order, intended)
}

// Returns the share of the step at which it peaks, or none if one of its ends gives the same
// figure.
pub fn above_ends(start: Angles, end: Angles, order: Order, intended: Turn) -> F64? {
  (first, last) = ends_of(start, end, order, intended)
  find_above(start, end, order, intended, margins.lowest_figure(wider(first, last).gap))?.share
}

// Returns true if a gap is wider than `limit`. Otherwise the peak is at most `undecided_width`
// above it.
fn exceeds(start: Angles, end: Angles, order: Order, intended: Turn, limit: F64) -> Bool {
  pace = Pace.close(start, end, order, intended)
  var spans: List<(Sample, Sample)> = [ends_of(start, end, order, intended)]
  while spans.pop() is some((left, right)) {
    if max(left.gap, right.gap) > limit { return true }
    if ceiling(left, right, pace) <= limit + undecided_width { continue }
    middle = sample_at((left.share + right.share) / 2.0, start, end, order, intended)
    spans.push((left, middle))
    spans.push((middle, right))
  }

  false
}

fn sample_at(share: F64, start: Angles, end: Angles, order: Order, intended: Turn) -> Sample {
  Sample { share, gap: degrees_between(intended.at(share), start.blend(end, share, order)) }
}

fn ends_of(start: Angles, end: Angles, order: Order, intended: Turn) -> (Sample, Sample) {
  (sample_at(0.0, start, end, order, intended), sample_at(1.0, start, end, order, intended))
}

fn wider(a: Sample, b: Sample) -> Sample {
  if b.gap > a.gap { b } else { a }
}

// Returns a gap that can't be exceeded between two samples. In a span of width h, the quaternion
// stays within bend × h² / 8 of the chord between its ends. No point on that chord has a wider gap
// than both ends have, unless it passes through 180°.
fn ceiling(left: Sample, right: Sample, pace: Pace) -> F64 {
  width = right.share - left.share
  at_full_speed = (left.gap + right.gap + pace.speed * width) / 2.0
  if at_full_speed >= 180.0 - half_turn_margin { return 180.0 }

  off_chord = min(pace.bend * width.powi(2) / 8.0, 1.0)
  max(left.gap, right.gap) + 2.0 * off_chord.asin().to_degrees()
}
