// What's found between two neighboring frames, of a move that's written or a file that's checked.
import ./angles { Degrees }
import ./limits { SwingLimit }
import ./move { Key }
import ./shot { Frame }
import ./unwrapping { within_half_turn }

// Only a file that already exists can jump, and a jump isn't measured. A swing holds how far the
// old reader strays from the intended motion.
pub type Verdict = smooth | jump | swing(Degrees)

pub data Step { from: Frame, to: Frame, verdict: Verdict }

// A step swings if it strays beyond the limit, or takes a half turn against the direction that the
// shot gives it. Such a reversal strays by 180°, which the widest limit would let pass.
pub fn Verdict.of(deviation: Degrees, is_reversed: Bool, limit: SwingLimit) -> Verdict {
  claim is_verdict_on(result, deviation, is_reversed, limit)

  if deviation > limit or is_reversed { :swing(deviation) } else { :smooth }
}

pub spec fn is_verdict_on(
  verdict: Verdict,
  deviation: Degrees,
  is_reversed: Bool,
  limit: SwingLimit,
) -> Bool {
  match verdict {
    :smooth => deviation <= limit and not is_reversed
    :jump => false
    :swing(size) => size == deviation and (deviation > limit or is_reversed)
  }
}

// Each two neighboring keys have a step that names their frames, and says truly whether an angle
// jumps.
pub spec fn covers(steps: [Step], keys: [Key]) -> Bool {
  steps.size == keys.size - 1 and every at, step in steps {
    step.from == keys[at].frame
      and step.to == keys[at + 1].frame
      and (step.verdict is :jump) == not within_half_turn(keys[at + 1].angles, keys[at].angles)
  }
}

pub fn all_smooth(steps: [Step]) -> Bool { steps.all(step => step.verdict is :smooth) }

// Returns how far a swing strays beyond the limit. That's 0 for a reversal that's within it.
pub fn Verdict.excess(self, limit: SwingLimit) -> Degrees {
  claim result.units == beyond(self, limit)

  if self is :swing(size) and size > limit { size - limit } else { 0 }
}

pub fn total_excess(steps: [Step], limit: SwingLimit) -> Degrees {
  claim result.units == total_beyond(steps, limit)

  steps.sum(step => step.verdict.excess(limit))
}

// These two count in thousandths of a degree.
pub spec fn beyond(verdict: Verdict, limit: SwingLimit) -> Int {
  if verdict is :swing(size) { max(size.units - limit.units, 0) } else { 0 }
}

pub spec fn total_beyond(steps: [Step], limit: SwingLimit) -> Int {
  steps.sum(step => beyond(step.verdict, limit))
}
