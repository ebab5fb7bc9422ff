// Measures how far the old reader strays on one step. A move that's about to be saved is played in
// full. Checking gets the same figures sooner, from estimates.
import ./angles { Degrees }
import ./limits { SwingLimit }
import ./margins
import ./motion { Motion, Turn, sample_count, share_at }
import ./move { Key }
import ./old_module { OldMove }
import ./order { Order }
import ./peak
import ./step { Verdict }

// Returns how far the old reader strays from the intended motion, as a report gives it.
pub fn play_motion(
  played: OldMove,
  order: Order,
  start: Key,
  end: Key,
  intended: Motion,
) -> Degrees {
  claim any play_step(asked, _, from, to, _) returned gap {
    identical(asked, played) and from == start and to == end and result == angles.rounded(gap)
  }

  angles.rounded(intended.deviation_by(turn => play_step(played, order, start, end, turn)))
}

// Returns how far it strays from one turn.
fn play_step(played: OldMove, order: Order, start: Key, end: Key, intended: Turn) -> F64 {
  times = times_to_play(order, start, end, intended)
  motion.widest_gap(
    times.map(time => intended.at(share_of(time, start, end))),
    played.orientations_at(times),
  )
}

// The old reader is asked for the peak, and also for each eighth, which would show it if the reader
// didn't blend as the search expects. The eighths include both ends.
fn times_to_play(order: Order, start: Key, end: Key, intended: Turn) -> List<F64> {
  var shares = List.filled_by(sample_count, share_at)
  if peak.above_ends(start.angles, end.angles, order, intended) is some(share) {
    shares.push(share)
  }

  shares.map(share => F64(start.frame) + F64(end.frame - start.frame) * share)
}

// Beside a large frame number a time gets rounded, so its share is worked out again.
fn share_of(time: F64, start: Key, end: Key) -> F64 {
  (time - F64(start.frame)) / F64(end.frame - start.frame)
}

// Returns the verdict that `playback.verify` would give a step. Python takes most of a run's time,
// so the old reader is only asked where it could change the last digit.
pub fn quick_verdict(
  played: OldMove,
  order: Order,
  start: Key,
  end: Key,
  intended: Motion,
  limit: SwingLimit,
) -> Verdict {
  claim result is not :jump
  claim if result is :swing(size) {
    size > limit or intended.is_reversed_by(start.angles, end.angles, order)
  }

  may_stray =
    intended.turns.all(turn => peak.may_round_above(start.angles, end.angles, order, turn, limit))
  is_reversed = intended.is_reversed_by(start.angles, end.angles, order)
  if not may_stray and not is_reversed { return :smooth }

  estimate = intended.deviation_by(turn => estimate_step(order, start, end, turn))
  size = margins.sure_figure(estimate) else play_motion(played, order, start, end, intended)
  Verdict.of(size, is_reversed, limit)
}

// Returns what `play_step` would, to within `margins.blend_error`.
fn estimate_step(order: Order, start: Key, end: Key, intended: Turn) -> F64 {
  shares = times_to_play(order, start, end, intended).map(time => share_of(time, start, end))
  motion.widest_gap(
    shares.map(share => intended.at(share)),
    shares.map(share => start.angles.blend(end.angles, share, order)),
  )
}
