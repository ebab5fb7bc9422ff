// Finds the jumps and swings in a move file.
import ./angles { half_turn }
import ./limits { SwingLimit }
import ./measure
import ./move { Key, Move, has_frames_of }
import ./move_file { MoveFile }
import ./old_module { OldMove }
import ./order { Order }
import ./shot { Shot, is_undirected }
import ./step { Step, Verdict, beyond, covers }
import ./unwrapping { within_half_turn }

// The step between these keys was measured against the limit, and the verdict is what that gave.
spec fn was_measured(verdict: Verdict, start: Key, end: Key, limit: SwingLimit) -> Bool {
  any measure.quick_verdict(_, _, from, to, _, given) returned measured {
    from == start and to == end and given == limit and verdict == measured
  }
}

pub spec fn were_measured(steps: [Step], keys: [Key], limit: SwingLimit) -> Bool {
  steps.size < keys.size and every at, step in steps {
    step.verdict is :jump or was_measured(step.verdict, keys[at], keys[at + 1], limit)
  }
}

spec fn swings_only_beyond(verdict: Verdict, limit: SwingLimit) -> Bool {
  if verdict is :swing(size) { size > limit }
}

pub fn of_file(file: MoveFile, limit: SwingLimit) -> List<Step> {
  claim covers(result, file.keys) and were_measured(result, file.keys, limit)

  // A file can't reverse its own half turns.
  claim every step in result { swings_only_beyond(step.verdict, limit) }

  of_keys(file.played, file.order, file.keys, file.shot, limit)
}

pub fn of_move(move: Move, shot: Shot, limit: SwingLimit) -> List<Step> {
  proved require has_frames_of(move, shot)
  claim if succeeds {
    covers(result, move.keys) and were_measured(result, move.keys, limit)
  }

  of_keys(OldMove.read(move.file_text()), move.order, move.keys, shot, limit)
}

// Returns true at the first step that strays beyond the limit. A move can have swings and still no
// excess, if they're all reversals that are within it.
pub fn has_excess(move: Move, shot: Shot, limit: SwingLimit) -> Bool {
  claim if succeeds and not result {
    every at in 1..move.keys.size {
      any measure.quick_verdict(_, _, from, to, _, given) returned measured {
        from == move.keys[at - 1]
          and to == move.keys[at]
          and given == limit
          and beyond(measured, limit) == 0
      }
    }
  }

  played = OldMove.read(move.file_text())
  for at in 1..move.keys.size {
    if judge(played, move.order, move.keys, shot, at, limit).excess(limit) > 0 { return true }
  }

  false
}

// `order` and `keys` are what `played` holds.
fn of_keys(
  played: OldMove,
  order: Order,
  keys: [Key],
  shot: Shot,
  limit: SwingLimit,
) -> List<Step> {
  proved require keys.size > 0
  claim covers(result, keys) and were_measured(result, keys, limit)
  claim if is_undirected(shot) {
    every step in result { swings_only_beyond(step.verdict, limit) }
  }

  var steps = List<Step>()
  for at in 1..keys.size {
    verdict = judge(played, order, keys, shot, at, limit)
    steps.push(Step { from: keys[at - 1].frame, to: keys[at].frame, verdict })
  }

  steps
}

// Judges the step that ends at `keys[at]`.
fn judge(
  played: OldMove,
  order: Order,
  keys: [Key],
  shot: Shot,
  at: Size,
  limit: SwingLimit,
) -> Verdict {
  require 1 <= at < keys.size and keys.size == shot.poses.size
  claim (result is :jump) == not within_half_turn(keys[at].angles, keys[at - 1].angles)
  claim result is :jump or was_measured(result, keys[at - 1], keys[at], limit)
  claim if is_undirected(shot) { swings_only_beyond(result, limit) }

  (start, end) = (keys[at - 1], keys[at])
  if start.angles.longest_step_to(end.angles) > half_turn { return :jump }
  measure.quick_verdict(played, order, start, end, shot.motion_to(at), limit)
}
