// Finds the jumps and swings in a move file.
import ./angles { Degrees, Order, half_turn, within_half_turn }
import ./limits { SwingLimit }
import ./move { Key, Move, has_frames_of }
import ./move_file { MoveFile }
import ./old_module { OldMove }
import ./playback
import ./shot { Frame, Shot }

pub type Verdict = smooth | jump | swing(Degrees)

// What checking finds between two neighboring frames.
pub data Finding { from: Frame, to: Frame, verdict: Verdict }

// Each step has a finding that names its frames, and says truly whether an angle jumps.
pub spec fn covers(findings: [Finding], keys: [Key]) -> Bool {
  findings.size == keys.size - 1 and every at, found in findings {
    found.from == keys[at].frame
      and found.to == keys[at + 1].frame
      and (found.verdict is :jump) == not within_half_turn(keys[at + 1].angles, keys[at].angles)
  }
}

// The step between these keys was measured against the limit, and the verdict is what that gave.
spec fn was_measured(verdict: Verdict, start: Key, end: Key, limit: SwingLimit) -> Bool {
  any playback.swing_size(_, _, from, to, _, given) returned measured {
    from == start and to == end and given == limit and match measured {
      some(size) => verdict == :swing(size)
      none => verdict is :smooth
    }
  }
}

pub spec fn were_measured(findings: [Finding], keys: [Key], limit: SwingLimit) -> Bool {
  findings.size < keys.size and every at, found in findings {
    found.verdict is :jump or was_measured(found.verdict, keys[at], keys[at + 1], limit)
  }
}

pub fn of_file(file: MoveFile, limit: SwingLimit) -> List<Finding> {
  claim covers(result, file.keys) and were_measured(result, file.keys, limit)

  of_keys(file.played, file.order, file.keys, file.shot, limit)
}

pub fn of_move(move: Move, shot: Shot, limit: SwingLimit) -> List<Finding> {
  proved require has_frames_of(move, shot)
  claim if succeeds {
    covers(result, move.keys) and were_measured(result, move.keys, limit)
  }

  of_keys(OldMove.read(move.file_text()), move.order, move.keys, shot, limit)
}

// Stops at the first swing.
pub fn has_swings(move: Move, shot: Shot, limit: SwingLimit) -> Bool {
  claim if succeeds and not result {
    every at in 1..move.keys.size {
      was_measured(:smooth, move.keys[at - 1], move.keys[at], limit)
    }
  }

  played = OldMove.read(move.file_text())
  for at in 1..move.keys.size {
    if judge(played, move.order, move.keys, shot, at, limit) is :swing(_) { return true }
  }

  false
}

// Returns a finding for each step. `order` and `keys` are what `played` holds.
fn of_keys(
  played: OldMove,
  order: Order,
  keys: [Key],
  shot: Shot,
  limit: SwingLimit,
) -> List<Finding> {
  proved require keys.size > 0
  claim covers(result, keys) and were_measured(result, keys, limit)

  var findings = List<Finding>()
  for at in 1..keys.size {
    verdict = judge(played, order, keys, shot, at, limit)
    findings.push(Finding { from: keys[at - 1].frame, to: keys[at].frame, verdict })
  }

  findings
}

// Judges the step that ends at `keys[at]`.
fn judge(
  played: OldMove,
  order: Order,
  keys: [Key],
  shot: Shot,
  at: Size,
  limit: SwingLimit,
) -> Verdict {
  require 1 <= at < keys.size and keys.size == shot.poses.size
  claim (result is :jump) == not within_half_turn(keys[at].angles, keys[at - 1].angles)
  claim result is :jump or was_measured(result, keys[at - 1], keys[at], limit)

  (start, end) = (keys[at - 1], keys[at])
  if start.angles.longest_step_to(end.angles) > half_turn { return :jump }
  intended = shot.motion_to(at)
  size = playback.swing_size(played, order, start, end, intended, limit) else return :smooth
  :swing(size)
}

pub fn is_clean(findings: [Finding]) -> Bool { findings.all(found => found.verdict is :smooth) }

// Returns how far the swings stray beyond the limit, added up.
pub fn excess(findings: [Finding], limit: SwingLimit) -> Degrees {
  claim result.units == total_beyond(findings, limit)

  findings.sum(found => if found.verdict is :swing(size) { size - limit } else { 0 })
}

pub spec fn total_beyond(findings: [Finding], limit: SwingLimit) -> Int {
  findings.sum(found => if found.verdict is :swing(size) { size.units - limit.units } else { 0 })
}
