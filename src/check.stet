// Finds the jumps and swings in a move file.
import ./angles { Degrees, Order, half_turn, within_half_turn }
import ./motion { Motion }
import ./move { Key, Move }
import ./move_file { MoveFile }
import ./old_module { OldMove }
import ./playback { SwingLimit }
import ./shot { Frame, Shot }

pub type Verdict = smooth | jump | swing(Degrees)

// What checking finds between two neighboring frames.
pub data Finding { from: Frame, to: Frame, verdict: Verdict }

pub fn of_file(file: MoveFile, limit: SwingLimit) -> List<Finding> {
  of_keys(file.played, file.order, file.keys, file.shot, limit)
}

pub fn of_move(move: Move, shot: Shot, limit: SwingLimit) -> List<Finding> {
  of_keys(OldMove.read(move.file_text()), move.order, move.keys, shot, limit)
}

// Stops at the first swing.
pub fn has_swings(move: Move, shot: Shot, limit: SwingLimit) -> Bool {
  played = OldMove.read(move.file_text())
  for at in 1..move.keys.size {
    if judge(played, move.order, move.keys, shot, at, limit) is :swing(_) { return true }
  }

  false
}

// Returns a finding for each step. `order` and `keys` are what `played` holds.
fn of_keys(
  played: OldMove,
  order: Order,
  keys: [Key],
  shot: Shot,
  limit: SwingLimit,
) -> List<Finding> {
  var findings = List<Finding>()
  for at in 1..keys.size {
    verdict = judge(played, order, keys, shot, at, limit)
    findings.push(Finding { from: keys[at - 1].frame, to: keys[at].frame, verdict })
  }

  findings
}

// Judges the step that ends at `keys[at]`.
fn judge(
  played: OldMove,
  order: Order,
  keys: [Key],
  shot: Shot,
  at: Size,
  limit: SwingLimit,
) -> Verdict {
  require 1 <= at < keys.size and keys.size == shot.poses.size
  claim (result is :jump) == not within_half_turn(keys[at].angles, keys[at - 1].angles)

  (start, end) = (keys[at - 1], keys[at])
  if start.angles.longest_step_to(end.angles) > half_turn { return :jump }
  intended = Motion.between(shot.poses[at - 1].orientation, shot.poses[at].orientation)
  size = playback.swing_size(played, order, start, end, intended, limit) else return :smooth
  :swing(size)
}

pub fn is_clean(findings: [Finding]) -> Bool { findings.all(found => found.verdict is :smooth) }

// Returns how far the swings stray beyond the limit, added up.
pub fn excess(findings: [Finding], limit: SwingLimit) -> Degrees {
  findings.sum(found => if found.verdict is :swing(size) { size - limit } else { 0 })
}
