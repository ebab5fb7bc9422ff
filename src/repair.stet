// Chooses the move to write in place of a move file that already exists.
import ./angles { Degrees, Order, half_turn }
import ./check { Finding, excess, is_clean }
import ./move { Key, Move }
import ./move_file { MoveFile }
import ./planner
import ./playback { Limits }
import ./shot { Frame }

// `before` is what checking the file found.
pub data Repair { before: List<Finding>, move: Move }

// Someone may have meant the spin between these frames, and a repair would stop it.
pub data KeyedTurn { from: Frame, to: Frame }

pub KeyedTurn is Shown {
  fn text(self) -> LogLine {
    "frames {@from} to {@to} may be a turn that was keyed by hand"
  }
}

pub fn of_file(file: MoveFile, permitted: [Order], limits: Limits) -> Repair {
  require permitted.size > 0

  for at in 1..file.keys.size {
    (start, end) = (file.keys[at - 1], file.keys[at])
    if may_be_keyed(start, end) { fail KeyedTurn { from: start.frame, to: end.frame } }
  }

  before = check.of_file(file, limits.swing)
  chosen = choose(file, before, permitted, limits)
  Repair { before, move: chosen }
}

fn may_be_keyed(start: Key, end: Key) -> Bool {
  (a, b) = (start.angles, end.angles)
  end.frame - start.frame > 1
    and (winds(a.first, b.first) or winds(a.middle, b.middle) or winds(a.last, b.last))
}

// The old writer never stores an angle beyond half a turn, so it didn't make such a jump.
fn winds(from: Degrees, to: Degrees) -> Bool {
  (to - from).abs() > half_turn and max(from.abs(), to.abs()) > half_turn
}

fn choose(file: MoveFile, before: [Finding], permitted: [Order], limits: Limits) -> Move {
  is_permitted = permitted.has(file.order)
  may_stay = is_permitted and not before.any(found => found.verdict is :jump)

  // Nothing could stray less than this, so there's no need to plan.
  if may_stay and is_clean(before) { return unchanged(file) }

  // Rigs are set up for the file's order.
  if is_permitted {
    same_order = planner.plan(file.shot, [file.order], limits)
    if not check.has_swings(same_order, file.shot, limits.swing) { return same_order }
  }

  planned = planner.plan(file.shot, permitted, limits)
  if not may_stay { return planned }
  after = check.of_move(planned, file.shot, limits.swing)
  if excess(after, limits.swing) < excess(before, limits.swing) { planned } else { unchanged(file) }
}

fn unchanged(file: MoveFile) -> Move {
  Move.new(file.shot, file.order, file.keys.map(key => key.angles))
}
