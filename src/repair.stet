// Chooses the move to write in place of a move file that already exists.
import ./angles { Degrees, half_turn }
import ./check
import ./limits { Limits, SwingLimit }
import ./motion { Direction }
import ./move { Key, Move, has_frames_of }
import ./move_file { MoveFile, max_angle }
import ./order { Order }
import ./planner
import ./pole { can_reach_pole }
import ./shot { Frame, Shot }
import ./step { Step, all_smooth, covers, total_beyond, total_excess }
import ./unwrapping { unwrapped, within_half_turn }

// `before` is what checking the file found, and `shot` is what the move has to follow.
pub data Repair { before: List<Step>, shot: Shot, move: Move }

// The shot is the file's, and goes the file's way round on each step that had nothing wrong.
pub spec fn is_intended(shot: Shot, file: MoveFile, before: [Step]) -> Bool {
  identical(shot.poses, file.shot.poses)
    and shot.directions.size == before.size
    and before.size < file.keys.size
    and every at, step in before {
      own = Direction.of_blend(file.keys[at].angles, file.keys[at + 1].angles, file.order)
      identical(shot.directions[at], if step.verdict is :smooth { some(own) } else { none })
    }
}

// Someone may have meant the spin between these frames, and a repair would stop it.
pub data KeyedTurn { from: Frame, to: Frame }

pub KeyedTurn is Shown {
  fn text(self) -> LogLine {
    "frames {@from} to {@to} may be a turn that was keyed by hand"
  }
}

// An angle jumps across skipped frame numbers, and is beyond half a turn at one end or both.
pub spec fn has_keyed_turn(file: MoveFile) -> Bool {
  any at in 1..file.keys.size { is_keyed_turn(file.keys[at - 1], file.keys[at], file.order) }
}

spec fn is_keyed_turn(start: Key, end: Key, order: Order) -> Bool {
  end.frame > start.frame + 1 and any axis in "xyz".bytes {
    (from, to) = (start.angles.about(axis, order).units, end.angles.about(axis, order).units)
    not (-180_000 <= to - from <= 180_000)
      and not (-180_000 <= from <= 180_000 and -180_000 <= to <= 180_000)
  }
}

pub spec fn has_no_jumps(file: MoveFile) -> Bool {
  every at in 1..file.keys.size {
    within_half_turn(file.keys[at].angles, file.keys[at - 1].angles)
  }
}

// The move is the file's own. Or else the file swings, and the move was found to stay within the
// limit, or to stray strictly less beyond it. `before` is what checking the file found.
pub spec fn is_no_worse(
  move: Move,
  file: MoveFile,
  intended: Shot,
  before: [Step],
  limit: SwingLimit,
) -> Bool {
  if move.order == file.order and move.keys == file.keys {
    true
  } else {
    before.any(step => step.verdict is :swing(_))
      and (any check.has_excess(checked, shot, given) returned false {
        checked == move and identical(shot, intended) and given == limit
      }
        or any check.of_move(checked, shot, given) returned after {
          checked == move
            and identical(shot, intended)
            and given == limit
            and total_beyond(after, limit) < total_beyond(before, limit)
        })
  }
}

pub fn of_file(file: MoveFile, permitted: [Order], limits: Limits) -> Repair {
  require permitted.size > 0
  claim (fails KeyedTurn) == has_keyed_turn(file)
  claim if succeeds {
    permitted.has(result.move.order) and has_frames_of(result.move, result.shot)
  }

  claim if succeeds { is_intended(result.shot, file, result.before) }

  claim if succeeds {
    any check.of_file(checked, limit) returned before {
      identical(checked, file) and limit == limits.swing and before == result.before
    }
  }

  claim if succeeds and permitted.has(file.order) and has_no_jumps(file) {
    is_no_worse(result.move, file, result.shot, result.before, limits.swing)
  }

  for at in 1..file.keys.size {
    (start, end) = (file.keys[at - 1], file.keys[at])
    if may_be_keyed(start, end) { fail KeyedTurn { from: start.frame, to: end.frame } }
  }

  before = check.of_file(file, limits.swing)
  intended = file.shot.with_directions(List.filled_by(before.size, at => {
    if before[at].verdict is not :smooth { return none }
    Direction.of_blend(file.keys[at].angles, file.keys[at + 1].angles, file.order)
  }))

  chosen = choose(file, intended, before, permitted, limits)
  Repair { before, shot: intended, move: chosen }
}

fn may_be_keyed(start: Key, end: Key) -> Bool {
  (a, b) = (start.angles, end.angles)
  end.frame - start.frame > 1
    and (winds(a.first, b.first) or winds(a.middle, b.middle) or winds(a.last, b.last))
}

// The old writer never stores an angle beyond half a turn, so it didn't make such a jump.
fn winds(from: Degrees, to: Degrees) -> Bool {
  (to - from).abs() > half_turn and max(from.abs(), to.abs()) > half_turn
}

fn choose(
  file: MoveFile,
  intended: Shot,
  before: [Step],
  permitted: [Order],
  limits: Limits,
) -> Move {
  proved require covers(before, file.keys) and identical(intended.poses, file.shot.poses)
  claim if succeeds {
    permitted.has(result.order) and has_frames_of(result, file.shot)
  }

  claim if succeeds and permitted.has(file.order) and has_no_jumps(file) {
    is_no_worse(result, file, intended, before, limits.swing)
  }

  is_permitted = permitted.has(file.order)
  may_stay = is_permitted and not before.any(step => step.verdict is :jump)

  // Nothing could stray less than this, so there's no need to plan.
  if may_stay and all_smooth(before) { return unchanged(file) }

  // Rigs are set up for the file's order.
  if is_permitted {
    same_order = plan(file, intended, [file.order], limits)
    if not check.has_excess(same_order, intended, limits.swing) { return same_order }
  }

  planned = plan(file, intended, permitted, limits)
  if not may_stay { return planned }
  after = check.of_move(planned, intended, limits.swing)
  if total_excess(after, limits.swing) < total_excess(before, limits.swing) {
    planned
  } else {
    unchanged(file)
  }
}

// Plans a move, and if that's in the file's order, starts it from the file's own first angles. The
// others follow on from those, so the motion is the one that was planned.
fn plan(file: MoveFile, intended: Shot, permitted: [Order], limits: Limits) -> Move {
  require permitted.size > 0
  claim permitted.has(result.order) and has_frames_of(result, intended) and result.places == 3

  planned = planner.plan(intended, permitted, limits)
  (usual, own) = (planned.keys[0].angles, file.keys[0].angles)
  if planned.order != file.order or can_reach_pole(usual, limits.tolerance) { return planned }

  // Off the pole, the file's angles are the usual ones or their flip, give or take whole turns.
  is_flipped = unwrapped(own, usual).middle != usual.middle
  followed = planned.keys.map(key => {
    if is_flipped {
      key.angles.flipped().shifted(usual.flipped(), own)
    } else {
      key.angles.shifted(usual, own)
    }
  })

  fits = followed.all(stored => stored.columns(file.order).all(angle => angle.abs() <= max_angle))
  if fits { Move.new(intended, file.order, followed) } else { planned }
}

fn unchanged(file: MoveFile) -> Move {
  claim result.order == file.order and has_frames_of(result, file.shot)
  claim if has_no_jumps(file) { result.keys == file.keys }

  Move.new(file.shot, file.order, file.keys.map(key => key.angles))
}
