// Chooses the move to write in place of a move file that already exists.
import ./angles { Degrees, half_turn }
import ./check
import ./limits { Limits, SwingLimit, Tolerance }
import ./motion { Direction }
import ./move { Key, Move, has_frames_of }
import ./move_file { MoveFile, max_angle }
import ./order { Order }
import ./planner
import ./pole { can_reach_pole }
import ./shot { Frame, Shot }
import ./step { Step, all_smooth, covers, total_beyond, total_excess }
import ./unwrapping { unwrapped, within_half_turn }

// The file that's being repaired, once it has been checked. `shot` is what its repair has to
// follow.
pub type Original {
  pub readonly order: Order,
  pub readonly keys: [Key],
  pub readonly steps: List<Step>,
  pub readonly shot: Shot,
}
  claim covers(@steps, @keys) and @keys.size == @shot.poses.size
  claim every at, key in @keys { key.frame == @shot.poses[at].frame }

pub data Repair { original: Original, move: Move }

// It has the file's order, keys and orientations. Its shot goes the file's way round on each step
// that had nothing wrong, and either way on the others.
pub spec fn is_original_of(original: Original, file: MoveFile) -> Bool {
  original.order == file.order
    and original.keys == file.keys
    and identical(original.shot.poses, file.shot.poses)
    and every at, step in original.steps {
      own = Direction.of_blend(file.keys[at].angles, file.keys[at + 1].angles, file.order)
      identical(
        original.shot.directions[at],
        if step.verdict is :smooth { some(own) } else { none },
      )
    }
}

fn Original.of(file: MoveFile, limit: SwingLimit) -> Original {
  claim is_original_of(result, file)
  claim any check.of_file(checked, given) returned steps {
    identical(checked, file) and given == limit and steps == result.steps
  }

  steps = check.of_file(file, limit)
  directions = List.filled_by(steps.size, at => {
    if steps[at].verdict is not :smooth { return none }
    Direction.of_blend(file.keys[at].angles, file.keys[at + 1].angles, file.order)
  })

  Original {
    order: file.order,
    keys: file.keys,
    steps,
    shot: file.shot.with_directions(directions),
  }
}

// Someone may have meant the spin between these frames, and a repair would stop it.
pub data KeyedTurn { from: Frame, to: Frame }

pub KeyedTurn is Shown {
  fn text(self) -> LogLine {
    "frames {@from} to {@to} may be a turn that was keyed by hand"
  }
}

// An angle jumps across skipped frame numbers, and is beyond half a turn at one end or both.
pub spec fn has_keyed_turn(file: MoveFile) -> Bool {
  any at in 1..file.keys.size { is_keyed_turn(file.keys[at - 1], file.keys[at], file.order) }
}

spec fn is_keyed_turn(start: Key, end: Key, order: Order) -> Bool {
  end.frame > start.frame + 1 and any axis in "xyz".bytes {
    (from, to) = (start.angles.about(axis, order).units, end.angles.about(axis, order).units)
    not (-180_000 <= to - from <= 180_000)
      and not (-180_000 <= from <= 180_000 and -180_000 <= to <= 180_000)
  }
}

pub spec fn has_no_jumps(keys: [Key]) -> Bool {
  every at in 1..keys.size { within_half_turn(keys[at].angles, keys[at - 1].angles) }
}

// The move is the file's own. Or else the file swings, and the move was found to stay within the
// limit, or to stray strictly less beyond it.
pub spec fn is_no_worse(move: Move, original: Original, limit: SwingLimit) -> Bool {
  if move.order == original.order and move.keys == original.keys {
    true
  } else {
    original.steps.any(step => step.verdict is :swing(_))
      and (any check.has_excess(checked, shot, given) returned false {
        checked == move and identical(shot, original.shot) and given == limit
      }
        or any check.of_move(checked, shot, given) returned after {
          checked == move
            and identical(shot, original.shot)
            and given == limit
            and total_beyond(after, limit) < total_beyond(original.steps, limit)
        })
  }
}

pub fn of_file(file: MoveFile, permitted: [Order], limits: Limits) -> Repair {
  require permitted.size > 0
  claim (fails KeyedTurn) == has_keyed_turn(file)
  claim if succeeds {
    permitted.has(result.move.order) and has_frames_of(result.move, result.original.shot)
  }

  claim if succeeds { is_original_of(result.original, file) }

  claim if succeeds {
    any check.of_file(checked, limit) returned steps {
      identical(checked, file) and limit == limits.swing and steps == result.original.steps
    }
  }

  claim if succeeds and permitted.has(file.order) and has_no_jumps(file.keys) {
    is_no_worse(result.move, result.original, limits.swing)
  }

  for at in 1..file.keys.size {
    (start, end) = (file.keys[at - 1], file.keys[at])
    if may_be_keyed(start, end) { fail KeyedTurn { from: start.frame, to: end.frame } }
  }

  original = Original.of(file, limits.swing)
  chosen = choose(original, permitted, limits)
  Repair { original, move: chosen }
}

fn may_be_keyed(start: Key, end: Key) -> Bool {
  (a, b) = (start.angles, end.angles)
  end.frame - start.frame > 1
    and (winds(a.first, b.first) or winds(a.middle, b.middle) or winds(a.last, b.last))
}

// The old writer never stores an angle beyond half a turn, so it didn't make such a jump.
fn winds(from: Degrees, to: Degrees) -> Bool {
  (to - from).abs() > half_turn and max(from.abs(), to.abs()) > half_turn
}

fn choose(original: Original, permitted: [Order], limits: Limits) -> Move {
  claim if succeeds {
    permitted.has(result.order) and has_frames_of(result, original.shot)
  }

  claim if succeeds and permitted.has(original.order) and has_no_jumps(original.keys) {
    is_no_worse(result, original, limits.swing)
  }

  is_permitted = permitted.has(original.order)
  may_stay = is_permitted and not original.steps.any(step => step.verdict is :jump)

  // Nothing could stray less than this, so there's no need to plan.
  if may_stay and all_smooth(original.steps) { return original.unchanged() }

  // Rigs are set up for the file's order.
  if is_permitted {
    same_order =
      original.restart(planner.plan(original.shot, [original.order], limits), limits.tolerance)
    if not check.has_excess(same_order, original.shot, limits.swing) { return same_order }
  }

  best = original.restart(planner.plan(original.shot, permitted, limits), limits.tolerance)
  if not may_stay { return best }
  after = check.of_move(best, original.shot, limits.swing)
  is_better = total_excess(after, limits.swing) < total_excess(original.steps, limits.swing)
  if is_better { best } else { original.unchanged() }
}

// Starts a planned move from the file's own first angles. The others follow on from those, so the
// motion is the one that was planned. The move is left as it is if it's in another order, if its
// first frame could be moved onto the pole, or if an angle would pass a file's limit.
fn Original.restart(self, take planned: Move, tolerance: Tolerance) -> Move {
  proved require has_frames_of(planned, @shot) and planned.places == 3
  claim result.order == planned.order and has_frames_of(result, @shot) and result.places == 3

  (usual, own) = (planned.keys[0].angles, @keys[0].angles)
  if planned.order != @order or can_reach_pole(usual, tolerance) { return planned }

  // Off the pole, the file's angles are the usual ones or their flip, give or take whole turns.
  is_flipped = unwrapped(own, usual).middle != usual.middle
  followed = planned.keys.map(key => {
    if is_flipped {
      key.angles.flipped().shifted(usual.flipped(), own)
    } else {
      key.angles.shifted(usual, own)
    }
  })

  fits = followed.all(stored => stored.columns(@order).all(angle => angle.abs() <= max_angle))
  if fits { Move.new(@shot, @order, followed) } else { planned }
}

fn Original.unchanged(self) -> Move {
  claim result.order == @order and has_frames_of(result, @shot)
  claim if has_no_jumps(@keys) { result.keys == @keys }

  Move.new(@shot, @order, @keys.map(key => key.angles))
}
