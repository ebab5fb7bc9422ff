// A move is the command's output: one axis order, and three angles for each frame.
import ./angles { Angles }
import ./order { Order }
import ./places {
  Places, all_places, fit, is_rounding, rounding_never_jumps, text_of, to_places, written,
}
import ./shot { Frame, Shot }
import ./unwrapping { differ_by_whole_turns, unwrapped, within_half_turn }

pub data Key { frame: Frame, angles: Angles }

pub type Move {
  pub readonly order: Order,
  pub readonly places: Places,
  pub readonly keys: List<Key>,
}
  // No stored angle jumps by more than half a turn between neighboring frames.
  claim every at in 1..@keys.size { within_half_turn(@keys[at].angles, @keys[at - 1].angles) }

  // The angles that are measured are the ones that are written.
  claim every key in @keys { fit(key.angles, @places) }

// The move has the shot's frames, in the same order, and no others.
pub spec fn has_frames_of(move: Move, shot: Shot) -> Bool {
  move.keys.size == shot.poses.size
    and every at, key in move.keys { key.frame == shot.poses[at].frame }
}

// None of the file's columns jumps by more than half a turn from one line to the next.
pub spec fn never_jumps(move: Move) -> Bool {
  every at in 1..move.keys.size {
    every axis in "xyz".bytes {
      before = move.keys[at - 1].angles.about(axis, move.order)
      after = move.keys[at].angles.about(axis, move.order)
      -180_000 <= after.units - before.units <= 180_000
    }
  }
}

// Gives each of the shot's frames its chosen angles, with whole turns added where they would jump.
pub fn Move.new(shot: Shot, order: Order, chosen: [Angles]) -> Move {
  proved require chosen.size == shot.poses.size
  claim result.order == order and result.places == 3 and has_frames_of(result, shot)
  claim every at, key in result.keys { differ_by_whole_turns(key.angles, chosen[at]) }
  claim if every at in 1..chosen.size { within_half_turn(chosen[at], chosen[at - 1]) } {
    every at, key in result.keys { key.angles == chosen[at] }
  }

  var keys = List<Key>()
  for at, pose in shot.poses {
    stored = if keys.last() is some(previous) {
      unwrapped(chosen[at], previous.angles)
    } else {
      chosen[at]
    }

    keys.push(Key { frame: pose.frame, angles: stored })
  }

  Move { order, places: all_places, keys }
}

// The two moves have the same order and frames, and `rounded` has the other's angles to its places.
pub spec fn is_rounding_of(rounded: Move, move: Move) -> Bool {
  rounded.order == move.order
    and rounded.keys.size == move.keys.size
    and every at, key in rounded.keys {
      previous = if at > 0 { some(rounded.keys[at - 1].angles) } else { none }
      key.frame == move.keys[at].frame
        and is_rounding(key.angles, move.keys[at].angles, rounded.places, previous)
    }
}

// Returns the same move, with its angles rounded.
pub fn Move.to_places(self, places: Places) -> Move {
  claim result.places == places and is_rounding_of(result, self)

  var keys = List<Key>()
  for key in @keys {
    keys.push(Key { frame: key.frame, angles: to_places(key.angles, places, keys.last()?.angles) })
  }

  prove every at in 1..keys.size { within_half_turn(keys[at].angles, keys[at - 1].angles) } by {
    rounding_never_jumps(
      @keys[at - 1].angles,
      @keys[at].angles,
      keys[at - 1].angles,
      keys[at].angles,
      places,
      if at > 1 { some(keys[at - 2].angles) } else { none },
    )
  }

  Move { order: @order, places, keys }
}

// Returns the file's text, in the format that legacy/camera_move.py describes.
pub fn Move.file_text(self) -> Text {
  // The file names one order, and then has a line for each key, in turn, and nothing else.
  claim result.bytes
    == "camera-move 1\norder {@order.name}\n".bytes
      + @keys.flat_map(key => line_of(key, @order, @places))

  var text = "camera-move 1\norder {@order.name}\n"
  for key in @keys {
    [x, y, z] = key.angles.columns(@order)
    text.add("{key.frame} {text_of(x, @places)} {text_of(y, @places)} {text_of(z, @places)}\n")
  }

  text
}

spec fn line_of(key: Key, order: Order, places: Places) -> [u8] {
  x = written(key.angles.about('x', order), places)
  y = written(key.angles.about('y', order), places)
  z = written(key.angles.about('z', order), places)
  "{key.frame} ".bytes + x + [' '] + y + [' '] + z + ['\n']
}
