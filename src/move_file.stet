// A move file that already exists, as the old reader sees it. Unlike a Move, it may jump.
import ./angles { Angles, Degrees }
import ./move { Key }
import ./old_module { OldKey, OldMove }
import ./order { Order }
import ./playback
import ./shot { Frame, Pose, Shot, is_undirected, max_frame }

pub const max_angle: Degrees = 1_000_000_000

// The title and the order come before the keys.
const first_key_line = 3

// The old reader ends a line at any of these.
const line_ends = "\n\r\u{b}\u{c}\u{1c}\u{1d}\u{1e}\u{85}\u{2028}\u{2029}"

pub type MoveFile {
  pub readonly played: OldMove,
  pub readonly order: Order,
  pub readonly keys: List<Key>,
  pub readonly shot: Shot,  // what the old reader shows on each frame
}
  claim @keys.size == @shot.poses.size and is_undirected(@shot)
  claim every at, key in @keys { key.frame == @shot.poses[at].frame }

pub type MoveFileError = unreadable(Text) | bad_frame(line: Int) | bad_angle(line: Int)

pub MoveFileError is Shown {
  fn text(self) -> Text {
    match self {
      :unreadable(reason) => reason
      :bad_frame(line) => "line {line}: the frame number has to be within 10^14 of zero"
      :bad_angle(line) =>
        "line {line}: an angle has to be a whole number of thousandths, within 10^9 of zero"
    }
  }
}

pub fn has_title(input: [u8]) -> Bool {
  rest = input.strip_prefix("camera-move 1") else return false
  rest.is_empty() or line_ends.char_list().any(end => rest.starts_with("{end}"))
}

pub fn MoveFile.read(input: [u8]) -> MoveFile {
  // The order, frames and angles are the ones that the old reader found in the input.
  claim if succeeds {
    any OldMove.read(text) returned played {
      text == input.utf8_lossy()
        and any OldMove.order(asked) returned order {
          identical(asked, played) and order == result.order.name
        }
        and any OldMove.keys(asked) returned keys {
          identical(asked, played) and playback.are_keys_of(keys, result.order, result.keys)
        }
    }
  }

  // The old reader refuses what replaces a byte that isn't UTF-8, and names its line.
  played = OldMove.read(input.utf8_lossy()) catch e {
    fail MoveFileError.unreadable(e.message.trim_prefix("ValueError: "))
  }

  if played.find_frame_beyond(max_frame) is some(at) {
    fail MoveFileError.bad_frame(first_key_line + at)
  }

  order = Order.from_name(played.order()) else panic("the old reader has the same six orders")
  var keys = List<Key>()
  for at, key in played.keys() {
    stored = exact_angles(key, order) else fail MoveFileError.bad_angle(first_key_line + at)
    keys.push(Key { frame: Frame(key.frame), angles: stored })
  }

  shown = shot_shown(played, keys)
  MoveFile { played, order, keys, shot: shown }
}

fn exact_angles(key: OldKey, order: Order) -> Angles? {
  Angles.from_columns([try exact(key.x), try exact(key.y), try exact(key.z)], order)
}

fn exact(angle: F64) -> Degrees? {
  stored = try Degrees.from_float(angle, :half_even)
  if -max_angle <= stored <= max_angle and F64(stored) == angle { stored } else { none }
}

fn shot_shown(played: OldMove, keys: [Key]) -> Shot {
  require every at in 1..keys.size { keys[at - 1].frame < keys[at].frame }
  claim result.poses.size == keys.size and is_undirected(result)
  claim every at, key in keys { key.frame == result.poses[at].frame }

  seen = played.orientations_at(keys.map(key => F64(key.frame)))
  poses = List.filled_by(keys.size, at => Pose { frame: keys[at].frame, orientation: seen[at] })
  Shot.new(poses) catch _ { panic("the old reader requires one or more rising frames") }
}
