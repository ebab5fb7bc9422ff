// Calls the old Python module, legacy/camera_move.py. old_module.py answers the port.
import glue
import ./orientation { Orientation }

// A move file, as the old reader holds it.
pub foreign type OldMove

pub data OldKey { frame: Int, x: F64, y: F64, z: F64 }
pub data OldPose { frame: Int, w: F64, x: F64, y: F64, z: F64 }

pub port OldModule {
  OldMove.read(text: Str) readonly -> OldMove fails glue.LibraryError
  OldMove.order(self) readonly -> Text
  OldMove.keys(self) readonly -> List<OldKey>

  // Returns the position of the first frame that's farther than `limit` from zero. Python's numbers
  // have no limit, so ask this before `keys`, unless the file is known to be good.
  OldMove.find_frame_beyond(self, limit: Int) readonly -> Int?

  // Returns w, x, y and z for each time. A flat list crosses from Python much faster than records.
  OldMove.quaternions_at(self, times: [F64]) readonly -> List<F64>
    guarded claim result.size == 4 * times.size

  // The old writer, which the tests compare the new one with.
  write(poses: [OldPose], order: Str) readonly -> Text
}

pub fn OldMove.orientations_at(self, times: [F64]) -> List<Orientation> {
  // Each orientation is the one that Python gave for that time.
  claim any OldMove.quaternions_at(asked, asked_times) returned parts {
    identical(asked, self) and identical(asked_times, times) and stand_for(parts, result)
  }

  parts = @quaternions_at(times)
  List.filled_by(times.size, at => {
    orientation.from_parts(parts[4 * at], parts[4 * at + 1], parts[4 * at + 2], parts[4 * at + 3])
      else panic("the old reader returns unit quaternions")
  })
}

spec fn stand_for(parts: [F64], orientations: [Orientation]) -> Bool {
  parts.size == 4 * orientations.size and every at, seen in orientations {
    (w, x, y, z) = (parts[4 * at], parts[4 * at + 1], parts[4 * at + 2], parts[4 * at + 3])
    orientation.from_parts(w, x, y, z) is some(given) and identical(seen, given)
  }
}
