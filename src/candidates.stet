// The angles that could be stored for each frame. Whole turns are left out, since Move adds those.
import ./angles { Angles, Order }
import ./shot { Shot }

// Flipping every frame of a move changes nothing that the reader shows. So the first frame is never
// flipped, and starts the move where the old writer would.
pub fn for_each_frame(shot: Shot, order: Order) -> List<List<Angles>> {
  claim result.size == shot.poses.size

  List.filled_by(shot.poses.size, at => {
    usual = Angles.of(shot.poses[at].orientation, order)
    if at == 0 { [usual] } else { [usual, usual.flipped()] }
  })
}
