// What the command prints about a move that it has written.
import ./angles { Degrees }
import ./move { Move }
import ./playback { Limits, Playback }

pub fn describe(move: Move, played: Playback, limits: Limits) -> Text {
  swings = played.swings(limits.swing)
  worst_between: Degrees = played.steps.map(step => step.deviation).max() else 0
  var text = """
    {move.keys.size.with_noun("frame", "frames")}, axis order {move.order.name}
    worst error on a frame: {played.worst_frame_error}° (tolerance {limits.tolerance}°)
    worst error found between frames: {worst_between}° (swing limit {limits.swing}°)
    {swings.size.with_noun("swing", "swings")}

    """
  for swing in swings {
    text.add("swing: frames {swing.from} to {swing.to}, {swing.deviation}°\n")
  }

  text
}
