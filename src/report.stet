// What the command prints about a move that it has written.
import ./angles { Degrees }
import ./move { Move }
import ./playback { Limits, Playback, Step }

// Returns the report, without its last newline.
pub fn describe(move: Move, played: Playback, limits: Limits) -> Text {
  // It ends with a line for each step that strays beyond the limit, in turn, and for no other.
  claim result.bytes
    == summary(move, played, limits).bytes
      + lines_for(played.steps.filter(step => step.deviation > limits.swing))

  summary(move, played, limits) + list(played.swings(limits.swing))
}

fn list(swings: [Step]) -> Text {
  claim result.bytes == lines_for(swings)

  var text = ""
  for swing in swings {
    text.add("\nswing: frames {swing.from} to {swing.to}, {swing.deviation}°")
  }

  text
}

spec fn lines_for(swings: [Step]) -> [u8] {
  swings.flat_map(step => "\nswing: frames {step.from} to {step.to}, {step.deviation}°".bytes)
}

fn summary(move: Move, played: Playback, limits: Limits) -> Text {
  worst_between: Degrees = played.steps.map(step => step.deviation).max() else 0
  """
    {move.keys.size.with_noun("frame", "frames")}, axis order {move.order.name}
    worst error on a frame: {played.worst_frame_error}° (tolerance {limits.tolerance}°)
    worst error found between frames: {worst_between}° (swing limit {limits.swing}°)
    {played.swings(limits.swing).size.with_noun("swing", "swings")}
    """
}
