// What the command prints about a move that it has written, or a file that it has checked.
import ./angles { Degrees, Order }
import ./check { Finding }
import ./limits { Limits }
import ./move { Move }
import ./playback { Playback, Step }

// Returns the report, without its last newline.
pub fn describe(move: Move, played: Playback, limits: Limits) -> Text {
  // It ends with a line for each step that's a swing, in turn, and for no other.
  claim result.bytes
    == summary(move, played, limits).bytes
      + lines_for(played.steps.filter(step => playback.is_swing(step, limits.swing)))

  summary(move, played, limits) + list(played.swings(limits.swing))
}

fn list(swings: [Step]) -> Text {
  claim result.bytes == lines_for(swings)

  var text = ""
  for swing in swings {
    text.add("\nswing: frames {swing.from} to {swing.to}, {swing.deviation}°")
  }

  text
}

spec fn lines_for(swings: [Step]) -> [u8] {
  swings.flat_map(step => "\nswing: frames {step.from} to {step.to}, {step.deviation}°".bytes)
}

fn summary(move: Move, played: Playback, limits: Limits) -> Text {
  worst_between: Degrees = played.steps.map(step => step.deviation).max() else 0
  """
    {title(move.keys.size, move.order)}
    worst error on a frame: {played.worst_frame_error}° (tolerance {limits.tolerance}°)
    worst error found between frames: {worst_between}° (swing limit {limits.swing}°)
    {played.swings(limits.swing).size.with_noun("swing", "swings")}
    """
}

fn title(frame_count: Size, order: Order) -> Text {
  "{frame_count.with_noun("frame", "frames")}, axis order {order.name}"
}

// Returns the report of --check, without its last newline.
pub fn describe_check(frame_count: Size, order: Order, findings: [Finding]) -> Text {
  // It ends with a line for each jump and swing, in turn, and for no other step.
  claim result.bytes
    == check_summary(frame_count, order, findings).bytes
      + findings.flat_map(found => line_for(found))

  check_summary(frame_count, order, findings) + list_findings(findings)
}

fn check_summary(frame_count: Size, order: Order, findings: [Finding]) -> Text {
  "{title(frame_count, order)}\n{counts(findings)}"
}

fn list_findings(findings: [Finding]) -> Text {
  claim result.bytes == findings.flat_map(found => line_for(found))

  var text = ""
  for found in findings {
    match found.verdict {
      :smooth => {}
      :jump => text.add("\njump: frames {found.from} to {found.to}")
      :swing(size) => text.add("\nswing: frames {found.from} to {found.to}, {size}°")
    }
  }

  text
}

spec fn line_for(found: Finding) -> [u8] {
  match found.verdict {
    :smooth => []
    :jump => "\njump: frames {found.from} to {found.to}".bytes
    :swing(size) => "\nswing: frames {found.from} to {found.to}, {size}°".bytes
  }
}

// Returns the line that a repair's report begins with.
pub fn describe_before(order: Order, findings: [Finding]) -> Text {
  "before: axis order {order.name}, {counts(findings)}"
}

fn counts(findings: [Finding]) -> Text {
  jumps = findings.count(found => found.verdict is :jump)
  swings = findings.count(found => found.verdict is :swing(_))
  "{jumps.with_noun("jump", "jumps")}, {swings.with_noun("swing", "swings")}"
}
