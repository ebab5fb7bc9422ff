// What the command prints about a move that it has written, or a file that it has checked.
import ./limits { Limits }
import ./move { Move }
import ./order { Order }
import ./playback { Playback }
import ./step { Step }

// Returns the report, without its last newline.
pub fn describe(move: Move, played: Playback, limits: Limits) -> Text {
  claim result.bytes == summary(move, played, limits).bytes + lines_for(played.steps)

  summary(move, played, limits) + list(played.steps)
}

fn summary(move: Move, played: Playback, limits: Limits) -> Text {
  """
    {title(move.keys.size, move.order)}
    worst error on a frame: {played.worst_frame_error}° (tolerance {limits.tolerance}°)
    worst error found between frames: {played.worst_deviation}° (swing limit {limits.swing}°)
    {swing_count(played.steps)}
    """
}

// Returns the report of --check, without its last newline.
pub fn describe_check(frame_count: Size, order: Order, steps: [Step]) -> Text {
  claim result.bytes == check_summary(frame_count, order, steps).bytes + lines_for(steps)

  check_summary(frame_count, order, steps) + list(steps)
}

fn check_summary(frame_count: Size, order: Order, steps: [Step]) -> Text {
  "{title(frame_count, order)}\n{counts(steps)}"
}

// Returns the line that a repair's report begins with.
pub fn describe_before(order: Order, steps: [Step]) -> Text {
  "before: axis order {order.name}, {counts(steps)}"
}

fn title(frame_count: Size, order: Order) -> Text {
  "{frame_count.with_noun("frame", "frames")}, axis order {order.name}"
}

fn counts(steps: [Step]) -> Text {
  jumps = steps.count(step => step.verdict is :jump)
  "{jumps.with_noun("jump", "jumps")}, {swing_count(steps)}"
}

fn swing_count(steps: [Step]) -> Text {
  steps.count(step => step.verdict is :swing(_)).with_noun("swing", "swings")
}

fn list(steps: [Step]) -> Text {
  claim result.bytes == lines_for(steps)

  var text = ""
  for step in steps {
    match step.verdict {
      :smooth => {}
      :jump => text.add("\njump: frames {step.from} to {step.to}")
      :swing(size) => text.add("\nswing: frames {step.from} to {step.to}, {size}°")
    }
  }

  text
}

// A report ends with a line for each jump and swing, in turn, and for no other step.
spec fn lines_for(steps: [Step]) -> [u8] { steps.flat_map(step => line_for(step)) }

spec fn line_for(step: Step) -> [u8] {
  match step.verdict {
    :smooth => []
    :jump => "\njump: frames {step.from} to {step.to}".bytes
    :swing(size) => "\nswing: frames {step.from} to {step.to}, {size}°".bytes
  }
}
