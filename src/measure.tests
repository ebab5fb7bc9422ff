import ./limits { Limits }
import ./margins { blend_error }
import ./move { Move }
import ./move_file { MoveFile }
import ./playback
import ./samples { Stride }
import ./shot { Frame }

type WholeTurns = Int where -2_777_776 <= it <= 2_777_776  // That reaches almost 10^9 degrees.

// A step that doesn't jump, with its frames and its angles anywhere within a file's limits.
data AnyFileStep {
  order: Order,
  end: Frame,
  length: u8,
  start: [(WholeTurns, Stride); 3],
  by: [Stride; 3],
}

fn AnyFileStep.file(self) -> MoveFile {
  [x, y, z] =
    @start.map(((turns, rest)) => Degrees(turns * 360) + rest) else panic("there are three")
  from = if @end > 0 { @end - 1 - @length } else { @end }
  lines = "{from} {x} {y} {z}\n{from + 1 + @length} {x + @by[0]} {y + @by[1]} {z + @by[2]}\n"
  MoveFile.read("camera-move 1\norder {@order.name}\n{lines}")
}

fn expect_swing_as_reported(file: MoveFile, other_limit: SwingLimit) {
  own = Move.new(file.shot, file.order, file.keys.map(key => key.angles))
  reported = playback.verify(own.file_text(), own, file.shot, Limits {}).worst_deviation
  near = [reported - 0.001, reported].filter_map(limit => SwingLimit.of(limit))
  for limit in near + [0, other_limit] {
    verdict = quick_verdict(
      file.played,
      file.order,
      file.keys[0],
      file.keys[1],
      file.shot.motion_to(1),
      limit,
    )
    expect verdict == if reported > limit { Verdict.swing(reported) } else { :smooth }
  }
}

test "a swing's size is exactly what playing it gives" (step: AnyFileStep, limit: SwingLimit) {
  expect_swing_as_reported(step.file(), limit)
}

test "an estimate is well within its allowance of what the old reader shows" (step: AnyFileStep) {
  file = step.file()
  (start, end) = (file.keys[0], file.keys[1])
  for turn in file.shot.motion_to(1).turns {
    shown = play_step(file.played, file.order, start, end, turn)
    expect (estimate_step(file.order, start, end, turn) - shown).abs() < blend_error / 4.0
  }
}

test "the old reader decides a size that's halfway between two thousandths" {
  // This circles the pole, and halfway it's as far off as its two tilts are on average.
  tilt = Degrees.units(each(89_000..89_050))
  whole = Degrees(each(0, 999_999_720))
  lines = "1 0 {whole + tilt} 0\n2 180 {whole + tilt + 0.001} 180\n"
  expect_swing_as_reported(MoveFile.read("camera-move 1\norder xyz\n{lines}"), 0.1)
}
