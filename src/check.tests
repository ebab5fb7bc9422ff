import ./angles { Degrees }

fn verdicts(lines: Str, limit: SwingLimit = 0.1) -> List<Verdict> {
  of_file(MoveFile.read("camera-move 1\norder xyz\n{lines}"), limit).map(step => step.verdict)
}

test "each step gets a verdict, and names its frames" {
  file = MoveFile.read("camera-move 1\norder xyz\n1 0 0 170\n2 0 0 179\n7 0 0 -172\n8 0 20 -152\n")
  expect of_file(file, 0.1) == [
    Step { from: 1, to: 2, verdict: :smooth },
    Step { from: 2, to: 7, verdict: :jump },
    Step { from: 7, to: 8, verdict: :swing(0.877) },
  ]
}

test "a single frame has no steps" { expect verdicts("1 500 0 0\n") == [] }

test "exactly half a turn is no jump, though its floats may be further apart" {
  start: Degrees = each(0, 376.2, -0.001, 999_999_000.123)
  sign = each(1, -1)
  (before, after) = each(("", " 0 0"), ("0 ", " 0"), ("0 0 ", ""))
  for (stride, verdict) in [(Degrees(180), Verdict.smooth), (180.001, :jump), (360, :jump)] {
    lines = "1 {before}{start}{after}\n2 {before}{start + stride * sign}{after}\n"
    expect verdicts(lines) == [verdict]
  }
}

test "a flip over the pole that doesn't jump is a swing" {
  expect verdicts("1 0 89 0\n2 180 89 180\n") == [:swing(1)]
}

test "the limit decides what's a swing, and not what's a jump" {
  lines = "1 0 0 179\n2 0 0 -172\n3 0 20 -152\n"
  expect verdicts(lines, 0.876) == [:jump, :swing(0.877)]
  expect verdicts(lines, each(0.877, 180)) == [:jump, :smooth]
}

test "the widest jump is found as quickly as any" {
  expect verdicts("1 1e9 -1e9 1e9\n2 -1e9 1e9 -1e9\n") == [:jump]
}
