test Verdict.of {
  0.1, false, 0.1   => :smooth
  0.101, false, 0.1 => :swing(0.101)
  180, false, 180   => :smooth
  180, true, 180    => :swing(180)
}

test "only what strays beyond the limit counts as excess" {
  verdicts: [Verdict] = [:smooth, :jump, :swing(179.5), :swing(178), :swing(180)]
  expect total_excess(verdicts.map(verdict => Step { from: 1, to: 2, verdict }), 179) == 1.5
}
