expect search_shortfall + blend_error + half_digit < 0.001

type Figure = Degrees where 0 <= it <= 180

// The figures that the old reader could give, where the blend shows this gap.
fn possible_figures(gap: F64) -> List<Degrees> {
  [-0.99, 0.0, 0.99].map(share => angles.rounded(gap + share * blend_error))
}

test "what a gap shows about the figure holds, whichever way the old reader differs" (
  near: Figure,
) {
  // These are a quarter of the blend's error apart, from one thousandth to the next.
  for part in 0..400 {
    gap = F64(near) + F64(part) * 0.0000025
    possible = possible_figures(gap)
    expect possible.all(figure => figure >= lowest_figure(gap))
    if sure_figure(gap) is some(sure) { expect possible.all(figure => figure == sure) }
    if gap < gap_within(near) { expect possible.all(figure => figure <= near) }
  }
}

test sure_figure {
  0.10048 => 0.100
  0.1005  => none
  0.10052 => 0.101
}
