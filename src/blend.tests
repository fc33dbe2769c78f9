import ./fixtures { ascent_through, blend_of, gap, metres }

fn peak() -> Ascent { ascent_through([(0, 10), (100, 14), (200, 6), (400, 4)]) }

test "weights are divided by their sum" {
  scale = each(1.0, 0.25, 1e-200, 1e200)
  expect blend_of([(200, scale), (0, scale), (100, 2.0 * scale)]).blur(peak(), gap) == 11
}

test "a weight may be negative, or fall between samples" {
  expect blend_of([(50, 1.5), (200, -0.5)]).blur(peak(), gap) == 15
}

test "the smallest weight on unmeasured air spoils a blend, but a zero doesn't" {
  expect blend_of([(100, 1.0), (401, 1e-9)]).blur(peak(), gap) fails :above_burst
  expect blend_of([(100, 1.0), (300, -1e-9)]).blur(peak(), gap) fails :in_gap
  expect blend_of([(100, 1.0), (-1, 1e-9)]).blur(peak(), gap) fails :below_launch
  expect blend_of([(100, 1.0), (401, 0.0)]).blur(peak(), gap) == 14
}

test "weights that can't be divided by their sum are refused" {
  expect blend_of([(0, 0.0)]) fails :no_positive_sum
  expect blend_of([(0, -1.0)]) fails :no_positive_sum
  expect blend_of([(0, 1.0), (10, -1.0)]) fails :no_positive_sum
  expect blend_of([(0, 1.0), (10, -0.999)]) fails :no_positive_sum
  expect blend_of([(0, 1e308), (10, 1e308)]) fails :no_positive_sum
}

test "weights are refused just when their sum is under 1% of their sizes" {
  expect blend_of([(0, 101.0), (10, -99.0)]) succeeds
  expect blend_of([(0, 101.5), (10, -99.5)]) fails :no_positive_sum
}

test "a source can't be given twice" {
  expect blend_of([(10, 1.0), (0, 1.0), (10, 2.0)]) fails :repeated_source(10)
}

test "any weights leave an even temperature as it is" (
  weights: List<F64>,
  temperature: Temperature,
) {
  pairs = List.filled_by(weights.size, i => Weight { source: metres(i), weight: weights[i] })
  blend = Blend(pairs) catch _ { return }
  expect blend.mean(_ => temperature) == temperature
}
