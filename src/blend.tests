import ./fixtures { ascent_through, blend_of, gap, kernel_of, metres, prior_through }

fn peak() -> Ascent { ascent_through([(0, 10), (100, 14), (200, 6), (400, 4)]) }

test "weights are divided by their sum" {
  scale = each(1.0, 0.25, 1e-200, 1e200)
  expect blend_of([(200, scale), (0, scale), (100, 2.0 * scale)]).blur(peak(), gap) == 11
}

test "a weight may be negative, or fall between samples" {
  expect blend_of([(50, 1.5), (200, -0.5)]).blur(peak(), gap) == 15
}

test "the smallest weight on unmeasured air spoils a blend, but a zero doesn't" {
  expect blend_of([(100, 1.0), (401, 1e-9)]).blur(peak(), gap) fails :above_burst
  expect blend_of([(100, 1.0), (300, -1e-9)]).blur(peak(), gap) fails :in_gap
  expect blend_of([(100, 1.0), (-1, 1e-9)]).blur(peak(), gap) fails :below_launch
  expect blend_of([(100, 1.0), (401, 0.0)]).blur(peak(), gap) == 14
}

test "weights that can't be divided by their sum are refused" {
  expect blend_of([(0, 0.0)]) fails :no_positive_sum
  expect blend_of([(0, -1.0)]) fails :no_positive_sum
  expect blend_of([(0, 1.0), (10, -1.0)]) fails :no_positive_sum
  expect blend_of([(0, 1.0), (10, -0.999)]) fails :no_positive_sum
  expect blend_of([(0, 1e308), (10, 1e308)]) fails :no_positive_sum
}

test "weights are refused if their sum is under 1% of their sizes, and may be at exactly 1%" {
  expect blend_of([(0, 101.0), (10, -99.0)]) succeeds
  expect blend_of([(0, 101.5), (10, -99.5)]) fails :no_positive_sum

  // README.md gives this as a limit. In floating point, these add up to a little less than 0.1.
  expect blend_of([(0, 5.05), (10, -4.95)]) fails :no_positive_sum
}

test "a source can't be given twice" {
  expect blend_of([(10, 1.0), (0, 1.0), (10, 2.0)]) fails :repeated_source(10)
}

test "any weights leave an even temperature as it is" (
  weights: List<F64>,
  temperature: Temperature,
) {
  pairs = List.filled_by(weights.size, i => Weight { source: metres(i), weight: weights[i] })
  blend = Blend(pairs) catch _ { return }
  expect blend.with_prior(blend.weigh(_ => temperature), Prior {}) == temperature
}

// The balloon is 2, 7 and 0 degrees warmer than this prior at 0, 100 and 200 m.
fn peak_with_prior() -> Ascent {
  Ascent { ..peak(), prior: prior_through([(0, 8), (400, 4)]) }
}

test "a kernel moves the prior by its weights as they're given, whatever their sum" {
  flight = peak_with_prior()
  expect kernel_of(300, [(100, 0.25), (0, 0.5)]).blur(flight, gap) == 7.75
  expect kernel_of(300, [(0, 1.0), (100, -1.0)]).blur(flight, gap) == 0
  expect kernel_of(300, [(100, -0.5)]).blur(flight, gap) == 1.5
  expect kernel_of(300, [(100, 0.0), (900, 4e-10)]).blur(flight, gap) == 5
}

test "a kernel's sum is rounded to an even thousandth before the prior is added" {
  (weight, thousandths) = each((0.00125, 5003), (0.00175, 5005), (-0.00125, 4999))
  expect kernel_of(299.9, [(0, weight)]).blur(peak_with_prior(), gap).units == thousandths
}

test "a response is the exact sum of the weights, each to the nearest billionth" {
  expect kernel_of(0, [(0, 0.1), (1, 0.2), (2, 0.3)]).response() == 0.6
  expect kernel_of(0, [(0, 6e-10), (1, 6e-10), (2, -1.0)]).response() == -0.999999998
}

test "a kernel is refused just when its sizes add to over 100, or a source is repeated" {
  expect kernel_of(
    0,
    List.filled_by(1000, i => (metres(i), if i < 500 { 0.1 } else { -0.1 })),
  ) succeeds
  expect kernel_of(0, [(0, 50.0), (10, each(-50.000000001, 50.000000001))]) fails :too_large
  expect kernel_of(0, [(0, each(-1e300, -9_223_372_036.854, 9e9, 1e300))]) fails :too_large
  expect kernel_of(0, [(10, 0.0), (0, 1.0), (10, 0.0)]) fails :repeated_source(10)
}
