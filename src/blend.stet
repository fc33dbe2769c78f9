// How the ground instrument blends many heights into the one that it reports.
import ./ascent { Ascent, GapLimit, Uncovered }
import ./prior { Prior }
import ./repeats { sort_and_find_repeat }
import ./rounding { is_rounded }
import ./units { Degrees, Height, Temperature }

// Weights are kept as whole billionths, so that blending is exact.
const billion = 1_000_000_000

// One of a kernel's weights, or their sum.
pub type Response = Decimal(9)

// The most that the sizes of a kernel's weights may add up to.
pub const max_size: Response = 100

// Weights may be negative. But if their sizes come to more than this many times their sum, then
// dividing by the sum would mostly magnify noise.
const max_gain = 100.0

pub data Weight { source: Height, weight: F64 }
pub data Term { source: Height, billionths: Int }

// The terms are in order of height, and each has some weight. A plain blend is a weighted mean. A
// kernel's weights needn't sum to 1, since they only move the prior at its height towards the air.
pub type Blend { pub readonly terms: List<Term>, total: Int, pub readonly kernel_height: Height? }
  where total > 0 or kernel_height is not none
  claim @total == @terms.sum(term => term.billionths)

pub type Problem = repeated_source(Height) | no_positive_sum | too_large

fn by_source(weights: [Weight]) -> List<Weight> {
  var sorted = copy weights
  if sort_and_find_repeat(edit sorted, weight => weight.source) is some(source) {
    fail Problem.repeated_source(source)
  }

  sorted
}

// Makes a plain blend. Takes weights on any scale, and in any order.
pub fn Blend.new(weights: [Weight]) -> Blend {
  sorted = by_source(weights)
  var sum = 0.0, size = 0.0
  for Weight { weight, .. } in sorted {
    sum += weight
    size += weight.abs()
  }

  if not (size / sum > 0.0 and size / sum <= max_gain) { fail Problem.no_positive_sum }

  var terms = List<Term>()
  for Weight { source, weight } in sorted {
    billionths = (weight / sum * F64(billion)).round().to_int() else panic("the gain is limited")
    if billionths != 0 { terms.push(Term { source, billionths }) }
  }

  total = terms.sum(term => term.billionths)
  Blend { terms, total, kernel_height: none }
}

// Makes the kernel for this height. Takes weights in any order, and uses them as they're given.
pub fn Blend.kernel(height: Height, weights: [Weight]) -> Blend {
  var terms = List<Term>(), size: Response = 0
  for Weight { source, weight } in by_source(weights) {
    rounded = Response.from_float(weight, :half_even) else fail Problem.too_large
    if not (size - max_size <= rounded <= max_size - size) { fail Problem.too_large }
    size += rounded.abs()
    if rounded != 0 { terms.push(Term { source, billionths: rounded.units }) }
  }

  total = terms.sum(term => term.billionths)
  Blend { terms, total, kernel_height: height }
}

pub fn Blend.response(self) -> Response {
  claim result.units == @terms.sum(term => term.billionths)

  Response.units(@total)
}

// Whether the prior has all that these weights need of it. A plain blend needs nothing.
pub fn Blend.is_spanned_by(self, prior: Prior) -> Bool {
  height = @kernel_height else return true
  prior.spans(height) and @terms.all(term => prior.spans(term.source))
}

// Returns the sum of the weights in billionths times a profile in thousandths, or the profile's
// failure at the lowest height.
pub fn Blend.weigh<E>(self, profile: fn(Height) -> Temperature fails E) -> Int {
  claim if succeeds {
    result == @terms.sum(term => term.billionths * profile(term.source).units)
  }

  var sum = 0
  for term in @terms { sum += term.billionths * profile(term.source).units }
  sum
}

// Returns what the instrument would report of air that `weigh` gave this sum for.
pub fn Blend.with_prior(self, sum: Int, prior: Prior) -> Degrees {
  height = @kernel_height else return Degrees.units(sum).div(@total, :half_even)
  departure = sum - @weigh(source => spanned(prior, source))
  spanned(prior, height) + Degrees.units(departure).div(billion, :half_even)
}

// The same, but with a prior that has this temperature at every height.
pub fn Blend.with_even_prior(self, sum: Int, even: Degrees) -> Degrees {
  claim @gives_evenly(result, sum, even)

  if @kernel_height is none { return Degrees.units(sum).div(@total, :half_even) }
  even + Degrees.units(sum - even.units * @total).div(billion, :half_even)
}

pub spec fn Blend.gives_evenly(self, blurred: Degrees, sum: Int, even: Degrees) -> Bool {
  total = @terms.sum(term => term.billionths)
  if @kernel_height is none { return is_rounded(blurred.units, sum, total) }
  is_rounded(blurred.units - even.units, sum - even.units * total, 1_000_000_000)
}

fn spanned(prior: Prior, height: Height) -> Temperature {
  prior.at(height) else panic("the prior spans the kernel")
}

// Whether this is what the weights make of the balloon's temperatures, to a thousandth of a degree.
// That's their weighted mean, or the prior plus the sum of weight × (balloon − prior).
pub spec fn Blend.gives(self, blurred: Degrees, ascent: Ascent, gap: GapLimit) -> Bool {
  air = @terms.sum(term => term.billionths * thousandths_at(ascent, term.source, gap))
  height =
    @kernel_height else return is_rounded(blurred.units, air, @terms.sum(term => term.billionths))
  is_rounded(
    blurred.units - prior_thousandths_at(ascent.prior, height),
    air - @terms.sum(term => term.billionths * prior_thousandths_at(ascent.prior, term.source)),
    1_000_000_000,
  )
}

spec fn prior_thousandths_at(prior: Prior, height: Height) -> Int { prior.at(height)?.units else 0 }

spec fn thousandths_at(ascent: Ascent, height: Height, gap: GapLimit) -> Int {
  if ascent.at(height, gap) returns sample { sample.temperature.units } else { 0 }
}

pub fn Blend.weigh_air(self, air: Ascent, gap: GapLimit) -> Int {
  claim succeeds == every term in @terms { air.covers(term.source, gap) }
  claim if succeeds {
    result == @terms.sum(term => term.billionths * thousandths_at(air, term.source, gap))
  }

  @weigh(source => air.at(source, gap).temperature)
}

// Returns what the instrument would report if it were looking at the air that the balloon measured.
pub fn Blend.blur(self, ascent: Ascent, gap: GapLimit) -> Degrees {
  claim succeeds == every term in @terms { ascent.covers(term.source, gap) }
  claim if succeeds { @gives(result, ascent, gap) }
  claim if fails Uncovered.below_launch {
    @terms.any(term => ascent.starts_above(term.source, gap))
  }

  claim if fails Uncovered.above_burst { @terms.any(term => term.source > ascent.burst) }
  claim if fails Uncovered.in_gap { @terms.any(term => ascent.has_gap_at(term.source, gap)) }

  @with_prior(@weigh_air(ascent, gap), ascent.prior)
}
