// How the ground instrument blends many heights into the one that it reports.
import ./ascent { Ascent, GapLimit, Uncovered, is_rounded }
import ./units { Degrees, Height, Temperature }

// Weights are kept as whole billionths of their sum, so that blending is exact.
const billion = 1e9

// Weights may be negative. But if their sizes come to more than this many times their sum, then
// dividing by the sum would mostly magnify noise.
const max_gain = 100.0

pub data Weight { source: Height, weight: F64 }
pub data Term { source: Height, billionths: Int }

// The terms are in order of height, and each has some weight.
pub type Blend { pub readonly terms: List<Term>, total: Int } where total > 0
  claim @total == @terms.sum(term => term.billionths)

pub type Problem = repeated_source(Height) | no_positive_sum

// Takes weights on any scale, and in any order.
pub fn Blend.new(weights: [Weight]) -> Blend {
  sorted = weights.sorted_by(weight => weight.source)
  var sum = 0.0, size = 0.0
  for i, Weight { source, weight } in sorted {
    if i > 0 and sorted[i - 1].source == source { fail Problem.repeated_source(source) }
    sum += weight
    size += weight.abs()
  }

  if not (size / sum > 0.0 and size / sum <= max_gain) { fail Problem.no_positive_sum }

  var terms = List<Term>()
  for Weight { source, weight } in sorted {
    billionths = (weight / sum * billion).round().to_int() else panic("the gain is limited")
    if billionths != 0 { terms.push(Term { source, billionths }) }
  }

  total = terms.sum(term => term.billionths)
  Blend { terms, total }
}

// Returns the weighted mean of a profile, or the profile's failure at the lowest height.
pub fn Blend.mean<E>(self, profile: fn(Height) -> Temperature fails E) -> Degrees {
  claim if succeeds {
    is_rounded(
      result.units,
      @terms.sum(term => term.billionths * profile(term.source).units),
      @total,
    )
  }

  var sum = 0
  for term in @terms { sum += term.billionths * profile(term.source).units }
  Degrees.units(sum).div(@total, :half_even)
}

// Whether this is the weighted mean of the balloon's temperatures, to a thousandth of a degree.
pub spec fn Blend.gives(self, blurred: Degrees, ascent: Ascent, gap: GapLimit) -> Bool {
  is_rounded(
    blurred.units,
    @terms.sum(term => term.billionths * thousandths_at(ascent, term.source, gap)),
    @terms.sum(term => term.billionths),
  )
}

spec fn thousandths_at(ascent: Ascent, height: Height, gap: GapLimit) -> Int {
  if ascent.at(height, gap) returns sample { sample.temperature.units } else { 0 }
}

// Returns what the instrument would report if it were looking at the air that the balloon measured.
pub fn Blend.blur(self, ascent: Ascent, gap: GapLimit) -> Degrees {
  claim succeeds == every term in @terms { ascent.covers(term.source, gap) }
  claim if succeeds { @gives(result, ascent, gap) }
  claim if fails Uncovered.below_launch {
    @terms.any(term => ascent.starts_above(term.source, gap))
  }

  claim if fails Uncovered.above_burst { @terms.any(term => term.source > ascent.burst) }
  claim if fails Uncovered.in_gap { @terms.any(term => ascent.has_gap_at(term.source, gap)) }

  @mean(source => ascent.at(source, gap).temperature)
}
