// Adds up one height's outcomes over all the ascents.
import ./pairing { Exclusion, Outcome, Pair }
import ./rounding { is_rounded }
import ./units { Degrees }

pub data Tally { pairs: List<Pair>, exclusions: List<Exclusion> }

// These are means, apart from the spread. The raw bias is the bias plus the unseen detail.
pub data Statistics {
  bias: Degrees,      // ground minus blurred balloon
  spread: Degrees?,   // the sample standard deviation of that, which takes two pairs
  unseen: Degrees,    // blurred balloon minus balloon
  raw_bias: Degrees,  // ground minus balloon
}

pub fn Tally.of(outcomes: [Outcome]) -> Tally {
  // Each outcome is counted once, as what it is.
  claim result.pairs.size + result.exclusions.size == outcomes.size
  claim every reason: Exclusion {
    result.count(reason) == outcomes.count(outcome => outcome == :excluded(reason))
  }

  claim result.pairs
    == outcomes.filter_map(outcome => if outcome is :compared(pair) { some(pair) } else { none })

  var pairs = List<Pair>(), exclusions = List<Exclusion>()
  for outcome in outcomes {
    match outcome {
      :compared(pair) => pairs.push(pair)
      :excluded(reason) => exclusions.push(reason)
    }
  }

  Tally { pairs, exclusions }
}

pub fn Tally.count(self, reason: Exclusion) -> Int { @exclusions.count(each => each == reason) }

// Returns none if nothing was compared.
pub fn Tally.statistics(self) -> Statistics? {
  claim (result is none) == @pairs.is_empty()

  // Each bias is the mean over all the pairs, to a thousandth of a degree, and the columns add up.
  claim if result is some(found) {
    is_rounded(
      found.bias.units,
      @pairs.sum(pair => pair.ground.temperature.units - pair.blurred.units),
      @pairs.size,
    )
      and is_rounded(
        found.raw_bias.units,
        @pairs.sum(pair => pair.ground.temperature.units - pair.balloon.temperature.units),
        @pairs.size,
      )
      and found.raw_bias == found.bias + found.unseen
  }

  if @pairs.is_empty() { return none }

  biases = @pairs.map(pair => pair.bias())
  bias = mean(biases)
  raw_bias = mean(@pairs.map(pair => pair.raw_bias()))

  // Subtracting the rounded means makes the printed columns add up.
  Statistics { bias, spread: standard_deviation(biases), unseen: raw_bias - bias, raw_bias }
}

fn mean(values: [Degrees]) -> Degrees { values.sum().div(values.size, :half_even) }

fn standard_deviation(values: [Degrees]) -> Degrees? {
  if values.size < 2 { return none }

  centre = F64(values.sum().units) / F64(values.size)
  var squares = 0.0
  for value in values { squares += (F64(value.units) - centre).powi(2) }
  deviation = (squares / F64(values.size - 1)).sqrt()
  Degrees.units(deviation.round().to_int() else panic("it's no larger than the values' range"))
}
