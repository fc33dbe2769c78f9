// Decides, for each of the instrument's heights, whether an ascent can be compared there.
import ./ascent { Ascent, GapLimit, Sample }
import ./blend { Blend, Response }
import ./ground { GroundReading, Series }
import ./units { Degrees, Height, Metres }

// One of the instrument's heights. It has no blend if only the ground record names it.
pub data Level { height: Height, blend: Blend?, series: Series }

pub spec fn are_ascending(levels: [Level]) -> Bool {
  every j in 0..levels.size {
    every i in 0..j { levels[i].height < levels[j].height }
  }
}

pub data Limits { time: Duration, distance: Metres, gap: GapLimit, min_response: Response? = none }

pub data Pair { balloon: Sample, blurred: Degrees, ground: GroundReading }

// If several of these apply, a height is excluded for the first. But if a blend lacks data at
// several heights, the lowest of them decides which of the last three it is.
pub table Exclusion  | meaning: Str {
  no_weights         | "no weights were given for this height"
  no_prior           | "no prior spans this height and its weights"
  weak_response      | "the weights sum to less than --min-response"
  below_launch       | "the balloon's record starts above this height"
  above_burst        | "the balloon never reached this height"
  in_gap             | "this height is in a gap in the balloon's record"
  too_far            | "the balloon had drifted too far away"
  no_ground_reading  | "the instrument has no reading close enough in time"
  blend_below_launch | "the weights reach below the start of the balloon's record"
  blend_in_gap       | "the weights reach into a gap in the balloon's record"
  blend_above_burst  | "the weights reach above the balloon's highest point"
}

pub fn Exclusion.needs_prior(self) -> Bool { self is :no_prior | :weak_response }

pub type Outcome = compared(Pair) | excluded(Exclusion)

// The instrument's error, with the detail that it could never see taken out.
pub fn Pair.bias(self) -> Degrees { @ground.temperature - @blurred }

// What a comparison without blurring would report.
pub fn Pair.raw_bias(self) -> Degrees { @ground.temperature - @balloon.temperature }

// Returns one outcome for each level, in the same order.
pub fn pair_levels(ascent: Ascent, levels: [Level], limits: Limits) -> List<Outcome> {
  claim result.size == levels.size

  // Nothing is extrapolated, either for the height itself or for any height in its blend.
  claim every i in 0..levels.size {
    if result[i] is :compared(_) { is_measured(ascent, levels[i], limits.gap) }
  }

  // The outcome holds the pair whenever there is one, so what `pair` claims is true of it.
  claim every i in 0..levels.size {
    (result[i] is :compared(_)) == can_compare(ascent, levels[i], limits)
      and if result[i] is :compared(found) { found == pair(ascent, levels[i], limits) }
  }

  // A pair's blurred value comes from its own level's weights.
  claim every i in 0..levels.size {
    if result[i] is :compared(found) {
      levels[i].blend is some(blend) and blend.gives(found.blurred, ascent, limits.gap)
    }
  }

  // The reason that's given for an exclusion is true.
  claim every i in 0..levels.size {
    if result[i] is :excluded(reason) { reason.is_true(ascent, levels[i], limits) }
  }

  levels.map(level => Outcome.compared(pair(ascent, level, limits)) catch reason {
    :excluded(reason)
  })
}

spec fn is_measured(ascent: Ascent, level: Level, gap: GapLimit) -> Bool {
  level.blend is some(blend)
    and has_prior(ascent, blend)
    and ascent.covers(level.height, gap)
    and blend.terms.all(term => {
      ascent.launch - gap.launch_reach <= term.source <= ascent.burst
        and ascent.covers(term.source, gap)
    })
}

// Whether the ascent's prior spans a kernel's height and each of its sources.
spec fn has_prior(ascent: Ascent, blend: Blend) -> Bool {
  if blend.kernel_height is some(height) {
    ascent.prior.spans(height) and every term in blend.terms { ascent.prior.spans(term.source) }
  }
}

spec fn is_weak(blend: Blend, limits: Limits) -> Bool {
  limits.min_response is some(least) and blend.terms.sum(term => term.billionths) < least.units
}

spec fn is_near(balloon: Sample, reading: GroundReading, limits: Limits) -> Bool {
  balloon.distance <= limits.distance and (reading.time - balloon.time).abs() <= limits.time
}

spec fn can_compare(ascent: Ascent, level: Level, limits: Limits) -> Bool {
  is_measured(ascent, level, limits.gap)
    and level.blend is some(blend)
    and not is_weak(blend, limits)
    and level.series.readings.any(
      reading => is_near(ascent.at(level.height, limits.gap), reading, limits)
    )
}

spec fn Exclusion.is_true(self, ascent: Ascent, level: Level, limits: Limits) -> Bool {
  blend = level.blend else return self == :no_weights
  match self {
    :no_weights => false
    :no_prior => not has_prior(ascent, blend)
    :weak_response => is_weak(blend, limits)
    :below_launch => ascent.starts_above(level.height, limits.gap)
    :above_burst => level.height > ascent.burst
    :in_gap => ascent.has_gap_at(level.height, limits.gap)
    :too_far =>
      ascent.at(level.height, limits.gap) returns balloon and balloon.distance > limits.distance
    :no_ground_reading => ascent.at(level.height, limits.gap) returns balloon
      and level.series.readings.all(reading => (reading.time - balloon.time).abs() > limits.time)
    :blend_below_launch => blend.terms.any(term => ascent.starts_above(term.source, limits.gap))
    :blend_in_gap => blend.terms.any(term => ascent.has_gap_at(term.source, limits.gap))
    :blend_above_burst => blend.terms.any(term => term.source > ascent.burst)
  }
}

fn pair(ascent: Ascent, level: Level, limits: Limits) -> Pair {
  // A height is compared whenever it can be, and only then.
  claim succeeds == can_compare(ascent, level, limits)

  claim if succeeds {
    result.balloon == ascent.at(level.height, limits.gap)
      and level.series.nearest(result.balloon.time) == result.ground
      and is_near(result.balloon, result.ground, limits)
  }

  blend = level.blend else fail Exclusion.no_weights
  if not blend.is_spanned_by(ascent.prior) { fail Exclusion.no_prior }
  if limits.min_response is some(least) and blend.response() < least {
    fail Exclusion.weak_response
  }

  balloon = ascent.at(level.height, limits.gap) catch uncovered {
    fail match uncovered {
      :below_launch => Exclusion.below_launch
      :above_burst => Exclusion.above_burst
      :in_gap => Exclusion.in_gap
    }
  }

  if balloon.distance > limits.distance { fail Exclusion.too_far }
  ground = level.series.nearest(balloon.time) else fail Exclusion.no_ground_reading
  if (ground.time - balloon.time).abs() > limits.time { fail Exclusion.no_ground_reading }

  blurred = blend.blur(ascent, limits.gap) catch uncovered {
    fail match uncovered {
      :below_launch => Exclusion.blend_below_launch
      :above_burst => Exclusion.blend_above_burst
      :in_gap => Exclusion.blend_in_gap
    }
  }

  Pair { balloon, blurred, ground }
}
