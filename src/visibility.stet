// Decides which of the balloon's layers survive the blurring. Nothing here looks at a ground
// temperature, so the instrument's errors can't change what it's expected to see.
import ./ascent { Ascent, GapLimit, Sample }
import ./blend { Blend }
import ./layers { Layer, Point, Rise, find_layers }
import ./pairing { Level, Outcome, are_ascending }
import ./units { Degrees, Height, Temperature, extreme }

// What the blurring does to one of the balloon's layers.
pub type Fate =
  | washed_out      // it doesn't survive
  | outweighed      // it survives, but only together with a layer that does more
  | becomes(Layer)  // this blurred layer stands for it

// A result with an even prior at the temperature of a layer's base, and with one at its top's. The
// real prior would credit a layer with a rise of its own. So could either of these alone, since
// weights with different sums are pulled towards it by different amounts.
pub data Evens { at_base: Degrees, at_top: Degrees }

pub fn Evens.plus(self, other: Evens) -> Evens {
  Evens { at_base: @at_base + other.at_base, at_top: @at_top + other.at_top }
}

pub fn Evens.minus(self, other: Evens) -> Evens {
  Evens { at_base: @at_base - other.at_base, at_top: @at_top - other.at_top }
}

pub fn Evens.smaller(self) -> Degrees { min(@at_base, @at_top) }

fn Evens.rise_to(self, upper: Evens) -> Degrees { upper.minus(self).smaller() }

fn Evens.of(sum: Int, blend: Blend, layer: Layer) -> Evens {
  claim blend.gives_evenly(result.at_base, sum, layer.base.temperature)
    and blend.gives_evenly(result.at_top, sum, layer.top.temperature)

  Evens {
    at_base: blend.with_even_prior(sum, layer.base.temperature),
    at_top: blend.with_even_prior(sum, layer.top.temperature),
  }
}

// Whether this layer survives as part of a blurred one, by showing between some two of its heights.
pub spec fn survives(
  layer: Layer,
  blurred: Layer,
  levels: [Level],
  ascent: Ascent,
  gap: GapLimit,
  min_rise: Rise,
) -> Bool {
  opaque
  any high in 0..levels.size {
    any low in 0..high {
      blurred.base.height <= levels[low].height
        and levels[high].height <= blurred.top.height
        and levels[low].blend is some(lower)
        and levels[high].blend is some(upper)
        and shows_between(layer, lower, upper, ascent, gap, min_rise)
    }
  }
}

// Whether this layer may show between two heights that no blurred layer can join, because one of
// them or a height between them was excluded.
pub spec fn shows_across_exclusion(
  layer: Layer,
  levels: [Level],
  outcomes: [Outcome],
  ascent: Ascent,
  gap: GapLimit,
  min_rise: Rise,
) -> Bool {
  opaque
  any high in 0..levels.size {
    any low in 0..high {
      levels[low].blend is some(lower)
        and levels[high].blend is some(upper)
        and may_show_between(layer, lower, upper, ascent, gap, min_rise)
        and any i in low..high + 1 { outcomes.get(i) is some(:excluded(_)) }
    }
  }
}

// Whether there's a rise from one set of weights to the other in the air as it was measured, and
// the layer makes one by itself.
spec fn shows_between(
  layer: Layer,
  lower: Blend,
  upper: Blend,
  ascent: Ascent,
  gap: GapLimit,
  min_rise: Rise,
) -> Bool {
  opaque
  rises(lower, upper, ascent, gap, min_rise)
    and shows_by_itself(layer, lower, upper, ascent, gap, min_rise)
}

spec fn may_show_between(
  layer: Layer,
  lower: Blend,
  upper: Blend,
  ascent: Ascent,
  gap: GapLimit,
  min_rise: Rise,
) -> Bool {
  air_may_rise(lower, upper, ascent, gap, min_rise)
    and shows_by_itself(layer, lower, upper, ascent, gap, min_rise)
}

// Where the prior isn't known, it could make the air as it was measured rise.
spec fn air_may_rise(
  lower: Blend,
  upper: Blend,
  ascent: Ascent,
  gap: GapLimit,
  min_rise: Rise,
) -> Bool {
  is_known = lower.is_spanned_by(ascent.prior) and upper.is_spanned_by(ascent.prior)
  not is_known or rises(lower, upper, ascent, gap, min_rise)
}

// Whether there's a rise in the air without any other warming, and in the layer's own warming, with
// each of the two even priors.
spec fn shows_by_itself(
  layer: Layer,
  lower: Blend,
  upper: Blend,
  ascent: Ascent,
  gap: GapLimit,
  min_rise: Rise,
) -> Bool {
  rises_evenly(layer, lower, upper, without_other_warming(ascent, layer), gap, min_rise)
    and both_rise(
      own_mean(layer, lower, ascent, gap),
      own_mean(layer, upper, ascent, gap),
      min_rise,
    )
}

spec fn rises_evenly(
  layer: Layer,
  lower: Blend,
  upper: Blend,
  air: Ascent,
  gap: GapLimit,
  min_rise: Rise,
) -> Bool {
  blur_evenly(layer, lower, air, gap) returns low
    and blur_evenly(layer, upper, air, gap) returns high
    and both_rise(low, high, min_rise)
}

spec fn both_rise(low: Evens, high: Evens, min_rise: Rise) -> Bool {
  high.at_base - low.at_base >= min_rise and high.at_top - low.at_top >= min_rise
}

spec fn rises(lower: Blend, upper: Blend, air: Ascent, gap: GapLimit, min_rise: Rise) -> Bool {
  lower.blur(air, gap) returns low and upper.blur(air, gap) returns high and high - low >= min_rise
}

// Whether the weights of the heights in a blurred layer all lie above this layer, or all below it.
spec fn is_to_one_side(layer: Layer, blurred: Layer, levels: [Level]) -> Bool {
  (every level in levels {
    if blurred.contains(level.height) and level.blend is some(blend) { is_above(blend, layer) }
  })
    or every level in levels {
      if blurred.contains(level.height) and level.blend is some(blend) { is_below(blend, layer) }
    }
}

spec fn is_above(blend: Blend, layer: Layer) -> Bool {
  blend.terms.all(term => term.source >= layer.top.height)
}

spec fn is_below(blend: Blend, layer: Layer) -> Bool {
  blend.terms.all(term => term.source <= layer.base.height)
}

// Returns the fate of each of the balloon's layers. A blurred layer stands for only one of them,
// the one that does most to cause it. Lying at the same height isn't enough: a sliver inside a
// broad layer is still invisible, and lopsided weights can move a layer clear of where it was.
pub fn fates(
  ascent: Ascent,
  gap: GapLimit,
  levels: [Level],
  fine_layers: [Layer],
  blurred_layers: [Layer],
  min_rise: Rise,
) -> List<Fate> {
  proved require are_ascending(levels)
  claim result.size == fine_layers.size
  claim every fate in result {
    if fate is :becomes(layer) { blurred_layers.has(layer) }
  }

  // A layer only becomes a blurred one in which it survives.
  claim every i, layer in fine_layers {
    if result[i] is :becomes(blurred) { survives(layer, blurred, levels, ascent, gap, min_rise) }
  }

  // It does more there than any layer below it, and no less than any above, so no two share one.
  claim every i, layer in fine_layers {
    if result[i] is :becomes(blurred) {
      every k, other in fine_layers {
        lead = effect(layer, blurred, levels, ascent, gap, min_rise)
          - effect(other, blurred, levels, ascent, gap, min_rise)
        if k < i { lead > 0 } else { lead >= 0 }
      }
    }
  }

  // Just those that survive nowhere are washed out.
  claim every i, layer in fine_layers {
    (result[i] != :washed_out)
      == any blurred in blurred_layers { survives(layer, blurred, levels, ascent, gap, min_rise) }
  }

  // Of those that survive together, at least one becomes a blurred layer.
  claim every blurred in blurred_layers {
    every layer in fine_layers {
      if survives(layer, blurred, levels, ascent, gap, min_rise) {
        any i, other in fine_layers {
          result[i] is :becomes(_) and survives(other, blurred, levels, ascent, gap, min_rise)
        }
      }
    }
  }

  var found = List.filled(fine_layers.size, Fate.washed_out)
  for at, blurred in blurred_layers {
    invariant found.size == fine_layers.size
    invariant every done in blurred_layers[..at] {
      every i, layer in fine_layers {
        if survives(layer, done, levels, ascent, gap, min_rise) { found[i] != :washed_out }
      }
    }

    invariant every done in blurred_layers[..at] {
      every layer in fine_layers {
        if survives(layer, done, levels, ascent, gap, min_rise) {
          any i, other in fine_layers {
            found[i] is :becomes(_) and survives(other, done, levels, ascent, gap, min_rise)
          }
        }
      }
    }

    effects = fine_layers.map(layer => effect(layer, blurred, levels, ascent, gap, min_rise))
    cause = effects.find_max_by(rise => rise) else continue
    spec before = found
    for i, rise in effects {
      invariant found.size == before.size and every k in 0..before.size {
        if before[k] is :becomes(_) { found[k] is :becomes(_) }
      }

      invariant every k in 0..before.size {
        if before[k] != :washed_out or (k < i and effects[k] >= min_rise) {
          found[k] != :washed_out
        }
      }

      invariant if cause < i and effects[cause] >= min_rise { found[cause] is :becomes(_) }

      if rise >= min_rise {
        found[i] = found[i].surviving_in(blurred, is_cause: i == cause)
      }
    }
  }

  found
}

// A layer may cause several, as when an excluded height cuts it in two. It keeps the strongest.
fn Fate.surviving_in(self, blurred: Layer, is_cause: Bool) -> Fate {
  match self {
    :becomes(kept) if not is_cause or kept.rise() >= blurred.rise() => self
    else => if is_cause { :becomes(blurred) } else { :outweighed }
  }
}

// Returns the most that this layer adds to the blurred profile between any two of these heights, or
// 0 if that's less than `min_rise`. Trying only the ends isn't enough, since a blurred layer may
// run on through a small dip, which cancels the rise of a layer on either side of it.
//
// It's the smaller of two measures, since each can overstate it. The layer's own warming ignores
// any cooling that cancels it, as in a spike. And with negative weights, cooling alone can blur
// into a rise.
pub fn effect(
  layer: Layer,
  blurred: Layer,
  levels: [Level],
  ascent: Ascent,
  gap: GapLimit,
  min_rise: Rise,
) -> Degrees {
  proved require are_ascending(levels)
  claim (result >= min_rise) == survives(layer, blurred, levels, ascent, gap, min_rise) by {
    unfold survives(layer, blurred, levels, ascent, gap, min_rise)
  }

  // Weights that never look across a layer can't see it, whatever rise a prior makes with them.
  claim if is_to_one_side(layer, blurred, levels) { result < min_rise }

  first = levels.partition_point(level => level.height < blurred.base.height)
  end = levels.partition_point(level => level.height <= blurred.top.height)
  inside = levels[first..end]
  own = inside.map(level => own_mean(layer, weights(level), ascent, gap))
  if own.all(low => own.all(high => low.rise_to(high) < min_rise)) { return 0 }

  isolated = without_other_warming(ascent, layer)
  alone = inside.map(level => blur_evenly(layer, weights(level), isolated, gap) catch _ {
    panic("a compared blend has no gap in it")
  })

  whole = inside.map(level => blur(level, ascent, gap))
  prove every high in 0..inside.size {
    every low in 0..high {
      inside[low].blend is some(lower)
        and inside[high].blend is some(upper)
        and rises(lower, upper, ascent, gap, min_rise) == (whole[high] - whole[low] >= min_rise)
    }
  }

  prove every high in 0..inside.size {
    every low in 0..high {
      inside[low].blend is some(lower)
        and inside[high].blend is some(upper)
        and shows_by_itself(layer, lower, upper, ascent, gap, min_rise)
          == (own[low].rise_to(own[high]) >= min_rise
            and alone[low].rise_to(alone[high]) >= min_rise)
    }
  }

  prove every high in 0..inside.size {
    every low in 0..high {
      levels[first + low].blend is some(lower)
        and levels[first + high].blend is some(upper)
        and shows_between(layer, lower, upper, ascent, gap, min_rise)
          == (own[low].rise_to(own[high]) >= min_rise
            and alone[low].rise_to(alone[high]) >= min_rise
            and whole[high] - whole[low] >= min_rise)
    }
  }

  greatest_rise(own, alone, whole, min_rise)
}

fn greatest_rise(own: [Evens], alone: [Evens], whole: [Degrees], min_rise: Rise) -> Degrees {
  require own.size == alone.size == whole.size
  claim (result >= min_rise) == any high in 0..own.size {
    any low in 0..high {
      own[low].rise_to(own[high]) >= min_rise
        and alone[low].rise_to(alone[high]) >= min_rise
        and whole[high] - whole[low] >= min_rise
    }
  }

  var most: Degrees = 0
  for high in 0..own.size {
    for low in 0..high {
      rise = min(own[low].rise_to(own[high]), alone[low].rise_to(alone[high]))
      if rise >= min_rise and whole[high] - whole[low] >= min_rise { most = max(most, rise) }
    }
  }

  most
}

// What one level's weights make of the air as it was measured, of a layer's own warming, and of the
// air without any other warming. The first is none if the prior doesn't span the weights, and the
// others are until they're worked out. A none could be any temperature.
data Blurs { whole: Degrees?, own: Evens? = none, alone: Evens? = none }

// Whether this layer may show where heights were excluded, so that it can't be called too thin.
pub spec fn may_be_obscured(
  layer: Layer,
  levels: [Level],
  outcomes: [Outcome],
  ascent: Ascent,
  gap: GapLimit,
  min_rise: Rise,
) -> Bool {
  ceiling = ceiling_of(layer, stretch_tops(ascent, gap))
  Doubts(ceiling, levels, outcomes, ascent, gap, min_rise)
    .may_hide(layer, levels, outcomes, ascent, gap, min_rise)
}

// Returns those of these layers that may be obscured. The weights spread a layer well beyond its
// own heights, so any of the levels may matter.
pub fn obscured_layers(
  layers: [Layer],
  levels: [Level],
  outcomes: [Outcome],
  ascent: Ascent,
  gap: GapLimit,
  min_rise: Rise,
) -> List<Layer> {
  proved require are_ascending(levels)
  claim every layer in layers {
    if shows_across_exclusion(layer, levels, outcomes, ascent, gap, min_rise) { result.has(layer) }
  }

  claim if not result.is_empty() { outcomes.any(outcome => outcome is :excluded(_)) }
  claim every layer in result {
    may_be_obscured(layer, levels, outcomes, ascent, gap, min_rise)
  }

  if not outcomes.any(outcome => outcome is :excluded(_)) { return [] }

  // Blurring every level is slow, so the layers between the same two gaps share that work.
  tops = stretch_tops(ascent, gap)
  var obscured = List<Layer>(), latest: Doubts? = none
  for at, layer in layers {
    invariant if latest is some(doubts) {
      doubts == Doubts(doubts.ceiling, levels, outcomes, ascent, gap, min_rise)
        and doubts.has_every_rise(levels, outcomes, ascent, gap, min_rise)
    }

    invariant every done in layers[..at] {
      if shows_across_exclusion(done, levels, outcomes, ascent, gap, min_rise) {
        obscured.has(done)
      }
    }

    invariant every done in obscured {
      may_be_obscured(done, levels, outcomes, ascent, gap, min_rise)
    }

    ceiling = ceiling_of(layer, tops)
    doubts = match take latest {
      some(shared) if shared.ceiling == ceiling => shared
      else => Doubts(ceiling, levels, outcomes, ascent, gap, min_rise)
    }

    prove doubts.has_every_rise(levels, outcomes, ascent, gap, min_rise)
    if doubts.may_hide(layer, levels, outcomes, ascent, gap, min_rise) { obscured.push(layer) }
    latest = doubts
  }

  obscured
}

// Returns the height of the last reading before each gap, and of the last of all.
fn stretch_tops(ascent: Ascent, gap: GapLimit) -> List<Height> {
  var tops = List<Height>()
  for i, sample in ascent.samples {
    if ascent.samples.get(i + 1) is some(next) and not gap.is_exceeded(sample, next) { continue }
    tops.push(sample.height)
  }

  tops
}

fn ceiling_of(layer: Layer, tops: [Height]) -> Height {
  tops[tops.partition_point(top => top < layer.top.height)]
}

// What exclusions may hide of any layer in the stretch of readings that ends at `ceiling`. A level
// only has blurs if it's at one end of a rise that takes in a level in doubt.
data Doubts { ceiling: Height, is_in_doubt: List<Bool>, blurs: List<Blurs?> }

fn Doubts.new(
  ceiling: Height,
  levels: [Level],
  outcomes: [Outcome],
  ascent: Ascent,
  gap: GapLimit,
  min_rise: Rise,
) -> Doubts {
  proved require are_ascending(levels)
  claim result.ceiling == ceiling and result.has_every_rise(levels, outcomes, ascent, gap, min_rise)

  blurs: List<Blurs?> = levels.map(level => {
    Blurs { whole: blur_at_best(try level.blend, ascent, gap, ceiling) }
  })

  is_in_doubt = in_doubt(levels, outcomes, blurs, min_rise)
  Doubts { ceiling, is_in_doubt, blurs: ends_of_rises(blurs, is_in_doubt, min_rise) }
}

// Whether both ends are kept of each rise that the air may make at or across an excluded height.
spec fn Doubts.has_every_rise(
  self,
  levels: [Level],
  outcomes: [Outcome],
  ascent: Ascent,
  gap: GapLimit,
  min_rise: Rise,
) -> Bool {
  @blurs.size == levels.size and @is_in_doubt.size == levels.size and every high in 0..levels.size {
    every low in 0..high {
      if levels[low].blend is some(lower)
          and levels[high].blend is some(upper)
          and air_may_rise(lower, upper, ascent, gap, min_rise)
          and any i in low..high + 1 { outcomes.get(i) is some(:excluded(_)) } {
        rises_in_doubt(low, high, @blurs, @is_in_doubt, min_rise)
      }
    }
  }
}

spec fn rises_in_doubt(
  low: Int,
  high: Int,
  blurs: [Blurs?],
  is_in_doubt: [Bool],
  min_rise: Rise,
) -> Bool {
  0 <= low < high < blurs.size == is_in_doubt.size
    and all_rise(blurs[low], blurs[high], min_rise)
    and any i in low..high + 1 { is_in_doubt[i] }
}

// Each test is slower than the last, so it's only made at the levels that are left.
fn Doubts.may_hide(
  self,
  layer: Layer,
  levels: [Level],
  outcomes: [Outcome],
  ascent: Ascent,
  gap: GapLimit,
  min_rise: Rise,
) -> Bool {
  claim if @has_every_rise(levels, outcomes, ascent, gap, min_rise)
      and shows_across_exclusion(layer, levels, outcomes, ascent, gap, min_rise) {
    result
  } by {
    unfold shows_across_exclusion(layer, levels, outcomes, ascent, gap, min_rise)
  }

  with_own: List<Blurs?> = List.filled_by(levels.size, i => {
    Blurs { ..try @blurs[i], own: own_mean(layer, try levels[i].blend, ascent, gap) }
  })

  left = ends_of_rises(with_own, @is_in_doubt, min_rise)
  if left.all(blurs => blurs is none) { return false }

  isolated = without_other_warming(ascent, layer)
  with_alone: List<Blurs?> = List.filled_by(levels.size, i => {
    (blurs, blend) = (try left[i], try levels[i].blend)
    Blurs { ..blurs, alone: blur_evenly_at_best(layer, blend, isolated, gap, @ceiling) }
  })

  ends_of_rises(with_alone, @is_in_doubt, min_rise).any(blurs => blurs is not none)
}

// Keeps just the blurs at the ends of the rises that take in a level in doubt.
fn ends_of_rises(blurs: [Blurs?], is_in_doubt: [Bool], min_rise: Rise) -> List<Blurs?> {
  require is_in_doubt.size == blurs.size
  claim result.size == blurs.size
  claim every high in 0..blurs.size {
    every low in 0..high {
      if rises_in_doubt(low, high, blurs, is_in_doubt, min_rise) {
        result[low] == blurs[low] and result[high] == blurs[high]
      }
    }
  }

  var ends: List<Blurs?> = List.filled(blurs.size, none), last_doubt = -1
  for high in 0..blurs.size {
    invariant every i in last_doubt + 1..high { not is_in_doubt[i] }
    invariant ends.size == blurs.size and every upper in 0..high {
      every lower in 0..upper {
        if rises_in_doubt(lower, upper, blurs, is_in_doubt, min_rise) {
          ends[lower] == blurs[lower] and ends[upper] == blurs[upper]
        }
      }
    }

    if is_in_doubt[high] { last_doubt = high }
    if blurs[high] is none { continue }
    for low in 0..min(high, last_doubt + 1) {
      invariant every lower in 0..low {
        if all_rise(blurs[lower], blurs[high], min_rise) {
          ends[lower] == blurs[lower] and ends[high] == blurs[high]
        }
      }

      if all_rise(blurs[low], blurs[high], min_rise) {
        (ends[low], ends[high]) = (blurs[low], blurs[high])
      }
    }
  }

  ends
}

// Returns whether each level was excluded, or is in a blurred layer that an exclusion cut short.
fn in_doubt(levels: [Level], outcomes: [Outcome], blurs: [Blurs?], min_rise: Rise) -> List<Bool> {
  proved require are_ascending(levels)
  claim result.size == levels.size
  claim every i in 0..levels.size {
    if outcomes.get(i) is some(:excluded(_)) { result[i] }
  }

  // Where there's no prior, a blurred layer could start or end.
  uncut =
    uncut_layers(levels, blurs, -extreme, min_rise) + uncut_layers(levels, blurs, extreme, min_rise)
  cut = uncut.filter(layer => any i in 0..levels.size {
    layer.contains(levels[i].height) and outcomes[i] is :excluded(_)
  })

  List.filled_by(levels.size, i => {
    outcomes[i] is :excluded(_) or cut.any(layer => layer.contains(levels[i].height))
  })
}

// Returns the blurred layers that there would be with no exclusions, and this temperature wherever
// there's no prior.
fn uncut_layers(levels: [Level], blurs: [Blurs?], unknown: Degrees, min_rise: Rise) -> List<Layer> {
  proved require are_ascending(levels)

  profile: List<Point?> = List.filled_by(levels.size, i => {
    Point { height: levels[i].height, temperature: (try blurs[i]).whole else unknown }
  })

  find_layers(profile, min_rise)
}

fn all_rise(low: Blurs?, high: Blurs?, min_rise: Rise) -> Bool {
  (some(lower), some(upper)) = (low, high) else return false
  if lower.whole is some(from) and upper.whole is some(to) and to - from < min_rise { return false }
  may_rise(lower.own, upper.own, min_rise) and may_rise(lower.alone, upper.alone, min_rise)
}

fn may_rise(low: Evens?, high: Evens?, min_rise: Rise) -> Bool {
  (some(lower), some(upper)) = (low, high) else return true
  lower.rise_to(upper) >= min_rise
}

// Returns none if the prior doesn't span the weights.
fn blur_at_best(blend: Blend, ascent: Ascent, gap: GapLimit, ceiling: Height) -> Degrees? {
  claim (result is not none) == blend.is_spanned_by(ascent.prior)
  claim if result is some(found) and blend.blur(ascent, gap) returns whole { found == whole }

  if not blend.is_spanned_by(ascent.prior) { return none }
  blend.with_prior(weigh_at_best(blend, ascent, gap, ceiling), ascent.prior)
}

fn blur_evenly_at_best(
  layer: Layer,
  blend: Blend,
  air: Ascent,
  gap: GapLimit,
  ceiling: Height,
) -> Evens {
  claim if blur_evenly(layer, blend, air, gap) returns evens { result == evens }

  Evens.of(weigh_at_best(blend, air, gap, ceiling), blend, layer)
}

// Where the balloon has no data, this supposes that the air stays even as it leads away from the
// stretch that ends at `ceiling`, and so does nothing to hide a layer there. That's a guess, which
// may only withhold a verdict.
fn weigh_at_best(blend: Blend, air: Ascent, gap: GapLimit, ceiling: Height) -> Int {
  blend.weigh_air(air, gap) catch _ {
    blend.weigh(source => air.at(source, gap).temperature catch _ {
      above = air.samples.partition_point(sample => sample.height < source)
      air.samples[if source > ceiling { above - 1 } else { above }].temperature
    })
  }
}

fn weights(level: Level) -> read Blend { level.blend else panic("a compared level has weights") }

fn blur(level: Level, air: Ascent, gap: GapLimit) -> Degrees {
  weights(level).blur(air, gap) catch _ { panic("a compared blend has no gap in it") }
}

fn blur_evenly(layer: Layer, blend: Blend, air: Ascent, gap: GapLimit) -> Evens {
  Evens.of(blend.weigh_air(air, gap), blend, layer)
}

// Returns how much this layer's own warming adds between the two ends of a blurred layer.
pub fn own_rise(
  layer: Layer,
  blurred: Layer,
  levels: [Level],
  ascent: Ascent,
  gap: GapLimit,
) -> Evens {
  base = levels[levels.partition_point(level => level.height < blurred.base.height)]
  top = levels[levels.partition_point(level => level.height < blurred.top.height)]
  own_mean(layer, weights(top), ascent, gap).minus(own_mean(layer, weights(base), ascent, gap))
}

// Blurs this layer as if the air were even below it, and even above it.
fn own_mean(layer: Layer, blend: Blend, ascent: Ascent, gap: GapLimit) -> Evens {
  claim if is_above(blend, layer) { result.at_top == layer.top.temperature }
  claim if is_below(blend, layer) { result.at_base == layer.base.temperature }

  Evens.of(own_sum(layer, blend, ascent, gap), blend, layer)
}

fn own_sum(layer: Layer, blend: Blend, ascent: Ascent, gap: GapLimit) -> Int {
  spec total = blend.terms.sum(term => term.billionths)
  claim if is_above(blend, layer) { result == layer.top.temperature.units * total }
  claim if is_below(blend, layer) { result == layer.base.temperature.units * total }

  blend.weigh(source => own_temperature(layer, source, ascent, gap))
}

fn own_temperature(layer: Layer, height: Height, ascent: Ascent, gap: GapLimit) -> Temperature {
  if height <= layer.base.height { return layer.base.temperature }
  if height >= layer.top.height { return layer.top.temperature }
  sample = ascent.at(height, gap) catch _ { panic("a layer has no gap in it") }
  sample.temperature
}

spec fn only_warms_in(samples: [Sample], layer: Layer) -> Bool {
  every i in 1..samples.size {
    if samples[i - 1].height < layer.base.height or samples[i].height > layer.top.height {
      samples[i].temperature <= samples[i - 1].temperature
    }
  }
}

// Returns the ascent with the air outside this layer flattened wherever it warms with height.
// Colder air above, or warmer air below, is kept only as far as it's sustained. Otherwise a sliver
// would cancel a deep layer beside it.
fn without_other_warming(ascent: Ascent, layer: Layer) -> Ascent {
  claim result.samples.size == ascent.samples.size
  claim every i, sample in ascent.samples {
    // Only temperatures change, and none inside the layer.
    result.samples[i] == Sample { ..sample, temperature: result.samples[i].temperature }
      and if layer.base.height <= sample.height <= layer.top.height { result.samples[i] == sample }
  }

  // No other warming is left, for this layer to be credited with.
  claim only_warms_in(result.samples, layer)

  // If there was none, the air is left as it was, with all of its cooling.
  claim if only_warms_in(ascent.samples, layer) { result.samples == ascent.samples }

  var samples = ascent.samples
  above = samples.partition_point(sample => sample.height <= layer.top.height)
  prove every k, sample in ascent.samples { (k < above) == (sample.height <= layer.top.height) }
  for offset, mean in onward_means(ascent.samples[above..], layer.base.height) {
    invariant every k in 0..above { samples[k] == ascent.samples[k] }
    invariant every k in max(above, 1)..above + offset {
      samples[k].temperature <= samples[k - 1].temperature
    }

    invariant if only_warms_in(ascent.samples, layer) { samples == ascent.samples }

    i = above + offset
    samples[i].temperature = min(max(samples[i].temperature, mean), samples[i - 1].temperature)
  }

  spec flattened = samples
  base = ascent.samples.partition_point(sample => sample.height < layer.base.height)
  prove every k, sample in ascent.samples { (k < base) == (sample.height < layer.base.height) }
  for offset, mean in onward_means(ascent.samples[..base].reversed(), layer.top.height) {
    invariant every k in base..samples.size { samples[k] == flattened[k] }
    invariant every k in base - offset + 1..min(base + 1, samples.size) {
      samples[k].temperature <= samples[k - 1].temperature
    }

    invariant if only_warms_in(ascent.samples, layer) { samples == ascent.samples }

    i = base - 1 - offset
    samples[i].temperature = max(min(samples[i].temperature, mean), samples[i + 1].temperature)
  }

  Ascent { ..ascent, samples }
}

// A mean is on the same side of the first temperature as the rest are, if they're all on one side.
spec fn is_plausible(mean: Temperature, samples: [Sample]) -> Bool {
  first = samples.first() else return false
  (if samples.all(sample => sample.temperature <= first.temperature) { mean <= first.temperature })
    and if samples.all(sample => sample.temperature >= first.temperature) {
      mean >= first.temperature
    }
}

// Takes samples that lead away from `origin`. Returns the mean temperature from each one on to
// twice its distance.
fn onward_means(samples: [Sample], origin: Height) -> List<Temperature> {
  claim result.size == samples.size
  claim every i, mean in result { is_plausible(mean, samples[i..]) }

  var means = List<Temperature>(), end = 0, sum: Degrees = 0
  for i, sample in samples {
    invariant i <= end <= samples.size
      and sum.units == samples[i..end].sum(each => each.temperature.units)
    invariant means.size == i and every k in 0..i { is_plausible(means[k], samples[k..]) }

    reach = (sample.height - origin).abs() * 2
    while end < samples.size and (samples[end].height - origin).abs() <= reach {
      invariant i <= end <= samples.size
        and sum.units == samples[i..end].sum(each => each.temperature.units)

      sum += samples[end].temperature
      end += 1
    }

    proof sum_is_bounded(samples[i..end], sample.temperature.units)
    mean = sum.div(end - i, :half_even)
    prove is_plausible(mean, samples[i..])
    means.push(mean)
    sum -= sample.temperature
  }

  means
}

proof fn sum_is_bounded(samples: [Sample], bound: Int) {
  spec total = samples.sum(sample => sample.temperature.units)
  claim if samples.all(sample => sample.temperature.units <= bound) {
    total <= bound * samples.size
  }

  claim if samples.all(sample => sample.temperature.units >= bound) {
    total >= bound * samples.size
  }
}
