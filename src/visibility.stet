// Decides which of the balloon's layers survive the blurring. Nothing here looks at a ground
// temperature, so the instrument's errors can't change what it's expected to see.
import ./ascent { Ascent, GapLimit }
import ./blend { Blend }
import ./flattening { without_other_warming }
import ./isolation { Evens, blur_evenly, is_above, is_below, own_mean, shows_by_itself }
import ./layers { Layer, Rise }
import ./pairing { Level, are_ascending }
import ./units { Degrees }

// What the blurring does to one of the balloon's layers.
pub type Fate =
  | washed_out      // it doesn't survive
  | outweighed      // it survives, but only together with a layer that does more
  | becomes(Layer)  // this blurred layer stands for it

// Whether this layer survives as part of a blurred one, by showing between some two of its heights.
pub spec fn survives(
  layer: Layer,
  blurred: Layer,
  levels: [Level],
  ascent: Ascent,
  gap: GapLimit,
  min_rise: Rise,
) -> Bool {
  opaque
  any high in 0..levels.size {
    any low in 0..high {
      blurred.base.height <= levels[low].height
        and levels[high].height <= blurred.top.height
        and levels[low].blend is some(lower)
        and levels[high].blend is some(upper)
        and shows_between(layer, lower, upper, ascent, gap, min_rise)
    }
  }
}

// Whether there's a rise from one set of weights to the other in the air as it was measured, and
// the layer makes one by itself.
spec fn shows_between(
  layer: Layer,
  lower: Blend,
  upper: Blend,
  ascent: Ascent,
  gap: GapLimit,
  min_rise: Rise,
) -> Bool {
  opaque
  rises(lower, upper, ascent, gap, min_rise)
    and shows_by_itself(layer, lower, upper, ascent, gap, min_rise)
}

pub spec fn rises(lower: Blend, upper: Blend, air: Ascent, gap: GapLimit, min_rise: Rise) -> Bool {
  lower.blur(air, gap) returns low and upper.blur(air, gap) returns high and high - low >= min_rise
}

// Whether the weights of the heights in a blurred layer all lie above this layer, or all below it.
spec fn is_to_one_side(layer: Layer, blurred: Layer, levels: [Level]) -> Bool {
  (every level in levels {
    if blurred.contains(level.height) and level.blend is some(blend) { is_above(blend, layer) }
  })
    or every level in levels {
      if blurred.contains(level.height) and level.blend is some(blend) { is_below(blend, layer) }
    }
}

// Returns the fate of each of the balloon's layers. A blurred layer stands for only one of them,
// the one that does most to cause it. Lying at the same height isn't enough: a sliver inside a
// broad layer is still invisible, and lopsided weights can move a layer clear of where it was.
pub fn fates(
  ascent: Ascent,
  gap: GapLimit,
  levels: [Level],
  fine_layers: [Layer],
  blurred_layers: [Layer],
  min_rise: Rise,
) -> List<Fate> {
  proved require are_ascending(levels)
  claim result.size == fine_layers.size
  claim every fate in result {
    if fate is :becomes(layer) { blurred_layers.has(layer) }
  }

  // A layer only becomes a blurred one in which it survives.
  claim every i, layer in fine_layers {
    if result[i] is :becomes(blurred) { survives(layer, blurred, levels, ascent, gap, min_rise) }
  }

  // It does more there than any layer below it, and no less than any above, so no two share one.
  claim every i, layer in fine_layers {
    if result[i] is :becomes(blurred) {
      every k, other in fine_layers {
        lead = effect(layer, blurred, levels, ascent, gap, min_rise)
          - effect(other, blurred, levels, ascent, gap, min_rise)
        if k < i { lead > 0 } else { lead >= 0 }
      }
    }
  }

  // Just those that survive nowhere are washed out.
  claim every i, layer in fine_layers {
    (result[i] != :washed_out)
      == any blurred in blurred_layers { survives(layer, blurred, levels, ascent, gap, min_rise) }
  }

  // Of those that survive together, at least one becomes a blurred layer.
  claim every blurred in blurred_layers {
    every layer in fine_layers {
      if survives(layer, blurred, levels, ascent, gap, min_rise) {
        any i, other in fine_layers {
          result[i] is :becomes(_) and survives(other, blurred, levels, ascent, gap, min_rise)
        }
      }
    }
  }

  var found = List.filled(fine_layers.size, Fate.washed_out)
  for at, blurred in blurred_layers {
    invariant found.size == fine_layers.size
    invariant every done in blurred_layers[..at] {
      every i, layer in fine_layers {
        if survives(layer, done, levels, ascent, gap, min_rise) { found[i] != :washed_out }
      }
    }

    invariant every done in blurred_layers[..at] {
      every layer in fine_layers {
        if survives(layer, done, levels, ascent, gap, min_rise) {
          any i, other in fine_layers {
            found[i] is :becomes(_) and survives(other, done, levels, ascent, gap, min_rise)
          }
        }
      }
    }

    effects = fine_layers.map(layer => effect(layer, blurred, levels, ascent, gap, min_rise))
    cause = effects.find_max_by(rise => rise) else continue
    spec before = found
    for i, rise in effects {
      invariant found.size == before.size and every k in 0..before.size {
        if before[k] is :becomes(_) { found[k] is :becomes(_) }
      }

      invariant every k in 0..before.size {
        if before[k] != :washed_out or (k < i and effects[k] >= min_rise) {
          found[k] != :washed_out
        }
      }

      invariant if cause < i and effects[cause] >= min_rise { found[cause] is :becomes(_) }

      if rise >= min_rise {
        found[i] = found[i].surviving_in(blurred, is_cause: i == cause)
      }
    }
  }

  found
}

// A layer may cause several, as when an excluded height cuts it in two. It keeps the strongest.
fn Fate.surviving_in(self, blurred: Layer, is_cause: Bool) -> Fate {
  match self {
    :becomes(kept) if not is_cause or kept.rise() >= blurred.rise() => self
    else => if is_cause { :becomes(blurred) } else { :outweighed }
  }
}

// Returns the most that this layer adds to the blurred profile between any two of these heights, or
// 0 if that's less than `min_rise`. Trying only the ends isn't enough, since a blurred layer may
// run on through a small dip, which cancels the rise of a layer on either side of it.
//
// It's the smaller of two measures, since each can overstate it. The layer's own warming ignores
// any cooling that cancels it, as in a spike. And with negative weights, cooling alone can blur
// into a rise.
pub fn effect(
  layer: Layer,
  blurred: Layer,
  levels: [Level],
  ascent: Ascent,
  gap: GapLimit,
  min_rise: Rise,
) -> Degrees {
  proved require are_ascending(levels)
  claim (result >= min_rise) == survives(layer, blurred, levels, ascent, gap, min_rise) by {
    unfold survives(layer, blurred, levels, ascent, gap, min_rise)
  }

  // Weights that never look across a layer can't see it, whatever rise a prior makes with them.
  claim if is_to_one_side(layer, blurred, levels) { result < min_rise }

  first = levels.partition_point(level => level.height < blurred.base.height)
  end = levels.partition_point(level => level.height <= blurred.top.height)
  inside = levels[first..end]
  own = inside.map(level => own_mean(layer, weights(level), ascent, gap))
  if own.all(low => own.all(high => low.rise_to(high) < min_rise)) { return 0 }

  isolated = without_other_warming(ascent, layer)
  alone = inside.map(level => blur_evenly(layer, weights(level), isolated, gap) catch _ {
    panic("a compared blend has no gap in it")
  })

  whole = inside.map(level => blur(level, ascent, gap))
  prove every high in 0..inside.size {
    every low in 0..high {
      inside[low].blend is some(lower)
        and inside[high].blend is some(upper)
        and rises(lower, upper, ascent, gap, min_rise) == (whole[high] - whole[low] >= min_rise)
    }
  }

  prove every high in 0..inside.size {
    every low in 0..high {
      inside[low].blend is some(lower)
        and inside[high].blend is some(upper)
        and shows_by_itself(layer, lower, upper, ascent, gap, min_rise)
          == (own[low].rise_to(own[high]) >= min_rise
            and alone[low].rise_to(alone[high]) >= min_rise)
    }
  }

  prove every high in 0..inside.size {
    every low in 0..high {
      levels[first + low].blend is some(lower)
        and levels[first + high].blend is some(upper)
        and shows_between(layer, lower, upper, ascent, gap, min_rise)
          == (own[low].rise_to(own[high]) >= min_rise
            and alone[low].rise_to(alone[high]) >= min_rise
            and whole[high] - whole[low] >= min_rise)
    }
  }

  greatest_rise(own, alone, whole, min_rise)
}

fn greatest_rise(own: [Evens], alone: [Evens], whole: [Degrees], min_rise: Rise) -> Degrees {
  require own.size == alone.size == whole.size
  claim (result >= min_rise) == any high in 0..own.size {
    any low in 0..high {
      own[low].rise_to(own[high]) >= min_rise
        and alone[low].rise_to(alone[high]) >= min_rise
        and whole[high] - whole[low] >= min_rise
    }
  }

  var most: Degrees = 0
  for high in 0..own.size {
    for low in 0..high {
      rise = min(own[low].rise_to(own[high]), alone[low].rise_to(alone[high]))
      if rise >= min_rise and whole[high] - whole[low] >= min_rise { most = max(most, rise) }
    }
  }

  most
}

fn weights(level: Level) -> read Blend { level.blend else panic("a compared level has weights") }

fn blur(level: Level, air: Ascent, gap: GapLimit) -> Degrees {
  weights(level).blur(air, gap) catch _ { panic("a compared blend has no gap in it") }
}

// Returns how much this layer's own warming adds between the two ends of a blurred layer.
pub fn own_rise(
  layer: Layer,
  blurred: Layer,
  levels: [Level],
  ascent: Ascent,
  gap: GapLimit,
) -> Evens {
  base = levels[levels.partition_point(level => level.height < blurred.base.height)]
  top = levels[levels.partition_point(level => level.height < blurred.top.height)]
  own_mean(layer, weights(top), ascent, gap).minus(own_mean(layer, weights(base), ascent, gap))
}
