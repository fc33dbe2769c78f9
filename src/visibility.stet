// Decides which of the balloon's layers survive the blurring. Nothing here looks at a ground
// temperature, so the instrument's errors can't change what it's expected to see.
import ./blend { Blend }
import ./flattening { without_other_warming }
import ./isolation { Evens, blur_evenly, is_above, is_below, own_mean, shows_by_itself }
import ./layers { Layer, Rise }
import ./pairing { Level }
import ./scene { Scene }
import ./units { Degrees }

// What the blurring does to one of the balloon's layers.
pub type Fate =
  | washed_out      // it doesn't survive
  | outweighed      // it survives, but only together with a layer that does more
  | becomes(Layer)  // this blurred layer stands for it

// Whether this layer survives as part of a blurred one, by showing between some two of its heights.
pub spec fn survives(scene: Scene, layer: Layer, blurred: Layer) -> Bool {
  opaque
  any high in 0..scene.levels.size {
    any low in 0..high {
      blurred.base.height <= scene.levels[low].height
        and scene.levels[high].height <= blurred.top.height
        and scene.levels[low].blend is some(lower)
        and scene.levels[high].blend is some(upper)
        and shows_between(scene, layer, lower, upper)
    }
  }
}

// Whether there's a rise from one set of weights to the other in the air as it was measured, and
// the layer makes one by itself.
spec fn shows_between(scene: Scene, layer: Layer, lower: Blend, upper: Blend) -> Bool {
  opaque
  measured_air_rises(scene, lower, upper) and shows_by_itself(scene, layer, lower, upper)
}

pub spec fn measured_air_rises(scene: Scene, lower: Blend, upper: Blend) -> Bool {
  lower.blur(scene.ascent, scene.gap) returns low
    and upper.blur(scene.ascent, scene.gap) returns high
    and high - low >= scene.min_rise()
}

// Whether the weights of the heights in a blurred layer all lie above this layer, or all below it.
spec fn is_to_one_side(scene: Scene, layer: Layer, blurred: Layer) -> Bool {
  (every level in scene.levels {
    if blurred.contains(level.height) and level.blend is some(blend) { is_above(blend, layer) }
  })
    or every level in scene.levels {
      if blurred.contains(level.height) and level.blend is some(blend) { is_below(blend, layer) }
    }
}

// Returns the fate of each of the balloon's layers. A blurred layer stands for only one of them,
// the one that does most to cause it. Lying at the same height isn't enough: a sliver inside a
// broad layer is still invisible, and lopsided weights can move a layer clear of where it was.
pub fn fates(scene: Scene, fine_layers: [Layer], blurred_layers: [Layer]) -> List<Fate> {
  claim result.size == fine_layers.size
  claim every fate in result {
    if fate is :becomes(layer) { blurred_layers.has(layer) }
  }

  // A layer only becomes a blurred one in which it survives.
  claim every i, layer in fine_layers {
    if result[i] is :becomes(blurred) { survives(scene, layer, blurred) }
  }

  // It does more there than any layer below it, and no less than any above, so no two share one.
  claim every i, layer in fine_layers {
    if result[i] is :becomes(blurred) {
      every k, other in fine_layers {
        lead = effect(scene, layer, blurred) - effect(scene, other, blurred)
        if k < i { lead > 0 } else { lead >= 0 }
      }
    }
  }

  // Just those that survive nowhere are washed out.
  claim every i, layer in fine_layers {
    (result[i] != :washed_out) == any blurred in blurred_layers { survives(scene, layer, blurred) }
  }

  // Of those that survive together, at least one becomes a blurred layer.
  claim every blurred in blurred_layers {
    every layer in fine_layers {
      if survives(scene, layer, blurred) {
        any i, other in fine_layers { result[i] is :becomes(_) and survives(scene, other, blurred) }
      }
    }
  }

  min_rise = scene.min_rise()
  var found = List.filled(fine_layers.size, Fate.washed_out)
  for at, blurred in blurred_layers {
    invariant found.size == fine_layers.size
    invariant every done in blurred_layers[..at] {
      every i, layer in fine_layers {
        if survives(scene, layer, done) { found[i] != :washed_out }
      }
    }

    invariant every done in blurred_layers[..at] {
      every layer in fine_layers {
        if survives(scene, layer, done) {
          any i, other in fine_layers { found[i] is :becomes(_) and survives(scene, other, done) }
        }
      }
    }

    effects = fine_layers.map(layer => effect(scene, layer, blurred))
    cause = effects.find_max_by(rise => rise) else continue
    spec before = found
    for i, rise in effects {
      invariant found.size == before.size and every k in 0..before.size {
        if before[k] is :becomes(_) { found[k] is :becomes(_) }
      }

      invariant every k in 0..before.size {
        if before[k] != :washed_out or (k < i and effects[k] >= min_rise) {
          found[k] != :washed_out
        }
      }

      invariant if cause < i and effects[cause] >= min_rise { found[cause] is :becomes(_) }

      if rise >= min_rise {
        found[i] = found[i].surviving_in(blurred, is_cause: i == cause)
      }
    }
  }

  found
}

// A layer may cause several, as when an excluded height cuts it in two. It keeps the strongest.
fn Fate.surviving_in(self, blurred: Layer, is_cause: Bool) -> Fate {
  match self {
    :becomes(kept) if not is_cause or kept.rise() >= blurred.rise() => self
    else => if is_cause { :becomes(blurred) } else { :outweighed }
  }
}

// Returns the most that this layer adds to the blurred profile between any two of these heights, or
// 0 if that's less than `min_rise`. Trying only the ends isn't enough, since a blurred layer may
// run on through a small dip, which cancels the rise of a layer on either side of it.
//
// It's the smaller of two measures, since each can overstate it. The layer's own warming ignores
// any cooling that cancels it, as in a spike. And with negative weights, cooling alone can blur
// into a rise.
pub fn effect(scene: Scene, layer: Layer, blurred: Layer) -> Degrees {
  claim (result >= scene.min_rise()) == survives(scene, layer, blurred) by {
    unfold survives(scene, layer, blurred)
  }

  // Weights that never look across a layer can't see it, whatever rise a prior makes with them.
  claim if is_to_one_side(scene, layer, blurred) { result < scene.min_rise() }

  min_rise = scene.min_rise()
  first = scene.levels.partition_point(level => level.height < blurred.base.height)
  end = scene.levels.partition_point(level => level.height <= blurred.top.height)
  inside = scene.levels[first..end]
  own = inside.map(level => own_mean(scene, layer, weights(level)))
  if own.all(low => own.all(high => low.rise_to(high) < min_rise)) { return 0 }

  air = without_other_warming(scene.ascent, layer)
  flattened = inside.map(level => blur_evenly(layer, weights(level), air, scene.gap) catch _ {
    panic("a compared blend has no gap in it")
  })

  measured = inside.map(level => blur(scene, level))
  prove every high in 0..inside.size {
    every low in 0..high {
      inside[low].blend is some(lower)
        and inside[high].blend is some(upper)
        and measured_air_rises(scene, lower, upper) == (measured[high] - measured[low] >= min_rise)
    }
  }

  prove every high in 0..inside.size {
    every low in 0..high {
      inside[low].blend is some(lower)
        and inside[high].blend is some(upper)
        and shows_by_itself(scene, layer, lower, upper)
          == (own[low].rise_to(own[high]) >= min_rise
            and flattened[low].rise_to(flattened[high]) >= min_rise)
    }
  }

  prove every high in 0..inside.size {
    every low in 0..high {
      scene.levels[first + low].blend is some(lower)
        and scene.levels[first + high].blend is some(upper)
        and shows_between(scene, layer, lower, upper)
          == (own[low].rise_to(own[high]) >= min_rise
            and flattened[low].rise_to(flattened[high]) >= min_rise
            and measured[high] - measured[low] >= min_rise)
    }
  }

  greatest_rise(own, flattened, measured, min_rise)
}

fn greatest_rise(own: [Evens], flattened: [Evens], measured: [Degrees], min_rise: Rise) -> Degrees {
  require own.size == flattened.size == measured.size
  claim (result >= min_rise) == any high in 0..own.size {
    any low in 0..high {
      own[low].rise_to(own[high]) >= min_rise
        and flattened[low].rise_to(flattened[high]) >= min_rise
        and measured[high] - measured[low] >= min_rise
    }
  }

  var most: Degrees = 0
  for high in 0..own.size {
    for low in 0..high {
      rise = min(own[low].rise_to(own[high]), flattened[low].rise_to(flattened[high]))
      if rise >= min_rise and measured[high] - measured[low] >= min_rise { most = max(most, rise) }
    }
  }

  most
}

fn weights(level: Level) -> read Blend { level.blend else panic("a compared level has weights") }

fn blur(scene: Scene, level: Level) -> Degrees {
  weights(level).blur(scene.ascent, scene.gap) catch _ {
    panic("a compared blend has no gap in it")
  }
}

// Returns how much this layer's own warming adds between the two ends of a blurred layer.
pub fn own_rise(scene: Scene, layer: Layer, blurred: Layer) -> Evens {
  base = scene.levels[scene.levels.partition_point(level => level.height < blurred.base.height)]
  top = scene.levels[scene.levels.partition_point(level => level.height < blurred.top.height)]
  own_mean(scene, layer, weights(top)).minus(own_mean(scene, layer, weights(base)))
}
