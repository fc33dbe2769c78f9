// Finds inversions: the layers in which temperature rises with height.
import ./ascent { Ascent, GapLimit, Sample }
import ./units { Degrees, Height, Metres }

pub data Point { height: Height, temperature: Degrees }

pub type Layer { pub readonly base: Point, pub readonly top: Point }
  claim @base.height < @top.height

// The smallest change in temperature that isn't noise.
pub type Rise = Degrees where it > 0, "must be at least 0.001"

pub fn Layer.rise(self) -> Degrees { @top.temperature - @base.temperature }

pub fn Layer.middle(self) -> Metres {
  claim 0 <= @base.height.units + @top.height.units - 2 * result.units <= 1

  (@base.height + @top.height).div(2, :floor)
}

// Where this layer of the profile does its warming: the mean of the middles of its steps, weighted
// by how much each one warms. A small error in even air can move the layer's ends far, but not
// this.
pub fn Layer.centre(self, profile: [Point?]) -> Metres {
  // Though cooling counts as negative, it never puts the centre outside the layer.
  claim if is_ascending(profile) and @is_in(profile, 0.001) { @contains(result) }

  var sum = 0
  for i in 1..profile.size {
    invariant every top in 0..profile.size {
      every base in 0..top {
        if is_ascending(profile) and @spans(profile, base, top) {
          profile[(i - 1).clamp(base, top)] is some(point) and @bounds_sum(sum, point)
        }
      }
    }

    (some(lower), some(upper)) = (profile[i - 1], profile[i]) else continue
    if @contains(lower.height) and @contains(upper.height) {
      sum += (lower.height + upper.height).units * (upper.temperature - lower.temperature).units
    }
  }

  Metres.units(sum).div(2 * @rise().units, :half_even)
}

// Whether a sum is within what the steps from the base up to this point can come to.
spec fn Layer.bounds_sum(self, sum: Int, point: Point) -> Bool {
  sum <= 2 * point.height.units * (point.temperature.units - @base.temperature.units)
    and sum + 2 * point.height.units * (@top.temperature.units - point.temperature.units)
      >= 2 * @base.height.units * (@top.temperature.units - @base.temperature.units)
}

pub fn Layer.contains(self, height: Height) -> Bool { @base.height <= height <= @top.height }

pub fn Layer.overlaps(self, other: Layer) -> Bool {
  @base.height < other.top.height and other.base.height < @top.height
}

pub spec fn is_ascending(profile: [Point?]) -> Bool {
  every j in 0..profile.size {
    every i in 0..j {
      if profile[i] is some(lower) and profile[j] is some(upper) { lower.height < upper.height }
    }
  }
}

// Whether this is a stretch of the profile with no break in it, which is coldest at its base and
// warmest at its top, by at least `min_rise`.
pub spec fn Layer.is_in(self, profile: [Point?], min_rise: Rise) -> Bool {
  @top.temperature - @base.temperature >= min_rise and any top in 0..profile.size {
    any base in 0..top { @spans(profile, base, top) }
  }
}

pub spec fn Layer.spans(self, profile: [Point?], base: Int, top: Int) -> Bool {
  0 <= base < top < profile.size
    and profile[base] == @base
    and profile[top] == @top
    and every i in base..top {
      profile[i] is some(point) and @base.temperature <= point.temperature <= @top.temperature
    }
}

spec fn is_unbroken(profile: [Point?], start: Int, end: Int) -> Bool {
  0 <= start and end <= profile.size and every i in start..end { profile[i] is not none }
}

// Whether a layer overlaps each unbroken stretch before `end` that warms by `min_rise`.
spec fn has_every_rise(layers: [Layer], profile: [Point?], end: Int, min_rise: Rise) -> Bool {
  every high in 0..min(end, profile.size) {
    every low in 0..high {
      if profile[low] is some(lower)
          and profile[high] is some(upper)
          and is_unbroken(profile, low, high)
          and upper.temperature - lower.temperature >= min_rise {
        layers.any(layer => layer.base.height < upper.height and lower.height < layer.top.height)
      }
    }
  }
}

// Whether each layer is wholly above those before it.
pub spec fn are_apart(layers: [Layer]) -> Bool {
  every j in 0..layers.size {
    every i in 0..j { layers[i].top.height < layers[j].base.height }
  }
}

spec fn so_far(layers: [Layer], rising: Layer?) -> [Layer] {
  if rising is some(layer) { layers + [layer] } else { layers }
}

// Returns the layers in a profile whose points are in order of height. A none is a break in the
// data, which no layer crosses. A layer runs from its coldest point up to its warmest. Only a fall
// of `min_rise` ends it, so that noise in a finely sampled profile doesn't cut it into slivers.
pub fn find_layers(profile: [Point?], min_rise: Rise) -> List<Layer> {
  proved require is_ascending(profile)
  claim every layer in result { layer.is_in(profile, min_rise) }
  claim are_apart(result)

  // No rise is overlooked.
  claim has_every_rise(result, profile, profile.size, min_rise)

  var layers = List<Layer>(), coldest: Point? = none, rising: Layer? = none

  // Where the coldest point is, and where the latest layer's top is.
  spec var base_at = 0, top_at = 0
  for at, entry in profile {
    // A layer that's begun is a real one, and so is any that starts from the coldest point.
    invariant if rising is some(layer) {
      coldest == layer.base
        and top_at < at
        and layer.spans(profile, base_at, top_at)
        and layer.top.temperature - layer.base.temperature >= min_rise
    }

    invariant if coldest is some(base) {
      0 <= base_at < at and profile[base_at] == base and every i in base_at..at {
        profile[i] is some(point)
          and base.temperature <= point.temperature
          and if rising is some(layer) {
            point.temperature <= layer.top.temperature
          } else {
            point.temperature - base.temperature < min_rise
          }
      }
    }

    // The layers that have ended are below any that's still to come.
    invariant are_apart(layers) and every layer in layers {
      (if coldest is some(base) { layer.top.height < base.height })
        and every i in at..profile.size {
          if profile[i] is some(point) { layer.top.height < point.height }
        }
    }

    // A rise that starts below the latest top overlaps that layer. Any other will move the top.
    invariant has_every_rise(so_far(layers, rising), profile, at, min_rise)
    invariant top_at == 0
      or (so_far(layers, rising).last() is some(latest) and profile[top_at] == latest.top)
    invariant every i in top_at..at {
      if profile[i] is some(point) and is_unbroken(profile, i, at) {
        coldest is some(base)
          and base.temperature <= point.temperature
          and if rising is some(layer) { layer.top.temperature - point.temperature < min_rise }
      }
    }

    if rising is some(layer) and is_ended_by(layer, entry, min_rise) {
      layers.push(layer)
      (coldest, rising) = (none, none)
    }

    if entry is some(point) and coldest is some(base) and point.temperature > base.temperature {
      is_warmest = if rising is some(layer) {
        point.temperature > layer.top.temperature
      } else {
        true
      }

      if is_warmest and point.temperature - base.temperature >= min_rise {
        rising = Layer { base, top: point }
        spec top_at = at
      }
    } else {
      coldest = entry
      spec base_at = at
    }
  }

  if rising is some(layer) { layers.push(layer) }
  layers
}

fn is_ended_by(layer: Layer, entry: Point?, min_rise: Rise) -> Bool {
  point = entry else return true
  layer.top.temperature - point.temperature >= min_rise
}

// Whether both ends of this layer are readings, it warms by `min_rise`, and it has no gap in it.
pub spec fn Layer.is_measured(self, ascent: Ascent, gap: GapLimit, min_rise: Rise) -> Bool {
  @top.temperature - @base.temperature >= min_rise
    and ascent.samples.any(sample => @base.is_from(sample))
    and ascent.samples.any(sample => @top.is_from(sample))
    and @has_no_gap(ascent, gap)
}

spec fn Layer.has_no_gap(self, ascent: Ascent, gap: GapLimit) -> Bool {
  every i in 1..ascent.samples.size {
    if @base.height < ascent.samples[i].height <= @top.height {
      ascent.samples[i].height - ascent.samples[i - 1].height <= gap.height
        and ascent.samples[i].time - ascent.samples[i - 1].time <= gap.time
    }
  }
}

// Returns the air from this layer's base to a higher layer's top, unless there's a gap in it.
pub fn Layer.join(self, higher: Layer, ascent: Ascent, gap: GapLimit) -> Layer? {
  require @base.height < higher.top.height
  claim if result is some(joined) {
    joined.base == @base and joined.top == higher.top and joined.has_no_gap(ascent, gap)
  }

  start = ascent.samples.partition_point(sample => sample.height <= @base.height)
  end = ascent.samples.partition_point(sample => sample.height <= higher.top.height)
  for i in max(start, 1)..end {
    if gap.is_exceeded(ascent.samples[i - 1], ascent.samples[i]) { return none }
  }

  Layer { base: @base, top: higher.top }
}

spec fn Point.is_from(self, sample: Sample) -> Bool {
  @height == sample.height and @temperature == sample.temperature
}

// Returns the layers in the balloon's own readings. None of them crosses a long gap.
pub fn balloon_layers(ascent: Ascent, gap: GapLimit, min_rise: Rise) -> List<Layer> {
  claim every layer in result { layer.is_measured(ascent, gap, min_rise) }

  find_layers(balloon_profile(ascent, gap), min_rise)
}

// Whether the profile has a break that parts the points below this height from the rest.
spec fn breaks_below(profile: [Point?], height: Height) -> Bool {
  any at in 0..profile.size {
    profile[at] is none and every i in 0..profile.size {
      if profile[i] is some(point) { (i < at) == (point.height < height) }
    }
  }
}

fn balloon_profile(ascent: Ascent, gap: GapLimit) -> List<Point?> {
  claim is_ascending(result)
  claim every entry in result {
    if entry is some(point) { ascent.samples.any(sample => point.is_from(sample)) }
  }

  claim every i in 1..ascent.samples.size {
    if gap.is_exceeded(ascent.samples[i - 1], ascent.samples[i]) {
      breaks_below(result, ascent.samples[i].height)
    }
  }

  var profile = List<Point?>()
  for i, sample in ascent.samples {
    invariant is_ascending(profile)
    invariant every entry in profile {
      if entry is some(point) { i > 0 and point.height <= ascent.samples[i - 1].height }
    }

    invariant every k in 1..i {
      if gap.is_exceeded(ascent.samples[k - 1], ascent.samples[k]) {
        breaks_below(profile, ascent.samples[k].height)
      }
    }

    if i > 0 and gap.is_exceeded(ascent.samples[i - 1], sample) { profile.push(none) }
    profile.push(Point { height: sample.height, temperature: sample.temperature })
  }

  profile
}
