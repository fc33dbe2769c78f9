// Decides which of the balloon's layers survive the blurring. Nothing here looks at a ground
// temperature, so the instrument's errors can't change what it's expected to see.
import ./ascent { Ascent, GapLimit, Sample }
import ./blend { Blend }
import ./layers { Layer, Rise }
import ./pairing { Level }
import ./units { Degrees, Height, Temperature }

// What the blurring does to one of the balloon's layers.
pub type Fate =
  | washed_out      // it doesn't survive
  | outweighed      // it survives, but only together with a layer that does more
  | becomes(Layer)  // this blurred layer stands for it

// Returns the fate of each of the balloon's layers. A blurred layer stands for only one of them,
// the one that does most to cause it. Lying at the same height isn't enough: a sliver inside a
// broad layer is still invisible, and lopsided weights can move a layer clear of where it was.
pub fn fates(
  ascent: Ascent,
  gap: GapLimit,
  levels: [Level],
  fine_layers: [Layer],
  blurred_layers: [Layer],
  min_rise: Rise,
) -> List<Fate> {
  claim result.size == fine_layers.size
  claim every fate in result {
    if fate is :becomes(layer) { blurred_layers.has(layer) }
  }

  var found = List.filled(fine_layers.size, Fate.washed_out)
  for blurred in blurred_layers {
    blends = blends_in(levels, blurred)
    effects = fine_layers.map(layer => effect(layer, blends, ascent, gap, min_rise))
    cause = effects.find_max_by(rise => rise) else continue
    for i, rise in effects {
      if rise >= min_rise {
        found[i] = found[i].surviving_in(blurred, is_cause: i == cause)
      }
    }
  }

  found
}

// A layer may cause several, as when an excluded height cuts it in two. It keeps the strongest.
fn Fate.surviving_in(self, blurred: Layer, is_cause: Bool) -> Fate {
  match self {
    :becomes(kept) if not is_cause or kept.rise() >= blurred.rise() => self
    else => if is_cause { :becomes(blurred) } else { :outweighed }
  }
}

// The weights of each height in a blurred layer, from its base up.
fn blends_in(levels: [Level], blurred: Layer) -> List<Blend> {
  levels
    .filter(level => blurred.base.height <= level.height <= blurred.top.height)
    .map(level => level.blend else panic("a compared level has weights"))
}

// Returns the most that this layer adds to the blurred profile between any two of these heights, or
// 0 if that's less than `min_rise`. Trying only the ends isn't enough, since a blurred layer may
// run on through a small dip, which cancels the rise of a layer on either side of it.
//
// It's the smaller of two measures, since each can overstate it. The layer's own warming ignores
// any cooling that cancels it, as in a spike. And with negative weights, cooling alone can blur
// into a rise.
fn effect(layer: Layer, blends: [Blend], ascent: Ascent, gap: GapLimit, min_rise: Rise) -> Degrees {
  own = blends.map(blend => blend.mean(source => own_temperature(layer, source, ascent, gap)))
  if own.all(low => own.all(high => high - low < min_rise)) { return 0 }

  isolated = without_other_warming(ascent, layer)
  alone = blends.map(blend => blend.mean(source => measured(isolated, source, gap)))
  whole = blends.map(blend => blend.mean(source => measured(ascent, source, gap)))
  var most: Degrees = 0
  for high in 0..blends.size {
    for low in 0..high {
      rise = min(own[high] - own[low], alone[high] - alone[low])
      if rise >= min_rise and whole[high] - whole[low] >= min_rise { most = max(most, rise) }
    }
  }

  most
}

// The temperature if the air were even below this layer, and even above it.
fn own_temperature(layer: Layer, height: Height, ascent: Ascent, gap: GapLimit) -> Temperature {
  if height <= layer.base.height { return layer.base.temperature }
  if height >= layer.top.height { return layer.top.temperature }
  measured(ascent, height, gap)
}

fn measured(ascent: Ascent, height: Height, gap: GapLimit) -> Temperature {
  sample = ascent.at(height, gap) catch _ {
    panic("no layer and no compared blend has a gap in it")
  }

  sample.temperature
}

// Returns the ascent with the air outside this layer flattened wherever it warms with height.
// Colder air above, or warmer air below, is kept only as far as it's sustained. Otherwise a sliver
// would cancel a deep layer beside it.
fn without_other_warming(ascent: Ascent, layer: Layer) -> Ascent {
  var samples = ascent.samples
  above = samples.partition_point(sample => sample.height <= layer.top.height)
  for offset, mean in onward_means(ascent.samples[above..], layer.base.height) {
    i = above + offset
    samples[i].temperature = min(max(samples[i].temperature, mean), samples[i - 1].temperature)
  }

  base = samples.partition_point(sample => sample.height < layer.base.height)
  for offset, mean in onward_means(ascent.samples[..base].reversed(), layer.top.height) {
    i = base - 1 - offset
    samples[i].temperature = max(min(samples[i].temperature, mean), samples[i + 1].temperature)
  }

  Ascent { ..ascent, samples }
}

// Takes samples that lead away from `origin`. Returns the mean temperature from each one on to
// twice its distance.
fn onward_means(samples: [Sample], origin: Height) -> List<Temperature> {
  var means = List<Temperature>(), end = 0, sum: Degrees = 0
  for i, sample in samples {
    reach = (sample.height - origin).abs() * 2
    while end < samples.size and (samples[end].height - origin).abs() <= reach {
      sum += samples[end].temperature
      end += 1
    }

    means.push(sum.div(end - i, :half_even))
    sum -= sample.temperature
  }

  means
}
