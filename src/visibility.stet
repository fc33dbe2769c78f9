// Decides which of the balloon's layers survive the blurring. Nothing here looks at a ground
// temperature, so the instrument's errors can't change what it's expected to see.
import ./ascent { Ascent, GapLimit, Sample }
import ./blend { Blend }
import ./layers { Layer, Rise }
import ./pairing { Level }
import ./units { Degrees, Height, Temperature }

// Returns, for each of the balloon's layers, the blurred layer that it becomes, if there is one.
// A blurred layer stands for only one of them, the one that does most to cause it. Lying at the
// same height isn't enough: a sliver inside a broad layer is still invisible, and lopsided weights
// can move a layer clear of where it was.
pub fn blurred_forms(
  ascent: Ascent,
  gap: GapLimit,
  levels: [Level],
  fine_layers: [Layer],
  blurred_layers: [Layer],
  min_rise: Rise,
) -> List<Layer?> {
  claim result.size == fine_layers.size
  claim every form in result {
    if form is some(layer) { blurred_layers.has(layer) }
  }

  var forms: List<Layer?> = List.filled(fine_layers.size, none)

  // A layer may cause several, as when an excluded height cuts it in two. It keeps the strongest.
  for blurred in blurred_layers {
    ends = Ends {
      base: blend_at(levels, blurred.base.height),
      top: blend_at(levels, blurred.top.height),
    }

    effects = fine_layers.map(layer => effect(layer, ends, ascent, gap))
    cause = effects.find_max_by(rise => rise) else continue
    if effects[cause] < min_rise { continue }
    if forms[cause] is some(kept) and kept.rise() >= blurred.rise() { continue }
    forms[cause] = blurred
  }

  forms
}

// The weights at the two ends of a blurred layer.
type Ends { base: read Blend, top: read Blend }

fn Ends.rise(self, profile: fn(Height) -> Temperature) -> Degrees {
  @top.mean(profile) - @base.mean(profile)
}

fn blend_at(levels: [Level], height: Height) -> read Blend {
  level =
    levels.first_where(each => each.height == height) else panic("a blurred layer ends at a level")
  level.blend else panic("a compared level has weights")
}

// Returns how much of the blurred rise between these ends is this layer's doing. It's the smaller
// of two measures, since each can overstate it. The layer's own warming ignores any cooling that
// cancels it, as in a spike. And with negative weights, cooling alone can blur into a rise.
fn effect(layer: Layer, ends: Ends, ascent: Ascent, gap: GapLimit) -> Degrees {
  own_warming = ends.rise(source => {
    measured(ascent, source.clamp(layer.base.height, layer.top.height), gap)
  })

  if own_warming <= 0 { return own_warming }

  alone = without_other_warming(ascent, layer)
  min(own_warming, ends.rise(source => measured(alone, source, gap)))
}

fn measured(ascent: Ascent, height: Height, gap: GapLimit) -> Temperature {
  sample = ascent.at(height, gap) catch _ {
    panic("no layer and no compared blend has a gap in it")
  }

  sample.temperature
}

// Returns the ascent with the air outside this layer flattened wherever it warms with height.
// Colder air above, or warmer air below, is kept only as far as it's sustained. Otherwise a sliver
// would cancel a deep layer beside it.
fn without_other_warming(ascent: Ascent, layer: Layer) -> Ascent {
  var samples = ascent.samples
  above = samples.partition_point(sample => sample.height <= layer.top.height)
  for offset, mean in onward_means(ascent.samples[above..], layer.base.height) {
    i = above + offset
    samples[i].temperature = min(max(samples[i].temperature, mean), samples[i - 1].temperature)
  }

  base = samples.partition_point(sample => sample.height < layer.base.height)
  for offset, mean in onward_means(ascent.samples[..base].reversed(), layer.top.height) {
    i = base - 1 - offset
    samples[i].temperature = max(min(samples[i].temperature, mean), samples[i + 1].temperature)
  }

  Ascent { ..ascent, samples }
}

// Takes samples that lead away from `origin`. Returns the mean temperature from each one on to
// twice its distance.
fn onward_means(samples: [Sample], origin: Height) -> List<Temperature> {
  var means = List<Temperature>(), end = 0, sum: Degrees = 0
  for i, sample in samples {
    reach = (sample.height - origin).abs() * 2
    while end < samples.size and (samples[end].height - origin).abs() <= reach {
      sum += samples[end].temperature
      end += 1
    }

    means.push(sum.div(end - i, :half_even))
    sum -= sample.temperature
  }

  means
}
