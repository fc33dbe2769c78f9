// Flattens the air around a layer, so that no other layer's warming is put down to it.
import ./ascent { Ascent, Sample }
import ./layers { Layer }
import ./units { Degrees, Height, Temperature }

// Returns the ascent with the air outside this layer flattened wherever it warms with height.
// Colder air above, or warmer air below, is kept only as far as it's sustained. Otherwise a sliver
// would cancel a deep layer beside it.
pub fn without_other_warming(ascent: Ascent, layer: Layer) -> Ascent {
  claim result.samples.size == ascent.samples.size
  claim every i, sample in ascent.samples {
    // Only temperatures change, and none inside the layer.
    result.samples[i] == Sample { ..sample, temperature: result.samples[i].temperature }
      and if layer.base.height <= sample.height <= layer.top.height { result.samples[i] == sample }
  }

  // No other warming is left, for this layer to be credited with.
  claim only_warms_in(result.samples, layer)

  // If there was none, the air is left as it was, with all of its cooling.
  claim if only_warms_in(ascent.samples, layer) { result.samples == ascent.samples }

  var samples = ascent.samples
  above = samples.partition_point(sample => sample.height <= layer.top.height)
  prove every k, sample in ascent.samples { (k < above) == (sample.height <= layer.top.height) }
  for offset, mean in onward_means(ascent.samples[above..], layer.base.height) {
    invariant every k in 0..above { samples[k] == ascent.samples[k] }
    invariant every k in max(above, 1)..above + offset {
      samples[k].temperature <= samples[k - 1].temperature
    }

    invariant if only_warms_in(ascent.samples, layer) { samples == ascent.samples }

    i = above + offset
    samples[i].temperature = min(max(samples[i].temperature, mean), samples[i - 1].temperature)
  }

  spec flattened = samples
  base = ascent.samples.partition_point(sample => sample.height < layer.base.height)
  prove every k, sample in ascent.samples { (k < base) == (sample.height < layer.base.height) }
  for offset, mean in onward_means(ascent.samples[..base].reversed(), layer.top.height) {
    invariant every k in base..samples.size { samples[k] == flattened[k] }
    invariant every k in base - offset + 1..min(base + 1, samples.size) {
      samples[k].temperature <= samples[k - 1].temperature
    }

    invariant if only_warms_in(ascent.samples, layer) { samples == ascent.samples }

    i = base - 1 - offset
    samples[i].temperature = max(min(samples[i].temperature, mean), samples[i + 1].temperature)
  }

  Ascent { ..ascent, samples }
}

spec fn only_warms_in(samples: [Sample], layer: Layer) -> Bool {
  every i in 1..samples.size {
    if samples[i - 1].height < layer.base.height or samples[i].height > layer.top.height {
      samples[i].temperature <= samples[i - 1].temperature
    }
  }
}

// Takes samples that lead away from `origin`. Returns the mean temperature from each one on to
// twice its distance.
fn onward_means(samples: [Sample], origin: Height) -> List<Temperature> {
  claim result.size == samples.size
  claim every i, mean in result { is_plausible(mean, samples[i..]) }

  var means = List<Temperature>(), end = 0, sum: Degrees = 0
  for i, sample in samples {
    invariant i <= end <= samples.size
      and sum.units == samples[i..end].sum(each => each.temperature.units)
    invariant means.size == i and every k in 0..i { is_plausible(means[k], samples[k..]) }

    reach = (sample.height - origin).abs() * 2
    while end < samples.size and (samples[end].height - origin).abs() <= reach {
      invariant i <= end <= samples.size
        and sum.units == samples[i..end].sum(each => each.temperature.units)

      sum += samples[end].temperature
      end += 1
    }

    proof sum_is_bounded(samples[i..end], sample.temperature.units)
    mean = sum.div(end - i, :half_even)
    prove is_plausible(mean, samples[i..])
    means.push(mean)
    sum -= sample.temperature
  }

  means
}

// A mean is on the same side of the first temperature as the rest are, if they're all on one side.
spec fn is_plausible(mean: Temperature, samples: [Sample]) -> Bool {
  first = samples.first() else return false
  (if samples.all(sample => sample.temperature <= first.temperature) { mean <= first.temperature })
    and if samples.all(sample => sample.temperature >= first.temperature) {
      mean >= first.temperature
    }
}

proof fn sum_is_bounded(samples: [Sample], bound: Int) {
  spec total = samples.sum(sample => sample.temperature.units)
  claim if samples.all(sample => sample.temperature.units <= bound) {
    total <= bound * samples.size
  }

  claim if samples.all(sample => sample.temperature.units >= bound) {
    total >= bound * samples.size
  }
}
