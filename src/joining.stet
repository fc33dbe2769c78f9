// Puts a deep inversion back together, when small dips have cut it into layers that are each too
// thin. Otherwise nothing would be judged, however large the rise that they make between them.
import ./isolation { Evens }
import ./layers { Layer }
import ./scene { Scene }
import ./units { Degrees }
import ./visibility { effect, own_rise, survives }

// The positions of the lowest and the highest of some neighbouring layers.
data Run { first: Size, last: Size } where first < last

// Returns neighbouring layers, joined into one, that survive in this blurred layer if none does
// by itself.
pub fn joint_cause(scene: Scene, blurred: Layer, fine_layers: [Layer]) -> Layer? {
  proved require every layer in fine_layers {
    layer.is_measured(scene.ascent, scene.gap, scene.min_rise())
  }

  claim if result is some(joined) {
    joined.is_measured(scene.ascent, scene.gap, scene.min_rise())
      and survives(scene, joined, blurred)
      and every layer in fine_layers { not survives(scene, layer, blurred) }
  }

  min_rise = scene.min_rise()
  if fine_layers.any(layer => effect(scene, layer, blurred) >= min_rise) { return none }

  // What each layer adds to the blurred one, and what the dip above it and the next layer add.
  // These add up for each even prior, but the smaller of the two doesn't, so that's only taken of a
  // total.
  shares = fine_layers.map(layer => own_rise(scene, layer, blurred))
  gains: List<Evens?> = List.filled_by(fine_layers.size, i => {
    both = try fine_layers[i].join(try fine_layers.get(i + 1), scene.ascent, scene.gap)
    own_rise(scene, both, blurred).minus(shares[i])
  })

  // Ragged air just outside the strongest run can count against it, so wider ones are tried too.
  var run = try strongest_run(shares, gains)
  loop {
    joined = fine_layers[run.first].join(fine_layers[run.last], scene.ascent, scene.gap)
      else panic("a run has no gap in it")

    // With negative weights, a dip can blur into a rise. It's the layers that have to make it.
    if joined.rise() >= min_rise
        and shares[run.first..run.last + 1].map(share => share.smaller()).sum() >= min_rise
        and effect(scene, joined, blurred) >= min_rise {
      return joined
    }

    run = try run.widened(gains)
  }
}

// Returns the run that adds most. Of equals, it's the one that starts highest and ends lowest. A
// gain is none where a layer can't be joined to the next.
fn strongest_run(shares: [Evens], gains: [Evens?]) -> Run? {
  var strongest: Run? = none, most: Degrees = 0
  for first in reverse 0..shares.size {
    var share = shares[first]
    for last in first + 1..shares.size {
      gain = gains[last - 1] else break
      share = share.plus(gain)
      if strongest is none or share.smaller() > most {
        (strongest, most) = (Run { first, last }, share.smaller())
      }
    }
  }

  strongest
}

// Takes in one more layer at each end that has one. Returns none if neither has.
fn Run.widened(self, gains: [Evens?]) -> Run? {
  wider = Run {
    first: if @first > 0 and gains[@first - 1] is not none { @first - 1 } else { @first },
    last: if gains[@last] is not none { @last + 1 } else { @last },
  }

  if wider == self { none } else { wider }
}
