// Works out whether excluded heights may hide a layer's blurred rise. If they may, the layer can't
// be called too thin.
import ./ascent { Ascent, GapLimit }
import ./blend { Blend }
import ./flattening { without_other_warming }
import ./isolation { Evens, blur_evenly, own_mean, shows_by_itself }
import ./layers { Layer, Point, Rise, find_layers }
import ./pairing { Level, Outcome, are_ascending }
import ./scene { Scene }
import ./units { Degrees, Height, extreme }
import ./visibility { rises }

// Whether this layer may show between two heights that no blurred layer can join, because one of
// them or a height between them was excluded.
pub spec fn shows_across_exclusion(scene: Scene, layer: Layer) -> Bool {
  opaque
  any high in 0..scene.levels.size {
    any low in 0..high {
      scene.levels[low].blend is some(lower)
        and scene.levels[high].blend is some(upper)
        and may_show_between(scene, layer, lower, upper)
        and any i in low..high + 1 { scene.outcomes.get(i) is some(:excluded(_)) }
    }
  }
}

spec fn may_show_between(scene: Scene, layer: Layer, lower: Blend, upper: Blend) -> Bool {
  air_may_rise(scene, lower, upper) and shows_by_itself(scene, layer, lower, upper)
}

// Where the prior isn't known, it could make the air as it was measured rise.
spec fn air_may_rise(scene: Scene, lower: Blend, upper: Blend) -> Bool {
  is_known = lower.is_spanned_by(scene.ascent.prior) and upper.is_spanned_by(scene.ascent.prior)
  not is_known or rises(scene, lower, upper)
}

// Whether this layer may show where heights were excluded, so that it can't be called too thin.
pub spec fn may_be_obscured(scene: Scene, layer: Layer) -> Bool {
  ceiling = ceiling_of(layer, stretch_tops(scene))
  Doubts(scene, ceiling).may_hide(scene, layer)
}

// Returns those of these layers that may be obscured. The weights spread a layer well beyond its
// own heights, so any of the levels may matter.
pub fn obscured_layers(scene: Scene, layers: [Layer]) -> List<Layer> {
  claim every layer in layers {
    if shows_across_exclusion(scene, layer) { result.has(layer) }
  }

  claim if not result.is_empty() { scene.has_exclusions() }
  claim every layer in result { may_be_obscured(scene, layer) }

  if not scene.has_exclusions() { return [] }

  // Blurring every level is slow, so the layers between the same two gaps share that work.
  tops = stretch_tops(scene)
  var obscured = List<Layer>(), latest: Doubts? = none
  for at, layer in layers {
    invariant if latest is some(doubts) {
      doubts == Doubts(scene, doubts.ceiling) and doubts.has_every_rise(scene)
    }

    invariant every done in layers[..at] {
      if shows_across_exclusion(scene, done) { obscured.has(done) }
    }

    invariant every done in obscured { may_be_obscured(scene, done) }

    ceiling = ceiling_of(layer, tops)
    doubts = match take latest {
      some(shared) if shared.ceiling == ceiling => shared
      else => Doubts(scene, ceiling)
    }

    prove doubts.has_every_rise(scene)
    if doubts.may_hide(scene, layer) { obscured.push(layer) }
    latest = doubts
  }

  obscured
}

// Returns the height of the last reading before each gap, and of the last of all.
fn stretch_tops(scene: Scene) -> List<Height> {
  var tops = List<Height>()
  for i, sample in scene.ascent.samples {
    if scene.ascent.samples.get(i + 1) is some(next) and not scene.gap.is_exceeded(sample, next) {
      continue
    }

    tops.push(sample.height)
  }

  tops
}

fn ceiling_of(layer: Layer, tops: [Height]) -> Height {
  tops[tops.partition_point(top => top < layer.top.height)]
}

// What one level's weights make of the air as it was measured, of a layer's own warming, and of the
// air without any other warming. The first is none if the prior doesn't span the weights, and the
// others are until they're worked out. A none could be any temperature.
data Blurs { whole: Degrees?, own: Evens? = none, alone: Evens? = none }

// What exclusions may hide of any layer in the stretch of readings that ends at `ceiling`. A level
// only has blurs if it's at one end of a rise that takes in a level in doubt.
data Doubts { ceiling: Height, is_in_doubt: List<Bool>, blurs: List<Blurs?> }

fn Doubts.new(scene: Scene, ceiling: Height) -> Doubts {
  claim result.ceiling == ceiling and result.has_every_rise(scene)

  blurs: List<Blurs?> = scene.levels.map(level => {
    Blurs { whole: blur_at_best(scene, try level.blend, ceiling) }
  })

  is_in_doubt = in_doubt(scene, blurs)
  Doubts { ceiling, is_in_doubt, blurs: ends_of_rises(blurs, is_in_doubt, scene.min_rise()) }
}

// Whether both ends are kept of each rise that the air may make at or across an excluded height.
spec fn Doubts.has_every_rise(self, scene: Scene) -> Bool {
  @blurs.size == scene.levels.size
    and @is_in_doubt.size == scene.levels.size
    and every high in 0..scene.levels.size {
      every low in 0..high {
        if scene.levels[low].blend is some(lower)
            and scene.levels[high].blend is some(upper)
            and air_may_rise(scene, lower, upper)
            and any i in low..high + 1 { scene.outcomes.get(i) is some(:excluded(_)) } {
          rises_in_doubt(low, high, @blurs, @is_in_doubt, scene.min_rise())
        }
      }
    }
}

spec fn rises_in_doubt(
  low: Int,
  high: Int,
  blurs: [Blurs?],
  is_in_doubt: [Bool],
  min_rise: Rise,
) -> Bool {
  0 <= low < high < blurs.size == is_in_doubt.size
    and all_rise(blurs[low], blurs[high], min_rise)
    and any i in low..high + 1 { is_in_doubt[i] }
}

// Each test is slower than the last, so it's only made at the levels that are left.
fn Doubts.may_hide(self, scene: Scene, layer: Layer) -> Bool {
  claim if @has_every_rise(scene) and shows_across_exclusion(scene, layer) { result } by {
    unfold shows_across_exclusion(scene, layer)
  }

  with_own: List<Blurs?> = List.filled_by(scene.levels.size, i => {
    Blurs { ..try @blurs[i], own: own_mean(scene, layer, try scene.levels[i].blend) }
  })

  left = ends_of_rises(with_own, @is_in_doubt, scene.min_rise())
  if left.all(blurs => blurs is none) { return false }

  isolated = without_other_warming(scene.ascent, layer)
  with_alone: List<Blurs?> = List.filled_by(scene.levels.size, i => {
    (blurs, blend) = (try left[i], try scene.levels[i].blend)
    Blurs { ..blurs, alone: blur_evenly_at_best(layer, blend, isolated, scene.gap, @ceiling) }
  })

  ends_of_rises(with_alone, @is_in_doubt, scene.min_rise()).any(blurs => blurs is not none)
}

// Keeps just the blurs at the ends of the rises that take in a level in doubt.
fn ends_of_rises(blurs: [Blurs?], is_in_doubt: [Bool], min_rise: Rise) -> List<Blurs?> {
  require is_in_doubt.size == blurs.size
  claim result.size == blurs.size
  claim every high in 0..blurs.size {
    every low in 0..high {
      if rises_in_doubt(low, high, blurs, is_in_doubt, min_rise) {
        result[low] == blurs[low] and result[high] == blurs[high]
      }
    }
  }

  var ends: List<Blurs?> = List.filled(blurs.size, none), last_doubt = -1
  for high in 0..blurs.size {
    invariant every i in last_doubt + 1..high { not is_in_doubt[i] }
    invariant ends.size == blurs.size and every upper in 0..high {
      every lower in 0..upper {
        if rises_in_doubt(lower, upper, blurs, is_in_doubt, min_rise) {
          ends[lower] == blurs[lower] and ends[upper] == blurs[upper]
        }
      }
    }

    if is_in_doubt[high] { last_doubt = high }
    if blurs[high] is none { continue }
    for low in 0..min(high, last_doubt + 1) {
      invariant every lower in 0..low {
        if all_rise(blurs[lower], blurs[high], min_rise) {
          ends[lower] == blurs[lower] and ends[high] == blurs[high]
        }
      }

      if all_rise(blurs[low], blurs[high], min_rise) {
        (ends[low], ends[high]) = (blurs[low], blurs[high])
      }
    }
  }

  ends
}

// Returns whether each level was excluded, or is in a blurred layer that an exclusion cut short.
fn in_doubt(scene: Scene, blurs: [Blurs?]) -> List<Bool> {
  claim result.size == scene.levels.size
  claim every i in 0..scene.levels.size {
    if scene.outcomes.get(i) is some(:excluded(_)) { result[i] }
  }

  // Where there's no prior, a blurred layer could start or end.
  uncut = uncut_layers(scene, blurs, -extreme) + uncut_layers(scene, blurs, extreme)
  cut = uncut.filter(layer => any i in 0..scene.levels.size {
    layer.contains(scene.levels[i].height) and scene.outcomes[i] is :excluded(_)
  })

  List.filled_by(scene.levels.size, i => {
    scene.outcomes[i] is :excluded(_) or cut.any(layer => layer.contains(scene.levels[i].height))
  })
}

// Returns the blurred layers that there would be with no exclusions, and this temperature wherever
// there's no prior.
fn uncut_layers(scene: Scene, blurs: [Blurs?], unknown: Degrees) -> List<Layer> {
  profile: List<Point?> = List.filled_by(scene.levels.size, i => {
    Point { height: scene.levels[i].height, temperature: (try blurs[i]).whole else unknown }
  })

  find_layers(profile, scene.min_rise())
}

fn all_rise(low: Blurs?, high: Blurs?, min_rise: Rise) -> Bool {
  (some(lower), some(upper)) = (low, high) else return false
  if lower.whole is some(from) and upper.whole is some(to) and to - from < min_rise { return false }
  may_rise(lower.own, upper.own, min_rise) and may_rise(lower.alone, upper.alone, min_rise)
}

fn may_rise(low: Evens?, high: Evens?, min_rise: Rise) -> Bool {
  (some(lower), some(upper)) = (low, high) else return true
  lower.rise_to(upper) >= min_rise
}

// Returns none if the prior doesn't span the weights.
fn blur_at_best(scene: Scene, blend: Blend, ceiling: Height) -> Degrees? {
  claim (result is not none) == blend.is_spanned_by(scene.ascent.prior)
  claim if result is some(found) and blend.blur(scene.ascent, scene.gap) returns whole {
    found == whole
  }

  if not blend.is_spanned_by(scene.ascent.prior) { return none }
  blend.with_prior(weigh_at_best(blend, scene.ascent, scene.gap, ceiling), scene.ascent.prior)
}

fn blur_evenly_at_best(
  layer: Layer,
  blend: Blend,
  air: Ascent,
  gap: GapLimit,
  ceiling: Height,
) -> Evens {
  claim if blur_evenly(layer, blend, air, gap) returns evens { result == evens }

  Evens.of(weigh_at_best(blend, air, gap, ceiling), blend, layer)
}

// Where the balloon has no data, this supposes that the air stays even as it leads away from the
// stretch that ends at `ceiling`, and so does nothing to hide a layer there. That's a guess, which
// may only withhold a verdict.
fn weigh_at_best(blend: Blend, air: Ascent, gap: GapLimit, ceiling: Height) -> Int {
  blend.weigh_air(air, gap) catch _ {
    blend.weigh(source => air.at(source, gap).temperature catch _ {
      above = air.samples.partition_point(sample => sample.height < source)
      air.samples[if source > ceiling { above - 1 } else { above }].temperature
    })
  }
}
