// Works out whether excluded heights may hide a layer's blurred rise. If they may, the layer can't
// be called too thin.
//
// Any level with weights could be one end of such a rise. The air is blurred in three ways, each
// slower than the last, and each rules out more of them. The layer is obscured if any is left.
import ./ascent { Ascent, GapLimit }
import ./blend { Blend }
import ./flattening { without_other_warming }
import ./isolation { Evens, blur_evenly, own_mean, shows_by_itself }
import ./layers { Layer, Point, Rise, find_layers }
import ./pairing { Level }
import ./scene { Scene }
import ./units { Degrees, Height, extreme }
import ./visibility { measured_air_rises }

// Whether this layer may show between two heights that no blurred layer can join, because one of
// them or a height between them was excluded.
pub spec fn shows_across_exclusion(scene: Scene, layer: Layer) -> Bool {
  opaque
  any high in 0..scene.levels.size {
    any low in 0..high {
      scene.levels[low].blend is some(lower)
        and scene.levels[high].blend is some(upper)
        and may_show_between(scene, layer, lower, upper)
        and any i in low..high + 1 { scene.outcomes.get(i) is some(:excluded(_)) }
    }
  }
}

spec fn may_show_between(scene: Scene, layer: Layer, lower: Blend, upper: Blend) -> Bool {
  rises_or_lacks_prior(scene, lower, upper) and shows_by_itself(scene, layer, lower, upper)
}

// Where the prior isn't known, it could make the air as it was measured rise.
spec fn rises_or_lacks_prior(scene: Scene, lower: Blend, upper: Blend) -> Bool {
  is_known = lower.is_spanned_by(scene.ascent.prior) and upper.is_spanned_by(scene.ascent.prior)
  not is_known or measured_air_rises(scene, lower, upper)
}

// Whether this layer may show where heights were excluded, so that it can't be called too thin.
pub spec fn may_be_obscured(scene: Scene, layer: Layer) -> Bool {
  ceiling = ceiling_of(layer, stretch_tops(scene))
  Doubts(scene, ceiling).may_hide(scene, layer)
}

// Says whether each of a scene's layers may be obscured. Blurring every level is slow, so this
// keeps the latest doubts, which all the layers between the same two gaps can share.
pub type Obscurity {
  pub readonly scene: Scene,
  has_exclusions: Bool,
  tops: List<Height>,
  latest: Doubts?,
}
  claim @has_exclusions == @scene.has_exclusions() and @tops == stretch_tops(@scene)
  claim if @latest is some(doubts) {
    doubts == Doubts(@scene, doubts.ceiling) and doubts.has_every_rise(@scene)
  }

pub fn Obscurity.new(scene: Scene) -> Obscurity {
  claim identical(result.scene, scene)

  Obscurity {
    scene,
    has_exclusions: scene.has_exclusions(),
    tops: stretch_tops(scene),
    latest: none,
  }
}

// The weights spread a layer well beyond its own heights, so any of the levels may matter.
pub fn Obscurity.may_hide(edit self, layer: Layer) -> Bool {
  claim identical(@scene, old @scene)
  claim if shows_across_exclusion(@scene, layer) { result }
  claim if result { @scene.has_exclusions() and may_be_obscured(@scene, layer) }

  if not @has_exclusions { return false }

  ceiling = ceiling_of(layer, @tops)
  doubts = match @latest.take() {
    some(kept) if kept.ceiling == ceiling => kept
    else => Doubts(@scene, ceiling)
  }

  prove doubts.has_every_rise(@scene)
  is_obscured = doubts.may_hide(@scene, layer)
  @latest = doubts
  is_obscured
}

// Returns the height of the last reading before each gap, and of the last of all.
fn stretch_tops(scene: Scene) -> List<Height> {
  var tops = List<Height>()
  for i, sample in scene.ascent.samples {
    if scene.ascent.samples.get(i + 1) is some(next) and not scene.gap.is_exceeded(sample, next) {
      continue
    }

    tops.push(sample.height)
  }

  tops
}

fn ceiling_of(layer: Layer, tops: [Height]) -> Height {
  tops[tops.partition_point(top => top < layer.top.height)]
}

// What a level's weights make of the air as it was measured.
type Measured =
  | no_weights
  | no_prior  // the prior doesn't span the weights, so it could be any temperature
  | blurs_to(Degrees)

// What they make of a layer by itself, in one of the two slower ways.
type Trial = untried | gave(Evens)

data Blurs {
  measured: Measured,
  own: Trial = :untried,        // of the layer's own warming
  flattened: Trial = :untried,  // of the air without any other warming
}

// Whether a level may still be one end of a rise that exclusions hide.
type End = ruled_out | possible(Blurs)

// What exclusions may hide of any layer in the stretch of readings that ends at `ceiling`. Each
// list has an item for every level.
data Doubts { ceiling: Height, is_in_doubt: List<Bool>, ends: List<End> }

fn Doubts.new(scene: Scene, ceiling: Height) -> Doubts {
  claim result.ceiling == ceiling and result.has_every_rise(scene)

  measured = scene.levels.map(level => blur_at_best(scene, level, ceiling))
  is_in_doubt = in_doubt(scene, measured)
  ends = measured.map(blur => if blur is :no_weights {
    End.ruled_out
  } else {
    End.possible(Blurs { measured: blur })
  })

  Doubts { ceiling, is_in_doubt, ends: narrow(ends, is_in_doubt, scene.min_rise()) }
}

// Whether both ends are kept of each rise that the air may make at or across an excluded height.
spec fn Doubts.has_every_rise(self, scene: Scene) -> Bool {
  @ends.size == scene.levels.size
    and @is_in_doubt.size == scene.levels.size
    and every high in 0..scene.levels.size {
      every low in 0..high {
        if scene.levels[low].blend is some(lower)
            and scene.levels[high].blend is some(upper)
            and rises_or_lacks_prior(scene, lower, upper)
            and any i in low..high + 1 { scene.outcomes.get(i) is some(:excluded(_)) } {
          is_doubtful_rise(low, high, @ends, @is_in_doubt, scene.min_rise())
        }
      }
    }
}

// Whether these two levels may be the ends of a rise that takes in a level in doubt.
spec fn is_doubtful_rise(
  low: Int,
  high: Int,
  ends: [End],
  is_in_doubt: [Bool],
  min_rise: Rise,
) -> Bool {
  0 <= low < high < ends.size == is_in_doubt.size
    and ends[low].can_rise_to(ends[high], min_rise)
    and any i in low..high + 1 { is_in_doubt[i] }
}

fn Doubts.may_hide(self, scene: Scene, layer: Layer) -> Bool {
  claim if @has_every_rise(scene) and shows_across_exclusion(scene, layer) { result } by {
    unfold shows_across_exclusion(scene, layer)
  }

  with_own: List<End> = List.filled_by(scene.levels.size, i => {
    :possible(blurs) = @ends[i] else return :ruled_out
    blend = scene.levels[i].blend else return :ruled_out
    :possible(Blurs { ..blurs, own: :gave(own_mean(scene, layer, blend)) })
  })

  left = narrow(with_own, @is_in_doubt, scene.min_rise())
  if left.all(end => end is :ruled_out) { return false }

  air = without_other_warming(scene.ascent, layer)
  with_flattened: List<End> = List.filled_by(scene.levels.size, i => {
    :possible(blurs) = left[i] else return :ruled_out
    blend = scene.levels[i].blend else return :ruled_out
    evens = blur_evenly_at_best(layer, blend, air, scene.gap, @ceiling)
    :possible(Blurs { ..blurs, flattened: :gave(evens) })
  })

  narrow(with_flattened, @is_in_doubt, scene.min_rise()).any(end => end is :possible(_))
}

// Rules out every level but those at the ends of the rises that take in a level in doubt.
fn narrow(ends: [End], is_in_doubt: [Bool], min_rise: Rise) -> List<End> {
  require is_in_doubt.size == ends.size
  claim result.size == ends.size
  claim every high in 0..ends.size {
    every low in 0..high {
      if is_doubtful_rise(low, high, ends, is_in_doubt, min_rise) {
        result[low] == ends[low] and result[high] == ends[high]
      }
    }
  }

  var kept = List.filled(ends.size, End.ruled_out), last_doubt = -1
  for high in 0..ends.size {
    invariant every i in last_doubt + 1..high { not is_in_doubt[i] }
    invariant kept.size == ends.size and every upper in 0..high {
      every lower in 0..upper {
        if is_doubtful_rise(lower, upper, ends, is_in_doubt, min_rise) {
          kept[lower] == ends[lower] and kept[upper] == ends[upper]
        }
      }
    }

    if is_in_doubt[high] { last_doubt = high }
    if ends[high] is :ruled_out { continue }
    for low in 0..min(high, last_doubt + 1) {
      invariant every lower in 0..low {
        if ends[lower].can_rise_to(ends[high], min_rise) {
          kept[lower] == ends[lower] and kept[high] == ends[high]
        }
      }

      if ends[low].can_rise_to(ends[high], min_rise) {
        (kept[low], kept[high]) = (ends[low], ends[high])
      }
    }
  }

  kept
}

// Whether none of the blurs that are known so far rules out a rise between the two.
fn End.can_rise_to(self, upper: End, min_rise: Rise) -> Bool {
  (:possible(low), :possible(high)) = (self, upper) else return false
  not (low.measured.falls_short(high.measured, min_rise)
    or low.own.falls_short(high.own, min_rise)
    or low.flattened.falls_short(high.flattened, min_rise))
}

fn Measured.falls_short(self, upper: Measured, min_rise: Rise) -> Bool {
  self is :blurs_to(low) and upper is :blurs_to(high) and high - low < min_rise
}

fn Trial.falls_short(self, upper: Trial, min_rise: Rise) -> Bool {
  self is :gave(low) and upper is :gave(high) and low.rise_to(high) < min_rise
}

// Returns whether each level was excluded, or is in a blurred layer that an exclusion cut short.
fn in_doubt(scene: Scene, measured: [Measured]) -> List<Bool> {
  claim result.size == scene.levels.size
  claim every i in 0..scene.levels.size {
    if scene.outcomes.get(i) is some(:excluded(_)) { result[i] }
  }

  // Where there's no prior, a blurred layer could start or end.
  uncut = uncut_layers(scene, measured, -extreme) + uncut_layers(scene, measured, extreme)
  cut = uncut.filter(layer => any i in 0..scene.levels.size {
    layer.contains(scene.levels[i].height) and scene.outcomes[i] is :excluded(_)
  })

  List.filled_by(scene.levels.size, i => {
    scene.outcomes[i] is :excluded(_) or cut.any(layer => layer.contains(scene.levels[i].height))
  })
}

// Returns the blurred layers that there would be with no exclusions, and this temperature wherever
// there's no prior.
fn uncut_layers(scene: Scene, measured: [Measured], unknown: Degrees) -> List<Layer> {
  profile: List<Point?> = List.filled_by(scene.levels.size, i => {
    height = scene.levels[i].height
    match measured[i] {
      :no_weights => none
      :no_prior => Point { height, temperature: unknown }
      :blurs_to(temperature) => Point { height, temperature }
    }
  })

  find_layers(profile, scene.min_rise())
}

fn blur_at_best(scene: Scene, level: Level, ceiling: Height) -> Measured {
  claim (result is :no_weights) == (level.blend is none)
  claim if level.blend is some(blend) {
    (result is :blurs_to(_)) == blend.is_spanned_by(scene.ascent.prior)
      and if result is :blurs_to(found) and blend.blur(scene.ascent, scene.gap) returns whole {
        found == whole
      }
  }

  blend = level.blend else return :no_weights
  if not blend.is_spanned_by(scene.ascent.prior) { return :no_prior }
  sum = weigh_at_best(blend, scene.ascent, scene.gap, ceiling)
  :blurs_to(blend.with_prior(sum, scene.ascent.prior))
}

fn blur_evenly_at_best(
  layer: Layer,
  blend: Blend,
  air: Ascent,
  gap: GapLimit,
  ceiling: Height,
) -> Evens {
  claim if blur_evenly(layer, blend, air, gap) returns evens { result == evens }

  Evens.of(weigh_at_best(blend, air, gap, ceiling), blend, layer)
}

// Where the balloon has no data, this supposes that the air stays even as it leads away from the
// stretch that ends at `ceiling`, and so does nothing to hide a layer there. That's a guess, which
// may only withhold a verdict.
fn weigh_at_best(blend: Blend, air: Ascent, gap: GapLimit, ceiling: Height) -> Int {
  blend.weigh_air(air, gap) catch _ {
    blend.weigh(source => air.at(source, gap).temperature catch _ {
      above = air.samples.partition_point(sample => sample.height < source)
      air.samples[if source > ceiling { above - 1 } else { above }].temperature
    })
  }
}
