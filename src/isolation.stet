// Blurs one of the balloon's layers by itself, with no help from other layers or from the prior.
import ./ascent { Ascent, GapLimit }
import ./blend { Blend }
import ./flattening { without_other_warming }
import ./layers { Layer, Rise }
import ./scene { Scene }
import ./units { Degrees, Height, Temperature }

// A result with an even prior at the temperature of a layer's base, and with one at its top's. The
// real prior would credit a layer with a rise of its own. So could either of these alone, since
// weights with different sums are pulled towards it by different amounts.
pub data Evens { at_base: Degrees, at_top: Degrees }

pub fn Evens.plus(self, other: Evens) -> Evens {
  Evens { at_base: @at_base + other.at_base, at_top: @at_top + other.at_top }
}

pub fn Evens.minus(self, other: Evens) -> Evens {
  Evens { at_base: @at_base - other.at_base, at_top: @at_top - other.at_top }
}

pub fn Evens.smaller(self) -> Degrees { min(@at_base, @at_top) }

pub fn Evens.rise_to(self, upper: Evens) -> Degrees { upper.minus(self).smaller() }

pub fn Evens.of(sum: Int, blend: Blend, layer: Layer) -> Evens {
  claim blend.gives_evenly(result.at_base, sum, layer.base.temperature)
    and blend.gives_evenly(result.at_top, sum, layer.top.temperature)

  Evens {
    at_base: blend.with_even_prior(sum, layer.base.temperature),
    at_top: blend.with_even_prior(sum, layer.top.temperature),
  }
}

// Whether there's a rise in the air without any other warming, and in the layer's own warming.
pub spec fn shows_by_itself(scene: Scene, layer: Layer, lower: Blend, upper: Blend) -> Bool {
  flattened_air_rises(scene, layer, lower, upper)
    and rises_with_each_prior(
      own_mean(scene, layer, lower),
      own_mean(scene, layer, upper),
      scene.min_rise(),
    )
}

spec fn flattened_air_rises(scene: Scene, layer: Layer, lower: Blend, upper: Blend) -> Bool {
  air = without_other_warming(scene.ascent, layer)
  blur_evenly(layer, lower, air, scene.gap) returns low
    and blur_evenly(layer, upper, air, scene.gap) returns high
    and rises_with_each_prior(low, high, scene.min_rise())
}

spec fn rises_with_each_prior(low: Evens, high: Evens, min_rise: Rise) -> Bool {
  high.at_base - low.at_base >= min_rise and high.at_top - low.at_top >= min_rise
}

pub fn blur_evenly(layer: Layer, blend: Blend, air: Ascent, gap: GapLimit) -> Evens {
  Evens.of(blend.weigh_air(air, gap), blend, layer)
}

// Blurs this layer as if the air were even below it, and even above it.
pub fn own_mean(scene: Scene, layer: Layer, blend: Blend) -> Evens {
  claim if is_above(blend, layer) { result.at_top == layer.top.temperature }
  claim if is_below(blend, layer) { result.at_base == layer.base.temperature }

  Evens.of(own_sum(scene, layer, blend), blend, layer)
}

fn own_sum(scene: Scene, layer: Layer, blend: Blend) -> Int {
  spec total = blend.terms.sum(term => term.billionths)
  claim if is_above(blend, layer) { result == layer.top.temperature.units * total }
  claim if is_below(blend, layer) { result == layer.base.temperature.units * total }

  blend.weigh(source => own_temperature(scene, layer, source))
}

fn own_temperature(scene: Scene, layer: Layer, height: Height) -> Temperature {
  if height <= layer.base.height { return layer.base.temperature }
  if height >= layer.top.height { return layer.top.temperature }
  sample = scene.ascent.at(height, scene.gap) catch _ { panic("a layer has no gap in it") }
  sample.temperature
}

pub spec fn is_above(blend: Blend, layer: Layer) -> Bool {
  blend.terms.all(term => term.source >= layer.top.height)
}

pub spec fn is_below(blend: Blend, layer: Layer) -> Bool {
  blend.terms.all(term => term.source <= layer.base.height)
}
