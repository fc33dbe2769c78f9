// Finds inversions: the layers in which temperature rises with height.
import ./ascent { Ascent, GapLimit }
import ./units { Degrees, Height, Metres }

pub data Point { height: Height, temperature: Degrees }
pub data Layer { base: Point, top: Point }

// The smallest change in temperature that isn't noise.
pub type Rise = Degrees where it > 0, "must be at least 0.001"

pub fn Layer.rise(self) -> Degrees { @top.temperature - @base.temperature }

pub fn Layer.middle(self) -> Metres { (@base.height + @top.height).div(2, :floor) }

pub fn Layer.overlaps(self, other: Layer) -> Bool {
  @base.height < other.top.height and other.base.height < @top.height
}

// Whether the profile has both ends of this layer, and is at least `min_rise` warmer at the top.
pub spec fn Layer.is_in(self, profile: [Point?], min_rise: Rise) -> Bool {
  profile.has(@base) and profile.has(@top) and @top.temperature - @base.temperature >= min_rise
}

// Returns the layers in a profile whose points are in order of height. A none is a break in the
// data, which no layer crosses. A layer runs from its coldest point up to its warmest. Only a fall
// of `min_rise` ends it, so that noise in a finely sampled profile doesn't cut it into slivers.
pub fn find_layers(profile: [Point?], min_rise: Rise) -> List<Layer> {
  claim every layer in result { layer.is_in(profile, min_rise) }

  var layers = List<Layer>(), coldest: Point? = none, rising: Layer? = none
  for entry in profile {
    invariant if rising is some(layer) { layer.is_in(profile, min_rise) }
    invariant coldest is none or profile.has(coldest)

    if rising is some(layer) and is_ended_by(layer, entry, min_rise) {
      layers.push(layer)
      (coldest, rising) = (none, none)
    }

    if entry is some(point) and coldest is some(base) and point.temperature > base.temperature {
      is_warmest = if rising is some(layer) {
        point.temperature > layer.top.temperature
      } else {
        true
      }

      if is_warmest and point.temperature - base.temperature >= min_rise {
        rising = Layer { base, top: point }
      }
    } else {
      coldest = entry
    }
  }

  if rising is some(layer) { layers.push(layer) }
  layers
}

fn is_ended_by(layer: Layer, entry: Point?, min_rise: Rise) -> Bool {
  point = entry else return true
  layer.top.temperature - point.temperature >= min_rise
}

// Returns the layers in the balloon's own readings. None of them crosses a long gap.
pub fn balloon_layers(ascent: Ascent, gap: GapLimit, min_rise: Rise) -> List<Layer> {
  var profile = List<Point?>()
  for i, sample in ascent.samples {
    if i > 0 and gap.is_exceeded(ascent.samples[i - 1], sample) { profile.push(none) }
    profile.push(Point { height: sample.height, temperature: sample.temperature })
  }

  find_layers(profile, min_rise)
}
