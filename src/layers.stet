// Finds inversions: the layers in which temperature rises with height.
import ./ascent { Ascent, GapLimit }
import ./units { Degrees, Height, Metres }

pub data Point { height: Height, temperature: Degrees }
pub data Layer { base: Point, top: Point }

// The smallest change in temperature that isn't noise.
pub type Rise = Degrees where it > 0, "must be at least 0.001"

pub fn Layer.rise(self) -> Degrees { @top.temperature - @base.temperature }

pub fn Layer.middle(self) -> Metres { (@base.height + @top.height).div(2, :floor) }

pub fn Layer.overlaps(self, other: Layer) -> Bool {
  @base.height < other.top.height and other.base.height < @top.height
}

// Returns the layers in an unbroken profile, whose points are in order of height. A layer runs from
// its coldest point up to its warmest. Only a fall of `min_rise` ends it, so that noise in a finely
// sampled profile doesn't cut it into slivers.
pub fn find_layers(profile: [Point], min_rise: Rise) -> List<Layer> {
  claim every layer in result { layer.rise() >= min_rise }

  var layers = List<Layer>()
  var base = profile.first() else return layers
  var top: Point? = none
  for point in profile {
    if top is some(warmest) {
      if point.temperature > warmest.temperature {
        top = point
      } else if warmest.temperature - point.temperature >= min_rise {
        layers.push(Layer { base, top: warmest })
        (base, top) = (point, none)
      }
    } else if point.temperature <= base.temperature {
      base = point
    } else if point.temperature - base.temperature >= min_rise {
      top = point
    }
  }

  if top is some(warmest) { layers.push(Layer { base, top: warmest }) }
  layers
}

// Returns the layers in the balloon's own readings. None of them crosses a long gap.
pub fn balloon_layers(ascent: Ascent, gap: GapLimit, min_rise: Rise) -> List<Layer> {
  var layers = List<Layer>(), stretch = List<Point>()
  for i, sample in ascent.samples {
    if i > 0 and gap.is_exceeded(ascent.samples[i - 1], sample) {
      layers.append(find_layers(stretch, min_rise))
      stretch.clear()
    }

    stretch.push(Point { height: sample.height, temperature: sample.temperature })
  }

  layers + find_layers(stretch, min_rise)
}
