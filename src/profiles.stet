// The profiles that there are on the instrument's heights, and the layers in each.
import ./layers { Layer, Point, Rise, are_apart, find_layers }
import ./scene { Scene }
import ./units { Degrees, extreme }

pub type View =
  | blurred
  | ground        // the readings that were paired, which may be from several scans
  | scan(Moment)  // the readings of one time
  | prior

// Returns the temperature at the level in this position, if that was compared and has one.
fn View.temperature(self, scene: Scene, at: Int) -> Degrees? {
  :compared(pair) = scene.outcomes[at] else return none
  match self {
    :blurred => pair.blurred
    :ground => pair.ground.temperature
    :scan(time) => try scene.levels[at].series.at(time)
    :prior => try scene.ascent.prior.at(scene.levels[at].height)
  }
}

// The profile breaks at each excluded height, and wherever a scan has no reading.
pub fn profile(scene: Scene, view: View) -> List<Point?> {
  List.filled_by(scene.levels.size, i => {
    Point { height: scene.levels[i].height, temperature: try view.temperature(scene, i) }
  })
}

pub fn layers_in(scene: Scene, view: View, min_rise: Rise) -> List<Layer> {
  claim every layer in result { is_shown(scene, layer, view, min_rise) }
  claim are_apart(result)

  // No rise is overlooked.
  claim every high in 0..scene.levels.size {
    every low in 0..high {
      if rises_between(scene, low, high, view, min_rise) {
        result.any(
          layer => layer.base.height < scene.levels[high].height
            and scene.levels[low].height < layer.top.height
        )
      }
    }
  }

  find_layers(profile(scene, view), min_rise)
}

// Returns the layers that there would be if every excluded height below this layer were colder than
// any other, and every one above it warmer. So each layer that could reach such a height does.
pub fn stretched_layers(scene: Scene, view: View, around: Layer, min_rise: Rise) -> List<Layer> {
  filled: List<Point?> = List.filled_by(scene.levels.size, i => Point {
    height: scene.levels[i].height,
    temperature: view.temperature(scene, i)
      else if scene.levels[i].height < around.base.height { -extreme } else { extreme },
  })

  find_layers(filled, min_rise)
}

// The rest is only for claims.

// Whether both ends of this layer are compared heights with these temperatures, it warms by
// `min_rise`, and every height inside it was compared too.
pub spec fn is_shown(scene: Scene, layer: Layer, view: View, min_rise: Rise) -> Bool {
  layer.top.temperature - layer.base.temperature >= min_rise
    and is_point_of(scene, layer.base, view)
    and is_point_of(scene, layer.top, view)
    and scene.is_compared(layer.base.height, layer.top.height)
}

spec fn is_point_of(scene: Scene, point: Point, view: View) -> Bool {
  any i, level in scene.levels {
    scene.outcomes[i] is :compared(pair) and point.height == level.height and match view {
      :blurred => point.temperature == pair.blurred
      :ground => point.temperature == pair.ground.temperature
      :scan(time) => level.series.at(time) == point.temperature
      :prior => scene.ascent.prior.at(level.height) == point.temperature
    }
  }
}

// Whether the profile is unbroken from one position to another, and warms by `min_rise`.
spec fn rises_between(scene: Scene, low: Int, high: Int, view: View, min_rise: Rise) -> Bool {
  0 <= low < high < scene.levels.size
    and view.temperature(scene, low) is some(lower)
    and view.temperature(scene, high) is some(upper)
    and (every i in low..high { view.temperature(scene, i) is not none })
    and upper - lower >= min_rise
}

pub spec fn readings_rise_in(scene: Scene, layer: Layer, min_rise: Rise) -> Bool {
  opaque
  any high in 0..scene.levels.size {
    any low in 0..high {
      layer.base.height <= scene.levels[low].height
        and scene.levels[high].height <= layer.top.height
        and rises_between(scene, low, high, :ground, min_rise)
    }
  }
}

pub spec fn paired_scan_rises_in(scene: Scene, layer: Layer, min_rise: Rise) -> Bool {
  opaque
  any i in 0..scene.levels.size {
    layer.contains(scene.levels[i].height)
      and scene.outcomes.get(i) is some(:compared(pair))
      and scan_rises_in(scene, layer, pair.ground.time, min_rise)
  }
}

// Whether the readings of this time warm by `min_rise` inside the layer, with none missing between.
pub spec fn scan_rises_in(scene: Scene, layer: Layer, time: Moment, min_rise: Rise) -> Bool {
  any high in 0..scene.levels.size {
    any low in 0..high {
      layer.base.height <= scene.levels[low].height
        and scene.levels[high].height <= layer.top.height
        and (every i in low..high {
          scene.levels[i].series.readings.any(reading => reading.time == time)
        })
        and any lower in scene.levels[low].series.readings {
          any upper in scene.levels[high].series.readings {
            lower.time == time
              and upper.time == time
              and upper.temperature - lower.temperature >= min_rise
          }
        }
    }
  }
}

pub spec fn has_no_bias(scene: Scene) -> Bool {
  every outcome in scene.outcomes {
    if outcome is :compared(pair) { pair.ground.temperature == pair.blurred }
  }
}

pub spec fn repeats_prior(scene: Scene) -> Bool {
  every i in 0..scene.levels.size {
    if scene.outcomes.get(i) is some(:compared(pair)) {
      scene.ascent.prior.at(scene.levels[i].height) == pair.ground.temperature
    }
  }
}
