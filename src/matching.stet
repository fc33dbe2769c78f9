// Finds the ground layer that stands for a blurred one, and what may have kept one from being
// found.
import ./layers { Layer }
import ./profiles {
  View, layers_in, paired_scan_rises_in, profile, readings_rise_in, scan_rises_in, stretched_layers,
}
import ./scene { Scene }
import ./units { Metres }

// The instrument's layer that stands for a blurred one, and how far its centre is above that one's.
pub data Match { layer: Layer, shift: Metres }

// A scene, and the blurred layers among its heights that were compared.
pub type Matcher { pub readonly scene: Scene, pub readonly blurred: List<Layer> }

pub fn Matcher.new(scene: Scene) -> Matcher {
  Matcher { scene, blurred: layers_in(scene, :blurred, scene.min_rise()) }
}

// Returns the match that this blurred layer gets if the instrument's readings are this view. That's
// the nearest layer that overlaps it, or else the nearest other that could be it.
pub fn Matcher.match_in(self, view: View, blurred: Layer) -> Match? {
  spec reported = layers_in(@scene, view, @scene.min_ground_rise())
  claim (result is not none) == reported.any(layer => @could_be(layer, blurred))
  claim if result is some(found) {
    reported.has(found.layer)
      and @could_be(found.layer, blurred)
      and found.shift == @shift(view, found.layer, blurred)
      and every other in reported {
        if @could_be(other, blurred) {
          if other.overlaps(blurred) == found.layer.overlaps(blurred) {
            separation(blurred, found.layer) <= separation(blurred, other)
          } else {
            found.layer.overlaps(blurred)
          }
        }
      }
  }

  claim if view is :ground and readings_rise_in(@scene, blurred, @scene.min_ground_rise()) {
    result is some(found) and found.layer.overlaps(blurred)
  }

  claim if view is :blurred and reported.has(blurred) {
    result == Match { layer: blurred, shift: 0 }
  }

  layer = try layers_in(@scene, view, @scene.min_ground_rise())
    .filter(ground => @is_candidate(ground, blurred))
    .min_by(ground => (not ground.overlaps(blurred), separation(blurred, ground)))
  Match { layer, shift: @shift(view, layer, blurred) }
}

fn Matcher.is_candidate(self, ground: Layer, blurred: Layer) -> Bool {
  apart = separation(blurred, ground)
  is_spoken_for = @blurred.any(other => other.overlaps(ground) or separation(other, ground) < apart)
  ground.overlaps(blurred) or (apart <= @scene.criteria.max_shift and not is_spoken_for)
}

// Layers are matched by their middles, and only then placed by their centres.
fn separation(a: Layer, b: Layer) -> Metres { (a.middle() - b.middle()).abs() }

fn Matcher.shift(self, view: View, ground: Layer, blurred: Layer) -> Metres {
  reported = profile(@scene, view)
  expected = profile(@scene, :blurred)
  ground.centre(reported) - blurred.centre(expected)
}

// Whether there's a match, and it's near enough to be a detection.
pub fn Matcher.detects(self, found: Match?) -> Bool {
  found is some(real) and real.shift.abs() <= @scene.criteria.tolerance
}

// Whether a layer that the prior has, and the air doesn't, may have decided what was found.
pub fn Matcher.is_confused(self, balloon: Layer, blurred: Layer, found: Match?) -> Bool {
  echo = @match_in(:prior, blurred) else return false

  // Repeating the prior wouldn't have earned this detection.
  if @detects(found) and not @detects(echo) { return false }

  is_in_the_way =
    echo.layer.overlaps(blurred) or (found is some(real) and echo.layer.overlaps(real.layer))
  is_in_the_way and not echo.layer.overlaps(balloon)
}

// The instrument's error may change from one scan to the next, and that step can cancel a layer in
// the paired readings. So this tries alone each scan that's paired with a height of the layer.
pub fn Matcher.shows_in_one_scan(self, blurred: Layer) -> Bool {
  claim result == @any_paired_scan_has(blurred)
  claim if @scene.is_compared(blurred.base.height, blurred.top.height) and not result {
    not paired_scan_rises_in(@scene, blurred, @scene.min_ground_rise())
  }

  var times = List<Moment>()
  for at, level in @scene.levels {
    invariant every time in times {
      any i in 0..at {
        blurred.contains(@scene.levels[i].height)
          and @scene.outcomes[i] is :compared(pair)
          and pair.ground.time == time
      }
    }

    invariant every i in 0..at {
      if blurred.contains(@scene.levels[i].height) and @scene.outcomes[i] is :compared(pair) {
        times.has(pair.ground.time)
      }
    }

    if blurred.contains(level.height) and @scene.outcomes[at] is :compared(pair) {
      times.push_unique(pair.ground.time)
    }
  }

  times.any(time => @scan_has(time, blurred))
}

// Whether the readings of this time would make the layer detected or displaced.
fn Matcher.scan_has(self, time: Moment, blurred: Layer) -> Bool {
  claim result == layers_in(@scene, :scan(time), @scene.min_ground_rise())
    .any(ground => @could_be(ground, blurred))
  claim if @scene.is_compared(blurred.base.height, blurred.top.height)
      and scan_rises_in(@scene, blurred, time, @scene.min_ground_rise()) {
    result
  }

  layers_in(@scene, :scan(time), @scene.min_ground_rise())
    .any(ground => @is_candidate(ground, blurred))
}

// Whether the instrument may have put this layer at heights that we couldn't compare.
pub fn Matcher.is_near_exclusion(self, blurred: Layer) -> Bool {
  low = min(blurred.base.height, blurred.middle() - @scene.criteria.max_shift)
  high = max(blurred.top.height, blurred.middle() + @scene.criteria.max_shift)
  @scene.has_exclusion_between(low, high)
}

// Whether this blurred layer could run on into an excluded height, or a ground layer that did so
// could be its match. Another blurred layer that's cut short may really be further from a
// ground layer than it seems, so it has no claim on one here.
pub fn Matcher.may_be_cut_off(self, blurred: Layer) -> Bool {
  claim if result { @scene.has_exclusions() }

  if not @scene.has_exclusions() { return false }

  longest = stretched_layers(@scene, :blurred, blurred, @scene.min_rise())
  rivals = Matcher { ..self, blurred: @blurred.filter(layer => longest.has(layer)) }
  possible = layers_in(@scene, :ground, @scene.min_ground_rise())
    + stretched_layers(@scene, :ground, blurred, @scene.min_ground_rise())
  not longest.has(blurred) or possible.any(ground => rivals.is_candidate(ground, blurred))
}

// The rest is only for claims.

// Whether the instrument's layer overlaps this blurred one, or is near it and belongs to no other.
spec fn Matcher.could_be(self, ground: Layer, blurred: Layer) -> Bool {
  ground.overlaps(blurred)
    or (separation(blurred, ground) <= @scene.criteria.max_shift and every other in @blurred {
      not other.overlaps(ground) and separation(other, ground) >= separation(blurred, ground)
    })
}

// Whether a scan that's paired with a height of this blurred layer has one that could be it.
pub spec fn Matcher.any_paired_scan_has(self, blurred: Layer) -> Bool {
  any i in 0..@scene.levels.size {
    blurred.contains(@scene.levels[i].height)
      and @scene.outcomes[i] is :compared(pair)
      and @scan_has(pair.ground.time, blurred)
  }
}
