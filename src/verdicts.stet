// Says what the ground instrument made of each layer that the balloon found.
import ./ascent { Ascent, GapLimit }
import ./joining { joint_cause }
import ./layers { Layer, Point, Rise, are_apart, balloon_layers, find_layers }
import ./obscuring { may_be_obscured, obscured_layers, shows_across_exclusion }
import ./pairing { Level, Outcome, are_ascending }
import ./prior { Prior }
import ./scene { Criteria, Scene }
import ./units { Degrees, Distance, Metres, extreme }
import ./visibility { Fate, fates, survives }

pub table Verdict | word: Str      | reason: Str {
  detected        | "detected"     | ""
  displaced       | "displaced"    | ""
  missed          | "missed"       | ""
  vanished        | "too_thin"     | "vanishes when blurred"
  merged          | "too_thin"     | "blurs into other layers"
  out_of_range    | "not_assessed" | "beyond the instrument's heights"
  near_excluded   | "not_assessed" | "nearby heights were excluded"
  mixed_scans     | "not_assessed" | "paired with more than one scan"
  hidden          | "not_assessed" | "hidden by --min-ground-rise"
  confused        | "not_assessed" | "confused with a layer in the prior"
}

// What's claimed of a verdict below is true of the word that's printed for it.
claim every verdict: Verdict {
  (verdict.word == "missed") == (verdict == :missed)
    and (verdict.word == "detected") == (verdict == :detected)
    and (verdict.word == "displaced") == (verdict == :displaced)
    and (verdict.word == "too_thin") == (verdict is :vanished | :merged)
}

// A layer as the balloon measured it, as it looks when blurred, and as the instrument reported it.
pub data Finding {
  balloon: Layer,
  blurred: Layer?,
  ground: Layer?,
  shift: Metres?,  // how far the ground layer's centre is above the blurred one's
  verdict: Verdict,
  is_joined: Bool = false,  // it's several of the balloon's layers, which only survive together
}

pub fn Finding.reason(self) -> Str {
  if @is_joined and @verdict.reason.is_empty() {
    "joins several thin layers"
  } else {
    @verdict.reason
  }
}

// A scene, and the blurred layers among its heights that were compared.
type Coarse { scene: Scene, blurred: List<Layer> }

fn Coarse.new(scene: Scene) -> Coarse {
  Coarse { scene, blurred: layers_in(scene, :blurred, scene.min_rise()) }
}

// The instrument's layer that stands for a blurred one, and how far its centre is above that one's.
data Match { layer: Layer, shift: Metres }

fn Match.verdict(self, criteria: Criteria) -> Verdict {
  if @shift.abs() <= criteria.tolerance { :detected } else { :displaced }
}

// Returns a finding for each of the balloon's layers, from the lowest up, and then for any that are
// joined.
pub fn judge_layers(scene: Scene) -> List<Finding> {
  // Each layer that's reported is really there, with no gap or excluded height inside it.
  claim every finding in result {
    finding.balloon.is_measured(scene.ascent, scene.gap, scene.min_rise())
  }

  claim every finding in result {
    if finding.blurred is some(layer) { is_shown(scene, layer, :blurred, scene.min_rise()) }
  }

  claim every finding in result {
    if finding.ground is some(layer) { is_shown(scene, layer, :ground, scene.min_ground_rise()) }
  }

  // Every layer that the balloon found gets one verdict, and has earned it.
  spec seen = Coarse(scene)
  spec measured = balloon_layers(scene.ascent, scene.gap, scene.min_rise())
  claim result.size >= measured.size and every i, layer in measured { result[i].balloon == layer }
  claim every finding in result { seen.supports(finding) }

  // Each has the blurred layer that `fates` gives it, so no two share one.
  claim every i, fate in fates(scene, measured, seen.blurred) {
    result[i].blurred == if fate is :becomes(layer) { some(layer) } else { none }
  }

  // Any other finding has a blurred layer to itself, in which none of those survives.
  claim every i in measured.size..result.size {
    result[i].blurred is some(blurred)
      and (every k in measured.size..i { result[k].blurred != blurred })
      and every layer in measured { not survives(scene, layer, blurred) }
  }

  // A layer that disappears under the blurring is never detected, displaced or missed.
  claim every finding in result {
    if finding.verdict is :detected | :displaced | :missed {
      finding.blurred is some(blurred) and survives(scene, finding.balloon, blurred)
    }
  }

  // A matched layer is detected exactly when the size of its shift is within the tolerance.
  claim every finding in result {
    (finding.shift is not none) == (finding.verdict is :detected | :displaced)
      and if finding.shift is some(shift) {
        (finding.verdict == :detected)
          == (-scene.criteria.tolerance <= shift <= scene.criteria.tolerance)
      }
  }

  // One that survives isn't said to vanish, and either it or one that it blurs into is matched.
  claim every blurred in seen.blurred {
    every i, layer in measured {
      if survives(scene, layer, blurred) {
        result[i].verdict != :vanished and any k, other in measured {
          result[k].blurred is not none and survives(scene, other, blurred)
        }
      }
    }
  }

  // An excluded height never makes a layer too thin. If one that's too thin shows between two
  // heights, then they and all those between them were compared.
  claim every finding in result {
    if finding.verdict is :vanished | :merged { not shows_across_exclusion(scene, finding.balloon) }
  }

  // Nor does a height with no weights that's near it.
  claim every finding in result {
    if finding.verdict is :vanished | :merged {
      every i in 0..scene.levels.size {
        if finding.balloon.base.height - scene.criteria.max_shift <= scene.levels[i].height
            and scene.levels[i].height <= finding.balloon.top.height + scene.criteria.max_shift {
          scene.outcomes[i] is not :excluded(:no_weights)
        }
      }
    }
  }

  // A verdict is only withheld for excluded heights if there are some.
  claim every finding in result {
    if finding.verdict == :near_excluded { scene.has_exclusions() }
  }

  // If the instrument's own readings rise by enough in a layer, it's never missed, or judged by a
  // ground layer that's somewhere else.
  claim every finding in result {
    if finding.blurred is some(layer) and readings_rise_in(scene, layer, scene.min_ground_rise()) {
      finding.verdict != :missed
        and if finding.ground is some(matched) {
          matched.base.height < layer.top.height and layer.base.height < matched.top.height
        }
    }
  }

  // Nor is one missed in which the readings of a single scan rise, if that's paired with any of it.
  claim every finding in result {
    if finding.verdict == :missed and finding.blurred is some(layer) {
      not paired_scan_rises_in(scene, layer, scene.min_ground_rise())
    }
  }

  // An instrument with no bias anywhere is never blamed, whatever is asked of a ground layer.
  claim if is_ideal(scene) {
    every finding in result { finding.verdict is not :missed | :displaced }
  }

  // One that only repeats its prior is never credited with a layer that's somewhere else.
  claim if repeats(scene) {
    every finding in result {
      if finding.verdict is :detected | :displaced {
        finding.ground is some(layer)
          and layer.base.height < finding.balloon.top.height
          and finding.balloon.base.height < layer.top.height
      }
    }
  }

  // A layer is only hidden if more is asked of a ground layer than of a blurred one.
  claim every finding in result {
    if finding.verdict == :hidden { scene.min_ground_rise() > scene.min_rise() }
  }

  // It's only confused if there's a prior.
  claim every finding in result {
    if finding.verdict == :confused { not scene.ascent.prior.nodes.is_empty() }
  }

  // With no bias and no more asked, every layer that has a blurred one is detected or confused.
  claim if is_ideal(scene) and scene.min_ground_rise() == scene.min_rise() {
    every finding in result {
      (finding.verdict is :detected | :confused) == (finding.blurred is not none)
    }
  }

  coarse = Coarse(scene)
  fine = balloon_layers(scene.ascent, scene.gap, scene.min_rise())
  found = fates(scene, fine, coarse.blurred)
  judged = List.filled_by(fine.size, i => coarse.judge(fine[i], found[i]))
  var findings = coarse.withhold_obscured(judged)

  for at, blurred in coarse.blurred {
    invariant every finding in findings { seen.supports(finding) }
    invariant every i in fine.size..findings.size {
      findings[i].blurred is some(taken)
        and (every later in at..coarse.blurred.size { taken != coarse.blurred[later] })
        and (every k in fine.size..i { findings[k].blurred != taken })
        and every layer in fine { not survives(scene, layer, taken) }
    }

    joined = joint_cause(scene, blurred, fine) else continue
    finding = coarse.judge(joined, :becomes(blurred))
    findings.push(Finding { ..finding, is_joined: true })
  }

  findings
}

// The profiles that there are on the instrument's heights.
type View =
  | blurred
  | ground        // the readings that were paired, which may be from several scans
  | scan(Moment)  // the readings of one time
  | prior(read Prior)

// Whether both ends of this layer are compared heights with these temperatures, it warms by
// `min_rise`, and every height inside it was compared too.
spec fn is_shown(scene: Scene, layer: Layer, view: View, min_rise: Rise) -> Bool {
  scene.outcomes.size == scene.levels.size
    and layer.top.temperature - layer.base.temperature >= min_rise
    and (any i in 0..scene.levels.size {
      is_point_of(layer.base, view, scene.levels[i], scene.outcomes[i])
    })
    and (any i in 0..scene.levels.size {
      is_point_of(layer.top, view, scene.levels[i], scene.outcomes[i])
    })
    and every i in 0..scene.levels.size {
      if layer.base.height <= scene.levels[i].height <= layer.top.height {
        scene.outcomes[i] is :compared(_)
      }
    }
}

spec fn is_point_of(point: Point, view: View, level: Level, outcome: Outcome) -> Bool {
  outcome is :compared(pair) and point.height == level.height and match view {
    :blurred => point.temperature == pair.blurred
    :ground => point.temperature == pair.ground.temperature
    :scan(time) => level.series.at(time) == point.temperature
    :prior(prior) => prior.at(level.height) == point.temperature
  }
}

// Whether the profile is unbroken from one position to another, and warms by `min_rise`.
spec fn rises_between(scene: Scene, low: Int, high: Int, view: View, min_rise: Rise) -> Bool {
  0 <= low < high < scene.outcomes.size == scene.levels.size
    and view.temperature(scene.levels[low], scene.outcomes[low]) is some(lower)
    and view.temperature(scene.levels[high], scene.outcomes[high]) is some(upper)
    and (every i in low..high {
      view.temperature(scene.levels[i], scene.outcomes[i]) is not none
    })
    and upper - lower >= min_rise
}

spec fn readings_rise_in(scene: Scene, layer: Layer, min_rise: Rise) -> Bool {
  opaque
  any high in 0..scene.levels.size {
    any low in 0..high {
      layer.base.height <= scene.levels[low].height
        and scene.levels[high].height <= layer.top.height
        and rises_between(scene, low, high, :ground, min_rise)
    }
  }
}

spec fn paired_scan_rises_in(scene: Scene, layer: Layer, min_rise: Rise) -> Bool {
  opaque
  any i in 0..scene.levels.size {
    layer.contains(scene.levels[i].height)
      and scene.outcomes.get(i) is some(:compared(pair))
      and scan_rises_in(scene, layer, pair.ground.time, min_rise)
  }
}

// Whether the readings of this time warm by `min_rise` inside the layer, with none missing between.
spec fn scan_rises_in(scene: Scene, layer: Layer, time: Moment, min_rise: Rise) -> Bool {
  any high in 0..scene.levels.size {
    any low in 0..high {
      layer.base.height <= scene.levels[low].height
        and scene.levels[high].height <= layer.top.height
        and (every i in low..high { scene.levels[i].series.scans.any(scan => scan.time == time) })
        and any lower in scene.levels[low].series.scans {
          any upper in scene.levels[high].series.scans {
            lower.time == time
              and upper.time == time
              and upper.temperature - lower.temperature >= min_rise
          }
        }
    }
  }
}

spec fn is_ideal(scene: Scene) -> Bool {
  every outcome in scene.outcomes {
    if outcome is :compared(pair) { pair.ground.temperature == pair.blurred }
  }
}

spec fn repeats(scene: Scene) -> Bool {
  every i in 0..scene.levels.size {
    if scene.outcomes.get(i) is some(:compared(pair)) {
      scene.ascent.prior.at(scene.levels[i].height) == pair.ground.temperature
    }
  }
}

fn layers_in(scene: Scene, view: View, min_rise: Rise) -> List<Layer> {
  claim every layer in result { is_shown(scene, layer, view, min_rise) }
  claim are_apart(result)

  // No rise is overlooked.
  claim every high in 0..scene.levels.size {
    every low in 0..high {
      if rises_between(scene, low, high, view, min_rise) {
        result.any(
          layer => layer.base.height < scene.levels[high].height
            and scene.levels[low].height < layer.top.height
        )
      }
    }
  }

  find_layers(profile(scene, view), min_rise)
}

// The profile breaks at each excluded height, and wherever a scan has no reading.
fn profile(scene: Scene, view: View) -> List<Point?> {
  List.filled_by(scene.levels.size, i => {
    Point {
      height: scene.levels[i].height,
      temperature: try view.temperature(scene.levels[i], scene.outcomes[i]),
    }
  })
}

fn View.temperature(self, level: Level, outcome: Outcome) -> Degrees? {
  :compared(pair) = outcome else return none
  match self {
    :blurred => pair.blurred
    :ground => pair.ground.temperature
    :scan(time) => try level.series.at(time)
    :prior(prior) => try prior.at(level.height)
  }
}

// Whether the finding has what its verdict calls for.
spec fn Coarse.supports(self, finding: Finding) -> Bool {
  blurred = finding.blurred
    else return finding.ground is none and finding.shift is none and match finding.verdict {
      :detected | :displaced | :missed | :mixed_scans | :hidden | :confused => false
      :vanished | :merged =>
        @is_compared_across(finding.balloon) and @has_weights_near(finding.balloon)
      :near_excluded => not @is_compared_across(finding.balloon)
        or not @has_weights_near(finding.balloon)
        or may_be_obscured(@scene, finding.balloon)
      :out_of_range => @scene.levels.all(level => level.height > finding.balloon.base.height)
        or @scene.levels.all(level => level.height < finding.balloon.top.height)
    }

  found = @match_in(:ground, blurred)
  is_known = @is_compared(blurred.base.height, blurred.top.height)
    and @is_compared(
      blurred.middle() - @scene.criteria.max_shift,
      blurred.middle() + @scene.criteria.max_shift,
    )
  verdict = if found is some(real) {
    if real.shift.abs() <= @scene.criteria.tolerance { Verdict.detected } else { Verdict.displaced }
  } else if not is_known or @may_be_cut_off(blurred) {
    Verdict.near_excluded
  } else if @any_paired_scan_has(blurred) {
    Verdict.mixed_scans
  } else {
    Verdict.missed
  }

  is_hidden = verdict is :displaced | :missed
    and not (@match_in(:blurred, blurred) is some(best)
      and best.shift.abs() <= @scene.criteria.tolerance)
  is_confused = verdict is :detected | :displaced | :missed
    and @match_in(:prior(@scene.ascent.prior), blurred) is some(echo)
    and (echo.layer.overlaps(blurred) or (found is some(real) and echo.layer.overlaps(real.layer)))
    and not echo.layer.overlaps(finding.balloon)
    and (verdict != :detected or echo.shift.abs() <= @scene.criteria.tolerance)
  if is_confused or is_hidden {
    finding.ground is none
      and finding.shift is none
      and finding.verdict == if is_confused { Verdict.confused } else { Verdict.hidden }
  } else {
    finding.verdict == verdict and finding.ground == found?.layer and finding.shift == found?.shift
  }
}

// Whether a scan that's paired with a height of this blurred layer has one that could be it.
spec fn Coarse.any_paired_scan_has(self, blurred: Layer) -> Bool {
  any i in 0..@scene.levels.size {
    blurred.contains(@scene.levels[i].height)
      and @scene.outcomes[i] is :compared(pair)
      and @scan_has(pair.ground.time, blurred)
  }
}

// Whether the instrument's layer overlaps this blurred one, or is near it and belongs to no other.
spec fn Coarse.could_be(self, ground: Layer, blurred: Layer) -> Bool {
  ground.overlaps(blurred)
    or (separation(blurred, ground) <= @scene.criteria.max_shift and every other in @blurred {
      not other.overlaps(ground) and separation(other, ground) >= separation(blurred, ground)
    })
}

spec fn Coarse.is_compared(self, low: Metres, high: Metres) -> Bool {
  every i in 0..@scene.levels.size {
    if low <= @scene.levels[i].height <= high { @scene.outcomes.get(i) is some(:compared(_)) }
  }
}

spec fn Coarse.is_compared_across(self, layer: Layer) -> Bool {
  any below in @scene.levels {
    below.height <= layer.base.height and any above in @scene.levels {
      above.height >= layer.top.height and @is_compared(below.height, above.height)
    }
  }
}

spec fn Coarse.has_weights_near(self, layer: Layer) -> Bool {
  every i in 0..@scene.levels.size {
    height = @scene.levels[i].height
    if (height - layer.base.height).abs() <= @scene.criteria.max_shift
        or (height - layer.top.height).abs() <= @scene.criteria.max_shift {
      @scene.outcomes.get(i) is not some(:excluded(:no_weights))
    }
  }
}

fn Coarse.judge(self, balloon: Layer, fate: Fate) -> Finding {
  claim @supports(result)
  claim if is_ideal(@scene) { result.verdict is not :missed | :displaced }
  claim if fate is :becomes(layer)
      and layers_in(@scene, :blurred, @scene.min_ground_rise()).has(layer) {
    result.verdict != :hidden and if is_ideal(@scene) { result.verdict is :detected | :confused }
  }

  claim if result.verdict == :confused { not @scene.ascent.prior.nodes.is_empty() }
  claim if repeats(@scene) and result.ground is some(layer) { layer.overlaps(balloon) }

  claim if result.verdict == :near_excluded { @scene.has_exclusions() }
  claim if result.verdict == :missed and fate is :becomes(layer) {
    not paired_scan_rises_in(@scene, layer, @scene.min_ground_rise())
  }

  claim if fate is :becomes(layer) and readings_rise_in(@scene, layer, @scene.min_ground_rise()) {
    result.verdict != :missed and if result.ground is some(matched) { matched.overlaps(layer) }
  }

  claim if result.verdict == :vanished { fate == :washed_out }
  claim result.blurred == if fate is :becomes(layer) { some(layer) } else { none }
  claim result.balloon == balloon
  claim if result.ground is some(layer) {
    is_shown(@scene, layer, :ground, @scene.min_ground_rise())
  }

  :becomes(blurred) = fate else return Finding {
    balloon,
    blurred: none,
    ground: none,
    shift: none,
    verdict: @why_unseen(balloon, fate),
  }

  // With no bias, the readings are the blurred values, so the two get the same match.
  prove if is_ideal(@scene)
      and profile(@scene, :ground) returns reported
      and profile(@scene, :blurred) returns expected {
    reported == expected
  }

  // So do the readings and the prior, if they only repeat it.
  prove if repeats(@scene)
      and profile(@scene, :ground) returns reported
      and profile(@scene, :prior(@scene.ascent.prior)) returns expected {
    reported == expected
  }

  found = @match_in(:ground, blurred)
  verdict = found?.verdict(@scene.criteria) else @why_unmatched(blurred)
  finding = Finding { balloon, blurred, ground: found?.layer, shift: found?.shift, verdict }
  if @is_confused(finding) { return finding.withheld(:confused) }
  if @is_hidden(finding) { return finding.withheld(:hidden) }
  finding
}

fn Finding.withheld(self, verdict: Verdict) -> Finding {
  Finding { ..self, ground: none, shift: none, verdict }
}

fn Coarse.why_unmatched(self, blurred: Layer) -> Verdict {
  // The instrument may have put the layer at heights that we couldn't compare.
  low = min(blurred.base.height, blurred.middle() - @scene.criteria.max_shift)
  high = max(blurred.top.height, blurred.middle() + @scene.criteria.max_shift)
  if @scene.has_exclusion_between(low, high) or @may_be_cut_off(blurred) { return :near_excluded }
  if @shows_in_one_scan(blurred) { :mixed_scans } else { :missed }
}

// Whether a layer that the prior has, and the air doesn't, may have decided the verdict.
fn Coarse.is_confused(self, finding: Finding) -> Bool {
  if finding.verdict is not :detected | :displaced | :missed { return false }
  blurred = finding.blurred else return false
  echo = @match_in(:prior(@scene.ascent.prior), blurred) else return false

  // Repeating the prior wouldn't have earned this detection.
  if finding.verdict == :detected and echo.verdict(@scene.criteria) == :displaced { return false }

  is_in_the_way =
    echo.layer.overlaps(blurred) or (finding.ground is some(ground) and echo.layer.overlaps(ground))
  is_in_the_way and not echo.layer.overlaps(finding.balloon)
}

// Whether the verdict blames the instrument for a layer that even a perfect one wouldn't detect.
fn Coarse.is_hidden(self, finding: Finding) -> Bool {
  finding.verdict is :displaced | :missed
    and finding.blurred is some(blurred)
    and @match_in(:blurred, blurred)?.verdict(@scene.criteria) != Verdict.detected
}

// A layer is only too thin if the blurred profile is known from below it to above it.
fn Coarse.why_unseen(self, layer: Layer, fate: Fate) -> Verdict {
  below =
    @scene.levels.last_where(level => level.height <= layer.base.height) else return :out_of_range
  above =
    @scene.levels.first_where(level => level.height >= layer.top.height) else return :out_of_range
  if @scene.has_exclusion_between(below.height, above.height) { return :near_excluded }
  if @lacks_weights_near(layer) { return :near_excluded }
  if fate == :outweighed or @blurred.any(other => other.overlaps(layer)) {
    :merged
  } else {
    :vanished
  }
}

// It has to be known wherever else the layer could show, too. That's quicker to find out for all of
// an ascent's layers at once.
fn Coarse.withhold_obscured(self, findings: [Finding]) -> List<Finding> {
  claim result.size == findings.size
  claim every i, finding in result {
    finding == findings[i]
      or (findings[i].verdict is :vanished | :merged
        and finding == Finding { ..findings[i], verdict: :near_excluded }
        and @scene.has_exclusions()
        and may_be_obscured(@scene, finding.balloon))
  }

  claim every finding in result {
    if finding.verdict is :vanished | :merged {
      not shows_across_exclusion(@scene, finding.balloon)
    }
  }

  thin = findings
    .filter(finding => finding.verdict is :vanished | :merged)
    .map(finding => finding.balloon)
  obscured = obscured_layers(@scene, thin)
  findings.map(
    finding => if finding.verdict is :vanished | :merged and obscured.has(finding.balloon) {
      Finding { ..finding, verdict: :near_excluded }
    } else {
      finding
    }
  )
}

// Returns the match that this blurred layer gets if the instrument's readings are this view. That's
// the nearest layer that overlaps it, or else the nearest other that could be it.
fn Coarse.match_in(self, view: View, blurred: Layer) -> Match? {
  spec reported = layers_in(@scene, view, @scene.min_ground_rise())
  claim (result is not none) == reported.any(layer => @could_be(layer, blurred))
  claim if result is some(found) {
    reported.has(found.layer)
      and @could_be(found.layer, blurred)
      and found.shift == @shift(view, found.layer, blurred)
      and every other in reported {
        if @could_be(other, blurred) {
          if other.overlaps(blurred) == found.layer.overlaps(blurred) {
            separation(blurred, found.layer) <= separation(blurred, other)
          } else {
            found.layer.overlaps(blurred)
          }
        }
      }
  }

  claim if view is :ground and readings_rise_in(@scene, blurred, @scene.min_ground_rise()) {
    result is some(found) and found.layer.overlaps(blurred)
  }

  claim if view is :blurred and reported.has(blurred) {
    result == Match { layer: blurred, shift: 0 }
  }

  layer = try layers_in(@scene, view, @scene.min_ground_rise())
    .filter(ground => @is_candidate(ground, blurred))
    .min_by(ground => (not ground.overlaps(blurred), separation(blurred, ground)))
  Match { layer, shift: @shift(view, layer, blurred) }
}

fn Coarse.shift(self, view: View, ground: Layer, blurred: Layer) -> Metres {
  reported = profile(@scene, view)
  expected = profile(@scene, :blurred)
  ground.centre(reported) - blurred.centre(expected)
}

fn Coarse.is_candidate(self, ground: Layer, blurred: Layer) -> Bool {
  apart = separation(blurred, ground)
  is_spoken_for = @blurred.any(other => other.overlaps(ground) or separation(other, ground) < apart)
  ground.overlaps(blurred) or (apart <= @scene.criteria.max_shift and not is_spoken_for)
}

// The instrument's error may change from one scan to the next, and that step can cancel a layer in
// the paired readings. So this tries alone each scan that's paired with a height of the layer.
fn Coarse.shows_in_one_scan(self, blurred: Layer) -> Bool {
  claim result == @any_paired_scan_has(blurred)
  claim if @is_compared(blurred.base.height, blurred.top.height) and not result {
    not paired_scan_rises_in(@scene, blurred, @scene.min_ground_rise())
  }

  var times = List<Moment>()
  for at, level in @scene.levels {
    invariant every time in times {
      any i in 0..at {
        blurred.contains(@scene.levels[i].height)
          and @scene.outcomes[i] is :compared(pair)
          and pair.ground.time == time
      }
    }

    invariant every i in 0..at {
      if blurred.contains(@scene.levels[i].height) and @scene.outcomes[i] is :compared(pair) {
        times.has(pair.ground.time)
      }
    }

    if blurred.contains(level.height) and @scene.outcomes[at] is :compared(pair) {
      times.push_unique(pair.ground.time)
    }
  }

  times.any(time => @scan_has(time, blurred))
}

// Whether the readings of this time would make the layer detected or displaced.
fn Coarse.scan_has(self, time: Moment, blurred: Layer) -> Bool {
  claim result == layers_in(@scene, :scan(time), @scene.min_ground_rise())
    .any(ground => @could_be(ground, blurred))
  claim if @is_compared(blurred.base.height, blurred.top.height)
      and scan_rises_in(@scene, blurred, time, @scene.min_ground_rise()) {
    result
  }

  layers_in(@scene, :scan(time), @scene.min_ground_rise())
    .any(ground => @is_candidate(ground, blurred))
}

// Whether this blurred layer could run on into an excluded height, or a ground layer that did so
// could be its match. Another blurred layer that's cut short may really be further from a
// ground layer than it seems, so it has no claim on one here.
fn Coarse.may_be_cut_off(self, blurred: Layer) -> Bool {
  claim if result { @scene.has_exclusions() }

  if not @scene.has_exclusions() { return false }

  longest = @stretched(:blurred, blurred, @scene.min_rise())
  rivals = Coarse { ..self, blurred: @blurred.filter(layer => longest.has(layer)) }
  possible = layers_in(@scene, :ground, @scene.min_ground_rise())
    + @stretched(:ground, blurred, @scene.min_ground_rise())
  not longest.has(blurred) or possible.any(ground => rivals.is_candidate(ground, blurred))
}

// Returns the layers that there would be if every excluded height below this layer were colder than
// any other, and every one above it warmer. So each layer that could reach such a height does.
fn Coarse.stretched(self, view: View, around: Layer, min_rise: Rise) -> List<Layer> {
  filled: List<Point?> = List.filled_by(@scene.levels.size, i => Point {
    height: @scene.levels[i].height,
    temperature: view.temperature(@scene.levels[i], @scene.outcomes[i])
      else if @scene.levels[i].height < around.base.height { -extreme } else { extreme },
  })

  find_layers(filled, min_rise)
}

// Nobody can know what a height with no weights would have made of a layer.
fn Coarse.lacks_weights_near(self, layer: Layer) -> Bool {
  any i in 0..@scene.levels.size {
    layer.base.height - @scene.criteria.max_shift
        <= @scene.levels[i].height
        <= layer.top.height + @scene.criteria.max_shift
      and @scene.outcomes[i] is :excluded(:no_weights)
  }
}

// Layers are matched by their middles, and only then placed by their centres.
fn separation(a: Layer, b: Layer) -> Metres { (a.middle() - b.middle()).abs() }
