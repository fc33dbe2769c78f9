// Says what the ground instrument made of each layer that the balloon found.
import ./ascent { Ascent, GapLimit }
import ./joining { joint_cause }
import ./layers { Layer, Point, Rise, are_apart, balloon_layers, find_layers }
import ./obscuring { may_be_obscured, obscured_layers, shows_across_exclusion }
import ./pairing { Level, Outcome, are_ascending }
import ./prior { Prior }
import ./units { Degrees, Distance, Metres, extreme }
import ./visibility { Fate, fates, survives }

pub data Criteria {
  // what makes a layer, and ends one, in the balloon's record and when it's blurred
  min_rise: Rise,
  min_ground_rise: Rise,  // the same for the instrument's readings, which may be noisier
  tolerance: Distance,    // a layer whose centre has moved further than this is displaced
  max_shift: Distance,    // if its middle is beyond this it's another layer, unless the two overlap
} where min_ground_rise >= min_rise

pub table Verdict | word: Str      | reason: Str {
  detected        | "detected"     | ""
  displaced       | "displaced"    | ""
  missed          | "missed"       | ""
  vanished        | "too_thin"     | "vanishes when blurred"
  merged          | "too_thin"     | "blurs into other layers"
  out_of_range    | "not_assessed" | "beyond the instrument's heights"
  near_excluded   | "not_assessed" | "nearby heights were excluded"
  mixed_scans     | "not_assessed" | "paired with more than one scan"
  hidden          | "not_assessed" | "hidden by --min-ground-rise"
  confused        | "not_assessed" | "confused with a layer in the prior"
}

// What's claimed of a verdict below is true of the word that's printed for it.
claim every verdict: Verdict {
  (verdict.word == "missed") == (verdict == :missed)
    and (verdict.word == "detected") == (verdict == :detected)
    and (verdict.word == "displaced") == (verdict == :displaced)
    and (verdict.word == "too_thin") == (verdict is :vanished | :merged)
}

// A layer as the balloon measured it, as it looks when blurred, and as the instrument reported it.
pub data Finding {
  balloon: Layer,
  blurred: Layer?,
  ground: Layer?,
  shift: Metres?,  // how far the ground layer's centre is above the blurred one's
  verdict: Verdict,
  is_joined: Bool = false,  // it's several of the balloon's layers, which only survive together
}

pub fn Finding.reason(self) -> Str {
  if @is_joined and @verdict.reason.is_empty() {
    "joins several thin layers"
  } else {
    @verdict.reason
  }
}

// The instrument's heights, and the blurred layers among those that were compared.
type Coarse { levels: [Level], outcomes: [Outcome], blurred: List<Layer> }

fn Coarse.new(levels: [Level], outcomes: [Outcome], criteria: Criteria) -> Coarse {
  require outcomes.size == levels.size
  proved require are_ascending(levels)

  Coarse { levels, outcomes, blurred: layers_in(:blurred, levels, outcomes, criteria.min_rise) }
}

// The instrument's layer that stands for a blurred one, and how far its centre is above that one's.
data Match { layer: Layer, shift: Metres }

fn Match.verdict(self, criteria: Criteria) -> Verdict {
  if @shift.abs() <= criteria.tolerance { :detected } else { :displaced }
}

// Returns a finding for each of the balloon's layers, from the lowest up, and then for any that are
// joined.
pub fn judge_layers(
  ascent: Ascent,
  gap: GapLimit,
  levels: [Level],
  outcomes: [Outcome],
  criteria: Criteria,
) -> List<Finding> {
  require outcomes.size == levels.size
  proved require are_ascending(levels)

  // Each layer that's reported is really there, with no gap or excluded height inside it.
  claim every finding in result { finding.balloon.is_measured(ascent, gap, criteria.min_rise) }
  claim every finding in result {
    if finding.blurred is some(layer) {
      is_shown(layer, :blurred, levels, outcomes, criteria.min_rise)
    }
  }

  claim every finding in result {
    if finding.ground is some(layer) {
      is_shown(layer, :ground, levels, outcomes, criteria.min_ground_rise)
    }
  }

  // Every layer that the balloon found gets one verdict, and has earned it.
  spec seen = Coarse(levels, outcomes, criteria)
  spec measured = balloon_layers(ascent, gap, criteria.min_rise)
  claim result.size >= measured.size and every i, layer in measured { result[i].balloon == layer }
  claim every finding in result { seen.supports(finding, ascent, gap, criteria) }

  // Each has the blurred layer that `fates` gives it, so no two share one.
  claim every i, fate in fates(ascent, gap, levels, measured, seen.blurred, criteria.min_rise) {
    result[i].blurred == if fate is :becomes(layer) { some(layer) } else { none }
  }

  // Any other finding has a blurred layer to itself, in which none of those survives.
  claim every i in measured.size..result.size {
    result[i].blurred is some(blurred)
      and (every k in measured.size..i { result[k].blurred != blurred })
      and every layer in measured {
        not survives(layer, blurred, levels, ascent, gap, criteria.min_rise)
      }
  }

  // A layer that disappears under the blurring is never detected, displaced or missed.
  claim every finding in result {
    if finding.verdict is :detected | :displaced | :missed {
      finding.blurred is some(blurred)
        and survives(finding.balloon, blurred, levels, ascent, gap, criteria.min_rise)
    }
  }

  // A matched layer is detected exactly when the size of its shift is within the tolerance.
  claim every finding in result {
    (finding.shift is not none) == (finding.verdict is :detected | :displaced)
      and if finding.shift is some(shift) {
        (finding.verdict == :detected) == (-criteria.tolerance <= shift <= criteria.tolerance)
      }
  }

  // One that survives isn't said to vanish, and either it or one that it blurs into is matched.
  claim every blurred in seen.blurred {
    every i, layer in measured {
      if survives(layer, blurred, levels, ascent, gap, criteria.min_rise) {
        result[i].verdict != :vanished and any k, other in measured {
          result[k].blurred is not none
            and survives(other, blurred, levels, ascent, gap, criteria.min_rise)
        }
      }
    }
  }

  // An excluded height never makes a layer too thin. If one that's too thin shows between two
  // heights, then they and all those between them were compared.
  claim every finding in result {
    if finding.verdict is :vanished | :merged {
      not shows_across_exclusion(finding.balloon, levels, outcomes, ascent, gap, criteria.min_rise)
    }
  }

  // Nor does a height with no weights that's near it.
  claim every finding in result {
    if finding.verdict is :vanished | :merged {
      every i in 0..levels.size {
        if finding.balloon.base.height - criteria.max_shift <= levels[i].height
            and levels[i].height <= finding.balloon.top.height + criteria.max_shift {
          outcomes[i] is not :excluded(:no_weights)
        }
      }
    }
  }

  // A verdict is only withheld for excluded heights if there are some.
  claim every finding in result {
    if finding.verdict == :near_excluded { outcomes.any(outcome => outcome is :excluded(_)) }
  }

  // If the instrument's own readings rise by enough in a layer, it's never missed, or judged by a
  // ground layer that's somewhere else.
  claim every finding in result {
    if finding.blurred is some(layer)
        and readings_rise_in(layer, levels, outcomes, criteria.min_ground_rise) {
      finding.verdict != :missed
        and if finding.ground is some(matched) {
          matched.base.height < layer.top.height and layer.base.height < matched.top.height
        }
    }
  }

  // Nor is one missed in which the readings of a single scan rise, if that's paired with any of it.
  claim every finding in result {
    if finding.verdict == :missed and finding.blurred is some(layer) {
      not paired_scan_rises_in(layer, levels, outcomes, criteria.min_ground_rise)
    }
  }

  // An instrument with no bias anywhere is never blamed, whatever is asked of a ground layer.
  claim if is_ideal(outcomes) {
    every finding in result { finding.verdict is not :missed | :displaced }
  }

  // One that only repeats its prior is never credited with a layer that's somewhere else.
  claim if repeats(ascent.prior, levels, outcomes) {
    every finding in result {
      if finding.verdict is :detected | :displaced {
        finding.ground is some(layer)
          and layer.base.height < finding.balloon.top.height
          and finding.balloon.base.height < layer.top.height
      }
    }
  }

  // A layer is only hidden if more is asked of a ground layer than of a blurred one.
  claim every finding in result {
    if finding.verdict == :hidden { criteria.min_ground_rise > criteria.min_rise }
  }

  // It's only confused if there's a prior.
  claim every finding in result {
    if finding.verdict == :confused { not ascent.prior.nodes.is_empty() }
  }

  // With no bias and no more asked, every layer that has a blurred one is detected or confused.
  claim if is_ideal(outcomes) and criteria.min_ground_rise == criteria.min_rise {
    every finding in result {
      (finding.verdict is :detected | :confused) == (finding.blurred is not none)
    }
  }

  coarse = Coarse(levels, outcomes, criteria)
  fine = balloon_layers(ascent, gap, criteria.min_rise)
  found = fates(ascent, gap, levels, fine, coarse.blurred, criteria.min_rise)
  judged = List.filled_by(fine.size, i => coarse.judge(fine[i], found[i], ascent, gap, criteria))
  var findings = coarse.withhold_obscured(judged, ascent, gap, criteria.min_rise)

  for at, blurred in coarse.blurred {
    invariant every finding in findings { seen.supports(finding, ascent, gap, criteria) }
    invariant every i in fine.size..findings.size {
      findings[i].blurred is some(taken)
        and (every later in at..coarse.blurred.size { taken != coarse.blurred[later] })
        and (every k in fine.size..i { findings[k].blurred != taken })
        and every layer in fine {
          not survives(layer, taken, levels, ascent, gap, criteria.min_rise)
        }
    }

    joined = joint_cause(blurred, fine, levels, ascent, gap, criteria.min_rise) else continue
    finding = coarse.judge(joined, :becomes(blurred), ascent, gap, criteria)
    findings.push(Finding { ..finding, is_joined: true })
  }

  findings
}

// The profiles that there are on the instrument's heights.
type View =
  | blurred
  | ground        // the readings that were paired, which may be from several scans
  | scan(Moment)  // the readings of one time
  | prior(read Prior)

// Whether both ends of this layer are compared heights with these temperatures, it warms by
// `min_rise`, and every height inside it was compared too.
spec fn is_shown(
  layer: Layer,
  view: View,
  levels: [Level],
  outcomes: [Outcome],
  min_rise: Rise,
) -> Bool {
  outcomes.size == levels.size
    and layer.top.temperature - layer.base.temperature >= min_rise
    and (any i in 0..levels.size { is_point_of(layer.base, view, levels[i], outcomes[i]) })
    and (any i in 0..levels.size { is_point_of(layer.top, view, levels[i], outcomes[i]) })
    and every i in 0..levels.size {
      if layer.base.height <= levels[i].height <= layer.top.height { outcomes[i] is :compared(_) }
    }
}

spec fn is_point_of(point: Point, view: View, level: Level, outcome: Outcome) -> Bool {
  outcome is :compared(pair) and point.height == level.height and match view {
    :blurred => point.temperature == pair.blurred
    :ground => point.temperature == pair.ground.temperature
    :scan(time) => level.series.at(time) == point.temperature
    :prior(prior) => prior.at(level.height) == point.temperature
  }
}

// Whether the profile is unbroken from one position to another, and warms by `min_rise`.
spec fn rises_between(
  low: Int,
  high: Int,
  view: View,
  levels: [Level],
  outcomes: [Outcome],
  min_rise: Rise,
) -> Bool {
  0 <= low < high < outcomes.size == levels.size
    and view.temperature(levels[low], outcomes[low]) is some(lower)
    and view.temperature(levels[high], outcomes[high]) is some(upper)
    and (every i in low..high { view.temperature(levels[i], outcomes[i]) is not none })
    and upper - lower >= min_rise
}

spec fn readings_rise_in(
  layer: Layer,
  levels: [Level],
  outcomes: [Outcome],
  min_rise: Rise,
) -> Bool {
  opaque
  any high in 0..levels.size {
    any low in 0..high {
      layer.base.height <= levels[low].height
        and levels[high].height <= layer.top.height
        and rises_between(low, high, :ground, levels, outcomes, min_rise)
    }
  }
}

spec fn paired_scan_rises_in(
  layer: Layer,
  levels: [Level],
  outcomes: [Outcome],
  min_rise: Rise,
) -> Bool {
  opaque
  any i in 0..levels.size {
    layer.contains(levels[i].height)
      and outcomes.get(i) is some(:compared(pair))
      and scan_rises_in(layer, pair.ground.time, levels, min_rise)
  }
}

// Whether the readings of this time warm by `min_rise` inside the layer, with none missing between.
spec fn scan_rises_in(layer: Layer, time: Moment, levels: [Level], min_rise: Rise) -> Bool {
  any high in 0..levels.size {
    any low in 0..high {
      layer.base.height <= levels[low].height
        and levels[high].height <= layer.top.height
        and (every i in low..high { levels[i].series.scans.any(scan => scan.time == time) })
        and any lower in levels[low].series.scans {
          any upper in levels[high].series.scans {
            lower.time == time
              and upper.time == time
              and upper.temperature - lower.temperature >= min_rise
          }
        }
    }
  }
}

spec fn is_ideal(outcomes: [Outcome]) -> Bool {
  every outcome in outcomes {
    if outcome is :compared(pair) { pair.ground.temperature == pair.blurred }
  }
}

spec fn repeats(prior: Prior, levels: [Level], outcomes: [Outcome]) -> Bool {
  every i in 0..levels.size {
    if outcomes.get(i) is some(:compared(pair)) {
      prior.at(levels[i].height) == pair.ground.temperature
    }
  }
}

fn layers_in(view: View, levels: [Level], outcomes: [Outcome], min_rise: Rise) -> List<Layer> {
  require outcomes.size == levels.size
  proved require are_ascending(levels)
  claim every layer in result { is_shown(layer, view, levels, outcomes, min_rise) }
  claim are_apart(result)

  // No rise is overlooked.
  claim every high in 0..levels.size {
    every low in 0..high {
      if rises_between(low, high, view, levels, outcomes, min_rise) {
        result.any(
          layer => layer.base.height < levels[high].height and levels[low].height < layer.top.height
        )
      }
    }
  }

  find_layers(profile(view, levels, outcomes), min_rise)
}

// The profile breaks at each excluded height, and wherever a scan has no reading.
fn profile(view: View, levels: [Level], outcomes: [Outcome]) -> List<Point?> {
  List.filled_by(levels.size, i => {
    Point { height: levels[i].height, temperature: try view.temperature(levels[i], outcomes[i]) }
  })
}

fn View.temperature(self, level: Level, outcome: Outcome) -> Degrees? {
  :compared(pair) = outcome else return none
  match self {
    :blurred => pair.blurred
    :ground => pair.ground.temperature
    :scan(time) => try level.series.at(time)
    :prior(prior) => try prior.at(level.height)
  }
}

// Whether the finding has what its verdict calls for.
spec fn Coarse.supports(
  self,
  finding: Finding,
  ascent: Ascent,
  gap: GapLimit,
  criteria: Criteria,
) -> Bool {
  blurred = finding.blurred
    else return finding.ground is none and finding.shift is none and match finding.verdict {
      :detected | :displaced | :missed | :mixed_scans | :hidden | :confused => false
      :vanished | :merged => @is_compared_across(finding.balloon)
        and @has_weights_near(finding.balloon, criteria.max_shift)
      :near_excluded => not @is_compared_across(finding.balloon)
        or not @has_weights_near(finding.balloon, criteria.max_shift)
        or may_be_obscured(finding.balloon, @levels, @outcomes, ascent, gap, criteria.min_rise)
      :out_of_range => @levels.all(level => level.height > finding.balloon.base.height)
        or @levels.all(level => level.height < finding.balloon.top.height)
    }

  found = @match_in(:ground, blurred, criteria)
  is_known = @is_compared(blurred.base.height, blurred.top.height)
    and @is_compared(blurred.middle() - criteria.max_shift, blurred.middle() + criteria.max_shift)
  verdict = if found is some(real) {
    if real.shift.abs() <= criteria.tolerance { Verdict.detected } else { Verdict.displaced }
  } else if not is_known or @may_be_cut_off(blurred, criteria) {
    Verdict.near_excluded
  } else if @any_paired_scan_has(blurred, criteria) {
    Verdict.mixed_scans
  } else {
    Verdict.missed
  }

  is_hidden = verdict is :displaced | :missed
    and not (@match_in(:blurred, blurred, criteria) is some(best)
      and best.shift.abs() <= criteria.tolerance)
  is_confused = verdict is :detected | :displaced | :missed
    and @match_in(:prior(ascent.prior), blurred, criteria) is some(echo)
    and (echo.layer.overlaps(blurred) or (found is some(real) and echo.layer.overlaps(real.layer)))
    and not echo.layer.overlaps(finding.balloon)
    and (verdict != :detected or echo.shift.abs() <= criteria.tolerance)
  if is_confused or is_hidden {
    finding.ground is none
      and finding.shift is none
      and finding.verdict == if is_confused { Verdict.confused } else { Verdict.hidden }
  } else {
    finding.verdict == verdict and finding.ground == found?.layer and finding.shift == found?.shift
  }
}

// Whether a scan that's paired with a height of this blurred layer has one that could be it.
spec fn Coarse.any_paired_scan_has(self, blurred: Layer, criteria: Criteria) -> Bool {
  any i in 0..@levels.size {
    blurred.contains(@levels[i].height)
      and @outcomes[i] is :compared(pair)
      and @scan_has(pair.ground.time, blurred, criteria)
  }
}

// Whether the instrument's layer overlaps this blurred one, or is near it and belongs to no other.
spec fn Coarse.could_be(self, ground: Layer, blurred: Layer, criteria: Criteria) -> Bool {
  ground.overlaps(blurred)
    or (separation(blurred, ground) <= criteria.max_shift and every other in @blurred {
      not other.overlaps(ground) and separation(other, ground) >= separation(blurred, ground)
    })
}

spec fn Coarse.is_compared(self, low: Metres, high: Metres) -> Bool {
  every i in 0..@levels.size {
    if low <= @levels[i].height <= high { @outcomes.get(i) is some(:compared(_)) }
  }
}

spec fn Coarse.is_compared_across(self, layer: Layer) -> Bool {
  any below in @levels {
    below.height <= layer.base.height and any above in @levels {
      above.height >= layer.top.height and @is_compared(below.height, above.height)
    }
  }
}

spec fn Coarse.has_weights_near(self, layer: Layer, max_shift: Metres) -> Bool {
  every i in 0..@levels.size {
    height = @levels[i].height
    if (height - layer.base.height).abs() <= max_shift
        or (height - layer.top.height).abs() <= max_shift {
      @outcomes.get(i) is not some(:excluded(:no_weights))
    }
  }
}

fn Coarse.judge(
  self,
  balloon: Layer,
  fate: Fate,
  ascent: Ascent,
  gap: GapLimit,
  criteria: Criteria,
) -> Finding {
  proved require are_ascending(@levels) and @outcomes.size == @levels.size
  claim @supports(result, ascent, gap, criteria)
  claim if is_ideal(@outcomes) { result.verdict is not :missed | :displaced }
  claim if fate is :becomes(layer)
      and layers_in(:blurred, @levels, @outcomes, criteria.min_ground_rise).has(layer) {
    result.verdict != :hidden and if is_ideal(@outcomes) { result.verdict is :detected | :confused }
  }

  claim if result.verdict == :confused { not ascent.prior.nodes.is_empty() }
  claim if repeats(ascent.prior, @levels, @outcomes) and result.ground is some(layer) {
    layer.overlaps(balloon)
  }

  claim if result.verdict == :near_excluded { @outcomes.any(outcome => outcome is :excluded(_)) }
  claim if result.verdict == :missed and fate is :becomes(layer) {
    not paired_scan_rises_in(layer, @levels, @outcomes, criteria.min_ground_rise)
  }

  claim if fate is :becomes(layer)
      and readings_rise_in(layer, @levels, @outcomes, criteria.min_ground_rise) {
    result.verdict != :missed and if result.ground is some(matched) { matched.overlaps(layer) }
  }

  claim if result.verdict == :vanished { fate == :washed_out }
  claim result.blurred == if fate is :becomes(layer) { some(layer) } else { none }
  claim result.balloon == balloon
  claim if result.ground is some(layer) {
    is_shown(layer, :ground, @levels, @outcomes, criteria.min_ground_rise)
  }

  :becomes(blurred) = fate else return Finding {
    balloon,
    blurred: none,
    ground: none,
    shift: none,
    verdict: @why_unseen(balloon, fate, criteria.max_shift),
  }

  // With no bias, the readings are the blurred values, so the two get the same match.
  prove if is_ideal(@outcomes)
      and profile(:ground, @levels, @outcomes) returns reported
      and profile(:blurred, @levels, @outcomes) returns expected {
    reported == expected
  }

  // So do the readings and the prior, if they only repeat it.
  prove if repeats(ascent.prior, @levels, @outcomes)
      and profile(:ground, @levels, @outcomes) returns reported
      and profile(:prior(ascent.prior), @levels, @outcomes) returns expected {
    reported == expected
  }

  found = @match_in(:ground, blurred, criteria)
  verdict = found?.verdict(criteria) else @why_unmatched(blurred, criteria)
  finding = Finding { balloon, blurred, ground: found?.layer, shift: found?.shift, verdict }
  if @is_confused(finding, ascent.prior, criteria) { return finding.withheld(:confused) }
  if @is_hidden(finding, criteria) { return finding.withheld(:hidden) }
  finding
}

fn Finding.withheld(self, verdict: Verdict) -> Finding {
  Finding { ..self, ground: none, shift: none, verdict }
}

fn Coarse.why_unmatched(self, blurred: Layer, criteria: Criteria) -> Verdict {
  proved require are_ascending(@levels) and @outcomes.size == @levels.size

  // The instrument may have put the layer at heights that we couldn't compare.
  low = min(blurred.base.height, blurred.middle() - criteria.max_shift)
  high = max(blurred.top.height, blurred.middle() + criteria.max_shift)
  if @has_exclusion(low, high) or @may_be_cut_off(blurred, criteria) { return :near_excluded }
  if @shows_in_one_scan(blurred, criteria) { :mixed_scans } else { :missed }
}

// Whether a layer that the prior has, and the air doesn't, may have decided the verdict.
fn Coarse.is_confused(self, finding: Finding, prior: Prior, criteria: Criteria) -> Bool {
  proved require are_ascending(@levels) and @outcomes.size == @levels.size

  if finding.verdict is not :detected | :displaced | :missed { return false }
  blurred = finding.blurred else return false
  echo = @match_in(:prior(prior), blurred, criteria) else return false

  // Repeating the prior wouldn't have earned this detection.
  if finding.verdict == :detected and echo.verdict(criteria) == :displaced { return false }

  is_in_the_way =
    echo.layer.overlaps(blurred) or (finding.ground is some(ground) and echo.layer.overlaps(ground))
  is_in_the_way and not echo.layer.overlaps(finding.balloon)
}

// Whether the verdict blames the instrument for a layer that even a perfect one wouldn't detect.
fn Coarse.is_hidden(self, finding: Finding, criteria: Criteria) -> Bool {
  proved require are_ascending(@levels) and @outcomes.size == @levels.size

  finding.verdict is :displaced | :missed
    and finding.blurred is some(blurred)
    and @match_in(:blurred, blurred, criteria)?.verdict(criteria) != Verdict.detected
}

// A layer is only too thin if the blurred profile is known from below it to above it.
fn Coarse.why_unseen(self, layer: Layer, fate: Fate, max_shift: Metres) -> Verdict {
  below = @levels.last_where(level => level.height <= layer.base.height) else return :out_of_range
  above = @levels.first_where(level => level.height >= layer.top.height) else return :out_of_range
  if @has_exclusion(below.height, above.height) { return :near_excluded }
  if @lacks_weights_near(layer, max_shift) { return :near_excluded }
  if fate == :outweighed or @blurred.any(other => other.overlaps(layer)) {
    :merged
  } else {
    :vanished
  }
}

// It has to be known wherever else the layer could show, too. That's quicker to find out for all of
// an ascent's layers at once.
fn Coarse.withhold_obscured(
  self,
  findings: [Finding],
  ascent: Ascent,
  gap: GapLimit,
  min_rise: Rise,
) -> List<Finding> {
  proved require are_ascending(@levels)
  claim result.size == findings.size
  claim every i, finding in result {
    finding == findings[i]
      or (findings[i].verdict is :vanished | :merged
        and finding == Finding { ..findings[i], verdict: :near_excluded }
        and @outcomes.any(outcome => outcome is :excluded(_))
        and may_be_obscured(finding.balloon, @levels, @outcomes, ascent, gap, min_rise))
  }

  claim every finding in result {
    if finding.verdict is :vanished | :merged {
      not shows_across_exclusion(finding.balloon, @levels, @outcomes, ascent, gap, min_rise)
    }
  }

  thin = findings
    .filter(finding => finding.verdict is :vanished | :merged)
    .map(finding => finding.balloon)
  obscured = obscured_layers(thin, @levels, @outcomes, ascent, gap, min_rise)
  findings.map(
    finding => if finding.verdict is :vanished | :merged and obscured.has(finding.balloon) {
      Finding { ..finding, verdict: :near_excluded }
    } else {
      finding
    }
  )
}

// Returns the match that this blurred layer gets if the instrument's readings are this view. That's
// the nearest layer that overlaps it, or else the nearest other that could be it.
fn Coarse.match_in(self, view: View, blurred: Layer, criteria: Criteria) -> Match? {
  proved require are_ascending(@levels) and @outcomes.size == @levels.size
  spec reported = layers_in(view, @levels, @outcomes, criteria.min_ground_rise)
  claim (result is not none) == reported.any(layer => @could_be(layer, blurred, criteria))
  claim if result is some(found) {
    reported.has(found.layer)
      and @could_be(found.layer, blurred, criteria)
      and found.shift == @shift(view, found.layer, blurred)
      and every other in reported {
        if @could_be(other, blurred, criteria) {
          if other.overlaps(blurred) == found.layer.overlaps(blurred) {
            separation(blurred, found.layer) <= separation(blurred, other)
          } else {
            found.layer.overlaps(blurred)
          }
        }
      }
  }

  claim if view is :ground
      and readings_rise_in(blurred, @levels, @outcomes, criteria.min_ground_rise) {
    result is some(found) and found.layer.overlaps(blurred)
  }

  claim if view is :blurred and reported.has(blurred) {
    result == Match { layer: blurred, shift: 0 }
  }

  layer = try layers_in(view, @levels, @outcomes, criteria.min_ground_rise)
    .filter(ground => @is_candidate(ground, blurred, criteria.max_shift))
    .min_by(ground => (not ground.overlaps(blurred), separation(blurred, ground)))
  Match { layer, shift: @shift(view, layer, blurred) }
}

fn Coarse.shift(self, view: View, ground: Layer, blurred: Layer) -> Metres {
  reported = profile(view, @levels, @outcomes)
  expected = profile(:blurred, @levels, @outcomes)
  ground.centre(reported) - blurred.centre(expected)
}

fn Coarse.is_candidate(self, ground: Layer, blurred: Layer, max_shift: Metres) -> Bool {
  apart = separation(blurred, ground)
  is_spoken_for = @blurred.any(other => other.overlaps(ground) or separation(other, ground) < apart)
  ground.overlaps(blurred) or (apart <= max_shift and not is_spoken_for)
}

// The instrument's error may change from one scan to the next, and that step can cancel a layer in
// the paired readings. So this tries alone each scan that's paired with a height of the layer.
fn Coarse.shows_in_one_scan(self, blurred: Layer, criteria: Criteria) -> Bool {
  proved require are_ascending(@levels) and @outcomes.size == @levels.size
  claim result == @any_paired_scan_has(blurred, criteria)
  claim if @is_compared(blurred.base.height, blurred.top.height) and not result {
    not paired_scan_rises_in(blurred, @levels, @outcomes, criteria.min_ground_rise)
  }

  var times = List<Moment>()
  for at, level in @levels {
    invariant every time in times {
      any i in 0..at {
        blurred.contains(@levels[i].height)
          and @outcomes[i] is :compared(pair)
          and pair.ground.time == time
      }
    }

    invariant every i in 0..at {
      if blurred.contains(@levels[i].height) and @outcomes[i] is :compared(pair) {
        times.has(pair.ground.time)
      }
    }

    if blurred.contains(level.height) and @outcomes[at] is :compared(pair) {
      times.push_unique(pair.ground.time)
    }
  }

  times.any(time => @scan_has(time, blurred, criteria))
}

// Whether the readings of this time would make the layer detected or displaced.
fn Coarse.scan_has(self, time: Moment, blurred: Layer, criteria: Criteria) -> Bool {
  proved require are_ascending(@levels) and @outcomes.size == @levels.size
  claim result == layers_in(:scan(time), @levels, @outcomes, criteria.min_ground_rise)
    .any(ground => @could_be(ground, blurred, criteria))
  claim if @is_compared(blurred.base.height, blurred.top.height)
      and scan_rises_in(blurred, time, @levels, criteria.min_ground_rise) {
    result
  }

  layers_in(:scan(time), @levels, @outcomes, criteria.min_ground_rise)
    .any(ground => @is_candidate(ground, blurred, criteria.max_shift))
}

// Whether this blurred layer could run on into an excluded height, or a ground layer that did so
// could be its match. Another blurred layer that's cut short may really be further from a
// ground layer than it seems, so it has no claim on one here.
fn Coarse.may_be_cut_off(self, blurred: Layer, criteria: Criteria) -> Bool {
  proved require are_ascending(@levels) and @outcomes.size == @levels.size
  claim if result { @outcomes.any(outcome => outcome is :excluded(_)) }

  if not @outcomes.any(outcome => outcome is :excluded(_)) { return false }

  longest = @stretched(:blurred, blurred, criteria.min_rise)
  rivals = Coarse { ..self, blurred: @blurred.filter(layer => longest.has(layer)) }
  possible = layers_in(:ground, @levels, @outcomes, criteria.min_ground_rise)
    + @stretched(:ground, blurred, criteria.min_ground_rise)
  not longest.has(blurred)
    or possible.any(ground => rivals.is_candidate(ground, blurred, criteria.max_shift))
}

// Returns the layers that there would be if every excluded height below this layer were colder than
// any other, and every one above it warmer. So each layer that could reach such a height does.
fn Coarse.stretched(self, view: View, around: Layer, min_rise: Rise) -> List<Layer> {
  proved require are_ascending(@levels)

  filled: List<Point?> = List.filled_by(@levels.size, i => Point {
    height: @levels[i].height,
    temperature: view.temperature(@levels[i], @outcomes[i])
      else if @levels[i].height < around.base.height { -extreme } else { extreme },
  })

  find_layers(filled, min_rise)
}

fn Coarse.has_exclusion(self, low: Metres, high: Metres) -> Bool {
  any i in 0..@levels.size {
    low <= @levels[i].height <= high and @outcomes[i] is :excluded(_)
  }
}

// Nobody can know what a height with no weights would have made of a layer.
fn Coarse.lacks_weights_near(self, layer: Layer, max_shift: Metres) -> Bool {
  any i in 0..@levels.size {
    layer.base.height - max_shift <= @levels[i].height <= layer.top.height + max_shift
      and @outcomes[i] is :excluded(:no_weights)
  }
}

// Layers are matched by their middles, and only then placed by their centres.
fn separation(a: Layer, b: Layer) -> Metres { (a.middle() - b.middle()).abs() }
