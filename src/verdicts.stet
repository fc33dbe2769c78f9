// Says what the ground instrument made of each layer that the balloon found.
import ./joining { joint_cause }
import ./layers { Layer, balloon_layers }
import ./matching { Match, Matcher }
import ./obscuring { may_be_obscured, obscured_layers, shows_across_exclusion }
import ./profiles {
  has_no_bias, is_shown, layers_in, paired_scan_rises_in, profile, readings_rise_in, repeats_prior,
}
import ./scene { Criteria, Scene }
import ./units { Metres }
import ./verdict_spec { supports }
import ./visibility { Fate, fates, survives }

pub table Verdict | word: Str      | reason: Str {
  detected        | "detected"     | ""
  displaced       | "displaced"    | ""
  missed          | "missed"       | ""
  vanished        | "too_thin"     | "vanishes when blurred"
  merged          | "too_thin"     | "blurs into other layers"
  out_of_range    | "not_assessed" | "beyond the instrument's heights"
  near_excluded   | "not_assessed" | "nearby heights were excluded"
  mixed_scans     | "not_assessed" | "paired with more than one scan"
  hidden          | "not_assessed" | "hidden by --min-ground-rise"
  confused        | "not_assessed" | "confused with a layer in the prior"
}

// What's claimed of a verdict below is true of the word that's printed for it.
claim every verdict: Verdict {
  (verdict.word == "missed") == (verdict == :missed)
    and (verdict.word == "detected") == (verdict == :detected)
    and (verdict.word == "displaced") == (verdict == :displaced)
    and (verdict.word == "too_thin") == (verdict is :vanished | :merged)
}

// A layer as the balloon measured it, as it looks when blurred, and as the instrument reported it.
pub data Finding {
  balloon: Layer,
  blurred: Layer?,
  ground: Layer?,
  shift: Metres?,  // how far the ground layer's centre is above the blurred one's
  verdict: Verdict,
  is_joined: Bool = false,  // it's several of the balloon's layers, which only survive together
}

pub fn Finding.reason(self) -> Str {
  if @is_joined and @verdict.reason.is_empty() {
    "joins several thin layers"
  } else {
    @verdict.reason
  }
}

fn verdict_of(found: Match, criteria: Criteria) -> Verdict {
  if found.shift.abs() <= criteria.tolerance { :detected } else { :displaced }
}

// Returns a finding for each of the balloon's layers, from the lowest up, and then for any that are
// joined.
pub fn judge_layers(scene: Scene) -> List<Finding> {
  // Each layer that's reported is really there, with no gap or excluded height inside it.
  claim every finding in result {
    finding.balloon.is_measured(scene.ascent, scene.gap, scene.min_rise())
  }

  claim every finding in result {
    if finding.blurred is some(layer) { is_shown(scene, layer, :blurred, scene.min_rise()) }
  }

  claim every finding in result {
    if finding.ground is some(layer) { is_shown(scene, layer, :ground, scene.min_ground_rise()) }
  }

  // Every layer that the balloon found gets one verdict, and has earned it.
  spec seen = Matcher(scene)
  spec measured = balloon_layers(scene.ascent, scene.gap, scene.min_rise())
  claim result.size >= measured.size and every i, layer in measured { result[i].balloon == layer }
  claim every finding in result { supports(seen, finding) }

  // Each has the blurred layer that `fates` gives it, so no two share one.
  claim every i, fate in fates(scene, measured, seen.blurred) {
    result[i].blurred == if fate is :becomes(layer) { some(layer) } else { none }
  }

  // Any other finding has a blurred layer to itself, in which none of those survives.
  claim every i in measured.size..result.size {
    result[i].blurred is some(blurred)
      and (every k in measured.size..i { result[k].blurred != blurred })
      and every layer in measured { not survives(scene, layer, blurred) }
  }

  // A layer that disappears under the blurring is never detected, displaced or missed.
  claim every finding in result {
    if finding.verdict is :detected | :displaced | :missed {
      finding.blurred is some(blurred) and survives(scene, finding.balloon, blurred)
    }
  }

  // A matched layer is detected exactly when the size of its shift is within the tolerance.
  claim every finding in result {
    (finding.shift is not none) == (finding.verdict is :detected | :displaced)
      and if finding.shift is some(shift) {
        (finding.verdict == :detected)
          == (-scene.criteria.tolerance <= shift <= scene.criteria.tolerance)
      }
  }

  // One that survives isn't said to vanish, and either it or one that it blurs into is matched.
  claim every blurred in seen.blurred {
    every i, layer in measured {
      if survives(scene, layer, blurred) {
        result[i].verdict != :vanished and any k, other in measured {
          result[k].blurred is not none and survives(scene, other, blurred)
        }
      }
    }
  }

  // An excluded height never makes a layer too thin. If one that's too thin shows between two
  // heights, then they and all those between them were compared.
  claim every finding in result {
    if finding.verdict is :vanished | :merged { not shows_across_exclusion(scene, finding.balloon) }
  }

  // Nor does a height with no weights that's near it.
  claim every finding in result {
    if finding.verdict is :vanished | :merged {
      every i in 0..scene.levels.size {
        if finding.balloon.base.height - scene.criteria.max_shift <= scene.levels[i].height
            and scene.levels[i].height <= finding.balloon.top.height + scene.criteria.max_shift {
          scene.outcomes[i] is not :excluded(:no_weights)
        }
      }
    }
  }

  // A verdict is only withheld for excluded heights if there are some.
  claim every finding in result {
    if finding.verdict == :near_excluded { scene.has_exclusions() }
  }

  // If the instrument's own readings rise by enough in a layer, it's never missed, or judged by a
  // ground layer that's somewhere else.
  claim every finding in result {
    if finding.blurred is some(layer) and readings_rise_in(scene, layer, scene.min_ground_rise()) {
      finding.verdict != :missed
        and if finding.ground is some(matched) {
          matched.base.height < layer.top.height and layer.base.height < matched.top.height
        }
    }
  }

  // Nor is one missed in which the readings of a single scan rise, if that's paired with any of it.
  claim every finding in result {
    if finding.verdict == :missed and finding.blurred is some(layer) {
      not paired_scan_rises_in(scene, layer, scene.min_ground_rise())
    }
  }

  // An instrument with no bias anywhere is never blamed, whatever is asked of a ground layer.
  claim if has_no_bias(scene) {
    every finding in result { finding.verdict is not :missed | :displaced }
  }

  // One that only repeats its prior is never credited with a layer that's somewhere else.
  claim if repeats_prior(scene) {
    every finding in result {
      if finding.verdict is :detected | :displaced {
        finding.ground is some(layer)
          and layer.base.height < finding.balloon.top.height
          and finding.balloon.base.height < layer.top.height
      }
    }
  }

  // A layer is only hidden if more is asked of a ground layer than of a blurred one.
  claim every finding in result {
    if finding.verdict == :hidden { scene.min_ground_rise() > scene.min_rise() }
  }

  // It's only confused if there's a prior.
  claim every finding in result {
    if finding.verdict == :confused { not scene.ascent.prior.nodes.is_empty() }
  }

  // With no bias and no more asked, every layer that has a blurred one is detected or confused.
  claim if has_no_bias(scene) and scene.min_ground_rise() == scene.min_rise() {
    every finding in result {
      (finding.verdict is :detected | :confused) == (finding.blurred is not none)
    }
  }

  matcher = Matcher(scene)
  fine = balloon_layers(scene.ascent, scene.gap, scene.min_rise())
  found = fates(scene, fine, matcher.blurred)
  judged = List.filled_by(fine.size, i => judge(matcher, fine[i], found[i]))
  var findings = withhold_obscured(matcher, judged)

  for at, blurred in matcher.blurred {
    invariant every finding in findings { supports(seen, finding) }
    invariant every i in fine.size..findings.size {
      findings[i].blurred is some(taken)
        and (every later in at..matcher.blurred.size { taken != matcher.blurred[later] })
        and (every k in fine.size..i { findings[k].blurred != taken })
        and every layer in fine { not survives(scene, layer, taken) }
    }

    joined = joint_cause(scene, blurred, fine) else continue
    finding = judge(matcher, joined, :becomes(blurred))
    findings.push(Finding { ..finding, is_joined: true })
  }

  findings
}

fn Finding.withheld(self, verdict: Verdict) -> Finding {
  Finding { ..self, ground: none, shift: none, verdict }
}

fn judge(matcher: Matcher, balloon: Layer, fate: Fate) -> Finding {
  claim supports(matcher, result)
  claim if has_no_bias(matcher.scene) { result.verdict is not :missed | :displaced }
  claim if fate is :becomes(layer)
      and layers_in(matcher.scene, :blurred, matcher.scene.min_ground_rise()).has(layer) {
    result.verdict != :hidden
      and if has_no_bias(matcher.scene) { result.verdict is :detected | :confused }
  }

  claim if result.verdict == :confused { not matcher.scene.ascent.prior.nodes.is_empty() }
  claim if repeats_prior(matcher.scene) and result.ground is some(layer) { layer.overlaps(balloon) }

  claim if result.verdict == :near_excluded { matcher.scene.has_exclusions() }
  claim if result.verdict == :missed and fate is :becomes(layer) {
    not paired_scan_rises_in(matcher.scene, layer, matcher.scene.min_ground_rise())
  }

  claim if fate is :becomes(layer)
      and readings_rise_in(matcher.scene, layer, matcher.scene.min_ground_rise()) {
    result.verdict != :missed and if result.ground is some(matched) { matched.overlaps(layer) }
  }

  claim if result.verdict == :vanished { fate == :washed_out }
  claim result.blurred == if fate is :becomes(layer) { some(layer) } else { none }
  claim result.balloon == balloon
  claim if result.ground is some(layer) {
    is_shown(matcher.scene, layer, :ground, matcher.scene.min_ground_rise())
  }

  :becomes(blurred) = fate else return Finding {
    balloon,
    blurred: none,
    ground: none,
    shift: none,
    verdict: why_unseen(matcher, balloon, fate),
  }

  // With no bias, the readings are the blurred values, so the two get the same match.
  prove if has_no_bias(matcher.scene)
      and profile(matcher.scene, :ground) returns reported
      and profile(matcher.scene, :blurred) returns expected {
    reported == expected
  }

  // So do the readings and the prior, if they only repeat it.
  prove if repeats_prior(matcher.scene)
      and profile(matcher.scene, :ground) returns reported
      and profile(matcher.scene, :prior(matcher.scene.ascent.prior)) returns expected {
    reported == expected
  }

  found = matcher.match_in(:ground, blurred)
  verdict =
    found.map(each => verdict_of(each, matcher.scene.criteria)) else why_unmatched(matcher, blurred)
  finding = Finding { balloon, blurred, ground: found?.layer, shift: found?.shift, verdict }
  if is_confused(matcher, finding) { return finding.withheld(:confused) }
  if is_hidden(matcher, finding) { return finding.withheld(:hidden) }
  finding
}

fn why_unmatched(matcher: Matcher, blurred: Layer) -> Verdict {
  // The instrument may have put the layer at heights that we couldn't compare.
  low = min(blurred.base.height, blurred.middle() - matcher.scene.criteria.max_shift)
  high = max(blurred.top.height, blurred.middle() + matcher.scene.criteria.max_shift)
  if matcher.scene.has_exclusion_between(low, high) or matcher.may_be_cut_off(blurred) {
    return :near_excluded
  }

  if matcher.shows_in_one_scan(blurred) { :mixed_scans } else { :missed }
}

// Whether a layer that the prior has, and the air doesn't, may have decided the verdict.
fn is_confused(matcher: Matcher, finding: Finding) -> Bool {
  if finding.verdict is not :detected | :displaced | :missed { return false }
  blurred = finding.blurred else return false
  echo = matcher.match_in(:prior(matcher.scene.ascent.prior), blurred) else return false

  // Repeating the prior wouldn't have earned this detection.
  if finding.verdict == :detected and verdict_of(echo, matcher.scene.criteria) == :displaced {
    return false
  }

  is_in_the_way =
    echo.layer.overlaps(blurred) or (finding.ground is some(ground) and echo.layer.overlaps(ground))
  is_in_the_way and not echo.layer.overlaps(finding.balloon)
}

// Whether the verdict blames the instrument for a layer that even a perfect one wouldn't detect.
fn is_hidden(matcher: Matcher, finding: Finding) -> Bool {
  finding.verdict is :displaced | :missed
    and finding.blurred is some(blurred)
    and matcher.match_in(:blurred, blurred).map(each => verdict_of(each, matcher.scene.criteria))
      != Verdict.detected
}

// A layer is only too thin if the blurred profile is known from below it to above it.
fn why_unseen(matcher: Matcher, layer: Layer, fate: Fate) -> Verdict {
  below = matcher.scene.levels.last_where(level => level.height <= layer.base.height)
    else return :out_of_range
  above = matcher.scene.levels.first_where(level => level.height >= layer.top.height)
    else return :out_of_range
  if matcher.scene.has_exclusion_between(below.height, above.height) { return :near_excluded }
  if matcher.scene.lacks_weights_near(layer) { return :near_excluded }
  if fate == :outweighed or matcher.blurred.any(other => other.overlaps(layer)) {
    :merged
  } else {
    :vanished
  }
}

// It has to be known wherever else the layer could show, too. That's quicker to find out for all of
// an ascent's layers at once.
fn withhold_obscured(matcher: Matcher, findings: [Finding]) -> List<Finding> {
  claim result.size == findings.size
  claim every i, finding in result {
    finding == findings[i]
      or (findings[i].verdict is :vanished | :merged
        and finding == Finding { ..findings[i], verdict: :near_excluded }
        and matcher.scene.has_exclusions()
        and may_be_obscured(matcher.scene, finding.balloon))
  }

  claim every finding in result {
    if finding.verdict is :vanished | :merged {
      not shows_across_exclusion(matcher.scene, finding.balloon)
    }
  }

  thin = findings
    .filter(finding => finding.verdict is :vanished | :merged)
    .map(finding => finding.balloon)
  obscured = obscured_layers(matcher.scene, thin)
  findings.map(
    finding => if finding.verdict is :vanished | :merged and obscured.has(finding.balloon) {
      Finding { ..finding, verdict: :near_excluded }
    } else {
      finding
    }
  )
}
