// Says what the ground instrument made of each layer that the balloon found. `unseen_verdict` and
// `seen_verdict` have all the reasons, in the order that they're tried.
import ./joining { joint_cause }
import ./layers { Layer, balloon_layers }
import ./matching { Match, Matcher }
import ./obscuring { Obscurity, shows_across_exclusion }
import ./profiles {
  has_no_bias, is_shown, layers_in, paired_scan_rises_in, profile, readings_rise_in, repeats_prior,
}
import ./scene { Scene }
import ./units { Metres }
import ./verdict_spec { allows_unseen, supports, verdict_called_for }
import ./visibility { Fate, fates, survives }

pub table Verdict | word: Str      | reason: Str {
  detected        | "detected"     | ""
  displaced       | "displaced"    | ""
  missed          | "missed"       | ""
  vanished        | "too_thin"     | "vanishes when blurred"
  merged          | "too_thin"     | "blurs into other layers"
  out_of_range    | "not_assessed" | "beyond the instrument's heights"
  near_excluded   | "not_assessed" | "nearby heights were excluded"
  mixed_scans     | "not_assessed" | "paired with more than one scan"
  hidden          | "not_assessed" | "hidden by --min-ground-rise"
  confused        | "not_assessed" | "confused with a layer in the prior"
}

// What's claimed of a verdict below is true of the word that's printed for it.
claim every verdict: Verdict {
  (verdict.word == "missed") == (verdict == :missed)
    and (verdict.word == "detected") == (verdict == :detected)
    and (verdict.word == "displaced") == (verdict == :displaced)
    and (verdict.word == "too_thin") == (verdict is :vanished | :merged)
}

// A layer as the balloon measured it, as it looks when blurred, and as the instrument reported it.
pub data Finding {
  balloon: Layer,
  blurred: Layer? = none,
  ground: Layer? = none,
  shift: Metres? = none,  // how far the ground layer's centre is above the blurred one's
  verdict: Verdict,
  is_joined: Bool = false,  // it's several of the balloon's layers, which only survive together
}

pub fn Finding.reason(self) -> Str {
  if @is_joined and @verdict.reason.is_empty() {
    "joins several thin layers"
  } else {
    @verdict.reason
  }
}

// Returns a finding for each of the balloon's layers, from the lowest up, and then for any that are
// joined. The claims are first about what's listed, and then about the rules in NOTES.md.
pub fn judge_layers(scene: Scene) -> List<Finding> {
  spec seen = Matcher(scene)
  spec measured = balloon_layers(scene.ascent, scene.gap, scene.min_rise())

  // Every layer that the balloon found gets one verdict, and has earned it.
  claim result.size >= measured.size and every i, layer in measured { result[i].balloon == layer }
  claim every finding in result { supports(seen, finding) }

  // Each has the blurred layer that `fates` gives it, so no two share one.
  claim every i, fate in fates(scene, measured, seen.blurred) {
    result[i].blurred == if fate is :becomes(layer) { some(layer) } else { none }
  }

  // Any other finding has a blurred layer to itself, in which none of those survives.
  claim every i in measured.size..result.size {
    result[i].blurred is some(blurred)
      and (every k in measured.size..i { result[k].blurred != blurred })
      and every layer in measured { not survives(scene, layer, blurred) }
  }

  // Rule 1: nothing is extrapolated. Each layer that's reported is really there, with no gap or
  // excluded height inside it.
  claim every finding in result {
    finding.balloon.is_measured(scene.ascent, scene.gap, scene.min_rise())
  }

  claim every finding in result {
    if finding.blurred is some(layer) { is_shown(scene, layer, :blurred, scene.min_rise()) }
  }

  claim every finding in result {
    if finding.ground is some(layer) { is_shown(scene, layer, :ground, scene.min_ground_rise()) }
  }

  // Rule 3: a layer that disappears under the blurring is never missed, or even matched. This is
  // the first part of rule 12 too, since a layer has to survive with even priors.
  claim every finding in result {
    if finding.verdict is :detected | :displaced | :missed {
      finding.blurred is some(blurred) and survives(scene, finding.balloon, blurred)
    }
  }

  // Rule 5: an instrument with no bias is never blamed, whatever is asked of a ground layer.
  claim if has_no_bias(scene) {
    every finding in result { finding.verdict is not :missed | :displaced }
  }

  // Rule 5: if no more is asked than of a blurred layer, it detects each that isn't confused.
  claim if has_no_bias(scene) and scene.min_ground_rise() == scene.min_rise() {
    every finding in result {
      (finding.verdict is :detected | :confused) == (finding.blurred is not none)
    }
  }

  // Rule 7: a layer that survives isn't said to vanish, and either it or one that it blurs into is
  // given a blurred layer.
  claim every blurred in seen.blurred {
    every i, layer in measured {
      if survives(scene, layer, blurred) {
        result[i].verdict != :vanished and any k, other in measured {
          result[k].blurred is not none and survives(scene, other, blurred)
        }
      }
    }
  }

  // Rule 7: a verdict is only withheld for excluded heights if there are some, only hidden if more
  // is asked of a ground layer than of a blurred one, and only confused if there's a prior.
  claim every finding in result {
    if finding.verdict == :near_excluded { scene.has_exclusions() }
  }

  claim every finding in result {
    if finding.verdict == :hidden { scene.min_ground_rise() > scene.min_rise() }
  }

  claim every finding in result {
    if finding.verdict == :confused { not scene.ascent.prior.nodes.is_empty() }
  }

  // Rule 8: an excluded height never makes a layer too thin. If one that's too thin shows between
  // two heights, then they and all those between them were compared.
  claim every finding in result {
    if finding.verdict is :vanished | :merged { not shows_across_exclusion(scene, finding.balloon) }
  }

  // Rule 8: every height within --max-shift of a layer that's too thin has weights.
  claim every finding in result {
    if finding.verdict is :vanished | :merged {
      every i in 0..scene.levels.size {
        if finding.balloon.base.height - scene.criteria.max_shift <= scene.levels[i].height
            and scene.levels[i].height <= finding.balloon.top.height + scene.criteria.max_shift {
          scene.outcomes[i] is not :excluded(:no_weights)
        }
      }
    }
  }

  // Rule 8: if the paired readings rise by enough in a layer, it's never missed, or judged by a
  // ground layer that's somewhere else.
  claim every finding in result {
    if finding.blurred is some(layer) and readings_rise_in(scene, layer, scene.min_ground_rise()) {
      finding.verdict != :missed
        and if finding.ground is some(matched) {
          matched.base.height < layer.top.height and layer.base.height < matched.top.height
        }
    }
  }

  // Rule 10: a layer isn't missed if a single scan that's paired with any of it rises in it.
  claim every finding in result {
    if finding.verdict == :missed and finding.blurred is some(layer) {
      not paired_scan_rises_in(scene, layer, scene.min_ground_rise())
    }
  }

  // Rule 11: a matched layer is detected exactly when the size of its shift is within the
  // tolerance.
  claim every finding in result {
    (finding.shift is not none) == (finding.verdict is :detected | :displaced)
      and if finding.shift is some(shift) {
        (finding.verdict == :detected)
          == (-scene.criteria.tolerance <= shift <= scene.criteria.tolerance)
      }
  }

  // Rule 12: an instrument that only repeats its prior is never credited with a layer that's
  // somewhere else.
  claim if repeats_prior(scene) {
    every finding in result {
      if finding.verdict is :detected | :displaced {
        finding.ground is some(layer)
          and layer.base.height < finding.balloon.top.height
          and finding.balloon.base.height < layer.top.height
      }
    }
  }

  matcher = Matcher(scene)
  fine = balloon_layers(scene.ascent, scene.gap, scene.min_rise())
  found = fates(scene, fine, matcher.blurred)
  var obscurity = Obscurity(scene), findings = List<Finding>()
  findings.reserve(fine.size)
  for i, balloon in fine {
    invariant identical(obscurity.scene, scene) and findings.size == i
    invariant every finding in findings { supports(seen, finding) }
    invariant every k in 0..i {
      findings[k].blurred == (if found[k] is :becomes(layer) { some(layer) } else { none })
        and if findings[k].verdict == :vanished { found[k] == :washed_out }
    }

    findings.push(
      if found[i] is :becomes(blurred) {
        judge_seen(matcher, balloon, blurred)
      } else {
        Finding { balloon, verdict: unseen_verdict(matcher, balloon, found[i], edit obscurity) }
      }
    )
  }

  for at, blurred in matcher.blurred {
    invariant every finding in findings { supports(seen, finding) }
    invariant every i in fine.size..findings.size {
      findings[i].blurred is some(taken)
        and (every later in at..matcher.blurred.size { taken != matcher.blurred[later] })
        and (every k in fine.size..i { findings[k].blurred != taken })
        and every layer in fine { not survives(scene, layer, taken) }
    }

    joined = joint_cause(scene, blurred, fine) else continue
    findings.push(Finding { ..judge_seen(matcher, joined, blurred), is_joined: true })
  }

  findings
}

// Returns the verdict on a layer that no blurred one stands for.
fn unseen_verdict(
  matcher: Matcher,
  balloon: Layer,
  fate: Fate,
  edit obscurity: Obscurity,
) -> Verdict {
  proved require identical(obscurity.scene, matcher.scene)
  claim identical(obscurity.scene, matcher.scene)
  claim allows_unseen(matcher.scene, balloon, result)
  claim if result is :vanished | :merged { not shows_across_exclusion(matcher.scene, balloon) }
  claim if result == :vanished { fate != :outweighed }
  claim if result == :near_excluded { matcher.scene.has_exclusions() }

  scene = matcher.scene
  below =
    scene.levels.last_where(level => level.height <= balloon.base.height) else return :out_of_range
  above =
    scene.levels.first_where(level => level.height >= balloon.top.height) else return :out_of_range

  // It's only too thin if the blurred profile is known from below it to above it, and wherever else
  // it could show. That last test is slow, so it's only made of the layers that get this far.
  if scene.has_exclusion_between(below.height, above.height) { return :near_excluded }
  if scene.lacks_weights_near(balloon) { return :near_excluded }
  if obscurity.may_hide(balloon) { return :near_excluded }

  if fate == :outweighed or matcher.blurred.any(other => other.overlaps(balloon)) { return :merged }
  :vanished
}

// Returns the verdict on a layer that a blurred one stands for, given that one's match.
fn seen_verdict(matcher: Matcher, balloon: Layer, blurred: Layer, found: Match?) -> Verdict {
  claim result == verdict_called_for(matcher, balloon, blurred, found)

  if found is none {
    if matcher.is_near_exclusion(blurred) or matcher.may_be_cut_off(blurred) {
      return :near_excluded
    }

    if matcher.shows_in_one_scan(blurred) { return :mixed_scans }
  }

  if matcher.is_confused(balloon, blurred, found) { return :confused }
  if matcher.detects(found) { return :detected }

  // The instrument isn't blamed for a layer that even a perfect one wouldn't detect.
  if not matcher.detects(matcher.match_in(:blurred, blurred)) { return :hidden }
  if found is none { :missed } else { :displaced }
}

// The finding only has the match if the verdict rests on it.
fn judge_seen(matcher: Matcher, balloon: Layer, blurred: Layer) -> Finding {
  spec scene = matcher.scene
  claim result.balloon == balloon and result.blurred == blurred
  claim result.verdict is not :vanished | :merged
  claim supports(matcher, result)
  claim if result.ground is some(layer) { is_shown(scene, layer, :ground, scene.min_ground_rise()) }
  claim if result.verdict == :near_excluded { scene.has_exclusions() }
  claim if result.verdict == :confused { not scene.ascent.prior.nodes.is_empty() }
  claim if has_no_bias(scene) { result.verdict is not :missed | :displaced }
  claim if repeats_prior(scene) and result.ground is some(layer) { layer.overlaps(balloon) }
  claim if layers_in(scene, :blurred, scene.min_ground_rise()).has(blurred) {
    result.verdict != :hidden and if has_no_bias(scene) { result.verdict is :detected | :confused }
  }

  claim if result.verdict == :missed {
    not paired_scan_rises_in(scene, blurred, scene.min_ground_rise())
  }

  claim if readings_rise_in(scene, blurred, scene.min_ground_rise()) {
    result.verdict != :missed and if result.ground is some(matched) { matched.overlaps(blurred) }
  }

  // With no bias, the readings are the blurred values, so the two get the same match.
  prove if has_no_bias(scene)
      and profile(scene, :ground) returns reported
      and profile(scene, :blurred) returns expected {
    reported == expected
  }

  // So do the readings and the prior, if they only repeat it.
  prove if repeats_prior(scene)
      and profile(scene, :ground) returns reported
      and profile(scene, :prior) returns expected {
    reported == expected
  }

  found = matcher.match_in(:ground, blurred)
  verdict = seen_verdict(matcher, balloon, blurred, found)
  if verdict is not :detected | :displaced { return Finding { balloon, blurred, verdict } }
  Finding { balloon, blurred, ground: found?.layer, shift: found?.shift, verdict }
}
