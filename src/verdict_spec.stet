// Says again, for the claims in verdicts.stet, what each verdict calls for. It's kept apart from
// the code that decides them, so that one slip can't change both.
import ./layers { Layer }
import ./matching { Matcher }
import ./obscuring { may_be_obscured }
import ./profiles { is_compared }
import ./scene { Scene }
import ./verdicts { Finding, Verdict }

// Whether the finding has what its verdict calls for.
pub spec fn supports(matcher: Matcher, finding: Finding) -> Bool {
  blurred = finding.blurred
    else return finding.ground is none and finding.shift is none and match finding.verdict {
      :detected | :displaced | :missed | :mixed_scans | :hidden | :confused => false
      :vanished | :merged => is_compared_across(matcher.scene, finding.balloon)
        and has_weights_near(matcher.scene, finding.balloon)
      :near_excluded => not is_compared_across(matcher.scene, finding.balloon)
        or not has_weights_near(matcher.scene, finding.balloon)
        or may_be_obscured(matcher.scene, finding.balloon)
      :out_of_range => matcher.scene.levels.all(level => level.height > finding.balloon.base.height)
        or matcher.scene.levels.all(level => level.height < finding.balloon.top.height)
    }

  found = matcher.match_in(:ground, blurred)
  is_known = is_compared(matcher.scene, blurred.base.height, blurred.top.height)
    and is_compared(
      matcher.scene,
      blurred.middle() - matcher.scene.criteria.max_shift,
      blurred.middle() + matcher.scene.criteria.max_shift,
    )
  verdict = if found is some(real) {
    if real.shift.abs() <= matcher.scene.criteria.tolerance {
      Verdict.detected
    } else {
      Verdict.displaced
    }
  } else if not is_known or matcher.may_be_cut_off(blurred) {
    Verdict.near_excluded
  } else if matcher.any_paired_scan_has(blurred) {
    Verdict.mixed_scans
  } else {
    Verdict.missed
  }

  is_hidden = verdict is :displaced | :missed
    and not (matcher.match_in(:blurred, blurred) is some(best)
      and best.shift.abs() <= matcher.scene.criteria.tolerance)
  is_confused = verdict is :detected | :displaced | :missed
    and matcher.match_in(:prior(matcher.scene.ascent.prior), blurred) is some(echo)
    and (echo.layer.overlaps(blurred) or (found is some(real) and echo.layer.overlaps(real.layer)))
    and not echo.layer.overlaps(finding.balloon)
    and (verdict != :detected or echo.shift.abs() <= matcher.scene.criteria.tolerance)
  if is_confused or is_hidden {
    finding.ground is none
      and finding.shift is none
      and finding.verdict == if is_confused { Verdict.confused } else { Verdict.hidden }
  } else {
    finding.verdict == verdict and finding.ground == found?.layer and finding.shift == found?.shift
  }
}

spec fn is_compared_across(scene: Scene, layer: Layer) -> Bool {
  any below in scene.levels {
    below.height <= layer.base.height and any above in scene.levels {
      above.height >= layer.top.height and is_compared(scene, below.height, above.height)
    }
  }
}

spec fn has_weights_near(scene: Scene, layer: Layer) -> Bool {
  every i in 0..scene.levels.size {
    height = scene.levels[i].height
    if (height - layer.base.height).abs() <= scene.criteria.max_shift
        or (height - layer.top.height).abs() <= scene.criteria.max_shift {
      scene.outcomes.get(i) is not some(:excluded(:no_weights))
    }
  }
}
