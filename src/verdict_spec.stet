// Says again, for the claims in verdicts.stet, what each verdict calls for. It's kept apart from
// the code that decides them, so that one slip can't change both.
import ./layers { Layer }
import ./matching { Match, Matcher }
import ./obscuring { may_be_obscured }
import ./scene { Criteria, Scene }
import ./verdicts { Finding, Verdict }

// Whether the finding has what its verdict calls for. Only a detection or a displacement has a
// match.
pub spec fn supports(matcher: Matcher, finding: Finding) -> Bool {
  has_no_match = finding.ground is none and finding.shift is none
  blurred = finding.blurred
    else return has_no_match and allows_unseen(matcher.scene, finding.balloon, finding.verdict)

  found = matcher.match_in(:ground, blurred)
  finding.verdict == verdict_called_for(matcher, finding.balloon, blurred, found)
    and if finding.verdict is :detected | :displaced {
      finding.ground == found?.layer and finding.shift == found?.shift
    } else {
      has_no_match
    }
}

// Whether a layer that no blurred one stands for may have this verdict.
pub spec fn allows_unseen(scene: Scene, layer: Layer, verdict: Verdict) -> Bool {
  match verdict {
    :detected | :displaced | :missed | :mixed_scans | :hidden | :confused => false
    :vanished | :merged => is_compared_across(scene, layer) and has_weights_near(scene, layer)
    :near_excluded => not is_compared_across(scene, layer)
      or not has_weights_near(scene, layer)
      or may_be_obscured(scene, layer)
    :out_of_range => scene.levels.all(level => level.height > layer.base.height)
      or scene.levels.all(level => level.height < layer.top.height)
  }
}

// Returns the verdict that the readings give a layer with this match, unless that would be unfair.
pub spec fn verdict_called_for(
  matcher: Matcher,
  balloon: Layer,
  blurred: Layer,
  found: Match?,
) -> Verdict {
  Criteria { tolerance, max_shift, .. } = matcher.scene.criteria
  is_known = matcher.scene.is_compared(blurred.base.height, blurred.top.height)
    and matcher.scene.is_compared(blurred.middle() - max_shift, blurred.middle() + max_shift)
  verdict = if found is some(real) {
    if real.shift.abs() <= tolerance { Verdict.detected } else { Verdict.displaced }
  } else if not is_known or matcher.may_be_cut_off(blurred) {
    Verdict.near_excluded
  } else if matcher.any_paired_scan_has(blurred) {
    Verdict.mixed_scans
  } else {
    Verdict.missed
  }

  is_hidden = verdict is :displaced | :missed
    and not (matcher.match_in(:blurred, blurred) is some(best) and best.shift.abs() <= tolerance)
  is_confused = verdict is :detected | :displaced | :missed
    and matcher.match_in(:prior, blurred) is some(echo)
    and (echo.layer.overlaps(blurred) or (found is some(real) and echo.layer.overlaps(real.layer)))
    and not echo.layer.overlaps(balloon)
    and (verdict != :detected or echo.shift.abs() <= tolerance)
  if is_confused { Verdict.confused } else if is_hidden { Verdict.hidden } else { verdict }
}

spec fn is_compared_across(scene: Scene, layer: Layer) -> Bool {
  any below in scene.levels {
    below.height <= layer.base.height and any above in scene.levels {
      above.height >= layer.top.height and scene.is_compared(below.height, above.height)
    }
  }
}

spec fn has_weights_near(scene: Scene, layer: Layer) -> Bool {
  every i in 0..scene.levels.size {
    height = scene.levels[i].height
    if (height - layer.base.height).abs() <= scene.criteria.max_shift
        or (height - layer.top.height).abs() <= scene.criteria.max_shift {
      scene.outcomes.get(i) is not some(:excluded(:no_weights))
    }
  }
}
