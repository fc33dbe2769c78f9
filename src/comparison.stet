// Puts the steps together, for one ascent and for all of them.
import ./ascent { Ascent }
import ./bias { Tally }
import ./layers { Point }
import ./pairing { Exclusion, Level, Limits, Outcome, are_ascending, pair_levels }
import ./scene { Criteria, Scene }
import ./verdicts { Finding, judge_layers }

// An ascent, with an outcome for each level and a finding for each of its layers.
pub data Comparison { ascent: read Ascent, outcomes: List<Outcome>, findings: List<Finding> }

pub fn compare(ascent: Ascent, levels: [Level], limits: Limits, criteria: Criteria) -> Comparison {
  proved require are_ascending(levels)
  claim result.outcomes.size == levels.size

  // So what's claimed of those two steps is true of the comparison.
  claim result.outcomes == pair_levels(ascent, levels, limits)
  claim result.findings
    == judge_layers(Scene(ascent, limits.gap, levels, result.outcomes, criteria))

  // A miss is of a rise that the instrument's own weights make out of the balloon's readings.
  claim every finding in result.findings {
    if finding.verdict == :missed {
      finding.blurred is some(layer)
        and layer.top.temperature - layer.base.temperature >= criteria.min_rise
        and is_blurred_from(layer.base, ascent, levels, limits)
        and is_blurred_from(layer.top, ascent, levels, limits)
    }
  }

  // A layer is only too thin if we know how each height near it would blur it.
  claim every finding in result.findings {
    every level in levels {
      if finding.verdict is :vanished | :merged
          and finding.balloon.base.height - criteria.max_shift <= level.height
          and level.height <= finding.balloon.top.height + criteria.max_shift {
        level.blend is not none
      }
    }
  }

  outcomes = pair_levels(ascent, levels, limits)
  findings = judge_layers(Scene(ascent, limits.gap, levels, outcomes, criteria))
  Comparison { ascent, outcomes, findings }
}

spec fn is_blurred_from(point: Point, ascent: Ascent, levels: [Level], limits: Limits) -> Bool {
  any level in levels {
    level.height == point.height
      and level.blend is some(blend)
      and blend.gives(point.temperature, ascent, limits.gap)
  }
}

// Returns a tally for each level.
pub fn tallies(levels: [Level], comparisons: [Comparison]) -> List<Tally> {
  // Every height is counted once for every ascent.
  claim result.size == levels.size
  claim every tally in result { tally.pairs.size + tally.exclusions.size == comparisons.size }

  // And it's counted at its own level, under its own reason.
  claim every i, tally in result {
    every reason: Exclusion {
      tally.count(reason) == comparisons.count(
        comparison => comparison.outcomes.get(i) == some(Outcome.excluded(reason))
      )
    }
  }

  // So the bias at a level is of that level's pairs.
  claim every i, tally in result {
    every comparison in comparisons {
      if comparison.outcomes.get(i) is some(:compared(pair)) { tally.pairs.has(pair) }
    }
  }

  List.filled_by(levels.size, i => Tally.of(comparisons.map(comparison => comparison.outcomes[i])))
}
