// Puts the steps together, for one ascent and for all of them.
import ./ascent { Ascent }
import ./bias { Tally }
import ./pairing { Level, Limits, Outcome, are_ascending, pair_levels }
import ./verdicts { Criteria, Finding, judge_layers }

// An ascent, with an outcome for each level and a finding for each of its layers.
pub data Comparison { ascent: read Ascent, outcomes: List<Outcome>, findings: List<Finding> }

pub fn compare(ascent: Ascent, levels: [Level], limits: Limits, criteria: Criteria) -> Comparison {
  proved require are_ascending(levels)
  claim result.outcomes.size == levels.size

  outcomes = pair_levels(ascent, levels, limits)
  findings = judge_layers(ascent, limits.gap, levels, outcomes, criteria)
  Comparison { ascent, outcomes, findings }
}

// Returns a tally for each level.
pub fn tallies(levels: [Level], comparisons: [Comparison]) -> List<Tally> {
  // Every height is counted once for every ascent.
  claim result.size == levels.size
  claim every tally in result { tally.pairs.size + tally.exclusions.size == comparisons.size }

  List.filled_by(levels.size, i => Tally.of(comparisons.map(comparison => comparison.outcomes[i])))
}
