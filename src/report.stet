// The report that a person reads.
import unicode { Align }
import ./bias { Tally }
import ./comparison { Comparison, tallies }
import ./layers { Layer }
import ./pairing { Exclusion, Level, Limits }
import ./scene { Criteria }
import ./tables { Table, metres, optional_metres }
import ./verdicts { Verdict }

pub fn write(
  levels: [Level],
  comparisons: [Comparison],
  limits: Limits,
  criteria: Criteria,
  has_prior: Bool,
) -> Text {
  counted = tallies(levels, comparisons)
  sections = [
    ascents_section(comparisons),
    bias_section(levels, counted, limits, has_prior),
    exclusions_section(levels, counted),
    layers_section(levels, comparisons, criteria),
  ]
  sections.join("\n")
}

fn ascents_section(comparisons: [Comparison]) -> Text {
  listing = Table {
    columns: ["ascent", "readings_used", "launch_m", "burst_m", "compared", "excluded"],
    rows: comparisons.map(comparison => {
      ascent = comparison.ascent
      tally = Tally.of(comparison.outcomes)
      [
        ascent.name,
        "{ascent.samples.size}",
        metres(ascent.launch),
        metres(ascent.burst),
        "{tally.pairs.size}",
        "{tally.exclusions.size}",
      ]
    }),
  }

  "ASCENTS\n" + lined_up(listing, text_columns: [0])
}

fn bias_section(levels: [Level], counted: [Tally], limits: Limits, has_prior: Bool) -> Text {
  var introduction = """
    BIAS BY HEIGHT
    Paired within {limits.time} and {metres(limits.distance)} m, across gaps of at most {metres(limits.gap.height)} m and {limits.gap.time}.

    """
  if limits.gap.launch_reach > 0 {
    reach = metres(limits.gap.launch_reach)
    introduction += "A launch reach of {reach} m lets the reading at the launch stand for the air that far below it.\n"
  }

  introduction += "Bias is ground minus blurred balloon. Raw bias adds the detail that's unseen when blurred.\n"
  if has_prior {
    introduction += "The unseen part includes the prior's pull. The response is the sum of a height's weights.\n"
  }

  if limits.min_response is some(least) {
    introduction += "A height is excluded if its response is below {least.text().without_trailing_zeros()}.\n"
  }

  introduction + lined_up(tables.bias_by_height(levels, counted, [], has_prior), text_columns: [])
}

fn exclusions_section(levels: [Level], counted: [Tally]) -> Text {
  compared = counted.sum(tally => tally.pairs.size)
  excluded = counted.sum(tally => tally.exclusions.size)
  var rows = List<List<Text>>()
  for reason in Exclusion.all {
    lowest = counted.find_where(tally => tally.count(reason) > 0) else continue
    highest = counted.find_last_where(tally => tally.count(reason) > 0) else continue
    count = counted.sum(tally => tally.count(reason))
    rows.push([
      reason.name,
      "{count}",
      metres(levels[lowest].height),
      metres(levels[highest].height),
      reason.meaning,
    ])
  }

  listing = Table { columns: ["reason", "count", "lowest_m", "highest_m", "meaning"], rows }
  "EXCLUDED HEIGHTS\nOf {(compared + excluded).with_noun("height", "heights")}: {compared} compared, {excluded} excluded.\n"
    + lined_up(listing, text_columns: [0, 4])
}

// A balloon finds many layers far above the instrument's reach, which are counted but not listed.
fn layers_section(levels: [Level], comparisons: [Comparison], criteria: Criteria) -> Text {
  var rows = List<List<Text>>(), counts = Map<Text, Int>()
  for verdict in Verdict.all { counts[verdict.word] = 0 }
  for Comparison { ascent, findings, .. } in comparisons {
    for finding in findings {
      counts.increment(finding.verdict.word)
      is_overhead = levels.all(level => level.height <= finding.balloon.base.height)
      if finding.verdict == :out_of_range and is_overhead { continue }
      rows.push([
        ascent.name,
        finding.verdict.word,
        describe(finding.balloon),
        describe(finding.blurred),
        describe(finding.ground),
        optional_metres(finding.shift),
        finding.reason(),
      ])
    }
  }

  total = counts.values().sum()
  var introduction = """
    LAYERS WHERE TEMPERATURE RISES WITH HEIGHT
    A layer warms by {criteria.min_rise} C or more. It's detected within {metres(criteria.tolerance)} m, and displaced within {metres(criteria.max_shift)} m.

    """
  if criteria.min_ground_rise > criteria.min_rise {
    introduction += "A ground layer has to warm by {criteria.min_ground_rise} C or more.\n"
  }

  introduction += "Of {total.with_noun("layer", "layers")}: {counts.map((word, count) => "{count} {word}").join(", ")}.\n"
  listing = Table {
    columns: ["ascent", "verdict", "balloon", "blurred", "ground", "shift_m", "reason"],
    rows,
  }

  footnote = if total == rows.size {
    ""
  } else {
    "And {total - rows.size} above the instrument's highest height, which --csv layers lists.\n"
  }

  introduction + lined_up(listing, text_columns: [0, 1, 6]) + footnote
}

fn describe(layer: Layer?) -> Text {
  found = layer else return ""
  "{metres(found.base.height)}..{metres(found.top.height)} m +{found.rise()}"
}

// Numbers are aligned right, and text left. A table with no rows is left out.
fn lined_up(listing: Table, text_columns: [Int]) -> Text {
  if listing.rows.is_empty() { return "" }
  alignments = List.filled_by(listing.columns.size, i => if text_columns.has(i) {
    Align.left
  } else {
    Align.right
  })

  unicode.format_table([listing.columns] + listing.rows, alignments)
}
