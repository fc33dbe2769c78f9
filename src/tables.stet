// The results as tables, which can be written as CSV or lined up for a terminal.
import csv
import ./bias { Tally }
import ./comparison { Comparison }
import ./layers { Layer }
import ./pairing { Exclusion, Level, Outcome }
import ./units { Degrees, Metres }

pub data Table { columns: List<Text>, rows: List<List<Text>> = [] }

// A row that's shorter than the header ends in blanks.
pub fn Table.csv(self) -> Text {
  var writer = csv.Writer.for_programs(',', line_ending: :lf)
  writer.write_row(@columns)
  for row in @rows {
    writer.write_row(row + List.filled(@columns.size - row.size, ""))
  }

  writer.take_text()
}

pub fn metres(value: Metres) -> Text { value.text().without_trailing_zeros() }

pub fn optional_metres(value: Metres?) -> Text { value.map(metres) else "" }

fn optional(value: Degrees?) -> Text { value?.text() else "" }

// One row for each height, which ends with a count for each of these reasons.
pub fn bias_by_height(levels: [Level], counted: [Tally], reasons: [Exclusion]) -> Table {
  columns: List<Text> = [
    "height_m", "compared", "excluded", "bias_c", "spread_c", "unseen_c", "raw_bias_c",
  ]
  var rows = List<List<Text>>()
  for i, tally in counted {
    statistics = tally.statistics()
    cells: List<Text> = [
      metres(levels[i].height),
      "{tally.pairs.size}",
      "{tally.exclusions.size}",
      optional(statistics?.bias),
      optional(statistics?.spread),
      optional(statistics?.unseen),
      optional(statistics?.raw_bias),
    ]
    rows.push(cells + reasons.map(reason => "{tally.count(reason)}"))
  }

  Table { columns: columns + reasons.map(reason => "{reason.name}"), rows }
}

// One row for each height of each ascent.
pub fn heights(levels: [Level], comparisons: [Comparison]) -> Table {
  var rows = List<List<Text>>()
  for Comparison { ascent, outcomes, .. } in comparisons {
    for i, outcome in outcomes {
      rows.push([ascent.name, metres(levels[i].height)] + outcome_cells(outcome))
    }
  }

  Table {
    columns: [
      "ascent", "height_m", "status", "balloon_time", "ground_time", "distance_m", "balloon_c",
      "blurred_c", "ground_c", "bias_c",
    ],
    rows,
  }
}

fn outcome_cells(outcome: Outcome) -> List<Text> {
  match outcome {
    :excluded(reason) => [reason.name]
    :compared(pair) => [
      "compared",
      "{pair.balloon.time}",
      "{pair.ground.time}",
      "{pair.balloon.distance.to_int(:half_even)}",
      "{pair.balloon.temperature}",
      "{pair.blurred}",
      "{pair.ground.temperature}",
      "{pair.bias()}",
    ]
  }
}

// One row for each layer that a balloon found.
pub fn layer_verdicts(comparisons: [Comparison]) -> Table {
  var columns: List<Text> = ["ascent", "verdict", "reason"]
  for view in ["balloon", "blurred", "ground"] {
    columns += ["{view}_base_m", "{view}_top_m", "{view}_rise_c"]
  }

  var rows = List<List<Text>>()
  for Comparison { ascent, findings, .. } in comparisons {
    for finding in findings {
      var row: List<Text> = [ascent.name, finding.verdict.word, finding.reason()]
      row += layer_cells(finding.balloon)
        + layer_cells(finding.blurred)
        + layer_cells(finding.ground)
      rows.push(row + [optional_metres(finding.shift)])
    }
  }

  Table { columns: columns + ["shift_m"], rows }
}

fn layer_cells(layer: Layer?) -> List<Text> {
  found = layer else return ["", "", ""]
  [metres(found.base.height), metres(found.top.height), "{found.rise()}"]
}
