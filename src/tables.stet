// The results as tables, which can be written as CSV or lined up for a terminal.
import csv
import ./ascent { Ascent }
import ./bias { Tally }
import ./pairing { Exclusion, Level, Outcome }
import ./units { Degrees, Metres }

pub data Table { columns: List<Text>, rows: List<List<Text>> = [] }

// An ascent, with an outcome for each level.
pub data Comparison { ascent: read Ascent, outcomes: List<Outcome> }

// A row that's shorter than the header ends in blanks.
pub fn Table.csv(self) -> Text {
  var writer = csv.Writer.for_programs(',', line_ending: :lf)
  writer.write_row(@columns)
  for row in @rows {
    writer.write_row(row + List.filled(@columns.size - row.size, ""))
  }

  writer.take_text()
}

pub fn metres(value: Metres) -> Text { value.text().without_trailing_zeros() }

fn optional(value: Degrees?) -> Text { value?.text() else "" }

// Returns a tally for each level.
pub fn tallies(levels: [Level], comparisons: [Comparison]) -> List<Tally> {
  List.filled_by(levels.size, i => Tally.of(comparisons.map(comparison => comparison.outcomes[i])))
}

// One row for each height, which ends with a count for each of these reasons.
pub fn bias_by_height(levels: [Level], counted: [Tally], reasons: [Exclusion]) -> Table {
  columns: List<Text> = [
    "height_m", "compared", "excluded", "bias_c", "spread_c", "unseen_c", "raw_bias_c",
  ]
  var rows = List<List<Text>>()
  for i, tally in counted {
    statistics = tally.statistics()
    cells: List<Text> = [
      metres(levels[i].height),
      "{tally.pairs.size}",
      "{tally.exclusions.size}",
      optional(statistics?.bias),
      optional(statistics?.spread),
      optional(statistics?.unseen),
      optional(statistics?.raw_bias),
    ]
    rows.push(cells + reasons.map(reason => "{tally.count(reason)}"))
  }

  Table { columns: columns + reasons.map(reason => "{reason.name}"), rows }
}

// One row for each height of each ascent.
pub fn heights(levels: [Level], comparisons: [Comparison]) -> Table {
  var rows = List<List<Text>>()
  for Comparison { ascent, outcomes } in comparisons {
    for i, outcome in outcomes {
      rows.push([ascent.name, metres(levels[i].height)] + outcome_cells(outcome))
    }
  }

  Table {
    columns: [
      "ascent", "height_m", "status", "balloon_time", "ground_time", "distance_m", "balloon_c",
      "blurred_c", "ground_c", "bias_c",
    ],
    rows,
  }
}

fn outcome_cells(outcome: Outcome) -> List<Text> {
  match outcome {
    :excluded(reason) => [reason.name]
    :compared(pair) => [
      "compared",
      "{pair.balloon.time}",
      "{pair.ground.time}",
      "{pair.balloon.distance.to_int(:half_even)}",
      "{pair.balloon.temperature}",
      "{pair.blurred}",
      "{pair.ground.temperature}",
      "{pair.bias()}",
    ]
  }
}
