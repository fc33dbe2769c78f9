// The results as tables, which can be written as CSV or lined up for a terminal.
import csv
import ./bias { Tally }
import ./comparison { Comparison }
import ./layers { Layer }
import ./pairing { Exclusion, Level, Outcome }
import ./units { Degrees, Metres }

type Thousandths = Decimal(3)

pub data Table { columns: List<Text>, rows: List<List<Text>> = [] }

// A row that's shorter than the header ends in blanks.
pub fn Table.csv(self) -> Text {
  var writer = csv.Writer.for_programs(',', line_ending: :lf)
  writer.write_row(@columns)
  for row in @rows {
    writer.write_row(row + List.filled(@columns.size - row.size, ""))
  }

  writer.take_text()
}

pub fn metres(value: Metres) -> Text { value.text().without_trailing_zeros() }

pub fn optional_metres(value: Metres?) -> Text { value.map(metres) else "" }

fn optional(value: Degrees?) -> Text { value?.text() else "" }

// The reasons that need a prior come last, so that the other columns are in the same place with
// one.
pub fn reason_columns(has_prior: Bool) -> List<Exclusion> {
  Exclusion.all.filter(reason => not reason.needs_prior())
    + Exclusion.all.filter(reason => reason.needs_prior() and has_prior)
}

fn response(level: Level) -> Text {
  blend = level.blend else return ""
  Thousandths.from_decimal(blend.response(), :half_even)?.text() else panic("it has fewer places")
}

// One row for each height, which ends with a count for each of these reasons. With a prior, the
// response follows them.
pub fn bias_by_height(
  levels: [Level],
  counted: [Tally],
  reasons: [Exclusion],
  has_prior: Bool,
) -> Table {
  var columns: List<Text> = [
    "height_m", "compared", "excluded", "bias_c", "spread_c", "unseen_c", "raw_bias_c",
  ]
  columns += reasons.map(reason => "{reason.name}")
  if has_prior { columns.push("response") }

  var rows = List<List<Text>>()
  for i, tally in counted {
    statistics = tally.statistics()
    var cells: List<Text> = [
      metres(levels[i].height),
      "{tally.pairs.size}",
      "{tally.exclusions.size}",
      optional(statistics?.bias),
      optional(statistics?.spread),
      optional(statistics?.unseen),
      optional(statistics?.raw_bias),
    ]
    cells += reasons.map(reason => "{tally.count(reason)}")
    if has_prior { cells.push(response(levels[i])) }
    rows.push(cells)
  }

  Table { columns, rows }
}

// One row for each height of each ascent.
pub fn heights(levels: [Level], comparisons: [Comparison], has_prior: Bool) -> Table {
  var columns: List<Text> = [
    "ascent", "height_m", "status", "balloon_time", "ground_time", "distance_m", "balloon_c",
    "blurred_c", "ground_c", "bias_c",
  ]
  if has_prior { columns.push("prior_c") }

  var rows = List<List<Text>>()
  for Comparison { ascent, outcomes, .. } in comparisons {
    for i, outcome in outcomes {
      height = levels[i].height
      var row = [ascent.name, metres(height)] + outcome_cells(outcome)
      if has_prior and outcome is :compared(_) {
        row.push(ascent.prior.at(height)?.text() else panic("a compared height has a prior"))
      }

      rows.push(row)
    }
  }

  Table { columns, rows }
}

fn outcome_cells(outcome: Outcome) -> List<Text> {
  match outcome {
    :excluded(reason) => [reason.name]
    :compared(pair) => [
      "compared",
      "{pair.balloon.time}",
      "{pair.ground.time}",
      "{pair.balloon.distance.to_int(:half_even)}",
      "{pair.balloon.temperature}",
      "{pair.blurred}",
      "{pair.ground.temperature}",
      "{pair.bias()}",
    ]
  }
}

// One row for each layer that a balloon found.
pub fn layer_verdicts(comparisons: [Comparison]) -> Table {
  var columns: List<Text> = ["ascent", "verdict", "reason"]
  for view in ["balloon", "blurred", "ground"] {
    columns += ["{view}_base_m", "{view}_top_m", "{view}_rise_c"]
  }

  var rows = List<List<Text>>()
  for Comparison { ascent, findings, .. } in comparisons {
    for finding in findings {
      var row: List<Text> = [ascent.name, finding.verdict.word, finding.reason()]
      row += layer_cells(finding.balloon)
        + layer_cells(finding.blurred)
        + layer_cells(finding.ground)
      rows.push(row + [optional_metres(finding.shift)])
    }
  }

  Table { columns: columns + ["shift_m"], rows }
}

fn layer_cells(layer: Layer?) -> List<Text> {
  found = layer else return ["", "", ""]
  [metres(found.base.height), metres(found.top.height), "{found.rise()}"]
}
