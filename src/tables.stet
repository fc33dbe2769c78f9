// The results as tables, which can be written as CSV or lined up for a terminal.
import csv
import ./ascent { Ascent }
import ./pairing { Level, Outcome }
import ./units { Metres }

pub data Table { columns: List<Text>, rows: List<List<Text>> = [] }

// An ascent, with an outcome for each level.
pub data Comparison { ascent: read Ascent, outcomes: List<Outcome> }

// A row that's shorter than the header ends in blanks.
pub fn Table.csv(self) -> Text {
  var writer = csv.Writer.for_programs(',', line_ending: :lf)
  writer.write_row(@columns)
  for row in @rows {
    writer.write_row(row + List.filled(@columns.size - row.size, ""))
  }

  writer.take_text()
}

pub fn metres(value: Metres) -> Text { value.text().without_trailing_zeros() }

// One row for each height of each ascent.
pub fn heights(levels: [Level], comparisons: [Comparison]) -> Table {
  var rows = List<List<Text>>()
  for Comparison { ascent, outcomes } in comparisons {
    for i, outcome in outcomes {
      rows.push([ascent.name, metres(levels[i].height)] + outcome_cells(outcome))
    }
  }

  Table {
    columns: [
      "ascent", "height_m", "status", "balloon_time", "ground_time", "distance_m", "balloon_c",
      "blurred_c", "ground_c", "bias_c",
    ],
    rows,
  }
}

fn outcome_cells(outcome: Outcome) -> List<Text> {
  match outcome {
    :excluded(reason) => [reason.name]
    :compared(pair) => [
      "compared",
      "{pair.balloon.time}",
      "{pair.ground.time}",
      "{pair.balloon.distance.to_int(:half_even)}",
      "{pair.balloon.temperature}",
      "{pair.blurred}",
      "{pair.ground.temperature}",
      "{pair.bias()}",
    ]
  }
}
