# profile-match

Compares weather balloon ascents with a ground instrument's temperature profiles, and separates real
disagreement from detail that the instrument could never see. It pairs each height by time and
distance, blurs the balloon data with the instrument's own weights, and reports the bias by height
and what became of each layer in which temperature rises with height.

## Running it

    stet build
    tmp/main example/balloon.csv example/ground.csv example/weights.csv \
      --latitude 52.21 --longitude 14.12 --altitude 110

The three options say where the instrument stands. That prints [example/report.txt](example/report.txt),
from made-up data. Add `--csv bias`, `--csv layers` or `--csv heights` for one table as CSV. The last
has a row for every height of every ascent, with its pair or the reason it was excluded.

| Option | Default | Meaning |
|-|-|-|
| `--max-time` | 10m | longest time between the balloon passing a height and the ground reading |
| `--max-distance` | 20000 | farthest that the balloon may have drifted, in metres |
| `--max-gap`, `--max-gap-time` | 100, 60s | largest step between balloon readings to interpolate across |
| `--min-rise` | 0.5 | least warming that makes a layer, in °C |
| `--tolerance` | 100 | how far a layer's middle may move and be detected, in metres |
| `--max-shift` | 500 | how far it may move and be displaced, in metres |

It exits with 1 for a file that's unreadable or damaged, 2 for a wrong option, and 3 if output was
lost. A year of data (730 ascents and 15 million ground readings) takes a few seconds and 600 MB.

## The three files
Each is CSV with a header. Rows and columns may be in any order, and other columns are ignored.
Times look like `2026-01-15T11:00:00Z`, or have an offset. A blank or `NaN` is a missing measurement.

| File | Columns |
|-|-|
| balloon | `ascent` (a name for the flight), `time`, `altitude_m` (above sea level), `latitude`, `longitude`, `temperature_c` |
| ground | `time`, `height_m` (above the instrument), `temperature_c` |
| weights | `height_m`, `source_height_m` (both above the instrument), `weight` |

A row of weights says how much the air at `source_height_m` counts in the reading at `height_m`.
Weights may be negative, and each height's are divided by their sum. The balloon is read at just
those source heights, so space them as finely as you know them. A height is excluded if any of its
weight lies where the balloon has no data, so trim any tails that you consider negligible.

## Reading the results
`bias_c` is the mean of ground minus blurred balloon, and `spread_c` is its standard deviation.
`raw_bias_c` is the same without blurring, and `unseen_c` is the part of that which is only detail.

| Verdict | The balloon's layer |
|-|-|
| `detected` | survives the blurring, and the instrument has it within `--tolerance` of the blurred one |
| `displaced` | survives, and the instrument has it further off, but overlapping or within `--max-shift` |
| `missed` | survives, and the instrument doesn't have it |
| `too_thin` | vanishes when blurred, or can't be told apart from other layers |
| `not_assessed` | can't be judged, because it's beyond the instrument's heights or near excluded ones |

[NOTES.md](NOTES.md) has the open questions and the finer rules.

## What's proved, and what's tested
Proved, for every run that finishes:
- A height is compared only if the climb has readings at it, or within the gap limits on both sides
  of it, and the same goes for each height in its blend. None of those is above the burst.
- Such a height is compared exactly when the balloon's distance and a ground reading's time are within
  the limits, and the reading that's used is the nearest in time.
- At each height, the compared and the excluded add up to the number of ascents.
- A layer is called a miss only if the blurred profile rises by at least `--min-rise` between the two
  compared heights that are reported for it.
  Assembling that profile, and deciding which of the balloon's layers caused the rise, are only tested.

Only tested: reading the files, picking the climb out of a record, distances, the interpolated and
blurred values, which reason an exclusion gets, the statistics, where layers start and end, the other
verdicts, and the output. Pairing and layer finding are compared with slow models on random input, and
an ideal instrument is tested to have no bias and no misses. Ranges are checked as the input is read.
