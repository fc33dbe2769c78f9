# profile-match

Compares weather balloon ascents with a ground instrument's temperature profiles, and separates real
disagreement from detail that the instrument could never see. It pairs each height by time and
distance, blurs the balloon data with the instrument's own weights, and reports the bias by height
and what became of each layer in which temperature rises with height.

## Running it

    stet build
    tmp/main example/balloon.csv example/ground.csv example/weights.csv \
      --latitude 52.21 --longitude 14.12 --altitude 110

The three options say where the instrument stands. That prints [example/report.txt](example/report.txt),
from made-up data. Add `--csv bias`, `--csv layers` or `--csv heights` for one table as CSV. The last
has a row for every height of every ascent, with its pair or the reason it was excluded.

For a retrieval, give its averaging kernels as the weights, and its prior:

    tmp/main example/balloon.csv example/ground.csv example/kernels.csv \
      --latitude 52.21 --longitude 14.12 --altitude 110 \
      --prior example/prior.csv --min-response 0.5 --launch-reach 5

That prints [example/report-with-prior.txt](example/report-with-prior.txt).

| Option | Default | Meaning |
|-|-|-|
| `--prior` | none | the file of profiles that a retrieval leans on |
| `--min-response` | none | with a prior, the least that a height's weights may sum to, from 0 to 1 |
| `--max-time` | 10m | longest time between the balloon passing a height and the ground reading |
| `--max-distance` | 20000 | farthest that the balloon may have drifted, in metres |
| `--max-gap`, `--max-gap-time` | 100, 60s | largest step between balloon readings to interpolate across |
| `--launch-reach` | 0 | how far below the launch its reading may stand in for the air, up to 30 metres |
| `--min-rise` | 0.5 | least warming that makes a layer, in °C |
| `--min-ground-rise` | `--min-rise` | the same for the instrument's layers, and no less than `--min-rise` |
| `--tolerance` | 100 | how far a layer's centre may move and be detected, in metres |
| `--max-shift` | 500 | how far its middle may move and be displaced, in metres |

It exits with 1 for a file that's unreadable or damaged, 2 for a wrong option, and 3 if output was
lost. A year of data (730 ascents and 15 million ground readings) takes a few seconds and 600 MB,
or about 700 MB with a prior for every scan. Excluded heights add little to that, but see the limits.

## The files
Each is CSV with a header. Rows and columns may be in any order, and other columns are ignored.
Times look like `2026-01-15T11:00:00Z`, or have an offset. A blank or `NaN` is a missing measurement.
A temperature of -99 or less, or 99 or more, is refused, since it's likely to be a fill value.

| File | Columns |
|-|-|
| balloon | `ascent` (a name for the flight), `time`, `altitude_m` (above sea level), `latitude`, `longitude`, `temperature_c` |
| ground, prior | `time`, `height_m` (above the instrument), `temperature_c` |
| weights | `height_m`, `source_height_m` (both above the instrument), `weight` |

Each flight needs its own name. The file is refused if an ascent falls more than 1,000 m and then
climbs more than 1,000 m again, which two flights or a false high altitude would make it do. A single
row that's over 1,000 m below both of its neighbours is passed over.

A row of weights says how much the air at `source_height_m` counts in the reading at `height_m`. Weights
may be negative, and without a prior each height's are divided by their sum. The balloon is read at just
those source heights, so space them as finely as you know them. A height is excluded if any of its
weight lies where the balloon has no data, so trim any tails that you consider negligible. The one
exception is `--launch-reach`: a height or source at most that far below the launch takes the reading at
the launch height, if there is one.

With `--prior`, the weights are used as given, and their sum is the height's *response*. It may be zero
or negative, but their sizes may not add to over 100. The blurred value is the prior at that height, plus
the sum of weight × (balloon − prior) over its sources. The rows of one time are one prior, and an ascent
uses the latest at or before its first row with an altitude. A prior is interpolated between its
temperatures, but never beyond them. A height is excluded as `no_prior` unless the ascent's prior spans it
and every source with weight, and as `weak_response` if its response is below `--min-response`.

## Reading the results
`bias_c` is the mean of ground minus blurred balloon, and `spread_c` is its standard deviation.
`raw_bias_c` is the same without blurring, and `unseen_c` is the part of that which is only detail.
With a prior, `unseen_c` includes the prior's pull. `--csv bias` then ends in `no_prior`, `weak_response`
and `response`, and `--csv heights` in `prior_c`.

| Verdict | The balloon's layer |
|-|-|
| `detected` | survives the blurring, and the instrument has it within `--tolerance` of the blurred one |
| `displaced` | survives, and the instrument has it further off, but overlapping or within `--max-shift` |
| `missed` | survives, and the instrument doesn't have it |
| `too_thin` | vanishes when blurred, or can't be told apart from other layers |
| `not_assessed` | can't be judged, because it's beyond the instrument's heights, near excluded ones, paired with more than one scan, hidden by `--min-ground-rise`, or confused with a layer in the prior |

`shift_m` is the ground layer's centre minus the blurred one's, and `--tolerance` applies to its size.
A layer's centre is where it does its warming: the mean of the middles of its steps from one height to
the next, weighted by each step's warming, with cooling counted as negative. A ground layer that
overlaps the blurred one is matched before any that doesn't. After that, the nearest middle, halfway from
base to top, decides.

A scan is the ground readings of one time. Each height takes its own nearest reading, so a step in the
instrument's error between two scans can hide a layer. If any scan that's paired with the blurred layer
has it when taken alone, the verdict is `not_assessed` in place of `missed`.

Noise makes wiggles in a ground profile, which can be matched as layers. To keep them out, raise
`--min-ground-rise`. It's the warming that makes a ground layer and the cooling that ends one, in the
paired readings and in a scan taken alone. The balloon's layers and the blurred ones still go by
`--min-rise`. So a layer may be one that wouldn't be detected even if the readings were the blurred values.
It's then `not_assessed` in place of `missed` or `displaced`, as `hidden by --min-ground-rise`, and its row
has no ground layer or shift.

A rise that only the prior makes earns neither credit nor blame. A layer has to show in the blurred
profile, and also by itself with an even prior, both at the temperature of its base and at that of its top.
Then take the match that it would get if the readings were the ascent's prior. If that overlaps the blurred
layer or the real match, but not the balloon's layer, the verdict is `not_assessed`, as `confused with a
layer in the prior`. But a detection stands if the prior's match would only be displaced. This reason comes
before `hidden by --min-ground-rise`, and its row has no ground layer or shift either.

Nobody can know what missing weights would show. So a layer is `not_assessed` in place of `too_thin` if a
height with no weights is within `--max-shift` of its base or top.

Noise or small dips can cut a deep inversion into layers that are each too thin. If they survive
together, they get one more row, whose reason is `joins several thin layers`.

## Limits
- **A layer that only shows with a neighbour's help can be a miss.** Two layers of 2 C, at 1,000-1,100 m
  and 1,180-1,230 m, can blur into a rise of 1.8 C. The first is the miss, though by itself in cooling
  air it would blur to 0.3 C.
- **Weights are points, not slabs of air.** With sources 50 m apart, a spike of 3 C in one reading can be
  missed if it's on a source, and too thin if it's 20 m higher. A gap between two sources doesn't
  exclude the height.
- **A layer that an excluded height cuts short is judged by what's left,** so an exclusion can turn
  displaced into detected, or the reverse.
- **An exclusion that cuts a single scan's layer short may leave a miss.** Say that the blurred layer is
  at 200-400 m, and one of two paired scans warms by 0.8 C from 600 to 1,000 m. That's not assessed, but
  it's a miss if 900 m is excluded.
- **Any weight above the burst or in a gap excludes a height,** however small it is, prior or not. So
  kernels with long tails can lose a whole ascent to one gap, unless you trim them.
- **A prior that has the real layer can earn a detection.** If the layer survives, an instrument that only
  repeats its prior can't be told from one that sees it. Any overlap with the balloon's layer is enough.
- **Only the prior's one match can confuse a layer.** Its other layers don't, and nor does a rise of less
  than `--min-ground-rise`, though they can still move the blurred layer or the instrument's. When the match
  does confuse it, a perfect instrument can lose its detection, and a blind one is spared its miss.
- **A high `--min-ground-rise` excuses a blind instrument too.** If it's 1, a layer that blurs to 0.8 C can
  be detected by an instrument that overstates it, but never missed. Two layers with a dip of 0.7 C between
  them can be hidden too, unless an excluded height parts them. So the counts lean towards detections.
- **A wiggle can still be matched,** if no ground layer overlaps the blurred one, or if the wiggle does too
  and its middle is nearer. A layer's strength doesn't count.
- **Missing weights further off than `--max-shift` can leave a layer too thin,** if it would only show there.
  A height that neither the ground record nor the weights name doesn't count at all.
- **Rounding can tip a layer that's right on a limit.** Temperatures are kept to 0.001 C. A layer that blurs
  to just `--min-rise` or `--min-ground-rise` can be missed by an instrument that has 0.001 C less, even a
  perfect one. A dip or a shift that's right on its limit can go either way too.
- **A prior that changes during an ascent can bias and blame a perfect retrieval.** Every scan is compared
  with the prior of the launch, and not with its own.
- **Hundreds of thin layers in air that doesn't cool are slow,** with finely spaced weights. With 0.1 C of
  noise, `--min-rise 0.2` and 1,000 sources for each height, a year of air that's even for 6 km takes a few
  minutes. An exclusion in a deep inversion, or a prior that stops short, can double or triple a run's time.
- **Other implausible records are used,** such as a fill value of -88.8 or 0, or a last row that's cut
  off inside its number.
- **Some real records are refused:** a balloon that sinks over 1,000 m and recovers, two or more false
  low altitudes in a row, and air that really is -99 C or colder. One such ascent or reading refuses the
  whole file, so remove those rows or blank their values.
- **Some false climbs aren't refused.** Two flights under one name pass if the fall between them, or the
  second climb, is 1,000 m or less, or if just one row shows that fall and it's taken for a glitch. A false
  high altitude passes if it's out by about 1,000 m or less, or if the balloon climbs no more than
  1,000 m after it. The climb is then lost up to that altitude.

[NOTES.md](NOTES.md) has the open questions and the finer rules.

## What's proved, and what's tested
The proofs start from the rows and the options as they were read, and end at the results before they're
laid out. They hold for every run that finishes. That a run doesn't crash is only tested.

Below, an ascent has *no bias* if each of its pairs has a bias of exactly 0.000. It isn't proved that a
perfect instrument gets that, and it often doesn't: rounding can leave 0.001 C, and a change of prior
during the ascent can leave much more. The limits above say what that can do to a verdict.

**The climb and the pairs.** Proved:
- An ascent that falls over 1,000 m and climbs over 1,000 m again gives no result, unless the fall is a
  glitch in one row. No other is refused for that. The time in the message is only tested.
- The launch is an ascent's first row, and the burst is its highest. The readings that are used are
  just those on the way up, and of several at one height, the last.
- The balloon *covers* a height if it has a reading there, or one on each side with no gap between them.
  The value is then on the line between the two. It never covers a height above the burst. Below the
  launch, it covers only those within `--launch-reach`, which take the reading at the launch if there is one.
- An ascent's prior is the latest at or before its first row. A prior has a value just at the heights
  that it spans, which is one of its temperatures or on the line between two neighbouring ones.
- A height that has weights is compared exactly when the balloon covers it and all of its sources, and
  passes it within `--max-distance`, and within `--max-time` of a ground reading. Those two limits don't
  apply to the sources. Any prior has to span the height and its sources, and the response has to reach
  any `--min-response`.
- The ground reading that's used is the nearest in time, or the earlier of two.
- A blurred value is the mean of the balloon's temperatures by that height's own weights, or for a kernel,
  the prior plus the sum of weight × (balloon − prior), to the nearest thousandth. Which way a tie
  goes is only tested, and so is scaling and rounding the weights in the file.
- At each height, the compared and the excluded add up to the number of ascents. The reason for an
  exclusion is true, but which of several true ones is given is only tested.
- A height's bias and raw bias are the means over the pairs that were counted for it, and each
  ascent's pair at that height is among those.
- The pairs and the exclusions don't depend on `--min-ground-rise`.

**Layers.** Proved:
- Every layer's top is above its base, and at least `--min-rise` warmer. A balloon layer runs between
  two readings and crosses no gap. A blurred or ground layer runs between two compared heights, has
  their temperatures, and crosses no excluded height.
- A ground layer warms by `--min-ground-rise`. The balloon's layers don't depend on that option. It's only
  tested that the blurred and the joined layers don't, and that the option never makes a layer too thin.
- The search for layers overlooks no rise of the size that it's asked for, in the blurred profile or the
  ground's, unless an excluded height is in the way. That the balloon's layers are all found, and just
  where a layer ends, are only tested.
- A layer's centre in its own profile is never outside it.

**Verdicts.** A balloon layer *survives* if the weights make a rise of `--min-rise` between two heights of
a blurred layer, in all of three ways: from the balloon's readings, from those with all other warming
flattened out, and from the layer's own warming alone. With a prior, the last two use an even prior in
place of the real one, and have to hold at the temperatures of both the layer's base and its top. Proved:
- A layer is only detected, displaced or missed if it survives.
- A layer doesn't survive in a blurred one whose weights all lie above it, or all below it, whatever
  the prior is.
- A layer that survives is never said to vanish. It's given a blurred layer, or else another layer that
  survives with it is given one.
- No two layers are given the same blurred one, which can only go to the one that adds most to it.
- A joined layer has a blurred one to itself, in which no single layer survives. Choosing which
  layers to join, and that a clear rise in ragged air is always judged, are only tested.
- A blurred layer's *match* is the nearest ground layer that overlaps it, or else the nearest that's within
  `--max-shift` and neither overlaps another blurred layer nor is nearer to one. Ground layers come from the
  paired readings, so a match may be one that no single scan has.
- If the paired readings rise by `--min-ground-rise` inside a blurred layer, any match overlaps that layer.
- With a match, a layer is detected if the size of its shift is within `--tolerance`, and otherwise it's
  displaced, unless it's confused or hidden. Working out the two centres and the shift is only tested.
- If its blurred layer has no match, it's not assessed when exclusions could hide one, or when a scan
  that's paired with it has one by itself. Otherwise it's missed, unless it's confused or hidden. Only such
  a scan gives the reason "paired with more than one scan".
- A verdict becomes "confused with a layer in the prior" exactly when the rule for that above says so, and
  never without a prior. If every paired reading equals the ascent's prior, any layer that's detected or
  displaced has a match that overlaps the balloon's layer.
- Any other miss or displacement becomes "hidden by --min-ground-rise" exactly when the blurred values,
  taken as the readings, have no match within `--tolerance`. That never happens unless the option is above
  `--min-rise`.
- Neither the paired readings nor a paired scan ever rises by `--min-ground-rise` inside a missed
  blurred layer.
- In an ascent with no bias, no layer is missed or displaced, whatever `--min-ground-rise` is. For a constant
  bias, that's only tested.
- A miss or a "too thin" has every height around it compared, and no verdict is withheld for excluded
  heights in an ascent that has none. Which exclusions further off withhold a miss, and that no verdict
  is withheld needlessly, are only tested.
- Every height within `--max-shift` of a layer that's too thin has weights.
- A layer isn't called too thin if it would show between two heights with weights, at or across an excluded
  one, whatever a missing prior might have been. Where the balloon didn't measure all that the weights
  reach, that's only tested.
- Flattening leaves the layer as it is and no warming outside it, and changes nothing if there was
  none. How much cooling it keeps beside other layers is only tested. So are the blurring of a
  layer's own warming, how much it adds to a blurred layer, and whether two layers overlap and how far
  apart they are.

**Only tested,** besides: reading the files, distances, the spread, and the output. Pairing, layer
finding and every verdict are compared with slow models on random input, with and without a prior, and
the verdicts with a higher `--min-ground-rise` or missing weights too. In air that's made from known
inversions, a layer that's missed by itself is tested to be part of a miss among others. Random flights
are judged again with readings taken away, which must not turn a judged layer into a "too thin", or one
that was detected or displaced into a miss. They're also judged again from each scan alone, and with a
shorter prior or a limit on the response. A perfect retrieval is run at full size, and its mean bias
must be 0.000. That test has one prior for each ascent, and needs no value between two of the balloon's
readings. Full-sized ascents are timed with and without exclusions of seven kinds.

**Checked as it runs:** the ranges of the input, and that a climb's heights, a height's ground
readings, the priors and each one's heights are in order.
