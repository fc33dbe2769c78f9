# profile-match

This command checks a ground instrument's temperature profiles against weather balloon ascents. A balloon
measures fine detail as it rises and drifts, but the instrument sees a blurred picture of the air overhead.
Comparing the two directly would blame the instrument for detail that it could never see.

So the command pairs each height by time and distance, and blurs the balloon's data with the instrument's own
weights. It then reports the instrument's bias at each height. It also finds each *layer* in which temperature
rises with height, and says whether the instrument detected it, displaced it or missed it, or whether it was
too thin to see.

## Running it
You need three CSV files: the balloon's record, the instrument's record, and the instrument's weights. The
folder example/ has made-up ones. Run this from the top of the project, where the three options say where the
instrument stands:

    stet build
    tmp/main example/balloon.csv example/ground.csv example/weights.csv \
      --latitude 52.21 --longitude 14.12 --altitude 110

That prints [example/report.txt](example/report.txt). It has the bias by height, then the heights that were
excluded and why, and it ends with the layers:

    Of 4 layers: 1 detected, 1 displaced, 1 missed, 1 too_thin, 0 not_assessed.
    ascent  verdict                balloon              blurred               ground  shift_m  reason
    night   detected       0..250 m +5.000      0..400 m +3.100      0..400 m +3.040   -3.077
    night   too_thin     900..950 m +1.200                                                     vanishes when blurred
    night   displaced  1500..1700 m +4.000  1400..1800 m +2.537  1600..2000 m +1.870  260.343
    noon    missed       500..700 m +3.500    400..800 m +1.756

Add `--csv bias`, `--csv layers` or `--csv heights` to get one table as CSV. The last has a row for every
height of every ascent, with its pair or the reason that it was excluded.

Some instruments make a *retrieval*, which starts from an expected profile, its *prior*, and moves towards
what it measures. For one of those, give its averaging kernels as the weights, and its prior too:

    tmp/main example/balloon.csv example/ground.csv example/kernels.csv \
      --latitude 52.21 --longitude 14.12 --altitude 110 \
      --prior example/prior.csv --min-response 0.5 --launch-reach 5

That prints [example/report-with-prior.txt](example/report-with-prior.txt). These are the other options:

| Option | Default | Meaning |
|-|-|-|
| `--prior` | none | the file of profiles that a retrieval leans on |
| `--min-response` | none | with a prior, the least that a height's weights may sum to, from 0 to 1 |
| `--max-time` | 10m | longest time between the balloon passing a height and the ground reading |
| `--max-distance` | 20000 | farthest that the balloon may have drifted, in metres |
| `--max-gap`, `--max-gap-time` | 100, 60s | largest step between balloon readings to interpolate across |
| `--launch-reach` | 0 | how far below the launch its reading may stand in for the air, up to 30 metres |
| `--min-rise` | 0.5 | least warming that makes a layer, in °C |
| `--min-ground-rise` | `--min-rise` | the same for the instrument's layers, and no less than `--min-rise` |
| `--tolerance` | 100 | how far a layer's centre may move and be detected, in metres |
| `--max-shift` | 500 | how far its middle may move and be displaced, in metres |

The command exits with 1 for a file that's unreadable or damaged, 2 for a wrong option, and 3 if output was
lost. A year of data (730 ascents and 15 million ground readings) takes a few seconds and 600 MB,
or about 700 MB with a prior for every scan. Excluded heights add little to that, but see the limits.

## The files
Each file is CSV with a header. Rows and columns may be in any order, and other columns are ignored.
Times look like `2026-01-15T11:00:00Z`, or have an offset. A blank or `NaN` is a missing measurement.
A temperature of -99 or less, or 99 or more, is refused, since it's likely to be a fill value.

| File | Columns |
|-|-|
| balloon | `ascent` (a name for the flight), `time`, `altitude_m` (above sea level), `latitude`, `longitude`, `temperature_c` |
| ground, prior | `time`, `height_m` (above the instrument), `temperature_c` |
| weights | `height_m`, `source_height_m` (both above the instrument), `weight` |

Each flight needs its own name. The file is refused if an ascent falls more than 1,000 m and then
climbs more than 1,000 m again, which two flights or a false high altitude would make it do. A single
row that's over 1,000 m below both of its neighbours is passed over.

A row of weights says how much the air at `source_height_m` counts in the reading at `height_m`. Weights
may be negative, and without a prior each height's are divided by their sum. The balloon is read at just
those source heights, so space them as finely as you know them. A height is excluded if any of its
weight lies where the balloon has no data, so trim any tails that you consider negligible. The one
exception is `--launch-reach`: a height or source at most that far below the launch takes the reading at
the launch height, if there is one.

With `--prior`, the weights are used as given, and their sum is the height's *response*. It may be zero
or negative, but their sizes may not add to over 100. The blurred value is the prior at that height, plus
the sum of weight × (balloon − prior) over its sources. The rows of one time are one prior, and an ascent
uses the latest at or before its first row with an altitude. A prior is interpolated between its
temperatures, but never beyond them. A height is excluded as `no_prior` unless the ascent's prior spans it
and every source with weight, and as `weak_response` if its response is below `--min-response`.

## Reading the results
`bias_c` is the mean of ground minus blurred balloon, and `spread_c` is its standard deviation.
`raw_bias_c` is the same without blurring, and `unseen_c` is the part of that which is only detail.
With a prior, `unseen_c` includes the prior's pull. `--csv bias` then ends in `no_prior`, `weak_response`
and `response`, and `--csv heights` in `prior_c`.

| Verdict | The balloon's layer |
|-|-|
| `detected` | survives the blurring, and the instrument has it within `--tolerance` of the blurred one |
| `displaced` | survives, and the instrument has it further off, but overlapping or within `--max-shift` |
| `missed` | survives, and the instrument doesn't have it |
| `too_thin` | vanishes when blurred, or can't be told apart from other layers |
| `not_assessed` | can't be judged, because it's beyond the instrument's heights, near excluded ones, paired with more than one scan, hidden by `--min-ground-rise`, or confused with a layer in the prior |

`shift_m` is the ground layer's centre minus the blurred one's, and `--tolerance` applies to its size.
A layer's centre is where it does its warming: the mean of the middles of its steps from one height to
the next, weighted by each step's warming, with cooling counted as negative. A ground layer that
overlaps the blurred one is matched before any that doesn't. After that, the nearest middle, halfway from
base to top, decides.

A scan is the ground readings of one time. Each height takes its own nearest reading, so a step in the
instrument's error between two scans can hide a layer. If any scan that's paired with the blurred layer
has it when taken alone, the verdict is `not_assessed` in place of `missed`.

Noise makes wiggles in a ground profile, which can be matched as layers. To keep them out, raise
`--min-ground-rise`. It's the warming that makes a ground layer and the cooling that ends one, in the
paired readings and in a scan taken alone. The balloon's layers and the blurred ones still go by
`--min-rise`. So a layer may be one that wouldn't be detected even if the readings were the blurred values.
It's then `not_assessed` in place of `missed` or `displaced`, as `hidden by --min-ground-rise`, and its row
has no ground layer or shift.

A rise that only the prior makes earns neither credit nor blame. A layer has to show in the blurred
profile, and also by itself with an even prior, both at the temperature of its base and at that of its top.
Then take the match that it would get if the readings were the ascent's prior. If that overlaps the blurred
layer or the real match, but not the balloon's layer, the verdict is `not_assessed`, as `confused with a
layer in the prior`. But a detection stands if the prior's match would only be displaced. This reason comes
before `hidden by --min-ground-rise`, and its row has no ground layer or shift either.

Nobody can know what missing weights would show. So a layer is `not_assessed` in place of `too_thin` if a
height with no weights is within `--max-shift` of its base or top.

Noise or small dips can cut a deep inversion into layers that are each too thin. If they survive
together, they get one more row, whose reason is `joins several thin layers`.

[NOTES.md](NOTES.md) has the finer rules.

## Limits
These follow from the rules, but can mislead you with no warning, or stop a run.

### A file is refused
- **Some real records are refused:** a balloon that sinks over 1,000 m and recovers, two or more false
  low altitudes in a row, and air that really is -99 C or colder. One such ascent or reading refuses the
  whole file, so remove those rows or blank their values.
- **One flight can refuse the whole file in two more ways.** One is an ascent with no altitudes, as from a
  failed sonde. The other is a row every second across a leap second, which is called two rows for the next
  midnight.
- **Weights whose sum is exactly 1% of their sizes can be refused,** with no prior, as 5.05 and -4.95 are.
  Any whose sum is less than that always are.

### Bad data is used
- **Other implausible records are used,** such as a fill value of -88.8 or 0, or a last row that's cut
  off inside its number.
- **Some false climbs aren't refused.** Two flights under one name pass if the fall between them, or the
  second climb, is 1,000 m or less, or if just one row shows that fall and it's taken for a glitch. A false
  high altitude passes if it's out by about 1,000 m or less, or if the balloon climbs no more than
  1,000 m after it. The climb is then lost up to that altitude.

### A height is excluded, or its bias is misleading
- **Any weight above the burst or in a gap excludes a height,** however small it is, prior or not. So
  kernels with long tails can lose a whole ascent to one gap, unless you trim them.
- **A blend can take in a reading from long before the launch, or from far away.** The limits on time and
  distance only apply to the height that's compared, and not to its sources. So a sonde that read 20 C indoors
  at 0 m, half an hour before its launch from 0.1 m, biases every height with weight at 0 m.
- **A prior that changes during an ascent can bias and blame a perfect retrieval.** Every scan is compared
  with the prior of the launch, and not with its own.

### The instrument gets more credit than it earned
- **A detection says nothing of a layer's strength.** A ground layer of 0.5 C can detect a blurred one of 10 C.
- **A step between two scans can earn a detection.** If the later scan is warmer throughout, the paired
  readings can have a layer that neither scan has.
- **Raising `--min-ground-rise` can earn a detection,** when that joins two ground layers. A layer that the
  instrument missed between them is then matched with the two together.
- **A high `--min-ground-rise` excuses a blind instrument too.** If it's 1, a layer that blurs to 0.8 C can
  be detected by an instrument that overstates it, but never missed. Two layers with a dip of 0.7 C between
  them can be hidden too, unless an excluded height parts them. So the counts lean towards detections.
- **A prior that has the real layer can earn a detection.** If the layer survives, an instrument that only
  repeats its prior can't be told from one that sees it. Any overlap with the balloon's layer is enough.

### The instrument gets more blame than it earned
- **A layer that only shows with a neighbour's help can be a miss.** Two layers of 2 C, at 1,000-1,100 m
  and 1,180-1,230 m, can blur into a rise of 1.8 C. The first is the miss, though by itself in cooling
  air it would blur to 0.3 C.
- **An exclusion that cuts a single scan's layer short may leave a miss.** Say that the blurred layer is
  at 200-400 m, and one of two paired scans warms by 0.8 C from 600 to 1,000 m. That's not assessed, but
  it's a miss if 900 m is excluded.
- **Rounding can tip a layer that's right on a limit.** Temperatures are kept to 0.001 C. A layer that blurs
  to just `--min-rise` or `--min-ground-rise` can be missed by an instrument that has 0.001 C less, even a
  perfect one. A dip or a shift that's right on its limit can go either way too.

### A verdict can go either way
- **A wiggle can still be matched,** if no ground layer overlaps the blurred one, or if the wiggle does too
  and its middle is nearer. A layer's strength doesn't count.
- **A layer that an excluded height cuts short is judged by what's left,** so an exclusion can turn
  displaced into detected, or the reverse.
- **Only the prior's one match can confuse a layer.** Its other layers don't, and nor does a rise of less
  than `--min-ground-rise`, though they can still move the blurred layer or the instrument's. When the match
  does confuse it, a perfect instrument can lose its detection, and a blind one is spared its miss.
- **Weights are points, not slabs of air.** With sources 50 m apart, a spike of 3 C in one reading can be
  missed if it's on a source, and too thin if it's 20 m higher. A gap between two sources doesn't
  exclude the height.

### A layer is called too thin, or isn't listed
- **A strong layer can be too thin because it blurs into another.** Only the one that adds most to a blurred
  layer is judged, even if the other adds several degrees and the instrument reports both.
- **Missing weights further off than `--max-shift` can leave a layer too thin,** if it would only show there.
  A height that neither the ground record nor the weights name doesn't count at all.
- **A dropout between two sources can lose a layer,** with no row and no exclusion. No layer is traced across
  a gap, and a gap only excludes a height if that height or one of its sources is in it.
- **An inversion that only the instrument reports isn't listed,** however strong. It only shows in the bias.

### A run is slow
- **Hundreds of thin layers in air that doesn't cool are slow,** with finely spaced weights. With 0.1 C of
  noise, `--min-rise 0.2` and 1,000 sources for each height, a year of air that's even for 6 km takes a few
  minutes. An exclusion in a deep inversion, or a prior that stops short, can double or triple a run's time.

## What's proved, and what's tested
What's *proved* is checked by the compiler for every possible input. The proofs start from the rows and the
options as they were read, end at the results before they're laid out, and hold for every run that finishes.
Reading the files, the printed output, and that a run doesn't crash are only tested. The ranges of the input,
and the order of the readings and the priors, are checked on every run.

**Nothing is made up where the balloon didn't measure.** It's proved that only readings on the way up are used,
and that no height is compared if it or one of its sources is above the burst, in a gap, beyond the prior, or
further below the launch than `--launch-reach`. A value between two readings is on the line between them. An
ascent is refused for falling and climbing again exactly when the rule above says so, though the time in the
message is only tested.

**Every height is accounted for.** It's proved that each height of each ascent is counted once, that it's compared
whenever the data and the limits allow, and that otherwise the reason that's given is true. A pair has the ground
reading that's nearest in time, and the latest prior at or before the launch. Working out distances, and which of
several true reasons is given, are only tested.

**The bias is what it says.** It's proved that a blurred value follows from the height's own weights and any prior,
to the nearest thousandth of a degree, and that the bias and the raw bias are the means over the pairs that were
counted. None of that depends on `--min-ground-rise`. Scaling and rounding the weights in the file, which way a
tie is rounded, and the spread are only tested.

**The layers that are listed are really there.** It's proved that each warms by at least its limit, between two
readings or two compared heights, and crosses no gap or excluded height of its own profile. No such rise is
overlooked in the blurred profile or the ground's. That the balloon's layers are all found, just where a layer
ends, and which thin layers are joined are only tested.

**The instrument isn't blamed for what it couldn't see.** A layer *survives* if the weights make a rise of
`--min-rise` out of the measured air, and out of that layer by itself with an even prior. It's proved that only a
layer that survives is detected, displaced or missed, and that no two layers are judged by the same blurred one.
If every pair in an ascent has a bias of exactly 0.000, no layer is missed or displaced. That a perfect instrument
gets that bias isn't proved, and rounding or a change of prior can spoil it, as the limits say. Some of the blurring
of a layer by itself, and that a constant bias is never blamed, are only tested.

**Each verdict follows the rules above and in NOTES.md.** It's proved that a layer gets the match that they describe, that it's
detected or displaced by the size of its shift, and that it's confused or hidden exactly when they say so. A layer is
never missed if the paired readings, or one paired scan, rise by `--min-ground-rise` inside its blurred layer. An
instrument that only repeats its prior is only matched by a layer that overlaps the balloon's. Working out the
shift, whether two layers overlap, and how far apart they are is only tested.

**Missing data doesn't pass for a miss or a thin layer.** It's proved that either verdict has every height around it
compared. Every height within `--max-shift` of a layer that's too thin has weights. Nor would that layer show between
two heights with weights, at or across an excluded one, though that's only tested where the weights reach air that
the balloon didn't measure. No verdict is withheld for excluded heights in an ascent that has none. Which exclusions
further off withhold a miss, and that no verdict is withheld needlessly, are only tested.

The tests compare the pairing, the layers and every verdict with slow models on random input, with and without a
prior. They also judge random flights again with data taken away, which must not make a judged layer too thin, or
a miss of one that was matched. Scripts run the built program on full-sized records with known answers, and time
it with and without seven kinds of exclusion.

## Changing it
These two commands have to pass, and `stet prove --list-claims` lists just what's proved:

    stet prove --thorough
    stet test --thorough --scripts

Each file in src/ begins by saying what it's for. comparison.stet is a good place to start, since it pairs an
ascent's heights and then has verdicts.stet judge its layers.
