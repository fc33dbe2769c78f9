# Notes

## Open questions
There are none.

## Rules that must always hold
Comments in the code cite these by number.

1. Nothing is extrapolated above a burst balloon, across a long data gap, beyond the prior, or further
   below the launch than `--launch-reach`, not even as a small part of a blend.
2. Every height of every ascent is counted once, as compared or as excluded for one stated reason.
3. A layer that disappears under the supplied blurring is never called a miss.
4. A height is compared only with the ground reading nearest in time, and only if the balloon was
   close enough in both time and distance.
5. A layer is never missed or displaced unless it would be detected if the readings were the blurred
   values. So an instrument with no bias is never blamed, whatever `--min-ground-rise` is. One that
   reports just what its weights and the ascent's prior say has no bias, but for rounding.
6. Input that's malformed or out of range is refused, with the place and the reason. It never turns
   into a number.
7. A layer that survives the blurring is judged, unless another that it blurs into is, excluded
   heights prevent that, or rule 5, 10 or 12 does.
8. An excluded height never makes a layer too thin, or a miss of one that the paired readings have.
   For too thin, a height with no weights need only count within `--max-shift` of the layer's base or top.
9. No result comes from an ascent that falls more than 1,000 m and climbs more than 1,000 m again.
   One row that's so far below both of its neighbours is a glitch, and doesn't count as a fall.
10. A layer is never missed if a scan that's paired with it, taken alone, has it.
11. A matched layer is detected exactly when the size of its printed shift is within the tolerance.
12. A layer is only detected, displaced or missed if it also survives with an even prior in place of the
    real one. Even then it's not assessed if the one match that the prior would get, as the readings,
    overlaps the blurred layer or the real match but not the balloon's layer. A detection stands if that
    match would only be displaced. So an instrument that only repeats its prior is never detected or
    displaced by a layer that doesn't overlap the balloon's.
13. `--min-ground-rise` has no part in a height's pair, its exclusion or the bias, or in the layers that
    are found in the balloon's record.

## Other rules
These are the ones that neither SPEC.md nor README.md gives.

### Reading the files
- Heights are rounded to a millimetre, and temperatures to a thousandth of a degree, before their
  range is checked. A weight of less than half a billionth counts as zero. Without a prior, that's a
  billionth of its height's sum.
- Without a prior, a height's weights are refused if their sum isn't positive, or is under 1% of the sum
  of their sizes. At exactly 1% they can be refused too, since that's worked out in floating point.
- With a prior, each weight is rounded to a billionth, with ties to even, before their sizes are added.
- Two rows for the same ascent and time, the same ground or prior time and height, or the same pair
  of heights in the weights are refused, even if a measurement is missing. So is a file with no rows,
  or with two columns of the same name.

### The climb
- Every row with an altitude counts towards the launch, the burst and any fall, even if it has no
  reading. The launch is the first such row, and the burst is the highest.
- The climb is the rows, in order of time, that are at least as high as every earlier row. Of several
  at one height, the last with a reading is used.
- An ascent that climbs again is refused with the time of the highest row before its fall, or the
  first of several at that height.
- A step between two readings is a gap if it's too long in either height or time. A dropout just
  after the launch or just before the burst is a gap too, and so is a long dip or pause in the climb.

### Pairing
- The balloon's time, distance and temperature are interpolated linearly in height. So is a prior, to a
  thousandth of a degree, but across any distance. Distance is measured along the ground.
- A height within `--launch-reach` below the launch takes the time and the distance of the reading there,
  as well as its temperature.
- A value that's right on a limit is within it. The earlier of two equally near ground readings wins.
- A prior whose temperatures are all missing can still be an ascent's latest, and spans no height.
- With a prior, a height is excluded for `no_weights`, `no_prior` or `weak_response`, in that order,
  before any other reason. The response is compared with its limit before it's rounded for printing.
- With a prior, the sum of weight × (balloon − prior) is rounded to a thousandth, with ties to even,
  before the prior at that height is added.

### Finding layers
- A layer runs from its coldest point to its warmest, and ends when the air has cooled by
  `--min-rise`, at a gap, or at an excluded height. So nearly even air can lengthen a layer, or join two.
  Layers that only touch don't overlap.
- A balloon layer survives if the blurred profile rises by `--min-rise` between some two heights of a
  blurred layer, and would do so with the other layers flattened to even air.
- Only the air as it was measured is blurred with the real prior. The flattened air and a layer's own
  warming are each blurred with both even priors, and the smaller rise counts. That goes for a layer's
  share, for joined layers, and for what exclusions may hide.
- A blurred layer stands for the one surviving layer that does most to cause it. The rest are too
  thin, even if the instrument reports a layer there.
- If no layer survives in a blurred one, the neighbours that add most to it are tried as one layer,
  from the lowest's base to the highest's top, and then with one more at each end until they survive.
  They may not cross a gap, and their own warming has to add `--min-rise`.
- A joined layer is listed and counted as well as its parts, after the ascent's other layers, unless
  excluded heights hide its blurred rise. If it's not assessed, it has the reason for that, in place of
  "joins several thin layers".
- A blurred layer in which nothing survives isn't listed, such as a ripple that negative weights make out
  of cooling, or a rise that only the prior makes.

### Verdicts
- A ground layer that doesn't overlap a blurred one isn't its displaced copy if it overlaps another,
  or is nearer to another.
- Each centre is rounded to a millimetre, with ties to even, before the shift is worked out.
- A layer with no match is first checked for excluded heights nearby, and then tried in single scans.
  Either of those reasons comes before "confused" and "hidden".
- A miss needs every height compared that's in the blurred layer or within `--max-shift` of its
  middle. Nor may the blurred layer be able to run on into an excluded height, or a ground layer that
  did so be able to match it. That ground layer goes by `--min-ground-rise`.
- A scan that's taken alone is read at all of the ascent's compared heights, however far they are from it
  in time, and a missing reading ends a layer.
- When the blurred values or the prior are imagined as the readings, they're at the ascent's compared
  heights, and go by `--min-ground-rise`. Whether they'd detect a layer goes by their match and its shift alone.
- "Too thin" needs every height compared from just below the layer to just above it. Nor may the layer
  show across an excluded height, or in a blurred layer that one cuts short. Both go for a height with no
  weights too, even one that's further off than `--max-shift`.
- Only in deciding what exclusions may hide, air that the balloon didn't measure is taken to be even. And
  where the prior doesn't span a height's weights, the air as it was measured is taken to rise. Both are
  guesses, which can only withhold a verdict.
