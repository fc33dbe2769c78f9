# Notes

## Open questions
- **Is the prior's one match enough for rule 12?** We follow the ticket, and look no further. So a prior's
  layer still counts for or against the instrument if it overlaps the balloon's, however little, or if
  another of the prior's layers is the match.

## Rules that must always hold
1. Nothing is extrapolated above a burst balloon, across a long data gap, beyond the prior, or further
   below the launch than `--launch-reach`, not even as a small part of a blend.
2. Every height of every ascent is counted once, as compared or as excluded for one stated reason.
3. A layer that disappears under the supplied blurring is never called a miss.
4. A height is compared only with the ground reading nearest in time, and only if the balloon was
   close enough in both time and distance.
5. An instrument with no bias never has a layer missed or displaced, whatever `--min-ground-rise` is.
   One that reports just what its weights and the ascent's prior say has no bias, but for rounding.
6. Input that's malformed or out of range is refused, with the place and the reason. It never turns
   into a number.
7. A layer that survives the blurring is judged, unless another that it blurs into is, excluded
   heights prevent that, or rule 10, 12 or 14 does.
8. An excluded height never makes a layer too thin, or a miss of one that the paired readings have.
   For too thin, a height with no weights need only count within `--max-shift` of the layer's base or top.
9. No result comes from an ascent that falls more than 1,000 m and climbs more than 1,000 m again.
   One row that's so far below both of its neighbours is a glitch, and doesn't count as a fall.
10. A layer is never missed if a scan that's paired with it, taken alone, has it.
11. A matched layer is detected exactly when the size of its printed shift is within the tolerance.
12. A layer is never detected, displaced or missed on a rise that only the prior makes. An instrument
    that only repeats its prior is never detected or displaced by a layer that doesn't overlap the balloon's.
13. `--min-ground-rise` never changes a height's pair, its exclusion or the bias, or the layers that are
    found in the balloon's record. If it equals `--min-rise`, it changes nothing.
14. A layer is never missed or displaced unless it would be detected if the readings were the blurred
    values.

## Other rules
- An ascent that climbs again is refused with the time of the highest row before its fall, or the
  first of several at that height. Every row with an altitude counts, even if it has no reading.
- The climb is the rows, in order of time, that are at least as high as every earlier row. Of several
  at one height, the last with a reading is used. The launch is the first row with an altitude, and
  the burst is the highest.
- A step between two readings is a gap if it's too long in either height or time. A dropout just
  after the launch or just before the burst is a gap too, and so is a long dip or pause in the climb.
- Time, distance and temperature are interpolated linearly in height. A value that's right on a
  limit is within it.
- A height or source within `--launch-reach` below the launch takes the time, distance and temperature
  of the reading at the launch height. If there's none, it's below the launch like any other.
- An ascent uses the latest prior at or before its first row with an altitude, even if that row has no
  reading. A prior whose temperatures are all missing is still the latest, and spans no height.
- A prior is interpolated as the balloon is, to a thousandth of a degree, but across any distance.
- With a prior, a height is excluded for `no_weights`, `no_prior` or `weak_response`, in that order,
  before any other reason. The response is compared with its limit before it's rounded for printing.
- The limits on time and distance apply to the height being compared, and not to the others in its
  blend. Distance is measured along the ground.
- The earlier of two equally near ground readings wins.
- Heights are rounded to a millimetre, and temperatures to a thousandth of a degree, before their
  range is checked. A weight of less than half a billionth counts as zero. Without a prior, that's a
  billionth of its height's sum.
- Without a prior, a height's weights are refused if their sum isn't positive, or is under 1% of the sum
  of their sizes. With one, they're refused if their sizes add to over 100, once each is rounded to a
  billionth, with ties to even.
- With a prior, the sum of weight × (balloon − prior) is rounded to a thousandth, with ties to even,
  before the prior at that height is added. A height whose weights are all zero blurs to its prior.
- Two rows for the same ascent and time, the same ground or prior time and height, or the same pair
  of heights in the weights are refused, even if a measurement is missing. So is a file with no rows,
  or with two columns of the same name.
- A layer runs from its coldest point to its warmest, and ends when the air has cooled by
  `--min-rise`, at a gap, or at an excluded height. So nearly even air can lengthen a layer, or join two.
- The ground's layers go by `--min-ground-rise` in place of `--min-rise`, both to make one and to end
  one. That goes for the paired readings, a scan taken alone, and a layer that could run on into an
  excluded height. It's never less than `--min-rise`, so a layer that barely survives the blurring can be
  missed by a hair.
- When the blurred values or the prior are imagined as the readings, they're at the ascent's compared
  heights, and go by `--min-ground-rise`. Whether they'd detect a layer goes by their match and its shift alone.
- Layers that only touch don't overlap.
- A layer that's near excluded heights or paired with more than one scan keeps that reason, even if it
  would otherwise be hidden or confused.
- A balloon layer survives if the blurred profile rises by `--min-rise` between some two heights of a
  blurred layer, and would do so with the other layers flattened to even air.
- Only the air as it was measured uses the real prior. The flattened air and a layer's own warming are
  each blurred twice, with an even prior at the temperature of the layer's base and of its top, and the
  smaller rise counts. That goes for a layer's share, for joined layers, and for what exclusions may hide.
- The real prior counts in whether exclusions may hide a layer. Where it doesn't span a height's
  weights, the air as it was measured is taken to rise.
- A blurred layer stands for the one surviving layer that does most to cause it. The rest are too
  thin, even if the instrument reports a layer there.
- If no layer survives in a blurred one, the neighbours that add most to it are tried as one layer,
  from the lowest's base to the highest's top, and then with one more at each end until they survive.
  They may not cross a gap, and their own warming has to add `--min-rise`. The joined layer is listed
  and counted as well as its parts, after the ascent's other layers. It isn't listed if excluded
  heights hide its blurred rise.
- Each centre is rounded to a millimetre, with ties to even, before the shift is worked out.
- A ground layer that overlaps the blurred one is matched before any that doesn't. After that, middles,
  and not centres, decide which is matched. They also decide which exclusions withhold a miss.
- A ground layer that doesn't overlap a blurred one isn't its displaced copy if it overlaps another,
  or is nearer to another.
- A miss needs every height compared that's in the blurred layer or within `--max-shift` of its
  middle. Nor may the blurred layer be able to run on into an excluded height, or a ground layer that
  did so be able to match it.
- Only a layer that would otherwise be missed is tried in single scans. Each is read at all of the
  ascent's compared heights, however far they are from it in time, and a missing reading ends a layer.
- A joined layer that's not assessed has the reason for that, in place of "joins several thin layers".
- "Too thin" needs every height compared from just below the layer to just above it. Nor may the layer
  show across an excluded height, or in a blurred layer that one cuts short. For that test alone, air
  that the balloon didn't measure is taken to be even, which can only withhold a verdict.
- A height with no weights that's further than `--max-shift` from a layer still keeps it from being too
  thin if it's the next height below or above, or if the layer shows across it.
- A layer that only the instrument reports isn't listed, though it shows in the bias. Nor is a blurred
  layer in which nothing survives, such as a ripple that negative weights make out of cooling, or a
  rise that only the prior makes.
