# Reviews

## 2027-01-09, of c4a13d6
Two bugs. Below, every row of a balloon is at latitude 50 and longitude 8, and every run has
`--latitude 50 --longitude 8 --altitude 0`. All of the data is made up.

### Bug 1: a perfect instrument is blamed for a miss
    ascent,time,altitude_m,latitude,longitude,temperature_c
    a,2026-01-01T00:00:00Z,0,50,8,10
    a,2026-01-01T00:00:20Z,90,50,8,10.7
    a,2026-01-01T00:00:40Z,180,50,8,11.2

    time,height_m,temperature_c
    2026-01-01T00:00:00Z,0,10
    2026-01-01T00:00:00Z,100,10.811111

    height_m,source_height_m,weight
    0,0,1
    100,100,1
    100,120,1

Run these with `--min-ground-rise 1 --csv layers`.

- **Right answer:** `detected`. The air is 10.755556 C at 100 m and 10.866667 C at 120 m, and their mean
  is 10.811111. So the instrument reports just what its weights say, and by rule 5 in NOTES.md it has no
  bias and misses no layer.
- **What it did:** `a,missed,,0,180,1.200,0,100,0.812,,,,`. `--csv heights` has a blurred value of 10.812
  and a bias of -0.001. This isn't the first open question in NOTES.md, where the instrument has an error.
- **How often:** take 100 ascents with readings 4 to 6 m apart, 31 heights with bell-shaped weights, and
  a ground record that's the exact weighted mean. `--csv bias` shows 0.000 at every height. But of the 93
  judged layers, 23 are missed with the option at 1, and 52 at 1.5. With a reading on every source height,
  as in test/retrieval.py, none is.
- **Without the option** it takes a layer that's right on `--min-rise`. Change both temperatures at 0 m to
  10.312, and it's `missed` too. That layer blurs to 0.499111 C, so it should be `too_thin`.

### Bug 2: one excluded height makes a run take minutes
Make a year of records with `test/season.py 365`. Use weights of exp(-|s - h| / (50 + h / 5)), for each of
its 58 heights h and a source s every 10 m from 0 to 10,000 m. Run it with `--min-rise 0.2 --csv layers`,
and then again with `--max-distance 8100`, which excludes just the top height of each ascent.

- **Right answer:** about the same time for both. README.md says that a year takes a few seconds, and
  that sources should be spaced as finely as they're known. Most real ascents will have an exclusion.
- **What it did:** 6 s, and then 133 s. With the script's own weights, 5 s became 18 s. At the default
  `--min-rise`, all of these take under 5 s.

### For the owner to decide
These follow the tickets and NOTES.md, but can give a wrong result with no warning. Unless it says
otherwise, the heights are 0, 100, 200 m and so on, each with all of its weight on itself.

README.md's limits don't give these:

1. **A change of prior during an ascent blames a perfect retrieval,** in spite of rule 5. The balloon
   reads 10, 9.4, 11.4 and 10.8 C, and each weight is 0.5. The prior is an even 10 C until 10 s after the
   launch, and then 10, 9, 7 and 6 C. Each scan is exact for its own prior. The layer is `missed`, with a
   bias of up to -2 C. Should a pair use its scan's prior? A prior that's 300 days old is used, too.
2. **A step between two scans earns a detection.** That balloon passes 100 m at 50 s. A scan at 0 s reads
   10, 9.4, 8.8 and 8.2 C, and one at 120 s is 1.2 C warmer throughout. Neither has a layer, but the verdict
   is `detected`. Should it be `not_assessed`, as when such a step hides a layer?
3. **Raising `--min-ground-rise` can turn a miss into a detection.** The balloon has layers of 3, 2 and 3 C
   at 0-100, 400-500 and 800-900 m. The instrument has the outer two, and cools by 0.1 C at every step
   between them. The middle one is `missed`, but with the option at 1 it's `detected`, with no shift.
4. **A reading from long before the launch can enter a blend.** A sonde reads 20 C indoors at 0 m. Half an
   hour later it's launched at 5 C, from 0.1 m. With weights of 1, 2 and 1 at 0, 100 and 200 m, a perfect
   instrument has a bias of -3.75 C. If it's launched from exactly 0 m, there's none.
5. **A detection says nothing of strength.** A ground layer of 0.5 C detects a blurred one of 10 C.

README.md or NOTES.md gives these, and each happened as it says:

6. With `--min-ground-rise 1`, a layer of 0.8 C is `missed` for an error of 0.001 C at 500 m. A dip of 0.7 C
   between two layers makes a perfect instrument displace both by 200 m. These are the open questions.
7. A layer that blurs to 0.5 C is `missed` by an instrument that reports 0.499 C.
8. A fill value of -88.8 or 0 in the ground record makes a layer, and a blind instrument gets `detected`.
   So does one that only repeats a prior which has the layer.
9. A file that's cut off in its last number, from -12.5 to -1, gives a bias of 11.5 C.
10. A flight to 900 m and another 12 hours later, under one name, are compared as one. A false altitude of
    1,000 m at 100 m loses the climb between them, as `in_gap`.
11. One exclusion can turn `displaced` into `detected`, or `not_assessed` into `missed`.
12. A spike of 3 C is `missed` on a source, and `too_thin` 20 m higher.
13. A weight of a millionth above the burst excludes its height.

### Also tried, and found right
- About 90 odd files and options: byte-order marks, line endings, quotes, other encodings, repeated and
  cut-off files, time zones, odd numbers and names, values right on a limit, shuffled rows, pipes, links
  and a full disk. Apart from 9, each was read rightly or refused with a reason. Nothing panicked.
- 9,600 random ascents, some with negative weights, and none with a prior. Every blurred value matched
  one that was worked out separately. A constant offset never made a layer missed or displaced, and every
  blurred rise of 1 C or more was judged. With `--min-ground-rise` at 0.5, 1 and 2, blanking ground readings
  never made a judged layer too thin, or a miss of one that was detected or displaced.
- A year of data at the default options took 5 s and 562 MB.

## 2027-01-09, of 1ff61c7
A second look, mostly at priors, missing weights and dropouts. It found three more bugs. The code hasn't
changed since the review above, so bugs 1 and 2 are still open. Numbers carry on from there, and so do
the site and the made-up data. Unless it says otherwise, a list of temperatures is for 0, 100, 200 m and
so on, the balloon climbs at 5 m/s, and any scan or prior is from the time of the launch.

### Bug 3: a rise that the prior makes decides a real layer's verdict
    ascent,time,altitude_m,latitude,longitude,temperature_c
    a,2026-01-01T00:00:00Z,0,50,8,10
    a,2026-01-01T00:00:20Z,100,50,8,11.2
    a,2026-01-01T00:00:40Z,200,50,8,11.1
    a,2026-01-01T00:01:00Z,300,50,8,11
    a,2026-01-01T00:01:20Z,400,50,8,10.9

    time,height_m,temperature_c
    2026-01-01T00:00:00Z,0,10
    2026-01-01T00:00:00Z,100,10
    2026-01-01T00:00:00Z,200,10
    2026-01-01T00:00:00Z,300,10
    2026-01-01T00:00:00Z,400,14

    height_m,source_height_m,weight
    0,0,0.5
    100,100,0.5
    200,200,0.5
    300,300,0.5
    400,400,0.5

Give the second file as both the ground record and `--prior`, so that the instrument sees nothing at all.
Run it with `--csv layers`.

- **Right answer:** `missed`, as it is when both are an even 10 C, or at least no credit. The real layer is
  at 0-100 m, where the instrument is flat. Its only rise is the prior's, at 300-400 m, where the air cools.
  By rule 12 in NOTES.md, a layer is never detected on a rise that only the prior makes. This isn't the limit
  in README.md, since this prior doesn't have the real layer.
- **What it did:** `a,detected,,0,100,1.200,0,400,2.450,300,400,4.000,67.347`.
- **It blames, too.** Keep that prior, and let the instrument read 10, 10.6, 10.55, 10.5 and 10.45 C. That
  has the real layer in its place, with no bias in it, but it's `displaced` by -232.653 m. With an even
  prior, it's `detected`.
- **The two rises needn't run together.** The balloon reads 10, 14, 13, 12 and 11 C, and the prior 10, 9, 8, 7
  and 12 C. The lowest three heights have a weight of 0.8 on themselves, 300 m has 0.2 on 0 m, and 400 m has
  0.2 on 100 m. The layer blurs to 3 C at 0-100 m, but it's judged at 300-400 m, where it adds just 0.8 C to
  a rise of 6 C. An instrument that repeats the prior gets `detected`. One that reads 10, 13, 12, 7 and 7 C,
  which is exact everywhere but at 400 m, gets `missed`.
- **How often:** take 1,000 ascents with a low layer, bell-shaped kernels, and an instrument that repeats a
  prior whose own layer starts 200 to 500 m above the real one's top. Of the 918 layers that are missed
  with a plain prior, 17 became `displaced`, and none `detected`.

### Bug 4: a height with no weights makes a layer too thin
The balloon reads 10, 10, 10.6 and 10.6 C, and the instrument 10, 10.2, 10.4 and 10.6 C. With these weights,
`--csv layers` says that the layer is `detected`. Now delete their last row, and run it again.

    height_m,source_height_m,weight
    0,0,1
    100,100,2
    100,200,1
    200,100,1
    200,200,2
    300,300,1

- **Right answer:** `not_assessed`. The height of 300 m is excluded as `no_weights`, and by rule 8 an
  excluded height never makes a layer too thin. That's the verdict if its ground reading is deleted instead.
- **What it did:** `a,too_thin,vanishes when blurred,100,200,0.600,,,,,,,`. So a blind instrument's miss is
  excused in the same way.
- **How often:** it's rare. In 500 ascents with bell-shaped weights, leaving out those of the lowest two
  heights made 1 of 113 missed layers too thin. In 9,000 random retrievals that each lost one height's weights,
  it happened to 4 of about 1,900 judged layers. One of those had blurred to 4 C.

### Bug 5, a small one: weights right on the limit of 1% can be refused
Give one height the weights 5.05 and -4.95, with no prior.

- **Right answer:** they're used, as 50.5 and -49.5 are, and 0.505 and -0.495. Their sum is exactly 1% of
  their sizes, and NOTES.md only refuses a sum that's under that.
- **What it did:** exit 1, with "must have a positive sum, and not nearly cancel".

### For the owner to decide
README.md's limits don't give these. Unless it says otherwise, each height has all of its weight on itself.

14. **A dropout can lose a strong layer with no sign.** The air warms by 5 C from 200 to 400 m, and the
    instrument is flat, with heights every 200 m. That's `missed`. Blank the balloon's temperatures between
    those two heights, and the report has 0 excluded heights and 0 layers. Should it be `not_assessed`?
15. **A wiggle is matched in place of the real layer.** The balloon reads 11, 11, 10 C, and then 13 C up to
    1,000 m. The instrument agrees, but for 10.5 C at 0 m and 13.01 C at 1,000 m. It has the layer of 3 C in
    its place, yet that's `displaced` by -200 m, to the wiggle of 0.5 C, whose middle is nearer.
16. **An error of 0.001 C can displace a layer by 204 m,** at the default options. The balloon reads 10, 13,
    12.501, 12.6, 12.7, 15 and 14 C. The instrument agrees, but for 12.5 C, which splits its layer in two.
17. **A strong layer that the instrument resolves can be too thin.** The balloon reads 10, 15, 14.4, 18.4 and
    17.8 C, and 200 m has equal weights on 100 and 200 m. The upper layer adds 3.7 C to the blurred profile,
    but it's `too_thin`, even if the instrument reports both layers.
18. **Half of a blend can come from far away.** A height of 0 m with half of its weight at 10 km is compared,
    with a distance of 0, though the balloon was 71 km away up there and 33 minutes had passed.
19. **An inversion that the instrument makes up isn't listed,** even one of 10 C. It only shows in the bias.
20. **One flight can refuse the whole file** in two more ways. One is a failed sonde with no altitudes. The
    other is a row every second across a leap second, which is called "two rows for" the next midnight.

README.md gives these, which the first review didn't list. Each happened as it says:

21. A layer of 2 C that's too thin by itself is `missed` when it has a neighbour.
22. Excluding a height that cuts a single scan's layer short turns `not_assessed` into `missed`.
23. One reading of -99 C at 18 km, or one balloon that sinks 1,100 m and recovers, refuses the whole file.

### Also tried, and found right
- 9,000 random ascents with priors, kernels, dropouts, `--launch-reach` and `--min-response`, against a
  separate model in exact fractions. Every blurred value, prior, reason for an exclusion, bias, spread and
  response matched, and the report's counts of layers matched the table's. An instrument with no error, or
  a constant one, had no layer missed or displaced. Nothing panicked.
- Those ascents again, without one height's ground readings, with a longer dropout, and with an early burst.
  No layer that was still found whole went from judged to too thin, or from matched to missed.
- Three steps that only survive as a joined layer, with an exclusion at either end or above it, and times
  from the year 1 to 9999 in one ascent.
- A year with a prior for every scan took 5 s and 699 MB, as README.md says. Going by runs of 10 ascents, a
  year takes under a minute with 3,000 heights, noisy sondes, kernels to 20 km, or `--min-rise 0.01`.
