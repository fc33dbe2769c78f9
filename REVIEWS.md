# Reviews

## 2027-01-09, of c4a13d6
Two bugs. Below, every row of a balloon is at latitude 50 and longitude 8, and every run has
`--latitude 50 --longitude 8 --altitude 0`. All of the data is made up.

### Bug 1: a perfect instrument is blamed for a miss
    ascent,time,altitude_m,latitude,longitude,temperature_c
    a,2026-01-01T00:00:00Z,0,50,8,10
    a,2026-01-01T00:00:20Z,90,50,8,10.7
    a,2026-01-01T00:00:40Z,180,50,8,11.2

    time,height_m,temperature_c
    2026-01-01T00:00:00Z,0,10
    2026-01-01T00:00:00Z,100,10.811111

    height_m,source_height_m,weight
    0,0,1
    100,100,1
    100,120,1

Run these with `--min-ground-rise 1 --csv layers`.

- **Right answer:** `detected`. The air is 10.755556 C at 100 m and 10.866667 C at 120 m, and their mean
  is 10.811111. So the instrument reports just what its weights say, and by rule 5 in NOTES.md it has no
  bias and misses no layer.
- **What it did:** `a,missed,,0,180,1.200,0,100,0.812,,,,`. `--csv heights` has a blurred value of 10.812
  and a bias of -0.001. This isn't the first open question in NOTES.md, where the instrument has an error.
- **How often:** take 100 ascents with readings 4 to 6 m apart, 31 heights with bell-shaped weights, and
  a ground record that's the exact weighted mean. `--csv bias` shows 0.000 at every height. But of the 93
  judged layers, 23 are missed with the option at 1, and 52 at 1.5. With a reading on every source height,
  as in test/retrieval.py, none is.
- **Without the option** it takes a layer that's right on `--min-rise`. Change both temperatures at 0 m to
  10.312, and it's `missed` too. That layer blurs to 0.499111 C, so it should be `too_thin`.

### Bug 2: one excluded height makes a run take minutes
Make a year of records with `test/season.py 365`. Use weights of exp(-|s - h| / (50 + h / 5)), for each of
its 58 heights h and a source s every 10 m from 0 to 10,000 m. Run it with `--min-rise 0.2 --csv layers`,
and then again with `--max-distance 8100`, which excludes just the top height of each ascent.

- **Right answer:** about the same time for both. README.md says that a year takes a few seconds, and
  that sources should be spaced as finely as they're known. Most real ascents will have an exclusion.
- **What it did:** 6 s, and then 133 s. With the script's own weights, 5 s became 18 s. At the default
  `--min-rise`, all of these take under 5 s.

### For the owner to decide
These follow the tickets and NOTES.md, but can give a wrong result with no warning. Unless it says
otherwise, the heights are 0, 100, 200 m and so on, each with all of its weight on itself.

README.md's limits don't give these:

1. **A change of prior during an ascent blames a perfect retrieval,** in spite of rule 5. The balloon
   reads 10, 9.4, 11.4 and 10.8 C, and each weight is 0.5. The prior is an even 10 C until 10 s after the
   launch, and then 10, 9, 7 and 6 C. Each scan is exact for its own prior. The layer is `missed`, with a
   bias of up to -2 C. Should a pair use its scan's prior? A prior that's 300 days old is used, too.
2. **A step between two scans earns a detection.** That balloon passes 100 m at 50 s. A scan at 0 s reads
   10, 9.4, 8.8 and 8.2 C, and one at 120 s is 1.2 C warmer throughout. Neither has a layer, but the verdict
   is `detected`. Should it be `not_assessed`, as when such a step hides a layer?
3. **Raising `--min-ground-rise` can turn a miss into a detection.** The balloon has layers of 3, 2 and 3 C
   at 0-100, 400-500 and 800-900 m. The instrument has the outer two, and cools by 0.1 C at every step
   between them. The middle one is `missed`, but with the option at 1 it's `detected`, with no shift.
4. **A reading from long before the launch can enter a blend.** A sonde reads 20 C indoors at 0 m. Half an
   hour later it's launched at 5 C, from 0.1 m. With weights of 1, 2 and 1 at 0, 100 and 200 m, a perfect
   instrument has a bias of -3.75 C. If it's launched from exactly 0 m, there's none.
5. **A detection says nothing of strength.** A ground layer of 0.5 C detects a blurred one of 10 C.

README.md or NOTES.md gives these, and each happened as it says:

6. With `--min-ground-rise 1`, a layer of 0.8 C is `missed` for an error of 0.001 C at 500 m. A dip of 0.7 C
   between two layers makes a perfect instrument displace both by 200 m. These are the open questions.
7. A layer that blurs to 0.5 C is `missed` by an instrument that reports 0.499 C.
8. A fill value of -88.8 or 0 in the ground record makes a layer, and a blind instrument gets `detected`.
   So does one that only repeats a prior which has the layer.
9. A file that's cut off in its last number, from -12.5 to -1, gives a bias of 11.5 C.
10. A flight to 900 m and another 12 hours later, under one name, are compared as one. A false altitude of
    1,000 m at 100 m loses the climb between them, as `in_gap`.
11. One exclusion can turn `displaced` into `detected`, or `not_assessed` into `missed`.
12. A spike of 3 C is `missed` on a source, and `too_thin` 20 m higher.
13. A weight of a millionth above the burst excludes its height.

### Also tried, and found right
- About 90 odd files and options: byte-order marks, line endings, quotes, other encodings, repeated and
  cut-off files, time zones, odd numbers and names, values right on a limit, shuffled rows, pipes, links
  and a full disk. Apart from 9, each was read rightly or refused with a reason. Nothing panicked.
- 9,600 random ascents, some with negative weights, and none with a prior. Every blurred value matched
  one that was worked out separately. A constant offset never made a layer missed or displaced, and every
  blurred rise of 1 C or more was judged. With `--min-ground-rise` at 0.5, 1 and 2, blanking ground readings
  never made a judged layer too thin, or a miss of one that was detected or displaced.
- A year of data at the default options took 5 s and 562 MB.
