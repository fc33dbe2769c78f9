# Notes

## Open questions
- **Are the weights a plain blend, or an averaging kernel with a prior?** The spec names no prior, so
  each height's weights are divided by their sum. A retrieval that leans on its prior will show that
  pull as bias.
- **May a height be compared if only a little of its weight lies where the balloon has no data?** We
  say no, since leaving that weight out is a guess about the missing air. Weights with long tails
  therefore exclude many heights, unless the researcher trims them.
- **What is a layer called where heights were excluded?** None of the spec's four verdicts would be
  honest, so there's a fifth, "not assessed", which comes with its reason.
- **What is too late, too far, a long gap, a layer, or displaced?** The spec gives no numbers, so
  each is an option, and the report repeats the values that it used.

## Rules that must always hold
1. Nothing is extrapolated above a burst balloon, below its launch or across a long data gap, not
   even as a small part of a blend.
2. Every height of every ascent is counted once, as compared or as excluded for one stated reason.
3. A layer that disappears under the supplied blurring is never called a miss.
4. A height is compared only with the ground reading nearest in time, and only if the balloon was
   close enough in both time and distance.
5. An instrument that sees just what its weights say has no bias, and misses no layer.
6. Damaged input is refused, with the place and the reason. It never turns into a number.
