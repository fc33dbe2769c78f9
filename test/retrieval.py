#!/usr/bin/env python3
"""Runs the built program on a perfect retrieval, with noisy, full-sized ascents.

The kernels reach the ground from every height, and fade to nearly nothing by 10 km. Each balloon
starts 2 m above the instrument and meets one deep inversion. The prior changes with every ascent,
and has an inversion that isn't in the air. Pass a number of days to try a larger size.
"""
import math
import random
import sys

from records import (
    BALLOON, PROFILES, SECONDS_BETWEEN_ASCENTS, WEIGHTS, judged, profile_rows, stamp, table, write,
)

DAYS = int(sys.argv[1]) if len(sys.argv) > 1 else 5
LEVELS = [*range(0, 2000, 50), *range(2000, 10_001, 500)]
SCAN_SECONDS = range(0, SECONDS_BETWEEN_ASCENTS, 120)
random.seed(1)


def profile(height, ground_c, base):
    return ground_c - 0.0065 * min(height, 11_000) + min(max(height - base, 0), 500) * 0.02


def kernel(level):
    width = 50 + level / 5
    bell = [math.exp(-(((source - level) / width) ** 2) / 2) + 1e-4 for source in LEVELS]
    return [round(weight / sum(bell) * math.exp(-level / 3000), 9) for weight in bell]


def random_air_and_prior():
    """Each is temperatures by height. The air has one for each second of the climb."""
    heights = (max(5 * second, 2) for second in range(6000))
    air = {height: round(profile(height, 10, 400) + random.gauss(0, 0.1), 2) for height in heights}
    ground_c = random.uniform(5, 15)
    return air, {level: round(profile(level, ground_c, 4000), 2) for level in LEVELS}


def perfect_scan(air, prior):
    departures = [air[max(source, 2)] - prior[source] for source in LEVELS]
    return {
        level: f"{prior[level] + sum(w * d for w, d in zip(weights, departures)):.3f}"
        for level, weights in kernels.items()
    }


def balloon_rows(airs):
    for ascent, air in enumerate(airs):
        for second, (height, temperature) in enumerate(air.items()):
            yield ascent, stamp(ascent, second), height, 50, 8, temperature


def at_every_scan(profiles):
    for ascent, temperatures in enumerate(profiles):
        yield from profile_rows(ascent, SCAN_SECONDS, temperatures)


kernels = {level: kernel(level) for level in LEVELS}
airs, priors = zip(*(random_air_and_prior() for _ in range(2 * DAYS)))
write("balloon.csv", BALLOON, balloon_rows(airs))
write("ground.csv", PROFILES, at_every_scan(map(perfect_scan, airs, priors)))
write("prior.csv", PROFILES, at_every_scan(priors))
terms = ((level, *term) for level in LEVELS for term in zip(LEVELS, kernels[level]))
write("kernels.csv", WEIGHTS, terms)
inputs = "balloon.csv ground.csv kernels.csv --prior prior.csv"

assert all(row["compared"] == "0" for row in table("bias", inputs))

bias = table("bias", f"{inputs} --launch-reach 2")
assert [(int(row["compared"]), row["bias_c"]) for row in bias] == [(2 * DAYS, "0.000")] * len(LEVELS)

for options in ("", "--min-response 0.5"):
    layers = judged(table("layers", f"{inputs} --launch-reach 2 {options}"))
    assert [row["verdict"] for row in layers] == ["detected"] * 2 * DAYS, layers
    for row in layers:
        assert 300 < float(row["balloon_base_m"]) < float(row["balloon_top_m"]) < 1000, row

# No layer warms by 20 C, so those same layers are all hidden, and none is judged.
strict = table("layers", f"{inputs} --launch-reach 2 --min-ground-rise 20")
hidden = [row for row in strict if row["reason"] == "hidden by --min-ground-rise"]
assert not judged(strict)
assert len(hidden) == 2 * DAYS, hidden
for row in hidden:
    assert 300 < float(row["balloon_base_m"]) < float(row["balloon_top_m"]) < 1000, row
