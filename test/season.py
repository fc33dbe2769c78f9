#!/usr/bin/env python3
"""Runs the built program on many days of noisy, full-sized records with a known answer.

Each ascent has one deep inversion. The instrument reads 0.3 C too warm, and on alternate ascents
doesn't see the inversion. Pass a number of days to try a larger size.
"""
import math
import random
import sys

from records import (
    BALLOON, PROFILES, SECONDS_BETWEEN_ASCENTS, WEIGHTS, judged, profile_rows, stamp, table, write,
)

DAYS = int(sys.argv[1]) if len(sys.argv) > 1 else 10
LEVELS = range(0, 5800, 100)
SCAN_SECONDS = range(0, SECONDS_BETWEEN_ASCENTS, 120)
random.seed(1)


def air(height, has_inversion):
    warming = min(max(height - 1000, 0), 300) * 0.025 if has_inversion else 0
    return 10 - 0.0065 * min(height, 11_000) + warming


def weights(level):
    width = 50 + level / 20
    sources = range(max(level - 1000, 0), level + 1001, 20)
    return [(source, math.exp(-(((source - level) / width) ** 2) / 2)) for source in sources]


def reading(level, has_inversion):
    blend = weights(level)
    blurred = sum(w * air(source, has_inversion) for source, w in blend) / sum(w for _, w in blend)
    return f"{blurred + 0.3:.2f}"


def balloon_rows():
    for ascent in range(2 * DAYS):
        for second in range(6000):
            height, longitude = 5 * second, f"{8 + second * 1e-4:.4f}"
            temperature = air(height, True) + random.gauss(0, 0.1)
            yield ascent, stamp(ascent, second), height, 50, longitude, f"{temperature:.2f}"


def ground_rows():
    scans = [{level: reading(level, sees_it) for level in LEVELS} for sees_it in (True, False)]
    for ascent in range(2 * DAYS):
        yield from profile_rows(ascent, SCAN_SECONDS, scans[ascent % 2])


write("balloon.csv", BALLOON, balloon_rows())
write("ground.csv", PROFILES, ground_rows())
write("weights.csv", WEIGHTS, ((level, *term) for level in LEVELS for term in weights(level)))
inputs = "balloon.csv ground.csv weights.csv"

bias = table("bias", inputs)
assert [int(row["compared"]) for row in bias] == [2 * DAYS] * len(LEVELS)
for row in bias[:6]:
    assert abs(float(row["bias_c"]) - 0.3) < 0.05, row

layers = judged(table("layers", inputs))
assert [row["verdict"] for row in layers] == ["detected", "missed"] * DAYS, layers
for row in layers:
    assert 900 < float(row["balloon_base_m"]) < float(row["balloon_top_m"]) < 1400, row
