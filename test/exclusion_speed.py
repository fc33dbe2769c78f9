#!/usr/bin/env python3
"""Checks that the built program takes about as long with excluded heights as without.

The ascents are full-sized and noisy, so each has hundreds of thin layers at --min-rise 0.2, and the
weights are finely spaced. Pass a number of ascents to try a larger size.
"""
import math
import random
import resource
import sys

from records import BALLOON, PROFILES, WEIGHTS, profile_rows, stamp, table, write

ASCENTS = int(sys.argv[1]) if len(sys.argv) > 1 else 30
LEVELS = range(0, 5800, 100)


def air(height):
    return 10 - 0.0065 * min(height, 11_000) + min(max(height - 1000, 0), 300) * 0.025


def write_balloon(name, lacking=()):
    noise = random.Random(1)
    rows = (
        (ascent, stamp(ascent, second), 5 * second, 50, f"{8 + second * 1e-4:.4f}",
         f"{air(5 * second) + noise.gauss(0, 0.1):.2f}")
        for ascent in range(ASCENTS)
        for second in range(6000)
        if 5 * second not in lacking
    )
    write(name, BALLOON, rows)


def write_profiles(name, seconds, heights):
    profile = {height: f"{air(height):.2f}" for height in heights}
    rows = (row for ascent in range(ASCENTS) for row in profile_rows(ascent, [seconds], profile))
    write(name, PROFILES, rows)


def kernel(level, reach):
    """The weights sum to 1 at the ground, and to less with height."""
    sources = [source for source in range(0, 10_001, 10) if abs(source - level) <= reach]
    weights = [math.exp(-abs(source - level) / (50 + level / 5)) for source in sources]
    scale = (1 - level / 10_000) / sum(weights)
    return [(level, source, scale * weight) for source, weight in zip(sources, weights)]


def write_weights(name, levels, reach=10_000):
    rows = (row for level in levels for row in kernel(level, reach))
    write(name, WEIGHTS, rows)


def processor_time():
    """Other work on the machine hardly changes this."""
    usage = resource.getrusage(resource.RUSAGE_CHILDREN)
    return usage.ru_utime + usage.ru_stime


def run(arguments):
    before = processor_time()
    rows = table("bias", f"{arguments} --min-rise 0.2")
    return processor_time() - before, rows


def expect_as_quick(whole, reason, partial):
    runs = [(run(whole), run(partial)) for _ in range(3)]
    (_, whole_rows), (_, partial_rows) = runs[0]
    assert all(row["excluded"] == "0" for row in whole_rows), whole
    assert any(row[reason] == str(ASCENTS) for row in partial_rows), partial

    usual, taken = (min(pair[i][0] for pair in runs) for i in (0, 1))
    print(f"{partial}: {taken:.2f} s against {usual:.2f} s")
    assert taken < 2.5 * usual, partial


write_balloon("balloon.csv")
write_balloon("burst.csv", lacking=range(6000, 30_000))
write_balloon("gap.csv", lacking=range(6000, 6500))
write_profiles("ground.csv", 600, LEVELS)
write_profiles("patchy.csv", 600, [level for level in LEVELS if level not in (0, 1100, 3000)])
write_profiles("prior.csv", 0, range(0, 10_001, 100))
write_profiles("short.csv", 0, range(0, 7601, 100))
write_weights("weights.csv", LEVELS)
write_weights("fewer.csv", LEVELS[:-1])
write_weights("trimmed.csv", LEVELS, reach=2000)

plain = "balloon.csv ground.csv weights.csv"
expect_as_quick(plain, "too_far", f"{plain} --max-distance 8100")
expect_as_quick(plain, "too_far", f"{plain} --max-distance 4000")
expect_as_quick(plain, "no_ground_reading", "balloon.csv patchy.csv weights.csv")
expect_as_quick(plain, "no_weights", "balloon.csv ground.csv fewer.csv")

retrieval = f"{plain} --prior prior.csv"
expect_as_quick(retrieval, "weak_response", f"{retrieval} --min-response 0.5")

# With their whole tails, these would exclude every height.
trimmed = "balloon.csv ground.csv trimmed.csv"
expect_as_quick(trimmed, "blend_above_burst", "burst.csv ground.csv trimmed.csv")
expect_as_quick(trimmed, "blend_in_gap", "gap.csv ground.csv trimmed.csv")
expect_as_quick(f"{trimmed} --prior prior.csv", "no_prior", f"{trimmed} --prior short.csv")
