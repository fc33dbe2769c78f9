#!/usr/bin/env python3
"""Runs the built program on many days of noisy, full-sized records with a known answer.

Each ascent has one deep inversion. The instrument reads 0.3 C too warm, and on alternate ascents
doesn't see the inversion. Pass a number of days to try a larger size.
"""
import csv
import io
import math
import os
import random
import subprocess
import sys
from datetime import datetime, timedelta

DAYS = int(sys.argv[1]) if len(sys.argv) > 1 else 10
LEVELS = range(0, 5800, 100)
START = datetime(2026, 1, 1)
random.seed(1)


def stamp(seconds):
    return (START + timedelta(seconds=seconds)).isoformat() + "Z"


def air(height, has_inversion):
    warming = min(max(height - 1000, 0), 300) * 0.025 if has_inversion else 0
    return 10 - 0.0065 * min(height, 11_000) + warming


def weights(level):
    width = 50 + level / 20
    sources = range(max(level - 1000, 0), level + 1001, 20)
    return [(source, math.exp(-(((source - level) / width) ** 2) / 2)) for source in sources]


def ground_profile(has_inversion):
    return [
        sum(w * air(source, has_inversion) for source, w in weights(level))
        / sum(w for _, w in weights(level))
        + 0.3
        for level in LEVELS
    ]


def write_inputs():
    with open("weights.csv", "w") as out:
        out.write("height_m,source_height_m,weight\n")
        for level in LEVELS:
            out.writelines(f"{level},{source},{w}\n" for source, w in weights(level))

    profiles = [ground_profile(True), ground_profile(False)]
    with open("balloon.csv", "w") as balloon, open("ground.csv", "w") as ground:
        balloon.write("ascent,time,altitude_m,latitude,longitude,temperature_c\n")
        ground.write("time,height_m,temperature_c\n")
        for ascent in range(2 * DAYS):
            launch = ascent * 43_200
            for second in range(6000):
                temperature = air(second * 5, True) + random.gauss(0, 0.1)
                balloon.write(
                    f"{ascent},{stamp(launch + second)},{second * 5},"
                    f"50,{8 + second * 1e-4:.4f},{temperature:.2f}\n"
                )
            for second in range(0, 43_200, 120):
                time = stamp(launch + second)
                readings = zip(LEVELS, profiles[ascent % 2])
                ground.writelines(f"{time},{level},{value:.2f}\n" for level, value in readings)


def table(name):
    command = [os.environ["PROGRAM"], "balloon.csv", "ground.csv", "weights.csv", "--csv", name]
    command += "--latitude 50 --longitude 8 --altitude 0".split()
    printed = subprocess.run(command, check=True, stdout=subprocess.PIPE, text=True).stdout
    return list(csv.DictReader(io.StringIO(printed)))


write_inputs()

bias = table("bias")
assert [int(row["compared"]) for row in bias] == [2 * DAYS] * len(LEVELS)
for row in bias[:6]:
    assert abs(float(row["bias_c"]) - 0.3) < 0.05, row

judged = [row for row in table("layers") if row["verdict"] not in ("too_thin", "not_assessed")]
assert [row["verdict"] for row in judged] == ["detected", "missed"] * DAYS, judged
for row in judged:
    assert 900 < float(row["balloon_base_m"]) < float(row["balloon_top_m"]) < 1400, row
