#!/usr/bin/env python3
"""Runs the built program on a perfect retrieval, with noisy, full-sized ascents.

The kernels reach the ground from every height, and fade to nearly nothing by 10 km. Each balloon
starts 2 m above the instrument and meets one deep inversion. The prior changes with every ascent,
and has an inversion that isn't in the air. Pass a number of days to try a larger size.
"""
import csv
import io
import math
import os
import random
import subprocess
import sys
from datetime import datetime, timedelta

DAYS = int(sys.argv[1]) if len(sys.argv) > 1 else 5
LEVELS = [*range(0, 2000, 50), *range(2000, 10_001, 500)]
START = datetime(2026, 1, 1)
random.seed(1)


def stamp(seconds):
    return (START + timedelta(seconds=seconds)).isoformat() + "Z"


def profile(height, ground_c, base):
    return ground_c - 0.0065 * min(height, 11_000) + min(max(height - base, 0), 500) * 0.02


def kernel(level):
    width = 50 + level / 5
    bell = [math.exp(-(((source - level) / width) ** 2) / 2) + 1e-4 for source in LEVELS]
    return [round(weight / sum(bell) * math.exp(-level / 3000), 9) for weight in bell]


def write_inputs():
    kernels = {level: kernel(level) for level in LEVELS}
    with open("kernels.csv", "w") as out:
        out.write("height_m,source_height_m,weight\n")
        for level, weights in kernels.items():
            out.writelines(f"{level},{source},{w}\n" for source, w in zip(LEVELS, weights))

    balloon, ground, priors = (open(f"{name}.csv", "w") for name in ("balloon", "ground", "prior"))
    with balloon, ground, priors:
        balloon.write("ascent,time,altitude_m,latitude,longitude,temperature_c\n")
        ground.write("time,height_m,temperature_c\n")
        priors.write("time,height_m,temperature_c\n")
        for ascent in range(2 * DAYS):
            launch = ascent * 43_200
            air = {}
            for second in range(6000):
                height = max(5 * second, 2)
                air[height] = round(profile(height, 10, 400) + random.gauss(0, 0.1), 2)
                balloon.write(f"{ascent},{stamp(launch + second)},{height},50,8,{air[height]}\n")

            ground_c = random.uniform(5, 15)
            prior = {level: round(profile(level, ground_c, 4000), 2) for level in LEVELS}
            departures = [air[max(source, 2)] - prior[source] for source in LEVELS]
            scan = {
                level: prior[level] + sum(w * d for w, d in zip(weights, departures))
                for level, weights in kernels.items()
            }
            for second in range(0, 43_200, 120):
                time = stamp(launch + second)
                ground.writelines(f"{time},{level},{scan[level]:.3f}\n" for level in LEVELS)
                priors.writelines(f"{time},{level},{prior[level]}\n" for level in LEVELS)


def table(name, options):
    command = [os.environ["PROGRAM"], "balloon.csv", "ground.csv", "kernels.csv", "--csv", name]
    command += f"--latitude 50 --longitude 8 --altitude 0 --prior prior.csv {options}".split()
    printed = subprocess.run(command, check=True, stdout=subprocess.PIPE, text=True).stdout
    return list(csv.DictReader(io.StringIO(printed)))


write_inputs()

assert all(row["compared"] == "0" for row in table("bias", ""))

bias = table("bias", "--launch-reach 2")
assert [(int(row["compared"]), row["bias_c"]) for row in bias] == [(2 * DAYS, "0.000")] * len(LEVELS)

for options in ("", "--min-response 0.5"):
    layers = table("layers", f"--launch-reach 2 {options}")
    judged = [row for row in layers if row["verdict"] not in ("too_thin", "not_assessed")]
    assert [row["verdict"] for row in judged] == ["detected"] * 2 * DAYS, judged
    for row in judged:
        assert 300 < float(row["balloon_base_m"]) < float(row["balloon_top_m"]) < 1000, row

# No layer warms by 20 C, so those same layers are all hidden, and none is judged.
strict = table("layers", "--launch-reach 2 --min-ground-rise 20")
hidden = [row for row in strict if row["reason"] == "hidden by --min-ground-rise"]
assert all(row["verdict"] in ("too_thin", "not_assessed") for row in strict)
assert len(hidden) == 2 * DAYS, hidden
for row in hidden:
    assert 300 < float(row["balloon_base_m"]) < float(row["balloon_top_m"]) < 1000, row
