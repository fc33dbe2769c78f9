"""Writes made-up records for the scripts beside it, and runs the built program on them.

The instrument is at sea level, at latitude 50 and longitude 8. A balloon goes up twice a day.
"""
import csv
import io
import os
import subprocess
from datetime import datetime, timedelta

BALLOON = "ascent,time,altitude_m,latitude,longitude,temperature_c"
PROFILES = "time,height_m,temperature_c"
WEIGHTS = "height_m,source_height_m,weight"

SECONDS_BETWEEN_ASCENTS = 43_200


def stamp(ascent, seconds):
    """Returns the time that's so many seconds after this ascent's launch."""
    since_start = timedelta(seconds=ascent * SECONDS_BETWEEN_ASCENTS + seconds)
    return (datetime(2026, 1, 1) + since_start).isoformat() + "Z"


def write(name, header, rows):
    with open(name, "w") as out:
        out.write(header + "\n")
        out.writelines(",".join(map(str, row)) + "\n" for row in rows)


def profile_rows(ascent, seconds, temperatures):
    """Returns the rows of a scan or a prior at each of these seconds, from temperatures by height."""
    times = (stamp(ascent, second) for second in seconds)
    return ((time, height, value) for time in times for height, value in temperatures.items())


def table(name, arguments):
    """Returns the rows that --csv prints for this table."""
    command = [os.environ["PROGRAM"], *arguments.split(), "--csv", name]
    command += "--latitude 50 --longitude 8 --altitude 0".split()
    printed = subprocess.run(command, check=True, stdout=subprocess.PIPE, text=True).stdout
    return list(csv.DictReader(io.StringIO(printed)))


def judged(layers):
    return [row for row in layers if row["verdict"] not in ("too_thin", "not_assessed")]
