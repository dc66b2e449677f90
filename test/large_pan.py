#!/usr/bin/env python3
"""Lines up a long pan on the spot with the built program, beside a pass whose head had slipped."""
import math
import random

from long_shoot import FRAMES, check_sequences, line_up, progress, shoot, shoot_passes

COLUMNS = "x,y,z,pan,tilt,roll"
TOLERANCES = ["--tolerance", "0.5", "--angle-tolerance", "0.1"]
noise = random.Random(1)


def pose(moment, slip=0):
    turned = progress(moment)
    place = [axis + noise.gauss(0, 0.02) for axis in (100, 200, 1500)]
    angles = (0.3 * turned, 20 * math.sin(turned / 700), slip)
    return place + [round(angle + noise.gauss(0, 0.004), 6) for angle in angles]


passes = shoot_passes(COLUMNS, pose)
report = line_up(*passes, "--out", "lined", *TOLERANCES, exit_code=1)
check_sequences(passes, report, "lined")

# Every row of this one is within the tolerance of every row of the reference's.
shoot("slipped", range(FRAMES), COLUMNS, lambda moment: pose(moment, slip=5))
report = line_up("key", "slipped", *TOLERANCES, exit_code=1)
assert "  never at the reference's angles: its " in report and "roll off by 4.9" in report, report
