#!/usr/bin/env python3
"""Lines up long passes with the built program, and checks every link against how they were shot."""
import math
import random

from long_shoot import FRAMES, UNCOUNTED, check_sequences, line_up, progress, shoot_passes

noise = random.Random(1)


def position(moment):
    travelled = progress(moment)
    place = (2.0 * travelled, 300 * math.sin(travelled / 200), 50 * math.cos(travelled / 70))
    return [axis + noise.gauss(0, 0.02) for axis in place]


passes = shoot_passes("x,y,z", position)
arguments = [*passes, "--tolerance", "0.5", "--out", "lined"]
report = line_up(*arguments, exit_code=1)
check_sequences(passes, report, "lined")

# Every pass has rim's numbers, apart from fill's drops. A range far past the end is no slower.
resumed = [min(at for at in passes["rim"] if at > drop) for drop in UNCOUNTED]
for need, exit_code, told in [
    (f"{resumed[0]}-{UNCOUNTED[1] - 1}x2", 0, "all there"),
    (f"{resumed[1]}-999999999999999x2", 1, f"key has no {FRAMES}"),
]:
    for_cut = line_up(*arguments, "--need", need, exit_code=exit_code)
    assert for_cut == f"{report}needed frames: {told}\n", for_cut
