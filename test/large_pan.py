#!/usr/bin/env python3
"""Lines up a long pan on the spot with the built program, beside a pass whose head had slipped."""
import math
import os
import random
import subprocess
import sys
import time

# Give another count to time a longer one.
FRAMES = int(sys.argv[1]) if len(sys.argv) > 1 else 20_000
STOP = FRAMES // 10  # The head stands still for this long at each end.
noise = random.Random(1)


def pose(moment, slip):
    turned = min(max(moment, STOP), FRAMES - STOP)
    place = [axis + noise.gauss(0, 0.02) for axis in (100, 200, 1500)]
    angles = (0.3 * turned, 20 * math.sin(turned / 700), slip)
    return place + [round(angle + noise.gauss(0, 0.004), 6) for angle in angles]


def shoot(name, moments, slip=0):
    """Writes a pass with a frame for each moment, and returns each moment's inode."""
    os.mkdir(name)
    inodes = {}
    with open(f"{name}/rig.csv", "w") as log:
        print("frame,x,y,z,pan,tilt,roll", file=log)
        for frame, moment in enumerate(moments):
            print(frame, *pose(moment, slip), sep=",", file=log)
            with open(f"{name}/{frame}.exr", "w") as file:
                print(moment, file=file)
                inodes[moment] = os.fstat(file.fileno()).st_ino
    return inodes


def line_up(*arguments):
    started = time.monotonic()
    run = subprocess.run(
        [os.environ["PROGRAM"], *arguments, "--tolerance", "0.5", "--angle-tolerance", "0.1"],
        capture_output=True,
        text=True,
    )
    print(f"{FRAMES} frames took {time.monotonic() - started:.1f} s")
    assert run.returncode == 1, run
    return run.stdout


uncounted = [FRAMES // 3, FRAMES // 2]
passes = {
    "key": shoot("key", range(FRAMES)),
    "fill": shoot("fill", [at for at in range(-50, FRAMES) if at not in uncounted]),
    "rim": shoot("rim", range(FRAMES + 40, -1, -2)),
}

report = line_up(*passes, "--out", "lined")
assert f"  gaps: {uncounted[0]}, {uncounted[1]}\n" in report, report

for name, inodes in passes.items():
    linked = {int(link.name.split(".")[1]): link.inode() for link in os.scandir(f"lined/{name}")}
    assert linked == {at: inode for at, inode in inodes.items() if 0 <= at < FRAMES}, name

# Every row of this one is within the tolerance of every row of the reference's.
shoot("slipped", range(FRAMES), slip=5)
report = line_up("key", "slipped")
assert "  never at the reference's angles: its " in report and "roll off by 4.9" in report, report
