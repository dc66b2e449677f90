#!/usr/bin/env python3
"""Lines up long passes with the built program, and checks every link against how they were shot."""
import math
import os
import random
import subprocess
import sys
import time

# A pass of this many frames runs for 14 minutes. Give another count to time a longer one.
FRAMES = int(sys.argv[1]) if len(sys.argv) > 1 else 20_000
STOP = FRAMES // 10  # The rig stands still for this long at each end.
noise = random.Random(1)


def position(moment):
    travelled = min(max(moment, STOP), FRAMES - STOP)
    place = (2.0 * travelled, 300 * math.sin(travelled / 200), 50 * math.cos(travelled / 70))
    return [axis + noise.gauss(0, 0.02) for axis in place]


def shoot(name, moments):
    """Writes a pass with a frame for each moment, and returns each moment's inode."""
    os.mkdir(name)
    inodes = {}
    with open(f"{name}/rig.csv", "w") as log:
        print("frame,x,y,z", file=log)
        for frame, moment in enumerate(moments):
            print(frame, *position(moment), sep=",", file=log)
            with open(f"{name}/{frame}.exr", "w") as file:
                print(moment, file=file)
                inodes[moment] = os.fstat(file.fileno()).st_ino
    return inodes


uncounted = [FRAMES // 3, FRAMES // 2]
passes = {
    "key": shoot("key", range(FRAMES)),
    "fill": shoot("fill", [at for at in range(-50, FRAMES) if at not in uncounted]),
    "rim": shoot("rim", range(FRAMES + 40, -1, -2)),
}

started = time.monotonic()
run = subprocess.run(
    [os.environ["PROGRAM"], *passes, "--tolerance", "0.5", "--out", "lined"],
    capture_output=True,
    text=True,
)
print(f"{FRAMES} frames took {time.monotonic() - started:.1f} s")
assert run.returncode == 1, run
assert f"  gaps: {uncounted[0]}, {uncounted[1]}\n" in run.stdout, run.stdout

for name, inodes in passes.items():
    linked = {int(link.name.split(".")[1]): link.inode() for link in os.scandir(f"lined/{name}")}
    assert linked == {at: inode for at, inode in inodes.items() if 0 <= at < FRAMES}, name

# Every pass has rim's numbers, apart from fill's drops. A range far past the end is no slower.
resumed = [min(at for at in passes["rim"] if at > drop) for drop in uncounted]
for need, code, told in [
    (f"{resumed[0]}-{uncounted[1] - 1}x2", 0, "all there"),
    (f"{resumed[1]}-999999999999999x2", 1, f"key has no {FRAMES}"),
]:
    started = time.monotonic()
    cut = subprocess.run([*run.args, "--need", need], capture_output=True, text=True)
    print(f"--need {need} took {time.monotonic() - started:.1f} s")
    assert (cut.returncode, cut.stdout) == (code, f"{run.stdout}needed frames: {told}\n"), cut
