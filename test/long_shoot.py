"""What large.py and large_pan.py share. It has no #! line, so it isn't run as a test."""
import os
import subprocess
import sys
import time

# A pass of this many frames runs for 14 minutes. Give a script another count to time a longer one.
FRAMES = int(sys.argv[1]) if len(sys.argv) > 1 else 20_000
STOP = FRAMES // 10  # The rig stands still for this long at each end.
UNCOUNTED = [FRAMES // 3, FRAMES // 2]  # fill drops these without counting them.


def progress(moment):
    return min(max(moment, STOP), FRAMES - STOP)


def shoot(name, moments, columns, row_at):
    """Writes a pass with a frame for each moment, and returns each moment's inode."""
    os.mkdir(name)
    inodes = {}
    with open(f"{name}/rig.csv", "w") as log:
        print("frame", columns, sep=",", file=log)
        for frame, moment in enumerate(moments):
            print(frame, *row_at(moment), sep=",", file=log)
            with open(f"{name}/{frame}.exr", "w") as file:
                print(moment, file=file)
                inodes[moment] = os.fstat(file.fileno()).st_ino
    return inodes


def shoot_passes(columns, row_at):
    """Shoots a reference, an early pass with drops, and a backward one at double speed."""
    moments = {
        "key": range(FRAMES),
        "fill": [at for at in range(-50, FRAMES) if at not in UNCOUNTED],
        "rim": range(FRAMES + 40, -1, -2),
    }
    return {name: shoot(name, moments[name], columns, row_at) for name in moments}


def line_up(*arguments, exit_code):
    """Runs the built program, checks its exit code, and returns its report."""
    started = time.monotonic()
    run = subprocess.run([os.environ["PROGRAM"], *arguments], capture_output=True, text=True)
    print(f"{' '.join(arguments)}: {FRAMES} frames took {time.monotonic() - started:.1f} s")
    assert run.returncode == exit_code, run
    return run.stdout


def check_sequences(passes, report, folder):
    """Checks that the drops are reported, and that each link is the frame shot at its number."""
    assert f"  gaps: {UNCOUNTED[0]}, {UNCOUNTED[1]}\n" in report, report
    for name, inodes in passes.items():
        links = os.scandir(f"{folder}/{name}")
        linked = {int(link.name.split(".")[1]): link.inode() for link in links}
        assert linked == {at: inode for at, inode in inodes.items() if 0 <= at < FRAMES}, name
