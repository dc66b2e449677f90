# lineup

A robotic camera can repeat one move several times, with different lighting on each pass. But a pass
may start early, run backward or go at another speed, so its frame numbers don't match the others'.

`lineup` is a Linux command that renumbers the passes' frames, so that equal numbers show the same
camera position. It works out each pass's start, speed and direction from the rig's logs, builds a
new sequence for each, and reports the frames that are missing or out of place. The sequences are
hard links, so they take no space, and your own frames are never changed.

It's proved that a frame is chosen for a number only if it was logged within your tolerance of the
reference's position there. The search that finds the frames' numbers is only tested, and has some
[limits](#limits). [A later section](#whats-proved-and-whats-only-tested) says just what's proved.

## Building it

You need the Stet toolchain. In this folder, these commands build the program and put it on your
shell's path:

    stet release -o out/lineup
    export PATH="$PWD/out:$PATH"

## Lining up passes

    lineup REFERENCE PASS... --tolerance DISTANCE [--out FOLDER]

Each pass is a folder of numbered frames, such as `take.0041.exr`, with the rig's log in `rig.csv`.
The log needs the columns `frame`, `x`, `y` and `z`. The first pass is the *reference*, and the others
take its numbers. The tolerance says how far a frame may be from the reference's position, in the
log's unit. The sequences go in the `--out` folder, which has to be on the same disk as the passes.
Without `--out`, the program only reports.

To try it, run this in an empty folder. It makes up a reference, `key`, and a pass, `fill`, that starts
early, runs backward at double speed, loses one frame and is knocked at another.

```sh
mkdir key fill
echo frame,x,y,z | tee key/rig.csv > fill/rig.csv
for n in $(seq 1 20); do echo $n > key/k$n.exr; echo $n,$((n * 5)),0,0 >> key/rig.csv; done
for n in $(seq 1 12); do echo $n > fill/f$n.exr; echo $n,$((130 - n * 10)),0,$((n == 9)) >> fill/rig.csv; done
rm fill/f5.exr
lineup key fill --tolerance 0.5 --out lined
```

It prints this report:

```text
key: the reference, 20 frames as 1-20
  outside the shared range: 1
fill: backward at speed 2, 8 frames as 2-20
  gaps: 8, 16
  stray: f9.exr is 1 from the reference's 8
  left out, outside the reference's move: its 1-2
shared range: 2-20
in every sequence: 2-6x2, 10-14x2, 18, 20
```

Now `lined/key/key.0002.exr` and `lined/fill/fill.0002.exr` show the same position.

### Reading the report

The report's numbers are the reference's, except that those after "its" are the pass's own. `2-6x2`
means every second number from 2 to 6.

- A *gap* is a number where a pass should have a frame, and has none. The numbers that a faster pass
  skips aren't gaps.
- A *stray* is a frame that's too far from the reference's position. It isn't linked, so it leaves a
  gap.
- The *shared range* is the part of the move that every sequence covers, though it may have gaps.
- The last line gives the numbers at which every sequence has a frame.

| Exit code | Meaning |
|-|-|
| 0 | The passes line up, with none of the flaws in the next row. |
| 1 | The sequences are built, but the report has gaps, strays, frames that a log lacks, frames that the reference skipped, a log that outlasts its files or files that outlast their log, or no number is in every sequence. |
| 2 | An argument or a pass can't be used, the reference doesn't move, or the output folder holds something else. No sequence was built. |
| 3 | Building or printing failed. Each sequence is whole or missing. Once the cause is mended, running it again finishes the job. |

With `--need`, 0 and 1 go by [the needed frames](#checking-the-frames-that-a-cut-needs).

### Logs and frame files

`--log NAME` chooses another name for the logs, and `--extension EXT` picks the frames in folders that
have several kinds. A log's other columns are ignored, unless they're angles that you ask to
[compare](#comparing-where-the-camera-points).

A frame file with no bytes, as a full card can leave, is a dropped frame. It's listed as "left out,
empty", and is never linked or removed. A pass with only empty frames is refused.

If a log has frames numbered above its folder's highest frame file, empty or not, the report says that
the log outlasts its files, and lists them. The camera may have missed a frame and closed up its
numbers, and then the links after the drop show the wrong position. They're still built, so check
that pass.

If a pass has frame files numbered above its log's highest row, even empty ones, the report says that
its files outlast its log, and lists them. The log may count from 0 beside files that count from 1, or
have missed a row and counted on, so check that pass too. Files below the lowest row get no such line.

The reference has to move. If every row of its log matches its lowest-numbered row, the run is
refused, with or without `--out`. So a pan on the spot needs `--angle-tolerance`.

## Checking the frames that a cut needs

`--need` gives the reference's numbers that the cut uses, as one run: `7`, `3-8`, `-2-3`, or `1-9x2`
for every second number. `1-10x2` means the same as `1-9x2`. Each number has up to 15 digits. The
sequences are still built in full, and the report gains a last line. With the passes above:

```sh
lineup key fill --tolerance 0.5 --need 10-14x2 | tail -n 1
lineup key fill --tolerance 0.5 --need 10-20x2 | tail -n 1
```

```text
needed frames: all there
needed frames: fill has no 16
```

The second gives the lowest needed number that some sequence lacks, and the first pass on the command
line that lacks it, counting the reference. It may be a gap, a number that a faster pass skips, or
one beyond an end of the pass.

The exit code is 1 if a needed number is lacking. If they're all there it's 0, and trouble elsewhere
is only listed. But a log that outlasts its files, or files that outlast their log, still make it 1,
since the wrong pictures may be at the needed numbers.

## Comparing where the camera points

`--angle-tolerance` gives the allowance for angles, from 0 to 180 degrees. It compares those of `pan`,
`tilt` and `roll` that the reference's log has. There has to be one, and every pass's log needs them
all. A frame then matches only if its position is within the tolerance and each angle is within the
allowance, the short way round: 359.9 and 0.1 are 0.2 apart. Angles count as positions do in finding
a pass's start, speed, direction and drops.

This shoots a pan on the spot, a pass that runs backward and is tipped at one frame, and a pass whose
head had slipped in tilt:

```sh
mkdir sun sky haze
echo frame,x,y,z,pan,tilt | tee sun/rig.csv sky/rig.csv > haze/rig.csv
for n in $(seq 1 10); do
  echo $n | tee sun/$n.exr sky/$n.exr > haze/$n.exr
  echo $n,0,0,1500,$((340 + n * 4)),0 >> sun/rig.csv
  echo $n,0,0,1500,$((24 - n * 4)),$((n == 3)) >> sky/rig.csv
  echo $n,0,0,1500,$((340 + n * 4)),5 >> haze/rig.csv
done
lineup sun sky haze --tolerance 0.5 --angle-tolerance 0.1
```

```text
sun: the reference, 10 frames as 1-10
sky: backward at speed 1, 9 frames as 1-10
  gaps: 8
  stray: 3.exr is 0 from the reference's 8, tilt off by 1
haze: no frame matches the reference
  never at the reference's angles: its 1 is closest, to the reference's 1, tilt off by 5
  left out, outside the reference's move: its 1-10
angles compared: pan, tilt
shared range: none
in every sequence: none
```

"Never at the reference's angles" is for a pass whose log reaches the reference's positions and never
matches there. Of the pairs of rows that are within the tolerance, it gives the one whose largest
angle difference is least, so you can tell whether to loosen the allowance or shoot again.

## Limits

The program knows a move only from its logs, so there are things that it can't tell. Many of these
give no warning, and the exit code may be 0.

### Start, speed and direction

- A speed has to be a ratio of whole numbers up to 10, such as 2, 1/2 or 5/4.
- A move that's the same both ways is taken as forward, even if the pass ran backward. But it may be
  taken as backward if the logs start or end in mid-move and more of it matches that way, or if the
  move is short and the logs are coarse.
- On a move that comes back at another speed, a pass that stops at the turn or soon after may be
  linked in reverse as the way back. An uncounted drop on the reference's way out can cause that.
- A move that repeats itself, such as a steady pan or orbit through several turns, fits in several
  places that are a whole turn apart. Where they all fit, the one that links the most frames is
  taken. That can still be a whole turn out if a pass covers only part of the move or runs on beyond
  it, since a wrong turn may then link as many or more.
- Where the rig's error is as large as a frame's travel, a frame may get a neighbor's number, and a
  lag may be reported as a gap. Each linked frame is still within the tolerance.
- In a slower pass, a shake at every second frame may put the links half a frame out.
- A long stall can cost the good frames beyond it.

### Uncounted drops

An *uncounted drop* is a frame that's missing from both the folder and the log, with no hole in their
numbers. It shows only as a jump in position. In this list, a turn by the allowance counts as much as
a move by the tolerance.

- A drop can be missed unless it has three frames on each side, and three links between it and each
  end of the move.
- Its jump has to be well above the rig's noise, and over a twentieth of the tolerance. Noise or a
  steady error in one angle, or in the position, can hide a small jump in another.
- With an allowance of 75 degrees or more, a drop in a pan of a whole turn or more can be missed. In
  a slow pan, that can happen with a smaller allowance too.
- A drop of a whole turn's frames can't be seen at all in a move that repeats itself.
- A drop in a pause or a slow stretch is found if the rig then moves by over a tenth of the tolerance
  in a frame, and well above its noise. The gap may be put anywhere in the pause. A drop just beside
  a pause may be reported twice, at the cost of a frame in the pause.
- If a pass begins or ends less than twice the tolerance from a rest, a drop there may be taken for
  the rig's swaying.
- A drop can be missed if there are under three good frames between it and a knock or another drop.
  Even with three, those may hide a jump that's only just above the noise, or move a gap in a slow
  stretch, at a turn, or at speed 1/3 or less. A knock along the path may pass for a drop, or undo one.
- A jump that's undone within 50 frames is taken for a push and not a drop. So if the reference and a
  pass each drop a frame that close together, the frames in between are taken at their numbers.
- Drops at a strict interval of up to 10 frames pass for a change of speed if they have under three
  good frames between them. They may also if the true speed isn't a whole number or one over that.
- A drop in the reference goes unnoticed if no pass has a frame due there. A faster pass's frame
  there may be a stray, or be linked at the next number with no sign. Such a drop doesn't fail
  `--need`, though the cut jumps there. A long run of them can cost the good frames beyond it.

### Logs and files

- File N is taken for the log's row N, which is the row whose `frame` is N. If a camera closes up its
  file numbers after a drop and shoots one more frame, nothing shows it.
- The program doesn't notice a pass whose rig never moved, a log that was copied from another pass,
  or a frame counter that wraps.
- Angles are only compared with `--angle-tolerance`. They're compared one by one, so two different
  sets of them that aim the camera alike don't match.
- A log is refused if two columns have one name, even in different cases, or if a cell has a stray
  quote. That goes for the columns that are otherwise ignored too.

## What's proved and what's only tested

The program first searches the logs to *pair* each pass's frames with the reference's numbers. Then
it *chooses* the paired frames that will be linked.

The search is only tested. So it's proved that a chosen frame is within the tolerance, but not that it
has the right number, or that a drop which the log didn't count leaves a gap. Where neighboring frames
are within the tolerance of each other, a wrong number can get exit code 0 and "all there".

The proofs start from the logs and the files' names and sizes as they were read, and trust that the
file numbered N was shot at the log's row for frame N. They don't rule out a panic.

### Proved about the sequences

- A frame is chosen for a sequence only if its logged position is within the tolerance of the
  reference's for that number, and each compared angle is within the allowance. Every paired frame
  that has a file and is that close is chosen.
- Two angles are within the allowance exactly when some number of whole turns brings them that
  close, and two that differ only by whole turns are kept as the same angle.
- A sequence is wholly forward or wholly reversed, and uses no frame twice.
- No file is chosen that was empty when its folder was listed. Elsewhere in this list, and for the
  exit code, an empty file counts as missing, except where a log's end is compared with its files'.
- Losing a frame's file changes no other frame's number, as long as the log is unchanged.
- The gaps are exactly the reference's logged numbers where a frame was due and none was chosen. A
  frame is due at each paired number, and in between at each step of the pass's speed, such as every
  second number at speed 2.
- Wherever a sequence jumps by more than its speed, there's a gap inside the jump, or a number that
  the reference didn't log.
- Every frame's file is chosen, a stray or left out. The strays are exactly the paired frames that
  have a file and don't match.

### Proved about the report and the exit code

- The shared range is exactly the numbers that lie between every sequence's first and last frames,
  and the numbers "in every sequence" are exactly those at which each has a frame.
- The frames by which a log outlasts its files are exactly those that it numbers above every file,
  and the files that outlast a log are exactly those numbered above every row.
- A list is cut into runs that name just its numbers. Printing those is only tested.
- Passes are lined up exactly when the reference moves by more than the tolerance, or turns by more
  than the allowance. If it doesn't, nothing is built and the exit code is 2.
- Once the command line is accepted, the exit code is never 0 if a log or its files outlast the
  other, or if the reference doesn't move.
- Without `--need`, a run that finishes exits with 0 if all of these hold, and otherwise with 1:
  - There's no gap or stray, and some number is in every sequence.
  - Every frame's file is in its log, and neither a log nor its files outlast the other.
  - The reference's log skips no number.
  - No frame that was due to get a number is left out between two paired ones.
- With `--need`, a run that finishes exits with 0 if every sequence has a chosen frame at every needed
  number and neither a log nor its files outlast the other, and otherwise with 1. The lowest number
  that's lacking is found, with the first pass that lacks it. Reading the range and printing that line
  are only tested.

### Proved about the files

These hold provided that the system does what it's asked.

- Each link is made from a chosen frame's file, and named for that frame's number, with its sign and
  padding. The number can be read back from the name.
- A sequence is given its name only after all of its links are made and synced.
- The program writes no file's contents and replaces no name. All that it removes is its working
  folder, `.lineup-unfinished` in the output folder, with whatever that holds.

### Only tested

- Tests cover reading the command line, logs and file names, and check that the command then runs
  each proved step on them, with your tolerance and allowance. That includes which angles are
  compared, that none is without the option, and that whole turns don't change how one is rounded.
- They check that no file with bytes is taken for an empty one, and that a pass with only empty frames
  is refused.
- They check which frames are paired. That includes finding the start, speed and direction, finding
  uncounted drops even beside a knock, opening no gap for a sway, and taking the whole turn that links
  the most.
- They check which angles a stray's line gives, and the closest pair of a pass whose head had slipped.
  That search is compared with trying every pair.
- They check the report's wording, and that each list is printed on the right line. Random shoots are
  run through the whole program, and its folders, lists and exit code are compared with how they were
  shot.
- Random shoots are run with `--need` and without, to check that it changes no link and no other line.
- Tests check that with `--out`, exit code 0 or 1 means that every sequence's folder is there. That
  includes telling whether the output folder already holds what this run would build.
- Simulations check that the output survives a crash, a power cut or a second run at the same time.

## Speed

Three passes of a 20,000-frame move take about 2 seconds, and of a 200,000-frame move about 20.
A pan on the spot takes about as long.

## Changing it

NOTES.md has the rules that a change has to keep. Check them with `stet prove --thorough`, and then
`stet test --thorough --scripts`, which also runs the examples on this page.

In src/, main.stet reads the passes and hands them to lineup.stet. The search begins in align.stet,
sequence.stet chooses the links, output.stet builds them, and report.stet words the report. The tests
of the whole command are in main.tests and command/.
