# lineup

Renumbers the frame folders of repeated camera moves, so that equal numbers show the same camera
position, whatever each pass's start, speed and direction. The new sequences are hard links, so they
take no space, and they have to be on the same disk as the passes.

Build it with `stet release -o out/lineup`.

## Running it

    lineup REFERENCE PASS... --tolerance DISTANCE [--out FOLDER]

Each pass is a folder of numbered frames, such as `take.0041.exr`, with the rig's log in `rig.csv`.
The log has the columns `frame`, `x`, `y` and `z`, and any others are ignored. The tolerance is the
allowed distance, in the log's unit. Without `--out`, it only reports. `--log NAME` chooses another
name for the logs, and `--extension EXT` picks the frames in folders that have several kinds.

This shoots a reference, and a pass that starts early, runs backward at double speed, loses one
frame and is knocked at another:

```sh
mkdir key fill
echo frame,x,y,z | tee key/rig.csv > fill/rig.csv
for n in $(seq 1 20); do touch key/k$n.exr; echo $n,$((n * 5)),0,0 >> key/rig.csv; done
for n in $(seq 1 12); do touch fill/f$n.exr; echo $n,$((130 - n * 10)),0,$((n == 9)) >> fill/rig.csv; done
rm fill/f5.exr
lineup key fill --tolerance 0.5 --out lined
```

```text
key: the reference, 20 frames as 1-20
  outside the shared range: 1
fill: backward at speed 2, 8 frames as 2-20
  gaps: 8, 16
  stray: f9.exr is 1 from the reference's 8
  left out, outside the reference's move: its 1-2
shared range: 2-20
in every sequence: 2-6x2, 10-14x2, 18, 20
```

Now `lined/key/key.0002.exr` and `lined/fill/fill.0002.exr` show the same position. The report's
numbers are the reference's, except that those after "its" are the pass's own. `2-6x2` is every
second number from 2 to 6.

| Exit code | Meaning |
|-|-|
| 0 | The passes line up, and nothing was dropped or strayed. |
| 1 | The sequences are built, but the report has gaps, strays, frames that a log lacks or frames that the reference skipped, or no number is in every sequence. |
| 2 | An argument or a pass can't be used, or the output folder holds something else. No sequence was built. |
| 3 | Building or printing failed. Each sequence is whole or missing, and running it again finishes the job. |

## How sure it is

Proved:

- A frame is chosen for a sequence only if its logged position is within the tolerance of the
  reference's for that number. Every paired frame that has a file and is that close is chosen.
- A missing file changes no other frame's number. At any speed, the gaps are exactly the reference's
  numbers where a frame was due and none was chosen. One is due at each paired frame, and then at
  each step of the pass's speed until the next.
- Wherever a sequence jumps by more than its speed, there's a gap inside the jump, or a number that
  the reference didn't log.
- A sequence is wholly forward or wholly reversed, and uses no frame twice.
- The shared range is exactly the numbers that lie between every sequence's first and last frames.
- The program writes no file's contents and replaces no name. All that it removes is its own hidden
  working folder.

Only tested: reading logs and file names; pairing frames with the reference's, which includes finding
the start, speed and direction, and drops that are missing from the log too; naming the links;
wording the report; and surviving a crash, a power cut or a second run at the same time.

Three passes of a 20,000-frame move take about 2 seconds, and of a 200,000-frame move about 20.
