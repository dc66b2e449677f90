# Reviews

## 2027-01-09, after `--need` was added

I ran about 18,000 generated shoots through the built program, and compared the links with how they
were shot. They had straight, eased, curved and stepped moves, pans, rests, speeds from 1/4 to 4 in
both directions, noise, knocks, and counted and uncounted drops in the pass or the reference. I also
tried odd logs, names, links and `--need` ranges, a replaced frame, a full standard output, the
output as input, 20 kills each followed by three runs at once, and passes of 200,000 frames.

I saw no panic, no lost file and no link beyond the tolerance. Bugs 1 to 3 each give wrong numbers.
In all three, the tolerance is wide enough that a neighboring frame matches too.

The inputs below use this function and this reference. Each frame's file holds the x that it was
shot at.

```sh
shoot() {  # Takes a name, and reads a line "x z" for each frame.
  mkdir $1; echo frame,x,y,z > $1/rig.csv; n=0
  while read x z; do n=$((n + 1)); echo $x > $1/$n.exr; echo $n,$x,0,${z:-0} >> $1/rig.csv; done
}
seq 100 | shoot key
```

### Bug 1: a knock hides an uncounted drop near it, and the later frames shift

The pass is knocked at 60 to 63, is exact again for six frames, and then drops 70 without counting it.

```sh
seq 100 | awk '$1 != 70 { print $1, ($1 >= 60 && $1 <= 63) * 5 }' | shoot fill
lineup key fill --tolerance 1.5 --need 65-90 --out lined1
```

**Right:** `gaps: 60-63, 70`, `needed frames: fill has no 70` and exit code 1, with the later frames
at their own numbers. SPEC.md says that a drop leaves a reported gap and never shifts its successors.
NOTES.md asks for three frames on each side and a jump well above the noise and a twentieth of the
tolerance. Here there's no noise, and the jump is two thirds of the tolerance. Without the knock, the
program does report the gap at 70.

**Seen:** `gaps: 60-63`, `needed frames: all there` and exit code 0. `fill.0070.exr` was shot at 71,
and all 30 frames from there on are one out. In other slow shoots, a knock of four frames or more hid
a drop up to 12 frames from it, on either side.

### Bug 2: a shake in a half-speed pass moves the later frames half a frame

Nothing is dropped. The pass is off in z at every second frame from its 127 to its 139.

```sh
seq 1 0.5 100 | awk '{ print $1, (NR >= 127 && NR <= 139 && NR % 2) * 5 }' | shoot slow
lineup key slow --tolerance 0.6 --need 80-90 --out lined2
```

**Right:** seven strays, `gaps: 64-70`, and from 71 on the frames that were shot exactly at the
reference's positions. NOTES.md's rule 4 gives them those numbers, and says that only frames that
land on one of the reference's get a number.

**Seen:** four strays, `gaps: 64-67`, `needed frames: all there` and exit code 0. All 32 links from 68
on are to the frames in between, so `slow.0080.exr` was shot at 80.5, and the exact frame is left out.
The sequence has no 100. Seven strays at uneven intervals can do the same.

### Bug 3: a double-speed pass's frame at the reference's uncounted drop is linked, with exit code 0

The reference drops 51 without counting it, and the pass has a frame there.

```sh
seq 100 | awk '$1 != 51' | shoot short
seq 1 2 99 | shoot fast
lineup short fast --tolerance 1.5 --out lined3
```

**Right:** the pass's 26, shot at 51, is left out and listed, and the exit code is 1. NOTES.md says
so of a reference's uncounted drop where a pass has a frame due. `lineup short key` does just that.

**Seen:** exit code 0, with nothing listed. The pass's 26 is linked as `fast.0051.exr`, though the
reference's 51 was shot at 52. The only sign is `in every sequence: 1-51x2, 52-98x2`.

### Bug 4 (minor): a log is refused for the names of columns that are ignored

```sh
seq 100 | shoot timed
sed -i '1s/$/,t,T/; 2,$s/$/,0,2.8/' timed/rig.csv
lineup key timed --tolerance 0.5
```

**Right:** exit code 0, since README.md says that any other columns are ignored.

**Seen:** exit code 2, with `two columns have the same name, on line 1`. Two columns named `note` do
the same.

### For the owner to decide

I ran each of these. They follow the written rules, but could hurt a user. No rule names the first
four.

- **A log that closes up its numbers.** If the log misses row 50 and counts on from there while the
  camera keeps every frame, the 50 later pictures are one out. The last file is "not in its log",
  which fails a plain run, but `--need 60-90` exits with 0. So does a log that counts from 0 beside
  files that count from 1, where every picture is one out. Should files that outlast their log fail
  `--need`, as a log that outlasts its files does?
- **A pass whose rig never moved.** If it was left at the end of the move
  (`yes 100 | head -100 | shoot parked`), it's "forward at speed 1, 1 frame as 100", with exit code 0.
  Left at the start or the middle, it exits with 1. Should it be refused, as a still reference is?
- **A frame counter that wraps** from 9999 to 1, in both files and log. The 39 frames before the wrap
  were called "outside the reference's move", with exit code 0.
- **A stray quote in an ignored column,** as in a pan of `12°30'15"`, gets the log refused as bad CSV.
- **A log that outlasts its files** still ends the report with "needed frames: all there", though the
  exit code is 1. In my shoot every needed picture was one out, so keeping the 1 looks right.
- **A camera that closes up its numbers and shoots one more frame** shows no sign at all. 51 of 100
  pictures were one out, with exit code 0.
- **An uncounted drop in the reference, inside the needed range,** exits with 0 under `--need`, though
  the cut jumps there.
- **Uncounted drops that README.md says can be missed** all exit with 0 and no gap. One of under a
  twentieth of the tolerance shifted 49 frames, one 30 frames from the reference's own shifted 30, and
  one near the end shifted 2. Dropping every tenth frame passed for speed 10/9, and linked 10 of 90.
- **A move that's the same both ways,** shot backward, is built in reverse, and **a part of a
  repeated orbit** is built a whole turn out. Both exit with 0, and nothing says that it was a guess.
