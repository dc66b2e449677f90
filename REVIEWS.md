# Reviews

## 2027-01-09, after `--need` was added

I ran about 18,000 generated shoots through the built program, and compared the links with how they
were shot. They had straight, eased, curved and stepped moves, pans, rests, speeds from 1/4 to 4 in
both directions, noise, knocks, and counted and uncounted drops in the pass or the reference. I also
tried odd logs, names, links and `--need` ranges, a replaced frame, a full standard output, the
output as input, 20 kills each followed by three runs at once, and passes of 200,000 frames.

I saw no panic, no lost file and no link beyond the tolerance. Bugs 1 to 3 each give wrong numbers.
In all three, the tolerance is wide enough that a neighboring frame matches too.

The inputs below use this function and this reference. Each frame's file holds the x that it was
shot at.

```sh
shoot() {  # Takes a name, and reads a line "x z" for each frame.
  mkdir $1; echo frame,x,y,z > $1/rig.csv; n=0
  while read x z; do n=$((n + 1)); echo $x > $1/$n.exr; echo $n,$x,0,${z:-0} >> $1/rig.csv; done
}
seq 100 | shoot key
```

### Bug 1: a knock hides an uncounted drop near it, and the later frames shift

The pass is knocked at 60 to 63, is exact again for six frames, and then drops 70 without counting it.

```sh
seq 100 | awk '$1 != 70 { print $1, ($1 >= 60 && $1 <= 63) * 5 }' | shoot fill
lineup key fill --tolerance 1.5 --need 65-90 --out lined1
```

**Right:** `gaps: 60-63, 70`, `needed frames: fill has no 70` and exit code 1, with the later frames
at their own numbers. SPEC.md says that a drop leaves a reported gap and never shifts its successors.
NOTES.md asks for three frames on each side and a jump well above the noise and a twentieth of the
tolerance. Here there's no noise, and the jump is two thirds of the tolerance. Without the knock, the
program does report the gap at 70.

**Seen:** `gaps: 60-63`, `needed frames: all there` and exit code 0. `fill.0070.exr` was shot at 71,
and all 30 frames from there on are one out. In other slow shoots, a knock of four frames or more hid
a drop up to 12 frames from it, on either side.

### Bug 2: a shake in a half-speed pass moves the later frames half a frame

Nothing is dropped. The pass is off in z at every second frame from its 127 to its 139.

```sh
seq 1 0.5 100 | awk '{ print $1, (NR >= 127 && NR <= 139 && NR % 2) * 5 }' | shoot slow
lineup key slow --tolerance 0.6 --need 80-90 --out lined2
```

**Right:** seven strays, `gaps: 64-70`, and from 71 on the frames that were shot exactly at the
reference's positions. NOTES.md's rule 4 gives them those numbers, and says that only frames that
land on one of the reference's get a number.

**Seen:** four strays, `gaps: 64-67`, `needed frames: all there` and exit code 0. All 32 links from 68
on are to the frames in between, so `slow.0080.exr` was shot at 80.5, and the exact frame is left out.
The sequence has no 100. Seven strays at uneven intervals can do the same.

### Bug 3: a double-speed pass's frame at the reference's uncounted drop is linked, with exit code 0

The reference drops 51 without counting it, and the pass has a frame there.

```sh
seq 100 | awk '$1 != 51' | shoot short
seq 1 2 99 | shoot fast
lineup short fast --tolerance 1.5 --out lined3
```

**Right:** the pass's 26, shot at 51, is left out and listed, and the exit code is 1. NOTES.md says
so of a reference's uncounted drop where a pass has a frame due. `lineup short key` does just that.

**Seen:** exit code 0, with nothing listed. The pass's 26 is linked as `fast.0051.exr`, though the
reference's 51 was shot at 52. The only sign is `in every sequence: 1-51x2, 52-98x2`.

### Bug 4 (minor): a log is refused for the names of columns that are ignored

```sh
seq 100 | shoot timed
sed -i '1s/$/,t,T/; 2,$s/$/,0,2.8/' timed/rig.csv
lineup key timed --tolerance 0.5
```

**Right:** exit code 0, since README.md says that any other columns are ignored.

**Seen:** exit code 2, with `two columns have the same name, on line 1`. Two columns named `note` do
the same.

### For the owner to decide

I ran each of these. They follow the written rules, but could hurt a user. No rule names the first
four.

- **A log that closes up its numbers.** If the log misses row 50 and counts on from there while the
  camera keeps every frame, the 50 later pictures are one out. The last file is "not in its log",
  which fails a plain run, but `--need 60-90` exits with 0. So does a log that counts from 0 beside
  files that count from 1, where every picture is one out. Should files that outlast their log fail
  `--need`, as a log that outlasts its files does?
- **A pass whose rig never moved.** If it was left at the end of the move
  (`yes 100 | head -100 | shoot parked`), it's "forward at speed 1, 1 frame as 100", with exit code 0.
  Left at the start or the middle, it exits with 1. Should it be refused, as a still reference is?
- **A frame counter that wraps** from 9999 to 1, in both files and log. The 39 frames before the wrap
  were called "outside the reference's move", with exit code 0.
- **A stray quote in an ignored column,** as in a pan of `12°30'15"`, gets the log refused as bad CSV.
- **A log that outlasts its files** still ends the report with "needed frames: all there", though the
  exit code is 1. In my shoot every needed picture was one out, so keeping the 1 looks right.
- **A camera that closes up its numbers and shoots one more frame** shows no sign at all. 51 of 100
  pictures were one out, with exit code 0.
- **An uncounted drop in the reference, inside the needed range,** exits with 0 under `--need`, though
  the cut jumps there.
- **Uncounted drops that README.md says can be missed** all exit with 0 and no gap. One of under a
  twentieth of the tolerance shifted 49 frames, one 30 frames from the reference's own shifted 30, and
  one near the end shifted 2. Dropping every tenth frame passed for speed 10/9, and linked 10 of 90.
- **A move that's the same both ways,** shot backward, is built in reverse, and **a part of a
  repeated orbit** is built a whole turn out. Both exit with 0, and nothing says that it was a guess.

## 2027-01-09, a second look

The program hasn't changed since the review above, so its bugs stand. This one looked where that one
didn't. I ran about 37,000 generated shoots through the built program: moves that retrace their path
or swing, a rig that sways or creeps in a rest, a trip home with the camera rolling, stalls, bursts
and clusters of uncounted drops, and logs with holes or false rows. I also tried 5,000 small logs
with extreme numbers and angles, speeds beyond the limits, names that aren't UTF-8, an output path
through links and `..`, a log cut short, and a frame that changed during a run.

I saw no panic and no lost file. There are four new bugs, all in how frames are paired. All but bug 6
show at a tolerance below a frame's travel. The inputs use `shoot` from above.

### Bug 5: one uncounted drop reverses a pass, if the move comes back at another speed

The move goes out in 60 frames and comes back in 30, so it isn't the same both ways. The pass repeats
it exactly. The reference drops its 45th frame without counting it.

```sh
{ seq 0 60; seq 58 -2 0; } > trip
sed 45d trip | shoot hero
shoot matte < trip
lineup hero matte --tolerance 0.1 --need 65-85 --out lined5
```

**Right:** `forward at speed 1, 90 frames as 1-90`, with the pass's 45 left out and listed, by
NOTES.md's rule 4 and its line on a reference's uncounted drop. The program does that if the drop is
the 40th frame.

**Seen:** `backward at speed 1/2, 31 frames as 60-90`, `needed frames: all there` and exit code 0.
The pass's way out is linked, in reverse, as the reference's way back: `matte.0070.exr` is its 41,
and not its 71. The other 60 frames aren't linked. Without `--need` the exit code is 1, for gaps and
strays that the pass doesn't have.

A drop in the pass does it too. With a longer move, this gives `backward at speed 1`:

```sh
{ seq 0 0.5 60; seq 59.75 -0.25 0; } > crawl
awk 'NR % 2' crawl | shoot plate
sed 147d crawl | shoot glow  # half speed, with one uncounted drop
lineup plate glow --tolerance 0.1
```

Of 1,500 noiseless moves that came back at 1/2, 3/2, 2, 3 or 4 times the speed, with one drop at
random, 231 had wrong or missing links if the drop was the reference's, and 78 if it was the pass's.
Without a drop, none of those whole passes did.

### Bug 6: two uncounted drops in a short pass hide each other, with exit code 0

There's no noise and no knock. The pass drops 12 and 25 without counting them.

```sh
seq 36 | shoot brief
seq 36 | awk '$1 != 12 && $1 != 25' | shoot rim
lineup brief rim --tolerance 1.5 --out lined6
```

**Right:** `34 frames as 1-36`, `gaps: 12, 25` and exit code 1. SPEC.md says that a drop leaves a
reported gap and never shifts its successors. Each has 11 or more exact frames on both sides, and its
jump is two thirds of the tolerance. Either drop alone is found.

**Seen:** `34 frames as 2-35`, no gap and exit code 0. 22 of the 34 links are one out, so
`rim.0002.exr` was shot at 1 and `rim.0035.exr` at 36. In a move of 24 frames, 14 of the 55 pairs of
drops that I tried did this. In one of 48, no pair did, but drops at 11, 17, 30 and 42 did with a
tolerance of 2.5.

### Bug 7: an exact half-speed pass that stops early is reversed, with no drop at all

An eased move goes out in 48 frames and comes back in 96. The pass shoots it forward at half speed,
and stops 18 frames into the way back.

```sh
ease() {
  awk '{ u = $1 <= 48 ? $1 / 48 : (144 - $1) / 96; printf "%.3f\n", 480 * u * u * (3 - 2 * u) }'
}
seq 0 144 | ease | shoot eased
seq 0 0.5 66 | ease | shoot early
lineup eased early --tolerance 0.1 --out lined7
```

**Right:** `forward at speed 1/2, 67 frames as 1-67` and exit code 0, by NOTES.md's rule 4. Every
frame that lands is then exact, and a tolerance of 0.5 gives just that.

**Seen:** `backward at speed 1, 97 frames as 49-145`, `gaps: 13-48`, 36 strays and exit code 1. The
way out is linked in reverse as the way back, so `--need 70-140` says "all there" and exits with 0.

### Bug 8: a rig that sways in a rest, well within the tolerance, loses good frames

Nothing is dropped. The rig stops for 100 frames, sways in z as it settles, and moves on. It sways
less in the pass. Each of the pass's rows is within 0.13 of the reference's row with the same number.

```sh
sway() {
  seq 50; seq 100 | awk -v size=$1 '{ printf "50 %.3f\n", size * 0.95 ^ $1 * sin($1) }'; seq 51 70
}
sway 0.2 | shoot main
sway 0.05 | shoot calm
lineup main calm --tolerance 0.5 --out lined8
```

**Right:** `170 frames as 1-170` and exit code 0, as `lineup calm main` gives. NOTES.md allows a
neighbor's number where the rig's error is as large as a frame's travel. But these are 25 out, and
the last 20 frames are exact and a whole unit apart.

**Seen:** `125 frames as 1-150`, `gaps: 51-75, 151-170`, 20 strays and exit code 1. The whole move
after the rest is missing from the sequence. Of 800 random shoots with such a sway, 45 had false gaps.

### For the owner to decide

I ran each of these too.

- **A pass that shoots only the way out** of bug 5's move (`seq 0 60 | shoot half`) is linked in
  reverse as `hero`'s way back, at speed 1/2, and exits with 0 even without `--need`. Its log does
  fit there exactly, but nothing says that there was another reading.
- **A long stall, or a long run of uncounted drops in the reference, costs the good frames beyond
  it.** A pass that stood still for 60 extra frames midway through a 100-frame move lost 49 exact
  frames as strays, where a stall of 20 lost none. A reference that missed 51 to 75 of 100 lost its
  last 25 in the other pass. Both exit with 1.
- **A frame that's emptied after its folder is listed** is linked, with exit code 0. I emptied one
  while the run waited for the output folder's lock. README.md says "when its folder was listed",
  but NOTES.md's rule 9 has no such limit.
- **A log that was copied from another pass** can't be told from a true one. With the reference's
  log, a backward pass is built unreversed, and exits with 0. Should two identical logs get a warning?
