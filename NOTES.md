# Notes

## Rules that must always hold

1. Every frame in a sequence was shot within the allowed distance of the reference's position for
   its number. With `--angle-tolerance`, each compared angle was within the allowance too.
2. A dropped frame leaves a gap that I'm told about, and the frames after it keep their numbers,
   within [the limits](README.md#limits). That goes for a drop that the camera didn't count too. If
   one would be found alone, it's still found near a knock or another drop in that pass, given three
   good frames on each side.
3. A sequence keeps its pass's order, wholly forward or wholly reversed, and uses no frame twice.
4. A pass that repeats the move gets the right numbers, whatever its start, speed and direction,
   within [the limits](README.md#limits). Compared angles count as positions do, in any unit of
   length.
5. The shared range is just the part of the move that every sequence covers.
6. My frames, and whatever is in the output folder already, are never changed or removed.
7. A sequence's folder is whole or isn't there, even after a crash or a power cut.
8. The exit code is never 0 if any of these is true, with or without `--need`:
   - A log outlasts its files, or a pass's files outlast its log. Rules 1, 2 and 4 take file N for
     the log's row N, and those are the only signs that the two are out of step.
   - The reference doesn't move, which means that every row matches its lowest-numbered row.
   - A sequence lacks a number that `--need` asks for.
9. No sequence holds a file that was empty when its folder was listed, and an empty file changes no
   other frame's number.
10. An angle counts only with `--angle-tolerance`, and then only for where it points. Adding whole
    turns to one changes no link, report or exit code, though a cell beyond 10^12 is refused.
11. `--need` decides only the exit code and the last line of the report, which it adds.
12. A sway within the tolerance, while the rig rests, opens no gap.

## Other rules

These are the rules that neither SPEC.md nor README.md gives.

### Numbers and gaps

- Only frames that land on one of the reference's get a number, so half of a half-speed pass is left
  out. No frame is repeated to fill the numbers that a faster pass skips.
- A lost frame that would have had no number isn't a gap. Nor is one that's gone from both the folder
  and the log at either end of a pass, which then just covers less of the move.
- A frame that its log lacks isn't linked. It leaves a gap, unless it's beyond an end of the log.
- A number that the reference's log lacks is a gap in every sequence. If only the reference's file
  is missing, the other passes keep that number.
- If the reference dropped a frame without counting it, the other passes' frames there are left out
  and listed. If any uncounted drop goes unnoticed, the frames after it are taken at their numbers,
  and are strays if they're too far.
- Frames outside the shared range are linked as long as the reference has their position.
- The searches go by the logs alone. So a frame with no file still counts toward the whole turn that
  links the most, and may be named as the closest in a pass whose head had slipped.
- Of several whole turns that link as many frames, the one that fits most closely or was found first
  is taken.

### Files and logs

- A frame's number is the last one in its name before the extension. A dash is a minus sign only at
  the start, or after a dot or an underscore. Hidden files, folders and names with no number aren't
  frames.
- A pass is refused if it has several sequences or two files with one number, counting empty files.
  It's also refused if it has a frame that's a symbolic link, a frame that's logged twice, a log that
  isn't UTF-8 or valid CSV or is a link out of the folder, or the same folder name as another pass.
- Positions and angles are rounded to six decimal places. An angle is rounded from its exact digits,
  and a position by way of a float.

### The command line

- The tolerance and the allowance can't have more than six decimal places, unless those are zeros.
- A number in `--need` may be padded with zeros, as a link's is, and they count toward its 15 digits.
  `3-3` and `1-9x1` are accepted. A plus sign, a space and a step after one number (`7x2`) aren't.
- A second `--need` is refused, though any other option that's repeated takes its last value.

### The output folder

- Links are named PASS.NUMBER.EXT. Numbers are padded to four digits, or to the reference's last.
- The output folder may hold only hidden files, and sequences that are just what this run would
  build. So a run can be repeated, or add a pass, but never replaces an earlier result. An earlier
  sequence that holds an empty file is refused too, and kept.
- A run that's killed may leave .lineup-unfinished in the output folder. The next run removes it.
  So a pass of that name is refused if there's an output folder.
