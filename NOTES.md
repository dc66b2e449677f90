# Notes

## Open questions about the spec

- **Is a position only a place?** The spec speaks of a distance, so a position is x, y and z. Pan,
  tilt, roll and focus aren't compared, and a move that only turns the camera can't be lined up.
- **What does a frame "stray from"?** It may be the shared range or the reference's position. The
  report lists both kinds.
- **What fills the numbers that a double-speed pass never shot?** Nothing does. Repeating a frame
  would show the wrong position, so that sequence has every second number.

## Rules that must always hold

1. Every frame in a sequence was shot within the allowed distance of the reference's position for
   its number.
2. A dropped frame leaves a gap that I'm told about, and the frames after it keep their numbers.
3. A sequence keeps its pass's order, wholly forward or wholly reversed, and uses no frame twice.
4. A pass that repeats the move gets the right numbers, whatever its start, speed and direction.
5. The shared range is just the part of the move that every sequence covers.
6. My frames, and whatever is in the output folder already, are never changed or removed.
7. A sequence's folder is whole or isn't there, even after a crash or a power cut.

## Other rules

- Speeds are ratios of whole numbers up to 10, such as 2, 1/2 or 5/4. Only frames that land on one
  of the reference's get a number, so half of a half-speed pass is left out.
- The numbers that a faster pass skips aren't gaps, and don't make the exit code 1.
- A lost frame that would have had no number isn't a gap. Nor is one that's gone from both the folder
  and the log at either end of a pass, which then just covers less of the move.
- A move that's the same in both directions is taken as forward.
- A stray isn't linked, and nor is a frame that its log lacks. Either leaves a gap.
- A number that the reference's log lacks is a gap in every sequence. If only the reference's file
  is missing, the other passes keep that number.
- Frames outside the shared range are linked as long as the reference has their position.
- If the camera dropped a frame without counting it, the jump in position opens the gap. That takes
  three frames on each side, and a jump well above the rig's noise and over a twentieth of the
  tolerance. Otherwise the frames are taken at their numbers, and are strays if they're too far.
- Uncounted drops at a strict interval of up to 10 frames pass for a change of speed.
- If the reference dropped a frame without counting it, the other passes' frames there are left out.
  The report lists them, and the exit code is 1. If no pass has a frame due there, it goes unnoticed.
- A frame's number is the last one in its name before the extension. A dash is a minus sign only at
  the start, or after a dot or an underscore. Hidden files, folders and names with no number aren't
  frames, and an empty file is one.
- A pass is refused if it has several sequences, two files with one number, a frame that's a symbolic
  link, a frame that's logged twice, or the same folder name as another pass.
- Positions are rounded to six decimal places. The tolerance can't have more.
- Links are named PASS.NUMBER.EXT. Numbers are padded to four digits, or to the reference's last.
- The output folder may hold only hidden files, and sequences that are just what this run would
  build. So a run can be repeated, or add a pass, but never replaces an earlier result.
- A run that's killed may leave .lineup-unfinished in the output folder. The next run removes it.
  So a pass of that name is refused if there's an output folder.
