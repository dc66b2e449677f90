# Notes

## Open questions about the spec

- Should a pass that shoots only the way out of a move be forward, if the reference has an uncounted
  drop there and comes back at another speed? The ticket mends the reversal of a pass that goes on,
  and leaves the reviews' other findings. This log fits the way back exactly, with no drop at all,
  so it's still taken as backward.

## Rules that must always hold

1. Every frame in a sequence was shot within the allowed distance of the reference's position for
   its number. With `--angle-tolerance`, each compared angle was within the allowance too.
2. A dropped frame leaves a gap that I'm told about, and the frames after it keep their numbers,
   within the limits that README.md gives.
3. A sequence keeps its pass's order, wholly forward or wholly reversed, and uses no frame twice.
4. A pass that repeats the move gets the right numbers, whatever its start, speed and direction,
   within the limits that README.md gives. Compared angles count as positions do, in any unit of
   length.
5. The shared range is just the part of the move that every sequence covers.
6. My frames, and whatever is in the output folder already, are never changed or removed.
7. A sequence's folder is whole or isn't there, even after a crash or a power cut.
8. The exit code is never 0 if a log outlasts its files, or a pass's files outlast its log, even with
   `--need`. Rules 1, 2 and 4 take file N for the log's row N, and those are the only signs that the
   two are out of step.
9. No sequence holds a file that was empty when its folder was listed, and an empty file changes no
   other frame's number.
10. The exit code is never 0 if the reference doesn't move. With `--angle-tolerance`, it moves if
    any row fails to match its lowest-numbered row.
11. Adding whole turns to a logged angle changes no link, report or exit code, as long as the cell
    stays within 10^12. One beyond that is refused.
12. Without `--angle-tolerance`, the angle columns change nothing, whatever they hold, as long as
    the log is still valid CSV.
13. With `--need`, the exit code is never 0 if a sequence lacks a needed number.
14. `--need` changes no link, and no line of the report but the last one, which it adds.
15. A sway within the tolerance, while the rig rests, opens no gap.
16. An uncounted drop that would be found alone is still found near a knock or another drop in that
    pass, given three good frames on each side.

## Other rules

- Only frames that land on one of the reference's get a number, so half of a half-speed pass is left
  out. But a shake at every second frame may get the other half linked in their place.
- The numbers that a faster pass skips aren't gaps, and don't make the exit code 1 unless they're
  needed. No frame is repeated to fill them.
- A lost frame that would have had no number isn't a gap. Nor is one that's gone from both the folder
  and the log at either end of a pass, which then just covers less of the move.
- A move that's the same in both directions may be taken as backward if the logs start or end in
  mid-move and more of it matches that way, or if it's short and the logs are coarse.
- The reading of a repeating move that links the most is found from the logs alone, so a frame counts
  even if it has no file. Of several that tie, the one that fits most closely or was found first wins.
- Where the rig's error is as large as a frame's travel, a frame may get a neighbor's number, and a
  lag may be reported as a gap. Rule 1 still holds.
- A stray isn't linked, and nor is a frame that its log lacks. Either leaves a gap, except that
  beyond either end of its log, a frame leaves none.
- A number that the reference's log lacks is a gap in every sequence. If only the reference's file
  is missing, the other passes keep that number.
- Frames outside the shared range are linked as long as the reference has their position.
- If the camera dropped a frame without counting it, the jump in position opens the gap. That takes
  three frames on each side, three links between it and an end of the move, and a jump well above the
  rig's noise and over a twentieth of the tolerance. Otherwise the frames are taken at their numbers,
  and are strays if they're too far.
- Rule 16 has exceptions. A knock or another drop may still hide a jump that's only just above the
  noise, or move a gap in a slow stretch, at a turn, or at speed 1/3 or less. A knock along the path
  may pass for a drop, or undo one.
- An uncounted drop in a pause or a slow stretch is found if the rig then moves by over a tenth of the
  tolerance in a frame, and well above its noise. The gap may be put anywhere in the pause. One just
  beside a pause may be reported twice, at the cost of a frame in the pause.
- If a pass begins or ends less than twice the tolerance from a rest, an uncounted drop there may be
  taken for a sway.
- A jump that's undone within 50 frames is taken for a push and not a drop. So if the reference and a
  pass each drop an uncounted frame that close together, those in between are taken at their numbers.
- Uncounted drops at a strict interval of up to 10 frames pass for a change of speed if they have
  under three good frames between them. They may also if the true speed isn't a whole number or one
  over that.
- If the reference dropped a frame without counting it, the other passes' frames there are left out.
  The report lists them, and without `--need` the exit code is 1. If no pass has a frame due there,
  it goes unnoticed. A faster pass's frame there may be a stray instead, or be linked at the next
  number with no sign. A long run of such drops may cost the frames beyond it.
- In those rules, a turn by the allowance counts as much as a move by the tolerance. Noise or a steady
  error in one angle, or in the position, can hide a small jump in another.
- The search for a slipped head goes by the logs alone, so it may name a frame that has no file.
- A frame's number is the last one in its name before the extension. A dash is a minus sign only at
  the start, or after a dot or an underscore. Hidden files, folders and names with no number aren't
  frames.
- An empty file still counts as a file when a log is compared with its folder's highest, and in the
  refusals over file names below. An earlier run's sequence that holds one is refused, and kept.
- A pass is refused if it has several sequences, two files with one number, a frame that's a symbolic
  link, a frame that's logged twice, a log that isn't UTF-8 or valid CSV or is a link out of the
  folder, or the same folder name as another pass.
- Positions and angles are rounded to six decimal places. The tolerance and the allowance can't have
  more, unless those are zeros. An angle is rounded from its exact digits, and a position by way of
  a float.
- A number in `--need` may be padded with zeros, as a link's is, and they count toward its 15 digits.
  `3-3` and `1-9x1` are accepted. A plus sign, a space and a step after one number (`7x2`) aren't.
- A second `--need` is refused, though any other option that's repeated takes its last value.
- Links are named PASS.NUMBER.EXT. Numbers are padded to four digits, or to the reference's last.
- The output folder may hold only hidden files, and sequences that are just what this run would
  build. So a run can be repeated, or add a pass, but never replaces an earlier result.
- A run that's killed may leave .lineup-unfinished in the output folder. The next run removes it.
  So a pass of that name is refused if there's an output folder.
