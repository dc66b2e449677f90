# Notes

## Open questions about the spec

- **Is a position only a place?** The spec speaks of a distance, so a position is x, y and z. Pan,
  tilt, roll and focus aren't compared, and a move that only turns the camera can't be lined up.
- **What does a frame "stray from"?** It may be the shared range or the reference's position. The
  report lists both kinds.
- **What fills the numbers that a double-speed pass never shot?** Nothing does. Repeating a frame
  would show the wrong position, so that sequence has every second number.

## Rules that must always hold

1. Every frame in a sequence was shot within the allowed distance of the reference's position for
   its number.
2. A dropped frame leaves a gap that I'm told about, and the frames after it keep their numbers.
3. A sequence keeps its pass's order, wholly forward or wholly reversed, and uses no frame twice.
4. A pass that repeats the move gets the right numbers, whatever its start, speed and direction.
5. The shared range is just the part of the move that every sequence covers.
6. My frames, and whatever is in the output folder already, are never changed or removed.
7. A sequence's folder is whole or isn't there, even after a crash or a power cut.
