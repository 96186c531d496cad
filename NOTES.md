# Notes

## Rules that must always hold
1. Every exchanger is on exactly one hot stream and one cold stream, and moves the same heat on both.
2. Each stream meets its exchangers in the order that I listed: hot ones from left to right, and
   cold ones from right to left.
3. Every temperature follows from the stream's start, its heat per degree and the heat moved so far.
4. An exchanger is flagged if its gap at either end is below the minimum that applies to it, however
   slightly, and never otherwise. That's its own if it has a `gap-for` line, and else the plant's.
5. A link is vertical unless my orders conflict, and is bent only if it couldn't be straightened.
6. I can read the diagram: no label is covered, and no link hides another.
7. Every stream with a target ends exactly on it, and the diagram and the report agree.
8. The least heating is the largest shortfall at any temperature, and heating less its least equals
   cooling less its least.
9. If no exchanger is flagged, heating is never below its least.
10. A plant gives the same answers whichever line endings it has.
11. `--out` never replaces a plant that the program would accept.
12. If every stream has a target, changing exchangers' heats never changes either least or the
    pinch.

## Other rules

### Reading a plant
- A plant needs at least one stream, but a stream needs no exchangers. A stream can't be split.
- Names may contain spaces, and a run of spaces counts as one. Case matters in an exchanger's name.
  Two streams may have the same name.
- `#` starts a comment only at the start of a line, so "Pump #2" is a name.
- A number is refused, never rounded, if it has too many decimal places or is beyond about 9.2
  trillion. So is one whose digits are grouped by commas, or by no-break or thin spaces.
- Heat per degree has to be above 0. An exchanger's heat and any minimum gap may be 0, but not less.
- A target may equal its stream's start. A second target, or one on the wrong side of the start, is
  a mistake at that target's line.

### What's shown and saved
- A figure that's worked out is shown to at most two places. It gets just enough more if a gap would
  be rounded across zero or its minimum, or a duty, a total or a least that isn't 0 would show as 0.
- An exchanger's own minimum is shown exactly, even if it equals the plant's. Its warning says "its
  own minimum".
- The heading counts every flag. With any `gap-for` line, it gives the plant's minimum as "by
  default".
- A large count has commas, as in "1,200 streams".
- The links in one column stand side by side.
- A stream is past its target however slightly, even if the two temperatures are shown the same.
  Those warnings follow the flags, in the diagram's order.
- The report lists streams in the diagram's order, and exchangers as the hot streams list them.
- A control character that SVG can't hold is drawn as "�". The report shows every control character
  and direction mark that way, since a terminal would act on them.
- `--out` replaces its file whole or not at all.
