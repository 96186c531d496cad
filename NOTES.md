# Notes

## Open questions
None.

## Rules that must always hold
1. Every exchanger is on exactly one hot stream and one cold stream, and moves the same heat on both.
2. Each stream meets its exchangers in the order that I listed: hot ones from left to right, and
   cold ones from right to left.
3. Every temperature follows from the stream's start, its heat per degree and the heat moved so far.
4. An exchanger is flagged if its gap at either end is below the minimum that applies to it, however
   slightly, and never otherwise. That's its own if it has a `gap-for` line, and else the plant's.
5. A link is vertical unless my orders conflict, and is bent only if it couldn't be straightened.
6. I can read the diagram: no label is covered, and no link hides another.
7. Every stream with a target ends exactly on it, and the diagram and the report agree.
8. The least heating is the largest shortfall at any temperature, and heating less its least equals
   cooling less its least.
9. If no exchanger is flagged, heating is never below its least.
10. A plant gives the same answers whichever line endings it has.
11. `--out` never replaces a plant that the program would accept.
12. If every stream has a target, changing exchangers' heats never changes either least or the
    pinch.

## Other rules
- Hot streams are drawn above cold ones, each group in the order listed.
- The links in one column stand side by side, so that none hides another.
- Heaters and coolers stand beyond all the columns: hot streams' on the right, and cold ones' on the
  left.
- A stream can't be split.
- An exchanger has two gaps: hot inlet less cold outlet, and hot outlet less cold inlet. The smaller
  one counts.
- A gap that equals the minimum isn't flagged. A negative one is labeled "crossed", and is still
  drawn.
- Temperatures and gaps are shown to at most two places. A gap gets more if rounding would carry it
  across zero or the minimum that applies to it.
- An exchanger's own minimum is shown exactly, after its gap, even if it equals the plant's. Its
  warning says "its own minimum".
- The heading counts every flag. With any `gap-for` line, it gives the plant's minimum as "by
  default".
- A `gap-for` line is a mistake if it names no exchanger, if it's the second for its exchanger, even
  with the same number, or if its number is missing or negative. The number may be 0.
- Duties, totals and leasts are exact until shown. They're rounded like temperatures, with just
  enough extra places that only 0 shows as 0.
- A target may equal its stream's start. A second target, a hot stream's above its start, or a cold
  stream's below its start, is a mistake at that target's line.
- A stream is past its target however slightly, even if the two temperatures are shown the same.
  Those warnings follow the flags, in the diagram's order.
- If several temperatures have the largest shortfall, the pinch is the highest. There's none if
  either least is exactly 0.
- The count of streams with no target is written like the heading's counts, as in "1,200 streams".
- The report lists streams in the diagram's order, and exchangers as the hot streams list them.
- Heat per degree has to be above 0. An exchanger's heat and the minimum gap may be 0, but not less.
- A number with more than 6 decimal places, or beyond about 9.2 trillion, is refused, never rounded.
- A number with grouped digits is refused, whether by commas or by no-break or thin spaces.
- Names may contain spaces, and a run of spaces counts as one. Case matters in an exchanger's name.
  Two streams may have the same name.
- A control character that SVG can't hold is drawn as "�". The report shows every control character
  and direction mark that way, since a terminal would act on them.
- A plant needs at least one stream, but a stream needs no exchangers.
- `#` starts a comment only at the start of a line, so "Pump #2" is a name.
- `--out` replaces its file whole or not at all. It reads all of a regular file first. One that it
  can't read might be a plant, so it's left alone, with exit code 3.
