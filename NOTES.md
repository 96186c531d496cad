# Notes

## Open questions
- **What is a column?** In the usual grid, with hot streams above cold ones, every link crosses the
  middle, so two links on one vertical line would hide each other. Here a column holds exchangers
  that have no stream in common, and their links stand side by side in it.
- **Which gap counts?** The streams run against each other, so an exchanger has two: hot inlet less
  cold outlet, and hot outlet less cold inlet. The smaller one counts.
- **Is a flag an error?** It's taken as a finding. The diagram is still drawn, even when the
  temperatures cross, and the command succeeds.
- **Are there heaters, coolers or split streams?** The spec has none. Steam or cooling water can be
  listed as one more stream.
- **Should a name be set apart from its heat?** The heat is the line's last word, so `E1 1 300` is
  300 for "E1 1", `E1 1300 # was 200` is 200, and `Heater 1` is 1 for "Heater". If both streams say
  the same, it's drawn that way with no warning, and a flag can be missed. Quotes around a name with
  spaces would rule that out, but plants would have to be rewritten.
- **Are two spellings of an accent one name?** "é" as one character and as two look alike, but don't
  pair up, so the plant is refused. They could be treated as the same.
- **Do the bends have to be the fewest?** The spec doesn't ask for it. A tangled plant of 26
  exchangers has been seen to get 11 where 10 would do. An exact search could be far slower.

## Rules that must always hold
1. Every exchanger is on exactly one hot stream and one cold stream, and moves the same heat on both.
2. Each stream meets its exchangers in the order that I listed: hot ones from left to right, and
   cold ones from right to left.
3. Every temperature follows from the stream's start, its heat per degree and the heat moved so far.
4. An exchanger is flagged if its gap at either end is below my minimum, however slightly, and never
   otherwise.
5. A link is vertical unless my orders conflict, and is bent only if it couldn't be straightened.
6. I can read the diagram: no label is covered, and no link hides another.

## Other rules
- Hot streams are drawn above cold ones, each group in the order listed.
- A gap that equals the minimum isn't flagged. A negative one is labeled "crossed".
- Temperatures and gaps are shown to at most two places. A gap gets more if rounding would carry it
  across the minimum or zero.
- Heat per degree has to be above 0. An exchanger's heat and the minimum gap may be 0, but not less.
- A number with more than 6 decimal places, or beyond about 9.2 trillion, is refused, never rounded.
- A number with grouped digits is refused, whether by commas or by no-break or thin spaces.
- Names may contain spaces, and a run of spaces counts as one. Case matters in an exchanger's name.
  Two streams may have the same name.
- A control character that SVG can't hold is drawn as "�".
- A plant needs at least one stream, but a stream needs no exchangers.
- `#` starts a comment only at the start of a line, so "Pump #2" is a name.
- `--out` replaces its file whole or not at all, and refuses the plant's own file. It also refuses
  an exact copy, since that's the only way to know the file of a plant that's piped in.
