# heatgrid

heatgrid helps a plant's engineer to see how well the plant reuses its heat. You describe the plant
in a short text file. The program works out the temperatures, and draws them as a grid diagram in
SVG or lists them in a report.

A **stream** is a flow that gives or takes heat. A hot stream, such as pasteurized juice, has heat
to give, and a cold stream, such as fresh juice, needs it. An **exchanger** passes heat from one hot
stream to one cold stream, which run through it in opposite directions.

An exchanger's **gap** is how much warmer the hot stream is than the cold one, at the end where
they're closer. So it's the smaller of hot inlet less cold outlet, and hot outlet less cold inlet. A
small gap takes a large and costly exchanger, so you set a **minimum gap**.

In the diagram, hot streams run right and cold streams run left. Each exchanger is a vertical link
between its two streams, and the temperatures stand between the links. An exchanger whose gap is
below your minimum is flagged in amber, and listed on standard error. One whose gap is below zero
can't move the heat that you listed, and is labeled "crossed".

If you give a stream a **target** temperature, the diagram also shows the heating and cooling that
you still have to buy, and the least that would do.

## Running it

The file examples/pasteurizer.txt describes a plant with two streams and one exchanger:

    # The title and the units are optional.
    title Pasteurizer
    units °C kW
    minimum-gap 10

    hot Pasteurized juice
      start 95
      target 4
      per-degree 19
      exchanger Regenerator 950

    cold Fresh juice
      start 12
      target 95
      per-degree 19
      exchanger Regenerator 950

From this folder, build the program, which writes it to tmp/main, and then draw that plant:

    stet build
    tmp/main examples/pasteurizer.txt --out grid.svg

Open grid.svg in a browser to see the diagram. To get the numbers as text, ask for the report:

    tmp/main examples/pasteurizer.txt --report

It prints this:

    hot Pasteurized juice: 95 to 4 °C, cooler 779 kW
    cold Fresh juice: 12 to 95 °C, heater 627 kW
    exchanger Regenerator: 950 kW, hot 95 to 45 °C, cold 12 to 62 °C, gap 33 °C
    recovered: 950 kW
    heating: 627 kW, least 190 kW
    cooling: 779 kW, least 342 kW
    pinch: hot 95 °C, cold 85 °C

So this plant reuses 950 kW, and still buys 627 kW of heating where 190 kW would do.
[Heaters, coolers and the least](#heaters-coolers-and-the-least) explains the last three lines.

There are three more examples. The first is a larger plant with a flagged exchanger, the second
needs a bent link, and the third has a stream that's cooled past its target.

    tmp/main examples/orange-juice.txt --out grid.svg
    tmp/main examples/conflict.txt --minimum-gap 5 > grid.svg
    tmp/main examples/targets.txt --report

Without `--out`, the diagram or the report goes to standard output. Name the plant `-` to read it
from standard input. The exit code is 0 if the diagram or the report was written, with or without
warnings. It's 1 for a mistake in the plant, 2 for a wrong option or a plant file that can't be
read, and 3 if the output couldn't be written.

`--out` replaces an earlier diagram or report, but never a plant. It refuses the plant's own file,
and any regular UTF-8 file with a line whose first word is `per-degree`, so even a plant with
mistakes is safe. It then exits with 2, and leaves the file untouched. That's all that it goes by: a
draft with no such line, or one that isn't in UTF-8, is replaced. Nor can it stop the shell's `>`.
An `--out` file that can't be read might be a plant, so it's left alone, with exit code 3.

## Describing a plant

A `hot` or `cold` line names a stream, and the lines below it describe that stream.

- `start` is a stream's starting temperature, and `per-degree` is the heat that it carries per degree.
- `target` is optional, and is the temperature that the stream must end at. A hot stream's can't be
  above its start, nor a cold one's below. Without one, a stream ends where its exchangers leave it.
- List a stream's exchangers in the order that it meets them, each with the heat that it transfers.
  Each has to be on exactly one hot and one cold stream, with the same heat on both.
- The heat is the last word on its line, and all that's before it is the name. So write 1300 and not
  1 300, and keep comments on lines of their own.
- An exchanger's name has to be spelled with the same characters on both streams. "é" as one
  character and as "e" with an accent look alike, but don't pair up, so that plant is refused.
- `--minimum-gap` overrides the `minimum-gap` line. One of them is needed.
- The units are only labels, so any consistent pair will do. Numbers can have 6 decimal places.
- A line ends at LF, CRLF, a lone CR, a vertical tab, a form feed, U+0085, U+2028 or U+2029. The
  line numbers in messages count them all.

## Columns and bends

Each stream meets its exchangers in the order that you listed. Exchangers with no stream in common
can share a column. Where the streams' orders conflict, a link bends. A tangled plant may get more
bends than the fewest possible: one of 26 exchangers got 11 where 10 would do.

## A minimum gap for one exchanger

An exchanger may need a different minimum, as one on a gas does. Give it one with a `gap-for` line:

    gap-for Boiler economizer 30

That exchanger is judged against 30, in place of the plant's minimum, which may be higher or lower.
The line is read like an `exchanger` line: the number is the last word, and the rest is the name. It
can go anywhere in the file, and doesn't end a stream's lines. A name that's no exchanger's, a
second line for the same exchanger, or a number that's missing or negative is a mistake. The plant
still needs its minimum, and `--minimum-gap` doesn't override a `gap-for` line.

If all the words after `gap-for` are an exchanger's name, the number counts as missing. So with
exchangers "Regenerator" and "Regenerator 2", `gap-for Regenerator 2` is a mistake. If you do mean
2 °C for "Regenerator", write `gap-for Regenerator 2.0`.

The diagram and the report give such an exchanger's minimum after its gap, flagged or not:

    gap 28 °C, minimum 30 °C, too low

## Heaters, coolers and the least

After its last exchanger, a stream that's below its target gets a heater, and one above it a cooler,
drawn as a circle marked H or C. A hot stream that needs a heater, or a cold one that needs a cooler,
is past its target. Its circle is amber, and standard error names it.

The **least** heating and cooling are what you'd have to buy however you arranged your exchangers,
as long as each kept the minimum gap. What you buy beyond that is what a redesign might save.

The **pinch** is the temperature that stops you from saving more. Above it the plant is short of
heat, and below it the plant has heat to spare. It's given twice, for the hot streams and for the
cold ones, a minimum gap apart. If you buy more than the least, look for a heater below the pinch, a
cooler above it, or an exchanger that moves heat across it.

At a temperature T, the shortfall is the heat that cold streams take above T less the minimum gap,
less the heat that hot streams give above T. The least heating is the largest shortfall, or 0. The
least cooling is that, plus all that hot streams give, less all that cold ones take. The pinch is the
highest T with the largest shortfall, and there's none if either least is 0.

The minimum gap here is the lowest of the plant's (after `--minimum-gap`) and all the `gap-for`
numbers, whatever the heats and flags. So your own minimums may keep you from reaching this least. A
plant with any `gap-for` line gets this after its pinch:

    the least assumes a minimum gap of 5 °C everywhere

Nothing says how far a stream with no target may go, so the least counts only the heat that its
exchangers already move. You may be able to save more than it shows. If any stream has no target,
even one with no exchangers, this comes last:

    the least counts only heat already exchanged on 1 stream with no target

If any stream has a target, the diagram's heading also has all the report's lines from "recovered"
on. Each figure is exact until it's shown, so the rounded ones may not quite add up.

## What's proved and what's tested

Apart from the one about saving, the proofs begin with the streams, exchangers and minimum gaps that
were read from your file. They end with numbers, flags and positions. Reading the file, and writing
the results as a diagram, a report or a warning, are only tested.

**These are proved for every plant:**
- **The plant.** Once its lines are read, it's accepted just when each exchanger is on exactly one
  hot and one cold stream, with the same heat, and each `gap-for` line names an exchanger. It keeps
  every name, side, start, target, heat per degree, heat and order that was listed. An exchanger has
  a minimum of its own just when a `gap-for` line names it, and it's that line's number.
- **Temperatures.** Each is exactly the stream's start, less (hot) or plus (cold) the heat
  transferred so far divided by its heat per degree.
- **Gaps.** An exchanger's gap is exactly the smaller of those at its two ends. It's flagged just
  when that's below its own minimum, or the plant's if it has none. It's crossed just when the gap
  is below zero, so a crossed one is always flagged.
- **Rounding.** A temperature or a gap is rounded to the nearest, to at least two places. So is a
  duty, a total or a least, with just enough extra places that only 0 comes out as 0. A gap is never
  rounded across its minimum or zero: the rounding is proved to respect the limits that it's given,
  but that it's given those two is only tested.
- **Heaters and coolers.** A stream gets one just when its exchangers leave it off its target, and
  its duty brings the stream exactly there. A stream is marked as past its target just when it's hot
  and needs a heater, or cold and needs a cooler.
- **The least.** The least heating is exactly the largest shortfall at any temperature, or 0. The
  least cooling and the pinch are as described above, and neither least is negative. All three
  always go by the lowest minimum. If every stream has a target, changing exchangers' heats changes
  none of them. One step, the program's sorting of temperatures, is checked on every run and not
  proved.
- **Totals.** Recovered, heating and cooling are the exact sums of the exchangers, the heaters and
  the coolers. Heating less its least equals cooling less its least. If no exchanger is flagged,
  heating is never below its least.
- **Columns.** Finding them always ends and never panics, given enough memory. Each hot stream meets
  its exchangers in the stated order from left to right, and each cold stream from right to left.
  With the bends that are chosen, no link's end could be in a column further left.
- **Bends.** If the orders can be kept with no bend, no link bends. No bent link could be
  straightened without bending one that's straight.
- **Positions.** Exchangers stand in the stated order along each stream, with each temperature
  between the right two. A link is vertical unless it's one of the bent ones. No two links run along
  each other, and none passes through another's end. Hot streams are above cold ones, each group in
  the order listed, with the bends in between. A heater's or a cooler's circle is downstream of
  every column.
- **Saving.** `--out` only replaces a regular file after reading it, and never if what it read is a
  plant that the program would accept. A plant that another program saves there between that reading
  and the saving isn't covered.

**These are only tested:**
- Tests cover reading the file and the options, the messages and the warnings, and saving what's
  written. That includes the line endings, refusing a `gap-for` line that's a repeat or has no
  number, keeping a plant with mistakes from being replaced, and exit code 3 for an `--out` file
  that can't be read.
- Tests compare the report, with its two lines about the least, against an exact model, and check
  that the diagram agrees with it.
- Tests check that plants of up to 8 exchangers get the fewest bends possible. A large, tangled
  plant may get more than the fewest, and the time that it takes has no proved limit.
- Tests check that the SVG has each name, number and flag at its proved position. They draw plants
  with varied names and numbers, read the picture back, and compare it with an exact model.
- Tests check that no label is covered or off the page, going by estimated text widths. The
  estimates are tested against a real font with Arial's widths, and against DejaVu and Noto Color
  Emoji for the characters that it lacks. Other fonts may come out wider.
- Only tests check that the rest of the program doesn't panic. Its indexes and sums are checked as
  it runs.

To run the proofs and then the tests, use these commands:

    stet prove --thorough
    stet test --thorough --scripts
