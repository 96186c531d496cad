# heatgrid

Draws a plant's heat recovery network as a grid diagram, in SVG. Hot streams run right, cold streams
run left, and each exchanger is a vertical link between one of each, with the temperatures in
between. Exchangers with no stream in common can share a column. Where the streams' orders conflict,
a link bends. An exchanger whose temperature gap is below your minimum is flagged in amber, and
listed on standard error.

    stet build    # writes the program to tmp/main
    tmp/main examples/orange-juice.txt --out grid.svg
    tmp/main examples/conflict.txt --minimum-gap 5 > grid.svg

Name the plant `-` to read it from standard input. The exit code is 0 if the diagram was drawn, with
or without flags, 1 for a mistake in the plant, 2 for a wrong option or an unreadable file, and 3 if
the diagram couldn't be written.

## Describing a plant

    # The title and the units are optional.
    title Pasteurizer
    units °C kW
    minimum-gap 10

    hot Pasteurized juice
      start 95
      per-degree 19
      exchanger Regenerator 950

    cold Fresh juice
      start 12
      per-degree 19
      exchanger Regenerator 950

- `start` is a stream's starting temperature, and `per-degree` is the heat that it carries per degree.
- List a stream's exchangers in the order that it meets them, each with the heat that it transfers.
  Each has to be on exactly one hot and one cold stream, with the same heat on both.
- `--minimum-gap` overrides the `minimum-gap` line. One of them is needed.
- The units are only labels, so any consistent pair will do. Numbers can have 6 decimal places.

## What's proved, checked and tested

**Proved,** for every plant that has been read:
- Each computed temperature is exactly the stream's start, less (hot) or plus (cold) the heat
  transferred so far divided by its heat per degree.
- An exchanger is marked for a flag just when the exact gap at one of its ends is below the minimum.
  So one whose temperatures cross is always marked.
- In the columns that are chosen, each hot stream meets its exchangers in the stated order from left
  to right, and each cold stream from right to left.

**Checked on every run:** each exchanger is on exactly one hot and one cold stream with the same
heat, and the links chosen to bend resolve every conflict.

**Only tested:**
- Reading the file, and the gaps and rounded numbers that are shown.
- That a link bends only if it can't be straightened, that plants of up to 8 exchangers get the
  fewest bends possible, and that every end is packed as far left as it can go. A large, tangled
  plant may get more bends than the fewest.
- The picture itself. Tests read the SVG back, and check the order, temperatures and flags in it, and
  that no label is covered, going by estimated text widths.
