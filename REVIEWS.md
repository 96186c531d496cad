# Reviews

## 2027-01-08, at ca2e7ad

**No bug found.**

### What I tried
- 10,000 random plants against an exact model of my own, with ties, millionths, very large numbers,
  targets, `--minimum-gap`, and `gap-for` lines anywhere in the file. The report and the warnings
  matched in full, and so did the diagram's orders, temperatures, gaps, flags and totals.
- 412 diagrams measured in Chromium, some with Hebrew, Arabic, Chinese or emoji. No label was
  covered or off the page.
- 5,000 plants of 6 to 8 exchangers against a full search. Each got the fewest bends.
- Odd and faulty numbers and `gap-for` lines, names that resemble keywords or markup, control
  characters, a byte order mark, CRLF, a plant given twice, and the program's output as its input.
- `--out` through links, to a folder, to the plant itself, and with a write that fails partway.
- Tangled plants far larger than a real one. Drawing 2,000 exchangers on 400 streams took 1 s, 5,000
  on 1,000 took 12 s, and 10,000 on 2,000 took 75 s.

### For the owner to decide
README.md or NOTES.md allows each of these, but each could hurt. All exit with 0. Items 1 to 3 start
from the plant in README.md, whose minimum is 10.

1. **The least can go by another gap without saying so.** This is the open question in NOTES.md. Add
   `gap-for Regenerator 5`. With the regenerator at 1387 kW, the report has `heating: 190 kW, least
   190 kW`, as if nothing could be saved. Yet at 1482 kW it's still unflagged, and heating is 95 kW.

   An unrelated exchanger can move the least too. Keep 1482 kW, and add an exchanger Z of 1 kW
   between two new streams that start at 30 and 0 °C, each with `per-degree 1`. Its gap is 29 °C.

   | Line added     | Heating | Least heating | Pinch                 |
   |----------------|---------|---------------|-----------------------|
   | none           | 95 kW   | 95 kW         | hot 95 °C, cold 90 °C |
   | `gap-for Z 0`  | 95 kW   | 0 kW          | none                  |
   | `gap-for Z 30` | 95 kW   | 190 kW        | hot 95 °C, cold 85 °C |

   Should the least always go by one gap, or say which one it went by?
2. **The least ignores a higher `gap-for`.** With `gap-for Regenerator 33`, the plant's only
   exchanger is at its limit, but the report has `heating: 627 kW, least 190 kW`. If any exchanger
   between those streams would need 33 °C, none of that 437 kW can be saved. The economizer on a
   gas is such a case.
3. **A slip that's copied to both streams gives a wrong heat, with no warning.** `exchanger R 1 300`
   is 300 kW through "R 1", whether the space is plain or a hair space (U+200A).
   `exchanger R 950 # was 900` is 900 kW, and `exchanger Heater 2`, with its heat left out, is 2 kW.
   Too little heat widens the gap, so it can hide a flag. Should such lines get a warning?
4. **A plant that's changed on its way through a pipe can be overwritten.**
   `(cat p.txt; echo gap-for E2 5) | heatgrid - --out p.txt` replaces p.txt with the diagram. Should
   `--out` refuse any file that reads as a plant?
5. **A file that's cut short inside its last number is taken as it stands.** Add `gap-for E2 30` to
   the end of examples/targets.txt, and cut off the last two bytes. E2's minimum is then 3 °C, and
   its flag and warning are gone. Should a last line with no line ending get a warning?

## 2027-01-08, at 62f8326

**No bug found.** I looked where the review above didn't.

### What I tried
- 2,000 random plants with no `gap-for` line, against a build from before that ticket (579de97).
  The diagrams, reports, warnings and exit codes were the same, byte for byte.
- 2,000 plants with their streams listed in another order, and with every temperature lowered by
  200. No gap, flag, total or least changed.
- Bends on larger plants whose fewest is known: 2,000 with two streams and 9 to 40 exchangers, and
  2,000 made of several small plants in one file. None got an extra bend.
- Rings of up to 1,000 streams that all wait for each other, 2,000 exchangers in conflict on two
  streams, and a report on 20,000 streams. Each took under a second.
- Every Unicode character in a name and a title, which always gave well-formed XML. No control
  character or direction mark that I put in a name or a unit reached the report or a warning.
- Exponents, signs and the largest numbers, in the file and in `--minimum-gap`. Repeated and
  misspelled options, UTF-16 and Windows-1252, unusual line breaks, and a file name that isn't UTF-8.
- Named pipes, slow input, closed and full outputs, and eight runs saving to one file at once. All
  5,000 warnings of a large plant reached a reader that waited 15 s.

### For the owner to decide
These follow the five above, which still stand. Nothing rules them out, and all exit with 0. Items 6
to 8 start from the plant in README.md.

6. **A stream with no target hides a saving.** The least only counts the heat that such a stream
   already gives. Remove `target 4`, and the report has `heating: 627 kW, least 627 kW`, as if nothing
   could be saved. Yet with the regenerator at 1387 kW, heating is 190 kW and nothing is flagged. An
   exhaust is a likely stream to have no target. Should the least say when it rests on one?
7. **A `gap-for` line with its number left out can clear another exchanger's flag.** Set the
   regenerator to 1482 kW, so that its gap of 5 °C is flagged, and add an exchanger "Regenerator 2"
   between two new streams. `gap-for Regenerator 2` then gives "Regenerator" a minimum of 2 °C, and
   its flag and warning are gone. That's how the ticket says to read the line, but it also calls a
   missing number a mistake. Should a line be refused if all its words are an exchanger's name?
8. **An unusual line break can hide a line.** Only LF and CRLF end a line. Add `# gas` and
   `gap-for Regenerator 40` with a lone CR between them, which many editors show as two lines. Both
   are taken as the comment, so the gap of 33 °C isn't flagged. A vertical tab, a form feed and
   U+2028 do the same. After a `title`, `hot` or `cold` line, the lost line becomes part of the name.
   Should those characters end a line, or be refused?
9. **`--out` overwrites a different plant.** In a folder with two plants, `heatgrid --out *.txt`
   replaces the first with the second's diagram. A yes to item 4's question would cover this too.
10. **A name that runs from right to left displaces a number in the report.** With a Hebrew name,
    Chromium shows an exchanger's heat to the left of the name, and its "kW" to the right. A stream's
    start moves in the same way. The text itself is right, and names in the diagram stand alone.
