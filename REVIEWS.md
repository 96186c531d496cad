# Reviews

## 2027-01-08, at ca2e7ad

**No bug found.**

### What I tried
- 10,000 random plants against an exact model of my own, with ties, millionths, very large numbers,
  targets, `--minimum-gap`, and `gap-for` lines anywhere in the file. The report and the warnings
  matched in full, and so did the diagram's orders, temperatures, gaps, flags and totals.
- 412 diagrams measured in Chromium, some with Hebrew, Arabic, Chinese or emoji. No label was
  covered or off the page.
- 5,000 plants of 6 to 8 exchangers against a full search. Each got the fewest bends.
- Odd and faulty numbers and `gap-for` lines, names that resemble keywords or markup, control
  characters, a byte order mark, CRLF, a plant given twice, and the program's output as its input.
- `--out` through links, to a folder, to the plant itself, and with a write that fails partway.
- Tangled plants far larger than a real one. Drawing 2,000 exchangers on 400 streams took 1 s, 5,000
  on 1,000 took 12 s, and 10,000 on 2,000 took 75 s.

### For the owner to decide
README.md or NOTES.md allows each of these, but each could hurt. All exit with 0. Items 1 to 3 start
from the plant in README.md, whose minimum is 10.

1. **The least can go by another gap without saying so.** This is the open question in NOTES.md. Add
   `gap-for Regenerator 5`. With the regenerator at 1387 kW, the report has `heating: 190 kW, least
   190 kW`, as if nothing could be saved. Yet at 1482 kW it's still unflagged, and heating is 95 kW.

   An unrelated exchanger can move the least too. Keep 1482 kW, and add an exchanger Z of 1 kW
   between two new streams that start at 30 and 0 °C, each with `per-degree 1`. Its gap is 29 °C.

   | Line added     | Heating | Least heating | Pinch                 |
   |----------------|---------|---------------|-----------------------|
   | none           | 95 kW   | 95 kW         | hot 95 °C, cold 90 °C |
   | `gap-for Z 0`  | 95 kW   | 0 kW          | none                  |
   | `gap-for Z 30` | 95 kW   | 190 kW        | hot 95 °C, cold 85 °C |

   Should the least always go by one gap, or say which one it went by?
2. **The least ignores a higher `gap-for`.** With `gap-for Regenerator 33`, the plant's only
   exchanger is at its limit, but the report has `heating: 627 kW, least 190 kW`. If any exchanger
   between those streams would need 33 °C, none of that 437 kW can be saved. The economizer on a
   gas is such a case.
3. **A slip that's copied to both streams gives a wrong heat, with no warning.** `exchanger R 1 300`
   is 300 kW through "R 1", whether the space is plain or a hair space (U+200A).
   `exchanger R 950 # was 900` is 900 kW, and `exchanger Heater 2`, with its heat left out, is 2 kW.
   Too little heat widens the gap, so it can hide a flag. Should such lines get a warning?
4. **A plant that's changed on its way through a pipe can be overwritten.**
   `(cat p.txt; echo gap-for E2 5) | heatgrid - --out p.txt` replaces p.txt with the diagram. Should
   `--out` refuse any file that reads as a plant?
5. **A file that's cut short inside its last number is taken as it stands.** Add `gap-for E2 30` to
   the end of examples/targets.txt, and cut off the last two bytes. E2's minimum is then 3 °C, and
   its flag and warning are gone. Should a last line with no line ending get a warning?
