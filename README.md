# Field Walk Gridder
The gridder helps an archaeology society to find buried ditches. A volunteer carries a magnetometer up and
down a field, and presses a button at measured marks. The gridder turns those readings and presses into a
map, and corrects for the walker's pace, their direction and the instrument's drift. It's a library for a
C program, and it comes with a small logger that calls it.

## How a field is walked
The field is laid out in parallel **lines**, which are numbered from 0. Every line has **marks** at the
same distances, including one at each end. The ground from one mark to the next is a **span**.

One walk along a line is a **pass**. Even lines are walked **outward**, from the first mark to the last,
and odd lines are walked **homeward**, from the last mark to the first. Each good pass gives a **row** of
equal **cells**, which always runs from the first mark to the last. A span's readings are spread evenly
over its cells. The row's median is its **baseline**, and is subtracted to take out the drift.

A sensor that answers late puts a ditch too far along in both directions, so a straight ditch looks like
a zip. The **lag** is how many cells later one pass meets the ditch than the pass beside it did. The
gridder measures it by matching the **anomalies** of neighboring lines, which are the places where they
stand out. It then moves the rows to correct it, which leaves a few blank cells at one end of each row
and beside each obstacle.

## From a walk to a finished map
First build the library and the logger.
```sh
stet release gridder.stet --lib c -o dist/c
cc -O2 -iquote dist/c hosts/c/logger.c dist/c/gridder_rt.c dist/c/libgridder.a -pthread -lm -o dist/logger
```
Start the logger as `logger --map FILE MAX_LAG MARK...`. `MAX_LAG` is the largest lag to look for, and it
and the marks are given in cells. Each line of the logger's input is a whole-number reading or a button.

1. Press `mark` at every mark, including the first and the last, and then press `end`. Keep a steady pace
   within each span. The logger prints the row at once, after its line number, and names the next line.
2. At an obstacle, press `leave`, go around it, and press `rejoin`. Still press `mark` as you draw level
   with each mark. Every span that the detour touches stays blank.
3. A pass is flagged with `REPEAT` if it has the wrong number of marks, or a walked span with no readings.
   Enter `line N` to say where you'll walk next, since every pass is refused until you do. You can also
   choose a line at any other time, to redo one or to leave one until later.
4. Enter `map FIRST LAST` to replace FILE with the finished map of those lines. Each row comes from its
   line's latest good pass. A line that has none is **owed**, and its row is blank. You can ask at any time.

This walk has three marks and rows of four cells. The walker misses a mark on line 1 and repeats it, and
then goes around an obstacle on line 2.
```sh
printf '%s\n' mark 50 52 mark 90 90 50 50 mark end \
  mark 20 60 20 20 mark end 'line 1' mark 20 60 mark 20 20 mark end \
  mark leave 7 rejoin mark 70 30 mark end \
  'map 0 3' | dist/logger --map dist/map.csv 0 0 2 4 2>&1 >dist/rows.csv | tail -2
# Mapped lines 0 to 3: no lag (0 outward, 0 homeward).
# Still to walk: 3.
cat dist/map.csv
# 0,0,2,40,0
# 1,0,0,40,0
# 2,,,40,0
# 3,,,,
```
Those rows are too short to show a lag. This simulated 30 m square has two ditches and a pond, at four
cells to the meter. The counts say how many lines gave a lag in each direction.
```sh
(python3 hosts/c/simulated_field.py; echo 'map 0 29') |
  dist/logger --map dist/map.csv 12 0 40 80 120 2>&1 >dist/rows.csv | tail -1
# Mapped lines 0 to 29: lag 3 (9 outward, 10 homeward).
```
Set `MAX_LAG` to cover the lag, plus how far a slanting ditch moves from one line to the next. If it's
narrower, that ditch gives no lag in at least one direction. If it's much wider, an anomaly is now and then
matched with another that looks like it. A `MAX_LAG` of 0 moves nothing.

A request for a map can end with any of these options, in this order, as in `map 0 29 flat lag 3 fill`.

| Option | What it does |
|-|-|
| `flat` | It takes the tilt out of each row. Use it if drift during a pass leaves stripes. |
| `lag N` | It uses a lag that you know, and measures none. |
| `fill` | It closes the small holes that moving the rows leaves, and says how many cells it filled. |

If a map is refused, the logger prints `No map: REASON.`, leaves any earlier map whole and carries on. It
won't save through a symbolic link that leads to no file, so create a memory card's file before you link
to it. It exits with 1 if any input was garbled, a pass or a map was refused, or the last pass was never
ended. NOTES.md has the exact rules.

## What can go wrong
The likeliest trouble comes first.

1. **The rows that are printed as you walk are only a guide,** so use the finished map. Outward rows stay
   where they were walked, and homeward rows are only moved to fit them once each direction has a lag.
   The latest lags are used, so a false one, or an old one from another slant, can move rows wrongly.
2. **Press `end` once after each pass.** If it's forgotten or doubled, "carry on" offers the wrong line,
   so count the lines yourself. Choosing a line drops an unfinished pass.
3. **A slip with `rejoin` blanks good ground, with no flag.** A forgotten one blanks the rest of the pass,
   even on a repeat that replaces a good row. One with no `leave` in its own pass blanks everything back to
   the previous `rejoin` or the start of the pass, even after the last mark.
4. **An odd pace isn't flagged.** So a missed `mark` and an extra one cancel out unnoticed, unless the
   extra one came with no reading since the last.
5. **A restart forgets earlier passes.** The next map replaces FILE without them, so name another file.
6. **A baseline is one level.** Drift during a pass, or a detour on sloping ground, leaves a stripe unless
   the map is flat. A ditch that runs along more than half of a line is taken for its baseline.
7. **A measured lag can be wrong,** so give the lag if you know it. With only one or two lags in a
   direction, one false match of nails or smooth noise moves every row. Even with full counts, slanting
   furrows, a steady gait, a broad pit with drift, and an anomaly at a detour or a line's end can mislead.
   A ditch that moves by a fraction of a cell a line can leave the map's lag a cell out.
8. **Two ditches that slant different ways give no lag,** unless one is much stronger. They can give a
   wrong one if `MAX_LAG` doesn't cover both, if the lines share something much stronger such as a hill,
   or where unlike ditches cross. Broad ones whose slants differ by less than their width can be a cell out.
9. **A filled cell is a copy and not a reading,** and the file doesn't mark it. Filling leaves a hole
   wherever ground was skipped, and can't close all that the move leaves if the lag is over 6 either way.
10. **Flattening removes a real slope too,** and takes an anomaly for tilt if it fills half of a row's
    first or last third. On sloping ground, a detour can let one nail tilt a flattened row. A row that
    falls toward the last mark can keep some tilt if a detour lies in the middle of one of those thirds.
11. **A garbled reading doesn't flag its pass.** The logger reports it, and spreads the span's other
    readings over the gap.
12. **Coarse readings can hide a lag or make one.** An anomaly has to stand over 1.5 units clear of the
    slope. A false lag can come from readings that were scaled up after rounding, or from a slope of
    several units a reading that's walked at the same pace on both lines.
13. **The logger can't see through a pipe.** It refuses to save a map over its own input or output, but
    with `cat log | logger --map log …` the map still replaces log.

## Calling it from C
hosts/c/logger.c is a whole program to copy, and dist/c/gridder.h describes every call. This shorter one
walks a line and asks for a map.
```c
#include <stdio.h>
#include "gridder.h"

int main(void) {
  uint32_t marks[] = {0, 2, 4};  // In cells, so each row has 4. They needn't be evenly spaced.
  gridder_SurveyOrBadMarks made = gridder_Survey_new((gridder_U32Slice){marks, 3}, 1);
  if (made.kind != gridder_SurveyOrBadMarks_ok) return 1;
  gridder_Survey *survey = &made.ok;

  gridder_Survey_press_mark(survey);
  for (int span = 0; span < 2; span++) {
    for (int step = 0; step < 10; step++) gridder_Survey_add_reading(survey, 500 + 30 * span);
    gridder_Survey_press_mark(survey);
  }

  gridder_RowOrRepeat pass = gridder_Survey_end_pass(survey);
  if (pass.kind == gridder_RowOrRepeat_ok) {
    for (size_t i = 0; i < pass.ok.cells.size; i++) {
      gridder_IntOrNone cell = pass.ok.cells.data[i];
      if (cell.is_some) printf("%lld ", (long long)cell.value);  // 0 0 30 30
      else printf("blank ");
    }
    gridder_drop_Row(&pass.ok);
  } else {
    puts("Please choose a line.");  // Then call gridder_Survey_go_to_line.
  }

  // Lines 0 to 9, flat, with the lag measured. To give one, pass {.is_some = true, .value = lag}.
  gridder_FieldMapOrNoMap map = gridder_Survey_map(survey, 0, 9, true, (gridder_IntOrNone){0});
  if (map.kind == gridder_FieldMapOrNoMap_ok) {
    printf("\n%zu rows, %zu owed\n", map.ok.rows.size, map.ok.owed.size);  // 10 rows, 9 owed
    gridder_drop_FieldMap(&map.ok);
  }

  gridder_drop_Survey(survey);
}
```
For a filled map, call `gridder_Survey_filled_map` with the same arguments.

Readings are 32-bit integers in any unit, taken at a steady rate. Use a survey from one thread at a time.
It keeps 16 bytes for each cell that's been walked. A map takes up to 32 more for each of its cells while
it's drawn, and 16 even in an owed row. Running out of memory ends the process, unless the call is inside
`gridder_TRY`.

## What's proved
These hold for any readings and presses, in every call to the library that returns. The numbers are those
of the rules in NOTES.md, and the comments on the claims use them too.

**It isn't proved that a measured lag is the true one, or that flattening takes out the tilt.** The rules
below say how a lag or a flattened row is used, and would all hold if it were wrong.

1. Every row has as many cells as the last mark says. A map has one row for each of its lines, in order.
2. Every row runs from the first mark to the last. Before it's corrected, each cell is the rounded mean of
   its share of its span's readings. A row is then that pass less its baseline, flattened in a flat map,
   and moved. Nothing else changes it, apart from filling.
3. A span stays blank if the presses show that the walker was off the line for any of it, however the row
   is moved or filled. Nothing that was read there is used.
4. A pass is flagged exactly when it has the wrong number of marks, or a walked span with no readings.
   Every pass is then refused until a line is chosen. After that, the survey is just as it would have been
   if those passes had never been walked.
5. A baseline is its row's median. Adding the same amount to every reading of a pass changes that baseline
   and nothing else, in any row or map.
6. No row is moved by more than the largest lag.
   - As its pass ends, an outward row stays put, and a homeward one is moved by the mean of the latest lag
     in each direction. In a map, each direction is moved back by half of the map's lag.
   - Errors don't add up. If three lines are walked in turn and the last two have a lag, the third's row
     depends on nothing before those passes.
   - A line's new row replaces its old one, and the lags that were measured with that are forgotten. If
     it's walked again straight away, the first pass leaves no trace.
7. No row is moved unless both an outward and a homeward line have a lag, or a map is given its lag.
8. With the same marks, largest lag and request, a map depends only on the latest good pass of each of its
   own lines. A line is owed exactly when it has no good pass.
9. Asking for a map can't change the survey, since the compiler only lets that call read it.
10. Filling gives each blank cell of walked ground the nearest value that its row had, if that's at most 3
    cells away, and counts those cells. It changes nothing else in the map.

The library refuses a map exactly when the lines are backward, there are over 10,000, or a given lag is
beyond the largest. No index is out of range and no sum overflows, apart from counts that would take
centuries to.

The proofs are of the Stet source, and don't cover running out of memory. Most of the claims are on
`Survey.end_pass`, `Survey.map` and `Survey.filled_map`, and laws.stet has those that compare two surveys.
A released gridder.h wrongly lists `Survey`'s four `every method` claims as not proved, and one from
`stet build` says that of every claim. `stet prove --list-claims` shows that they are.

## What's only tested
The gridder hasn't been tried on a real survey yet. These are tested on simulated ground.

- Whether two lines have a lag, and what it is (rule 11), is tried on ditches, furrows, slopes, iron and
  noise. Ditches that slant, turn a corner or cross are tried without noise. The proofs would hold if no
  lag were ever found.
- How a map's lag is chosen, that every lag is counted, and the values that flattening gives are compared
  with a slow model. The model shares the search's thresholds, so it can't show that they're well chosen.
- Simulated fields show that correcting lag brings the map nearer to the ground.
- Made-up walks show that a replaced pass changes no later row, even if other lines were walked before its
  repeat (rule 6).
- The logger, and the library as C calls it, are tried on up to a million readings and maps of 10,000
  lines. That covers the messages, that a failed save leaves the earlier map whole, and that a save never
  replaces a symbolic link or the logger's own input or output (rule 12).

`stet prove` checks the proofs, and `stet test --scripts` runs the tests.
