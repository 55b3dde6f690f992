# Field Walk Gridder
A library for a C logger, which turns the magnetometer readings from a back-and-forth walk into map
rows. It spreads readings between marks, reverses alternate passes, subtracts each pass's median and
corrects for lag. Each row is ready as soon as its pass ends, and the finished map can be asked for at
any time.

## Try it
This builds the library and hosts/c/logger.c, a small logger that reads standard input.
```sh
stet release gridder.stet --lib c -o dist/c
cc -O2 -iquote dist/c hosts/c/logger.c dist/c/gridder_rt.c dist/c/libgridder.a -pthread -lm -o dist/logger
```
The logger's arguments are the largest lag and then the marks, all in cells. Each line of its input
is a reading, `mark`, `leave`, `rejoin`, `end`, `line N` or a request for a map. It prints each row as
CSV, after its line number. It exits with 1 if any input was garbled, a pass was refused because no line
was chosen, a map was refused, or the last pass was left unfinished.
```sh
printf '%s\n' mark 50 52 mark 90 90 50 50 mark end  mark 20 60 mark leave 7 rejoin mark end |
  dist/logger 0 0 2 4 2>/dev/null
# 0,0,2,40,0
# 1,,,40,0
```
This maps a simulated 30 m square with two ditches and a pond, at four cells to the meter.
```sh
python3 hosts/c/simulated_field.py | dist/logger 12 0 40 80 120 > dist/map.csv
```

## In the field
- Walk line 0 outward, line 1 homeward, and so on. Press **mark** at every mark, including the first
  and the last, and then **end**. Keep a steady pace from one mark to the next.
- At an obstacle, press **leave**, go around it, and press **rejoin**. Still press **mark** as you
  draw level with each mark. The map stays blank from the mark before the detour to the mark after.
  If the detour has no **leave** in this pass, because you missed it or went round the turn, **rejoin**
  blanks everything back to the pass's previous **rejoin**, or else to its start.
- If a pass is flagged, choose the **line** to walk next: the same one to repeat it, the next to carry
  on, or any other. Until you do, every pass is refused, since the readings can't show where you went.
  The logger asks again at the first mark of each such pass. You can also choose a line at any other
  time, to redo one or to leave one until later.

Take care with these:
- After a forgotten or doubled **end**, "carry on" offers the wrong line. Count the lines yourself.
- Choosing a line drops an unfinished pass, so press **end** first.
- A forgotten **rejoin** blanks the rest of the pass, even on a repeat, which then replaces the good row.

## The finished map
Put `--map FILE` before the logger's other arguments. The input `map FIRST LAST` then replaces FILE with
one row for each of those lines, in order, from its latest good pass. A line that has none is owed, and
its row is blank. You can ask during a pass or a wait, and the survey goes on as if you hadn't.
```sh
printf '%s\n' 'line 2' mark 90 0 mark 0 0 mark end  'line 0' mark 0 0 mark 0 70 mark end  'map 0 4' |
  dist/logger --map dist/map.csv 0 0 2 4 2>&1 | tail -2
# Mapped lines 0 to 4: no lag (0 outward, 0 homeward).
# Still to walk: 1, 3-4.
cat dist/map.csv
# 0,0,0,0,70
# 1,,,,
# 2,90,0,0,0
# 3,,,,
# 4,,,,
```
The map has one lag, which is measured afresh between its own rows. Each two neighboring lines that both
have a lag give their mean, and the map takes the median of those. With fewer than five such pairs, it
takes the mean of the outward lines' median lag and the homeward lines'. Each direction is moved back by
half of it, so early rows are corrected too. If either direction has no lag, nothing moves.

| Input | What it does |
|-|-|
| `map 0 29 flat` | First takes the tilt out of each row that has 12 values or more. Use it if drift during a pass leaves stripes. |
| `map 0 29 lag 3` | Uses a lag that you know, and measures none. |
| `map 0 29 fill` | Closes the small holes that the move leaves, such as those at the ends of rows. |
| `map 0 29 flat lag 3 fill` | Does all three. Any that you use have to come in this order. |

Filling comes last. A blank cell takes the nearest value in its own row, if that's at most 3 cells away,
and of two the one toward the first mark. **A filled cell is a copy and not a reading,** and the file
doesn't mark it, so the logger tells you how many there are, as in `Cells filled: 4.` Ground that you
skipped stays blank, and so do owed lines.

A refusal prints `No map: REASON.` and leaves any earlier map whole. The reason is the first of these
that applies: `no file was named`, `the lines are backward`, `too many lines` (over 10,000), `the lag is
too large` (a given one, beyond the largest lag either way) and `the file can't be written`. The last is also
given if FILE, by any name, is the logger's own standard input, output or error, or is a link that leads
to no file. So create the file on a memory card before you link to it.

## From C
```c
#include <stdio.h>
#include "gridder.h"

int main(void) {
  uint32_t marks[] = {0, 2, 4};  // In cells, so each row has 4. They needn't be evenly spaced.
  gridder_SurveyOrBadMarks made = gridder_Survey_new((gridder_U32Slice){marks, 3}, 1);
  if (made.kind != gridder_SurveyOrBadMarks_ok) return 1;
  gridder_Survey *survey = &made.ok;

  gridder_Survey_press_mark(survey);
  for (int span = 0; span < 2; span++) {
    for (int step = 0; step < 10; step++) gridder_Survey_add_reading(survey, 500 + 30 * span);
    gridder_Survey_press_mark(survey);
  }

  gridder_RowOrRepeat pass = gridder_Survey_end_pass(survey);
  if (pass.kind == gridder_RowOrRepeat_ok) {
    for (size_t i = 0; i < pass.ok.cells.size; i++) {
      gridder_IntOrNone cell = pass.ok.cells.data[i];
      if (cell.is_some) printf("%lld ", (long long)cell.value);  // 0 0 30 30
      else printf("blank ");
    }
    gridder_drop_Row(&pass.ok);
  } else {
    puts("Please choose a line.");  // Then call gridder_Survey_go_to_line.
  }

  // Lines 0 to 9, flat, with the lag measured. To give one, pass {.is_some = true, .value = lag}.
  gridder_FieldMapOrNoMap map = gridder_Survey_map(survey, 0, 9, true, (gridder_IntOrNone){0});
  if (map.kind == gridder_FieldMapOrNoMap_ok) {
    printf("\n%zu rows, %zu owed\n", map.ok.rows.size, map.ok.owed.size);  // 10 rows, 9 owed
    gridder_drop_FieldMap(&map.ok);
  }

  gridder_drop_Survey(survey);
}
```
For a filled map, call `gridder_Survey_filled_map` with the same arguments. The map's `filled_count` says
how many cells were filled.

dist/c/gridder.h describes every call. `gridder_Survey_is_waiting_for_line` says whether the walker has
to choose a line. Readings are 32-bit integers in any unit, taken at a steady rate. Use a survey from
one thread at a time. It keeps 16 bytes for each cell that's been walked. A map takes up to 32 more for
each of its cells while it's drawn, and 16 even in an owed row. Running out of memory ends the process,
unless the call is inside `gridder_TRY`.

Lag is found by correlating each pass with the line before it. As a pass ends, an outward row stays put,
and a homeward one is moved to fit. A move leaves that many cells blank at one end and beside each obstacle.
Lag in one direction can't be told from a slanting ditch, so a row is only moved once a lag is known
in each direction. Line 1 is therefore usually left unmoved.

Two lines have no lag if another offset would line up other anomalies that are over half as strong. So
two like ditches that slant different ways give none, and a much stronger one gives its own.

Set `max_lag` to cover the lag, plus how far a slanting ditch moves from one line to the next.
Narrower, and that ditch gives no lag in at least one direction. Much wider, and an anomaly is now and
then matched with a different one that looks like it. A `max_lag` of 0 moves nothing.
NOTES.md has the details.

## Limits
Of any lag:
- Full counts don't prove a lag. Slanting furrows, a steady gait, a broad pit with drift, and an anomaly
  at a detour or the line's end can mislead on every line. Give the lag if you know it.
- Two ditches are only told apart if `max_lag` covers the lag plus the slant of each, and the two lines
  share nothing much stronger, such as a hill. Broad ones whose slants differ by less than their width
  can give a lag that's a cell out, and unlike ones can give a wrong lag where they cross.
- An anomaly has to stand over 1.5 units clear of the slope, or it's taken for rounding. Larger steps in
  a slope can still give a false lag. They come from readings that were scaled up after rounding, or from
  a slope of several units a reading that's read at the same pace on both lines.

Of the finished map:
- A restart forgets earlier passes. Their lines are owed again, and the next map replaces FILE without
  them, so name another file.
- The logger can't see through a pipe. With `cat log | logger --map log …`, the map still replaces log.
- A few lags can mislead. With one or two in a direction, a single false one changes the map's lag, and
  that moves every row.
- A ditch that moves by a fraction of a cell a line can leave the map's lag a cell out.
- On sloping ground, a detour can leave a stripe, or let one nail tilt a flattened row.
- Flattening removes a real slope too, and an anomaly that fills half of a row's first or last third
  is taken for tilt.
- A row that falls toward the last mark can keep some of its tilt, if it has a detour in the middle of
  its first or last third. Flattening takes the lower of two middle cells and the lower of two middle
  values, and on a falling row those belong to different cells.
- Filling leaves a hole wherever ground was skipped, however narrow. It also leaves part of the seam if
  the lag is over 6 either way, since some rows then move by more than 3 cells.

Of the rows that are given as each pass ends, and of the passes that go into either:
- Outward rows stay where they were walked, so all of these rows are displaced outward by the lag of
  one pass. Until a lag is known in each direction, homeward rows are out of step with them.
- A pass's baseline is one level. Drift during a pass stays in its row, except in a flat map. A ditch
  that runs along more than half of a line is taken for that line's baseline.
- Only the latest lag each way counts, so one false lag can move homeward rows until the next is
  measured in its direction. Nails on neighboring lines look like a narrow ditch, and smooth noise
  matches now and then.
- The latest lag may be from many lines back. If a slanting ditch gives a lag in only one direction,
  that's averaged with any older one in the other, and rows can be moved by the wrong amount.
- A garbled reading doesn't flag a pass. The logger reports it and saves the row, with that span's
  other readings spread over the gap.
- Nor does a **rejoin** with no **leave**. One that's pressed by mistake can blank the whole pass so far,
  even after the last mark.
- Nor does an odd pace. So a missed press and an extra one in the same pass cancel out unnoticed,
  unless the extra one came with no reading since the last.

## What's proved
These hold for any readings and presses, in every call that returns. The numbers are those of the
rules in NOTES.md.

**It isn't proved that a measured lag is the true one, or that flattening takes out the tilt.** The
rules below say how a lag or a flattened row is used. They'd all hold if it were wrong.

Of the rows that are given as each pass ends:

1. Every row has as many cells as the last mark says.
2. Every row runs from the first mark to the last. Before the baseline and the lag are corrected, each
   cell is the weighted mean of its share of what was read between its two marks, rounded to a whole
   number. So it lies between the lowest and the highest of those readings.
3. Ground between two marks stays blank if the presses show that the walker was off the line for any
   of it, however the row is moved, and nothing that was read there is used. A **rejoin** with no
   **leave** shows that of all the ground since the pass's previous one, or its start. Any other cell
   has a value, unless the lag correction would fetch it from a blank or from off the row.
4. A pass is flagged exactly when it has the wrong number of marks, or the walker stayed on the line
   from one mark to the next and nothing was read. The reason gives that number, or the first such mark.
   - After a flag, and only then, the survey waits for `go_to_line`, with any line. Until that call,
     every pass is refused instead, because no line was chosen, and the current line doesn't change.
   - Once a line is chosen, the survey is just as it would have been if the flagged pass and any
     number of refused ones had never been walked.
5. A row's baseline, which is subtracted from it, is its median. Adding the same amount to every reading
   of a pass changes that baseline and nothing else, in that row or any later one.
6. An outward row is never moved, and depends on its own pass alone. A homeward row is moved by the
   mean of the latest lag in each direction if both are known, and by no more than `max_lag`.
   - A lag is measured between the unmoved rows of neighboring lines, which share 16 cells or more.
   - A good pass replaces its own line's row, and any lags that were measured with the old one are
     forgotten. Its own lag is kept, and the survey moves on a line. Nothing else changes.
   - `go_to_line` only forgets the pass in progress, sets the line and ends any wait.
   - A line that's walked again straight away gives the row, and leaves the lags, that it would have
     if the first pass had never been walked.
   - Errors don't add up. If three lines are walked one after another and the last two have a lag, the
     third's row doesn't depend on anything before those passes. Until then, an older lag is still used.
7. No row is moved unless an outward line and a homeward line each have a lag that isn't forgotten.

Of the finished map:

8. With the same marks, `max_lag` and request, a map depends only on the latest good pass of each of its
   own lines, whatever else was walked and in whatever order. That goes for a filled map too.
9. Asking for a map can't change the survey, since the compiler only lets that call read it.
10. A filled map has the same lag, counts of lags and owed lines as the unfilled one, and every cell
    that had a value keeps it.
    Each blank cell of walked ground takes the nearest value that its own row had before filling, if
    that's at most 3 cells away, and of two the one toward the first mark. No other cell is filled, and
    `filled_count` is the number that were.

Rules 1, 2, 3, 5, 6 and 7 hold of a map as follows. It has one row for each line, in order, with as many
cells as the last mark says.
- Before any filling, each row is its line's latest good pass, flattened if that was asked for, and
  moved back by half of the map's lag. If the lag is odd, homeward rows move the extra cell.
- Ground that was skipped stays blank, even in a filled map.
- A line is owed exactly when it has no good pass, and its row is then blank.
- The lag is within `max_lag`. A given one is used as it is. Otherwise there's only a lag if an
  outward line and a homeward line of the map each have one.
- The library refuses a map exactly when the lines are backward, there are over 10,000, or a given
  lag is beyond `max_lag`. It gives the first of those reasons that applies.
- Adding the same amount to every reading of a pass doesn't change the map.

`current_line`, `direction`, `marks_pressed` and `is_waiting_for_line` give the line, the direction,
the count and the wait that `end_pass` would use.

No index is out of range and no sum overflows, apart from counts that would take centuries to.

The proofs are of the Stet source. They stop at the calls in gridder.h, and don't cover running out of
memory. Most of the claims are on `Survey.end_pass`, `Survey.map` and `Survey.filled_map`. events.stet
says what the presses mean, and laws.stet has the rules that compare two surveys.

A released gridder.h lists `Survey`'s four `every method` claims as "not proved". The header is wrong
about that: `stet prove --list-claims` shows each as proved for every method that it covers, and a
method that breaks one fails `stet prove`. A header from `stet build` calls every claim unproved,
since a build proves nothing.

## What's only tested
- Whether two lines have a lag, and what it is. The proofs would hold if none were ever found, or a
  wrong one within `max_lag`. The search is tried on simulated ditches, furrows, slopes, iron, and
  rough and smooth noise, and so is that correcting lag improves the map. Neither has been tried on a
  real survey yet. Limits, above, says what can still give a false lag.
- That one ditch at a steady slant moves a row by the true lag or not at all. That's tried without
  noise, at each `max_lag` up to 10.
- That a ditch that turns a corner gives the map its true lag, that two narrow ones that slant opposite
  ways give the true lag or none, and that a rounded slope gives none. The ditches are tried without
  noise, at slants of up to 4 cells a line.
- That a replaced pass changes no later row when other lines were walked before its repeat.
- The search for a lag within a whole survey. It's compared with a slow model on made-up fields that have
  detours, uneven marks, flagged and refused passes, and lines walked again. The model has the same
  thresholds, so it can't show that they're well chosen.
- The values that flattening gives, that every lag in a map is counted, and how the map's lag is worked
  out from them. The same model checks those, and simulated fields show that the map is nearer the
  ground for being moved.
- The C logger and the library as C calls it, on fields of up to a million readings and maps of 10,000
  lines. That includes its messages, that a failed save leaves the earlier map whole, and that a save
  never replaces a symbolic link or the logger's own input or output.
