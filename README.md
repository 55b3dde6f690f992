# Field Walk Gridder
A library for a C logger, which turns the magnetometer readings from a back-and-forth walk into map
rows. It spreads readings between marks, reverses alternate passes, subtracts each pass's median and
corrects for lag. Each row is ready as soon as its pass ends.

## Try it
This builds the library and hosts/c/logger.c, a small logger that reads standard input.
```sh
stet release gridder.stet --lib c -o dist/c
cc -O2 -iquote dist/c hosts/c/logger.c dist/c/gridder_rt.c dist/c/libgridder.a -pthread -lm -o dist/logger
```
The logger's arguments are the largest lag and then the marks, all in cells. Each line of its input
is a reading, `mark`, `leave`, `rejoin`, `end` or `line N`. It prints each row as CSV, after its line
number, and exits with 1 if any input was garbled or a pass was left unfinished.
```sh
printf '%s\n' mark 50 52 mark 90 90 50 50 mark end  mark 20 60 mark leave 7 rejoin mark end |
  dist/logger 0 0 2 4 2>/dev/null
# 0,0,2,40,0
# 1,,,40,0
```
This maps a simulated 30 m square with two ditches and a pond, at four cells to the meter.
```sh
python3 hosts/c/simulated_field.py | dist/logger 12 0 40 80 120 > dist/map.csv
```

## In the field
- Walk line 0 outward, line 1 homeward, and so on. Press **mark** at every mark, including the first
  and the last, and then **end**. Keep a steady pace from one mark to the next.
- At an obstacle, press **leave**, go around it, and press **rejoin**. Still press **mark** as you
  draw level with each mark. The map stays blank from the mark before the detour to the mark after.
- If a pass is flagged, go back to where it began and walk it again. To redo a line that wasn't
  flagged, or to leave one until later, choose the **line** to walk next.

## From C
```c
#include <stdio.h>
#include "gridder.h"

int main(void) {
  uint32_t marks[] = {0, 2, 4};  // In cells, so each row has 4. They needn't be evenly spaced.
  gridder_SurveyOrBadMarks made = gridder_Survey_new((gridder_U32Slice){marks, 3}, 1);
  if (made.kind != gridder_SurveyOrBadMarks_ok) return 1;
  gridder_Survey *survey = &made.ok;

  gridder_Survey_press_mark(survey);
  for (int span = 0; span < 2; span++) {
    for (int step = 0; step < 10; step++) gridder_Survey_add_reading(survey, 500 + 30 * span);
    gridder_Survey_press_mark(survey);
  }

  gridder_RowOrRepeat pass = gridder_Survey_end_pass(survey);
  if (pass.kind == gridder_RowOrRepeat_ok) {
    for (size_t i = 0; i < pass.ok.cells.size; i++) {
      gridder_IntOrNone cell = pass.ok.cells.data[i];
      if (cell.is_some) printf("%lld ", (long long)cell.value);  // 0 0 30 30
      else printf("blank ");
    }
    gridder_drop_Row(&pass.ok);
  } else {
    puts("Please walk that line again.");
  }

  gridder_drop_Survey(survey);
}
```
dist/c/gridder.h describes every call. Readings are 32-bit integers in any unit, taken at a steady
rate. Use a survey from one thread at a time. It keeps 16 bytes for each cell of the map, and running
out of memory ends the process, unless the call is inside `gridder_TRY`.

Lag is found by correlating each pass with the line before it. Outward rows stay put, and homeward
rows are moved to fit, which leaves that many cells blank at one end and beside each obstacle.
NOTES.md has the details, and the choices that the spec left open.

## What's proved
For any readings and presses, in every call that returns:
- Every row has as many cells as the last mark says.
- Every row runs from the first mark to the last. Before the baseline and the lag are corrected, each
  cell lies between the lowest and the highest of the readings that were spread over it.
- Ground between two marks stays blank if the walker was off the line for any of it, however the row
  is moved. Any other cell has a value, unless the move would fetch it from a blank or from off the row.
- A pass is flagged exactly when it has the wrong number of marks, or a walked span with no readings.
  It then leaves the survey as it was before that pass.
- What's subtracted from a row is its median.
- An outward row is never moved, and a homeward row by no more than `max_lag`.

No index is out of range and no sum overflows, apart from counts that would take centuries to.

## What's only tested
- That each reading is recorded in its span, and that a cell is the exact weighted mean. These are
  compared with a slow model.
- That a change in the instrument's level leaves a row exactly as it was.
- That the lag which is found is the true one, and that correcting it improves the map. This is tried on
  simulated ground with noise, but not yet on a real survey.
- `go_to_line`, and the C logger, on fields of up to a million readings.
