# Notes

## Rules that must always hold
A row is one that's given as its pass ends, or one of a finished map.

1. Every row has the same number of cells.
2. Every row runs the same way, and what I read between two marks lands between those marks,
   however fast I walked, apart from the lag correction.
3. Ground that I skipped stays blank in every row. Nothing that I read on the detour gets into a row,
   even if I only pressed `rejoin`.
4. A pass with the wrong number of marks is flagged. After any flagged pass, no pass gives a row until
   I've chosen a line. Once I have, every row is what it would have been if the flagged and refused
   passes had never been walked.
5. The instrument's level drifting from one pass to the next doesn't show in any row.
6. Correcting lag never moves a row further than I allowed, and errors don't add up across the field.
   Once I've replaced a bad pass, it has no effect on any row that follows.
7. No row is moved on the evidence of one direction alone.
8. A finished map depends only on the latest good pass of each of its own lines, whatever order I
   walked in and whatever I redid.
9. Asking for a map changes nothing in the survey, even during a pass or a wait.
10. A filled cell holds a value that its own row had, no more than 3 cells away. Filling never changes
    a cell that has a value, the map's lag and its counts, or the owed lines.
11. One clear ditch, square to the lines or at a steady slant, gives its lag. The median of pairs
    outranks this, so at a slant of a fraction of a cell a line, the map's lag may be a cell out.
12. Saving a map never destroys a symbolic link, or the logger's own input or output.

## Other rules
### A pass
- Readings before a pass's first mark and after its last are ignored.
- A detour ends with its pass, if the walker hasn't rejoined the line by then.
- A cell's mean weights each reading by how much of the cell it covers, and is rounded with halves going
  up. Of two middle cells, the baseline is the lower. A pass that was wholly skipped has no baseline.
- A flag gives the number of marks if that's wrong, and otherwise the first mark with no readings after it.
- Between a flag and the choice of a line, "no line was chosen" comes before any other reason, and the
  current line and direction are those of the flagged pass. The logger asks again at each pass's first mark.

### Lag
- Lag is in whole cells, and is measured between rows that haven't been moved. It's only reported if the
  two lines share at least 16 cells, match there far better than noise would, and match clearly worse at
  some other offset. The smoother the noise, as with a fast walker, the better the match has to be.
- A lag has to line up two cells that are both over 1.5 units above their row's straight line, or both
  that far below it. So a steady slope has no lag, even when it's rounded to whole units or flattened.
- If anomalies can be paired up in several ways, the nearest is taken, unless a further one fits
  clearly better and lines up more. Lines have no lag if one is over 4 times as strong as the other.
- Nor do they if an offset within `max_lag`, and 2 or more cells from the one found, lines up other
  anomalies that are over half as strong as those that it does. Strength is the sum of squared heights
  above or below the row's straight line, in the cells that the two rows share.
- The mean that moves a homeward row as its pass ends is rounded toward 0.
- A move leaves a walked cell blank just if its value would come from a blank or from off the row.

### The finished map
- A line that was walked but wholly skipped isn't owed.
- A flat map first takes the tilt out of each row that has at least 12 values. The first and the last
  third of its values, rounding their number down, each give a point: the median cell and the median
  value. The height of the straight line through those is rounded with halves going up, and subtracted
  from each value. So is the row's new median. Of two middles, these medians are the lower.
- Each row's lag is measured afresh against the map's row before it, after any flattening. So line
  FIRST has none. If the lag is given, both counts are 0.
- Any two neighboring lines that both have a lag are a pair, and pairs may overlap. With five pairs or
  more, the map's lag is the median of the pairs' exact means. With fewer, it's the mean of the outward
  lines' median and the homeward lines'. Of two middles, these medians are the exact mean. The lag is
  rounded with halves going away from 0.
- Outward rows move toward the first mark by half of the lag, rounded toward 0, and homeward rows toward
  the last mark by the rest. A negative lag reverses both.
- Filling comes after any flattening and the move. Of two values that are as near, a cell takes the one
  toward the first mark, in a homeward row too. The value may come from beyond a mark or a detour.

### The logger
- An empty line of input is passed over. A reading, or the N of `line N`, may have a sign, and spaces or
  tabs before it but not after.
- The words of `map` have one space between them. FIRST and LAST run from 0 to 4294967295, as in
  `line N`, and a lag has to fit in 64 bits. Anything else is garbled, even if no file was named.
- A map is refused for the first of these that applies: `no file was named`, `the lines are backward`,
  `too many lines`, `the lag is too large` and `the file can't be written`.
- Once a filled map is saved, the logger prints `Cells filled: N.`, even for 0, after `Mapped lines …` and
  before any `Still to walk: …`.
- A map is written beside FILE and then renamed, so the folder has to be writable, and any other hard link
  to FILE keeps what it had. An existing FILE has to be a writable ordinary file, or a symbolic link to
  one, and keeps its permissions. It can't be the logger's standard input, output or error, by any name.
