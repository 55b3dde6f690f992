# Notes

## Open questions about the spec
None.

## Rules that must always hold
1. Every row has the same number of cells.
2. Every row runs the same way, and what I read between two marks lands between those marks,
   however fast I walked, apart from the lag correction.
3. Ground that I skipped stays blank, and nothing that I read on the detour gets into the map.
4. A pass with the wrong number of marks is flagged. After any flagged pass, I get no row until I've
   chosen a line. Once I have, every row is what it would have been if the flagged and refused passes
   had never been walked.
5. The instrument's level drifting from one pass to the next doesn't show in the map.
6. Correcting lag never moves a row further than I allowed, and errors don't add up across the field.
   Once I've replaced a bad pass, it has no effect on any row that follows.
7. No row is moved on the evidence of one direction alone.

## Other rules
- Readings before a pass's first mark and after its last are ignored.
- During a wait, "no line was chosen" comes before any other reason, and the current line and
  direction are those of the flagged pass.
- A detour blanks every span between marks that it touches, since the walker's place is only known at
  a mark. It ends with the pass, if the walker hasn't rejoined the line by then.
- Of two middle cells, the baseline is the lower. A cell's mean is rounded with halves going up.
- Lag is in whole cells. It's only reported if the two lines share at least 16 cells, match there far
  better than noise would, and match clearly worse at some other offset. So a slope alone has no lag.
  The smoother the noise, as with a fast walker, the better the match has to be.
- If anomalies can be paired up in several ways, the nearest is taken, unless a further one fits
  clearly better and lines up more. Lines have no lag if one is over 4 times as strong as the other.
- A homeward row is moved by the mean of the latest lag in each direction, rounded toward 0.
- Even lines are walked outward and odd ones homeward, also after `go_to_line`. Walking a line again
  doesn't change the rows that other lines have already given.
- Once a line has a new row, the lags that were measured with its old one are forgotten: its own, and
  the next line's. A flagged pass never has a say in the correction.
