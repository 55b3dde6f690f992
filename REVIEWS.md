# Reviews

## 2027-01-07, at 2847923

### What I tried
All of it went through the released library, from the logger or from README.md's C example.
- 3,000 random surveys against a model that I wrote from NOTES.md, with uneven marks, detours, flags,
  repeats, the extreme readings, lines and lags, and flat and filled maps at a given lag. Every cell and
  count agreed. I found nothing wrong with filling.
- Fields built from a known lag: ditches square to the lines and at a slant, a trackway, a ring, a V, a
  diamond, furrows, a hill and drift during a pass, with and without noise.
- Odd requests, the limit of 10,000 lines, a restart, and FILE as a link, a folder, the input or the output.
- A `max_lag` as wide as the row. The slowest was 7 s, for 4 lines of 8,000 cells.

### Bugs
**1. Two narrow ditches that slant opposite ways give the map a wrong lag, and every line agrees with it.**
That's the corner of an enclosure, at 45 degrees to the lines if there are four cells to the meter. This
walk has no noise, its lag is 1, and `max_lag` covers the lag plus the slant, as README.md asks.
```sh
python3 -c '
for y in range(12):
    row = [0] * 120
    for peak in (20 + 4 * y, 115 - 4 * y):
        at = peak - y % 2  # The true lag is 1.
        row[at - 1 : at + 2] = 100, 300, 100
    print("mark", *row[:: -1 if y % 2 else 1], "mark", "end", sep="\n")
print("map 0 11")' | dist/logger --map dist/m.csv 12 0 120
```
- Right: lag 1, which either ditch gives alone, with the first ditch's peaks at 20, 24, 28, 32 and so on.
  Finding no lag would do too, since that leaves them as walked, at 20, 23, 28, 31.
- Seen: `Mapped lines 0 to 11: lag -3 (5 outward, 6 homeward).` The peaks are at 21, 21, 29, 29, so
  neighboring rows that were 1 cell out of step are now 4. From line 3 on, the homeward rows that are
  given as each pass ends are moved by -3 too.
- With true lags of 2, 3 and 4, two such ditches give -2, -1 and 0. Slants of 2 and 3 cells a line go
  wrong too. It also happens with noise and an uneven pace: a diamond of narrow ditches, walked with no
  lag at all, was given one of -3 to 4, and not 0, in 13 of 20 walks. Wide ditches gave the right lag,
  or few lags.
- Each line's lag follows NOTES.md's rule that the nearest pairing is taken. But the correction makes
  the map worse than none would, and README.md's check, "Look at the counts", says to trust it.

**2. If FILE is a link to a file that doesn't exist yet, the link is destroyed and the map goes elsewhere.**
```sh
mkdir card; ln -s card/map.csv m.csv
printf '%s\n' mark 1 2 mark end 'map 0 0' | dist/logger --map m.csv 0 0 2
```
- Right: the map is in card/map.csv, or it's refused with `No map: the file can't be written.` NOTES.md
  says that an existing FILE has to be a writable ordinary file or a link to one.
- Seen: `Mapped lines 0 to 0: …` and exit code 0. card/ is empty, and m.csv is now an ordinary file, so
  no later map reaches the card either. A link into a missing folder, as when the card isn't mounted,
  and a link to itself are replaced in the same way.

### For the owner to decide
- **Slanting furrows can give a wrong lag with full counts.** Furrows 12 cells apart that move 4 cells a
  line, walked with a lag of 3, gave `lag -3 (14 outward, 15 homeward)` in 20 of 20 noisy walks. The
  map's error was 308, against 180 unmoved and 99 at the true lag. Furrows alone can't tell the two lags
  apart, but Limits only warns of "a few lags". Should it warn of this, or the map give no lag?
- **A restart and then a map wipes the earlier map.** The rows are replaced by blanks, and the exit code
  is 0. Limits says so, and `Still to walk` is printed, but by then the file is gone.
- **FILE may be the logger's own input or output.** With `--map log < log`, the raw readings are replaced
  by the map. With `--map m.csv > m.csv`, rows after the first map are reported as saved and are lost.
  Both exit with 0.
- **`line N` during a pass drops that pass without a word,** even if all its marks were pressed and only
  `end` was forgotten. The exit code is 0, though a pass left unfinished at the end of the input gives 1.
- **A missed or garbled `leave` lets the detour into the map.** With marks `0 2 4 6 8`, the pass
  `mark 1 2 mark leav 9000 9000 mark 9000 9000 rejoin mark 1 2 mark end` is saved as
  `0,-1,0,8998,8998,,,-1,0`. Limits names this, and the garbled line is reported, but there's no flag.
- **A filled map still has a hole at every detour,** even of one cell. The ticket fills any blank near a
  value, and SPEC.md keeps skipped ground blank. It's the open question in NOTES.md.

## 2027-01-07, a second review, at 97bf1ca
The code hasn't changed since the review above, so I didn't try its findings again.

### What I tried
All of it went through the released library.
- Ground and instruments that the first review left out: slopes read in whole units, a fence at the end
  of the lines, the walker's gait, a broad pit together with drift, and a ditch that turns a corner.
- About 22,000 pairs of lines with a known lag, and an anomaly at every cell, up to the ends of the row
  and the edges of a detour. One ditch, dipole or step never gave a lag that was over a cell out.
- Calls from C and C++, under valgrind for C: four surveys on four threads, a survey moved by `memcpy`,
  another rounding mode, and running out of memory inside `gridder_TRY`. I found nothing wrong.
- Slips with `end`, `leave` and `rejoin`, a full or closed output, and a hard link as FILE.
- 50,000 marks, 80,000 lines, 3 million readings in one span, and rows full of ties. The slowest took 3 s.

### Bugs
**1. A slope that's read in whole units gives false lags, and they outvote a real ditch.**
It takes an instrument whose noise is under one unit, as on a coarse range. Here the ground rises by 6
units along each line, and a ditch crosses lines 10 to 15. The true lag is 4.
```sh
python3 -c '
import random
random.seed(7)
for y in range(30):
    level = random.uniform(100, 200)  # It drifts between passes.
    row = [round(level + x / 20) for x in range(120)]
    if 10 <= y < 16:
        at = 50 - 4 * (y % 2)
        for x, rise in zip(range(at - 1, at + 2), (10, 30, 10)): row[x] += rise
    print("mark", *row[:: -1 if y % 2 else 1], "mark", "end", sep="\n")
print("map 10 15", "map 0 29 flat", "map 0 29", sep="\n")' | dist/logger --map dist/m.csv 12 0 120
```
- Right: `lag 4 (2 outward, 3 homeward)` for all three maps, and every peak at cell 48. NOTES.md says
  that "a slope alone has no lag". That's what they give without `+ x / 20`.
- Seen: `map 10 15` is right, but `map 0 29` has `lag 0 (12 outward, 15 homeward)`, and the flat one has
  `lag 0 (8 outward, 10 homeward)`. The peaks stay at 50, 46, 50, 46. As their passes end, lines with
  nothing but the slope are given lags, and homeward rows are moved by them.
- Of seeds 1 to 20, the whole map's lag is wrong for 17, and the flat map's for 19.
- A little noise cures the plain map, and not the flat one. With an uneven pace and noise of 0.3 units,
  the plain map was right in 20 of 20 walks, and the flat one in none. With 0.5 the flat one was right
  in 11, and with 1 in all 20.

### For the owner to decide
- **One ditch that turns a corner near the middle line gives the map a wrong lag, with full counts.** It
  can do more harm than the bug above, but it's just what the ticket's rule of two medians asks for.
  ```sh
  python3 -c '
  for y in range(31):
      row = [0] * 120
      at = 90 - 4 * abs(y - 15) - 2 * (y % 2)  # The true lag is 2.
      row[at - 1 : at + 2] = 100, 300, 100
      print("mark", *row[:: -1 if y % 2 else 1], "mark", "end", sep="\n")
  print("map 0 15", "map 15 30", "map 0 29", "map 0 30", sep="\n")' | dist/logger --map dist/m.csv 12 0 120
  ```
  Each half has lag 2, and the rows from line 3 on are moved rightly as their passes end. But `map 0 29`
  has lag 0, and `map 0 30` has `lag -2 (15 outward, 15 homeward)`, which doubles the zigzag. Noise and an
  uneven pace made no difference in 20 walks. Should the rule change, or Limits warn of it?
- **Other things give a wrong lag with full counts,** each in 20 of 20 noisy walks of 30 lines. So
  README.md's advice to look at the counts doesn't catch them.
  - A double ditch at the edge of a detour, 6 cells apart and one 3 times as strong: -2 for a lag of 4.
  - A gait that's the same on every pass, a third as strong as the ditch: -1 for 3. A gait that varied
    from pass to pass did no harm to the plain map.
  - A pit about 40 cells wide, with drift of a fifth of its strength in each pass: 2 for 0. `flat` cures it.
  - A fence just past the last mark, in a flat map: 2 for 4.
- **After a forgotten or doubled `end`, "carry on" names the wrong line.** With marks `0 2 4`, walk line
  0, and then lines 1 and 2 with no `end` between. The logger flags 6 marks, and offers "2 to carry on".
  Choose that and walk on, and line 3 is saved as line 2, mirrored, with exit code 0. A doubled `end` offers
  to skip the line that's next. The only warning is that `Walk line 2 outward.` names the wrong direction.
- **A detour that goes on round the turn gets into the next row,** though both buttons were pressed. With
  marks `0 2 4 6`, `mark 1 2 mark 1 2 mark leave 9000 mark end` and then
  `mark 9000 9000 mark 9000 rejoin 1 mark 1 2 mark end` give `1,0,-1,,,8998,8998`. NOTES.md says that a
  detour ends with its pass, but "In the field" doesn't tell the walker to press **leave** again.
- **A forgotten `rejoin` blanks the rest of the line without a word.** If that was a repeat, it replaces
  the good pass, even with a row that's all blank, and the line isn't owed.
- **One nail can tilt a rising row in a flat map, if there's a detour in the middle of its first third.**
  Take 140 cells that rise by 2 each, with cells 20 to 39 skipped. They flatten to 0, but with 500 added
  at cell 5 they run from -34 to 24. Limits only warns of falling rows.
- **On sloping ground, a detour leaves a stripe.** With 120 cells that rise by 2 each, a line whose last 40
  were skipped is 40 higher than its neighbors all along. `flat` cures it, and Limits doesn't name it.
