# Reviews

## 2027-01-07, at 2847923

### What I tried
All of it went through the released library, from the logger or from README.md's C example.
- 3,000 random surveys against a model that I wrote from NOTES.md, with uneven marks, detours, flags,
  repeats, the extreme readings, lines and lags, and flat and filled maps at a given lag. Every cell and
  count agreed. I found nothing wrong with filling.
- Fields built from a known lag: ditches square to the lines and at a slant, a trackway, a ring, a V, a
  diamond, furrows, a hill and drift during a pass, with and without noise.
- Odd requests, the limit of 10,000 lines, a restart, and FILE as a link, a folder, the input or the output.
- A `max_lag` as wide as the row. The slowest was 7 s, for 4 lines of 8,000 cells.

### Bugs
**1. Two narrow ditches that slant opposite ways give the map a wrong lag, and every line agrees with it.**
That's the corner of an enclosure, at 45 degrees to the lines if there are four cells to the meter. This
walk has no noise, its lag is 1, and `max_lag` covers the lag plus the slant, as README.md asks.
```sh
python3 -c '
for y in range(12):
    row = [0] * 120
    for peak in (20 + 4 * y, 115 - 4 * y):
        at = peak - y % 2  # The true lag is 1.
        row[at - 1 : at + 2] = 100, 300, 100
    print("mark", *row[:: -1 if y % 2 else 1], "mark", "end", sep="\n")
print("map 0 11")' | dist/logger --map dist/m.csv 12 0 120
```
- Right: lag 1, which either ditch gives alone, with the first ditch's peaks at 20, 24, 28, 32 and so on.
  Finding no lag would do too, since that leaves them as walked, at 20, 23, 28, 31.
- Seen: `Mapped lines 0 to 11: lag -3 (5 outward, 6 homeward).` The peaks are at 21, 21, 29, 29, so
  neighboring rows that were 1 cell out of step are now 4. From line 3 on, the homeward rows that are
  given as each pass ends are moved by -3 too.
- With true lags of 2, 3 and 4, two such ditches give -2, -1 and 0. Slants of 2 and 3 cells a line go
  wrong too. It also happens with noise and an uneven pace: a diamond of narrow ditches, walked with no
  lag at all, was given one of -3 to 4, and not 0, in 13 of 20 walks. Wide ditches gave the right lag,
  or few lags.
- Each line's lag follows NOTES.md's rule that the nearest pairing is taken. But the correction makes
  the map worse than none would, and README.md's check, "Look at the counts", says to trust it.

**2. If FILE is a link to a file that doesn't exist yet, the link is destroyed and the map goes elsewhere.**
```sh
mkdir card; ln -s card/map.csv m.csv
printf '%s\n' mark 1 2 mark end 'map 0 0' | dist/logger --map m.csv 0 0 2
```
- Right: the map is in card/map.csv, or it's refused with `No map: the file can't be written.` NOTES.md
  says that an existing FILE has to be a writable ordinary file or a link to one.
- Seen: `Mapped lines 0 to 0: …` and exit code 0. card/ is empty, and m.csv is now an ordinary file, so
  no later map reaches the card either. A link into a missing folder, as when the card isn't mounted,
  and a link to itself are replaced in the same way.

### For the owner to decide
- **Slanting furrows can give a wrong lag with full counts.** Furrows 12 cells apart that move 4 cells a
  line, walked with a lag of 3, gave `lag -3 (14 outward, 15 homeward)` in 20 of 20 noisy walks. The
  map's error was 308, against 180 unmoved and 99 at the true lag. Furrows alone can't tell the two lags
  apart, but Limits only warns of "a few lags". Should it warn of this, or the map give no lag?
- **A restart and then a map wipes the earlier map.** The rows are replaced by blanks, and the exit code
  is 0. Limits says so, and `Still to walk` is printed, but by then the file is gone.
- **FILE may be the logger's own input or output.** With `--map log < log`, the raw readings are replaced
  by the map. With `--map m.csv > m.csv`, rows after the first map are reported as saved and are lost.
  Both exit with 0.
- **`line N` during a pass drops that pass without a word,** even if all its marks were pressed and only
  `end` was forgotten. The exit code is 0, though a pass left unfinished at the end of the input gives 1.
- **A missed or garbled `leave` lets the detour into the map.** With marks `0 2 4 6 8`, the pass
  `mark 1 2 mark leav 9000 9000 mark 9000 9000 rejoin mark 1 2 mark end` is saved as
  `0,-1,0,8998,8998,,,-1,0`. Limits names this, and the garbled line is reported, but there's no flag.
- **A filled map still has a hole at every detour,** even of one cell. The ticket fills any blank near a
  value, and SPEC.md keeps skipped ground blank. It's the open question in NOTES.md.
