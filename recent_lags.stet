// Keeps the lags that are found as passes end, and says how far they move a homeward row.

import ./lag { Measured, Offset }

// Records the lag of a new row. Any row that it replaces had a part in its own line's lag and in
// the next line's, so those are forgotten.
pub fn record(edit lags: List<Measured>, line: Size, new_lag: Offset?) {
  claim is_recorded(lags, old lags, line, new_lag)
  claim apart_from(lags, line) == apart_from(old lags, line)

  // After two lines in a row that each have a lag, no older one counts.
  claim if new_lag is some(lag) and (old lags).last() is some(before) and before.line + 1 == line {
    latest(lags)
      == if line % 2 == 0 {
        Lags { outward: lag, homeward: before.lag }
      } else {
        Lags { outward: before.lag, homeward: lag }
      }
  }

  lags.retain(other => other.line != line and other.line - 1 != line)
  if new_lag is some(lag) { lags.push(Measured { line, lag }) }
}

// Whether `lags` has the earlier ones that the line had no part in, and then its new lag, if any.
pub spec fn is_recorded(
  lags: [Measured],
  earlier: [Measured],
  line: Size,
  new_lag: Offset?,
) -> Bool {
  if new_lag is some(lag) {
    lags == apart_from(earlier, line) + [Measured { line, lag }]
  } else {
    lags == apart_from(earlier, line)
  }
}

spec fn apart_from(lags: [Measured], line: Int) -> [Measured] {
  lags.filter(other => other.line != line and other.line - 1 != line)
}

// The latest lag that was measured in each direction.
pub data Lags { outward: Offset? = none, homeward: Offset? = none }

pub fn latest(lags: [Measured]) -> Lags {
  Lags {
    outward: lags.last_where(measured => measured.line % 2 == 0)?.lag,
    homeward: lags.last_where(measured => measured.line % 2 == 1)?.lag,
  }
}

// Returns how far to move a homeward row. A ditch that crosses the lines at a slant adds to the lag
// in one direction what it takes away in the other, so the mean is the walker's own lag. Moving
// each row by just its own lag would bend that ditch until it was square to the lines. So with only
// one direction known, nothing is moved.
pub fn Lags.correction(self) -> Offset {
  spec known = [@outward, @homeward].filter_map(lag => lag)
  claim result == if known.size < 2 { 0 } else { known.sum() / known.size }

  // A row is never moved further, or another way, than some measured lag asks for.
  claim result == 0 or any lag in known { 0 < result <= lag or lag <= result < 0 }

  if @outward is some(outward) and @homeward is some(homeward) {
    (outward + homeward) / 2
  } else {
    0
  }
}

// What the last lag in each direction calls for. This doesn't use `latest`, so that it checks it.
pub spec fn correction_from(lags: [Measured]) -> Int {
  outward = lags.last_where(measured => measured.line % 2 == 0)?.lag
  homeward = lags.last_where(measured => measured.line % 2 == 1)?.lag
  Lags { outward, homeward }.correction()
}
