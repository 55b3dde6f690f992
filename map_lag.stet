// Chooses one lag for a finished map, and shares it between the two directions.

import ./lag { Measured, Offset, has_both_directions }

const min_pairs = 5

// Returns the lag of a whole map from its lines' lags, which are in order.
pub fn choose(lags: [Measured]) -> Offset? {
  // It takes a lag in each direction, and is never larger than every lag that was measured.
  claim (result is not none) == has_both_directions(lags)
  claim if result is some(chosen) { lags.any(measured => measured.lag.abs() >= chosen.abs()) }

  median_of_pairs(lags) else mean_of_medians(lags)
}

// Returns none if the lags make too few pairs. Two neighboring lines see the same slant, so their
// mean cancels it. The median leaves out the pair at a corner, and the odd false lag.
fn median_of_pairs(lags: [Measured]) -> Offset? {
  claim if result is some(median) {
    has_both_directions(lags) and lags.any(measured => measured.lag.abs() >= median.abs())
  }

  var sums = List<Int>()
  for at in 1..lags.size {
    invariant every sum in sums { lags.any(measured => 2 * measured.lag.abs() >= sum.abs()) }

    if lags[at - 1].line + 1 == lags[at].line { sums.push(lags[at - 1].lag + lags[at].lag) }
  }

  if sums.size < min_pairs { return none }

  from_quarters(try twice_the_median(sums))
}

// The median of each direction leaves out the odd false lag, and their mean cancels a steady slant.
fn mean_of_medians(lags: [Measured]) -> Offset? {
  claim (result is not none) == has_both_directions(lags)
  claim if result is some(mean) { lags.any(measured => measured.lag.abs() >= mean.abs()) }

  outward = lags.filter(measured => measured.line % 2 == 0).map(measured => measured.lag)
  homeward = lags.filter(measured => measured.line % 2 == 1).map(measured => measured.lag)
  from_quarters(try twice_the_median(outward) + try twice_the_median(homeward))
}

// Rounds to whole cells, with halves going away from 0.
fn from_quarters(quarters: Int) -> Offset {
  require quarters.abs() <= 4 * Int(u32.max_value())

  if quarters >= 0 { (quarters + 2) / 4 } else { (quarters - 2) / 4 }
}

// Doubling keeps the mean of two middles exact.
fn twice_the_median(values: [Int]) -> Int? {
  proved require every value in values { value.abs() <= 2 * Int(u32.max_value()) }
  claim (result is none) == values.is_empty()
  claim if result is some(twice) { values.any(value => 2 * value.abs() >= twice.abs()) }

  if values.is_empty() { return none }

  sorted = values.sorted()
  sorted[(sorted.size - 1) / 2] + sorted[sorted.size / 2]
}

// Returns how far toward the last mark to move a line's row in a map that has this lag. Each pass
// was late by about half of it, so this puts both directions back on the ground.
pub fn share(lag: Offset, line: Int) -> Offset {
  if line % 2 == 0 { -(lag / 2) } else { lag - lag / 2 }
}
