fn medians_give(outward: [Offset], homeward: [Offset]) -> Offset? {
  var lags = List<Measured>()
  for at, lag in outward { lags.push(Measured { line: 2 * at + 2, lag }) }
  for at, lag in homeward { lags.push(Measured { line: 2 * at + 1, lag }) }
  mean_of_medians(lags.sorted_by(measured => measured.line))
}

test medians_give {
  [], []                  => none
  [3], []                 => none
  [], [3]                 => none
  [2], [3]                => some(3)
  [-2], [-3]              => some(-3)
  [1, 0], [0]             => some(0)
  [1, 0], [0, 1]          => some(1)
  [-1, 0], [0, -1]        => some(-1)
  [1, 2], [1, 1]          => some(1)
  [2, 90, 1], [-90, 4, 4] => some(3)
}

// Lines count from 1.
fn pairs_give(lags: [Offset?]) -> Offset? {
  median_of_pairs(List
    .filled_by(lags.size, at => at)
    .filter_map(at => Measured { line: at + 1, lag: try lags[at] }))
}

test pairs_give {
  []                                   => none
  [2, 2, 2, 2, 2]                      => none
  [2, 2, 2, none, 2, 2, 2]             => none
  [2, 2, 2, none, 2, 2, 2, 2]          => some(2)
  [2, 2, 90, 2, 2, 2]                  => some(2)
  [2, 3, 2, 3, 2, 3]                   => some(3)
  [-2, -3, -2, -3, -2, -3]             => some(-3)
  [0, 0, 0, 0, 1, 0, 1]                => some(0)
  [0, 0, 0, 0, 2, 0, 2]                => some(1)
  [0, 0, 0, 0, -2, 0, -2]              => some(-1)
  [9, none, 1, 1, 1, 1, 1, 1, none, 9] => some(1)
}

test share {
  3, 0  => -1
  3, 1  => 2
  -3, 2 => 1
  -3, 3 => -2
  1, 0  => 0
  4, 1  => 2
}
