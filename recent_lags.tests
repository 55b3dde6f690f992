test "the correction is the mean of the two lags, and 0 unless both are known" {
  expect Lags {}.correction() == 0
  expect Lags { outward: 3 }.correction() == 0 and Lags { homeward: -3 }.correction() == 0
  expect Lags { outward: 0, homeward: 4 }.correction() == 2
  expect Lags { outward: 6, homeward: -2 }.correction() == 2
  expect Lags { outward: -1, homeward: -2 }.correction() == -1
}
