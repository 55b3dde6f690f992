// Returns the filled row and the count. All of its ground was walked.
fn filled(take cells: List<Int?>) -> (List<Int?>, Int) {
  count = fill_row(edit cells, List<Int?>.filled(cells.size, 0))
  (cells, count)
}

test "a blank takes the nearest value, and of two the one toward the first mark" {
  expect filled([1, none, 2]) == ([1, 1, 2], 1)
  expect filled([2, none, none, 1]) == ([2, 2, 1, 1], 2)
  expect filled([2, none, none, none, none, none, 1]) == ([2, 2, 2, 2, 1, 1, 1], 5)
}

test "a value reaches 3 cells each way, and a filled cell fills no other" {
  expect filled([none, none, none, none, 0, none, none, none, none])
    == ([none, 0, 0, 0, 0, 0, 0, 0, none], 6)
}

test "a row with no values or no blanks is left as it is" {
  expect filled([]) == ([], 0)
  expect filled([none, none]) == ([none, none], 0)
  expect filled([3, 4]) == ([3, 4], 0)
}
