// Checks how a row is filled, and then a whole map.

import ./gridder { FieldMap, Survey }
import ./ground { csv_of, lags_of, peaks_of, play, survey_with_a_detour, survey_with_peaks }

// Returns the filled row and the count. All of its ground was walked.
fn filled(take cells: List<Int?>) -> (List<Int?>, Int) {
  count = fill_row(edit cells, List<Int?>.filled(cells.size, 0))
  (cells, count)
}

fn FieldMap.filling(self) -> (Text, Int) { (csv_of(self), @filled_count) }

fn survey_of_two_slopes() -> Survey {
  var survey = Survey.new([0, 8], 8)
  _ = play(edit survey, "mark 1 2 3 4 5 6 7 8 mark")
  _ = play(edit survey, "mark 80 70 60 50 40 30 20 10 mark")
  survey
}

test "a blank takes the nearest value, and of two the one toward the first mark" {
  expect filled([1, none, 2]) == ([1, 1, 2], 1)
  expect filled([2, none, none, 1]) == ([2, 2, 1, 1], 2)
  expect filled([2, none, none, none, none, none, 1]) == ([2, 2, 2, 2, 1, 1, 1], 5)
}

test "a value reaches 3 cells each way, and a filled cell fills no other" {
  expect filled([none, none, none, none, 0, none, none, none, none])
    == ([none, 0, 0, 0, 0, 0, 0, 0, none], 6)
}

test "a row with no values or no blanks is left as it is" {
  expect filled([]) == ([], 0)
  expect filled([none, none]) == ([none, none], 0)
  expect filled([3, 4]) == ([3, 4], 0)
}

test "the ends of the rows are filled, but only in a map that asks for it" {
  survey = survey_of_two_slopes()
  expect survey.filled_map(0, 1, given_lag: 2).filling()
    == ("0,-2,-1,0,1,2,3,4,4 / 1,-30,-30,-20,-10,0,10,20,30", 2)
  expect survey.map(0, 1, given_lag: 2).filling()
    == ("0,-2,-1,0,1,2,3,4, / 1,,-30,-20,-10,0,10,20,30", 0)
}

test "an owed line isn't filled" {
  map = survey_of_two_slopes().filled_map(0, 2, given_lag: -5)
  expect map.filling() == ("0,-3,-3,-3,-2,-1,0,1,2 / 1,0,10,20,30,40,40,40,40 / 2,,,,,,,,", 5)
  expect lags_of(map) == (-5, 0, 0) and map.owed == [2]
}

test "a cell that's 4 away from a value isn't filled" {
  expect survey_of_two_slopes().filled_map(0, 1, given_lag: 8).filling()
    == ("0,1,2,3,4,4,4,4, / 1,,-30,-30,-30,-30,-20,-10,0", 6)
}

test "a map that wasn't moved has nothing to fill" {
  map = survey_of_two_slopes().filled_map(0, 1)
  expect map.filling() == ("0,-3,-2,-1,0,1,2,3,4 / 1,-30,-20,-10,0,10,20,30,40", 0)
  expect lags_of(map) == (none, 0, 0)
}

test "a filled map is refused as any other is" {
  survey = survey_of_two_slopes()
  expect survey.filled_map(1, 0, given_lag: 9) fails :lines_backward
  expect survey.filled_map(0, 10_000, given_lag: 9) fails :too_many_lines
  expect survey.filled_map(0, 1, given_lag: 9) fails :lag_too_large
}

test "filling comes after flattening and the move" {
  var survey = Survey.new([0, 12], 4)
  _ = play(edit survey, "mark 0 10 20 30 40 50 60 70 80 90 100 150 mark")
  expect survey.filled_map(0, 0, is_flat: true, given_lag: 4).filling()
    == ("0,0,0,0,0,0,0,0,0,0,40,40,40", 2)
}

test "a filled map keeps the lag that was measured" {
  map = survey_with_peaks([16, 17, 22, 23], [0, 1, 2, 3]).filled_map(0, 3)
  expect lags_of(map) == (2, 1, 2) and peaks_of(map) == [15, 18, 21, 24] and map.filled_count == 4
  for row in map.rows { expect row.cells.count(cell => cell == 0) == 37 }
}

test "skipped ground isn't filled, though the blank that the move leaves beside it is" {
  survey = survey_with_a_detour()
  expect survey.filled_map(0, 0).filling() == ("0,-2,-1,0,,,,1,2,3", 0)
  expect survey.filled_map(0, 1, given_lag: 3).filling()
    == ("0,-1,0,0,,,,2,3,3 / 1,-4,-4,-4,-3,-2,-1,0,1,2", 4)
}

test "the nearest value may be on the far side of a narrow detour" {
  var survey = Survey.new([0, 1, 2, 5], 2)
  _ = play(edit survey, "mark 9 mark leave rejoin mark 1 2 3 mark")
  expect csv_of(survey.map(0, 0, given_lag: 2)) == "0,,,0,1,"
  expect survey.filled_map(0, 0, given_lag: 2).filling() == ("0,0,,0,1,1", 2)
}
