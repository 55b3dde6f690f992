// Checks which rows a finished map has, and how they're flattened and moved.

import ./ground { csv_of, lags_of, peaks_of, play, survey_with_a_detour, survey_with_peaks }

const ditch_in_cell_0 = "mark 90 0 mark 0 0 mark"

test "a map has each line's latest good pass in order, and owes the lines that have none" {
  var survey = Survey.new([0, 2, 4], 0)
  survey.go_to_line(2)
  _ = play(edit survey, ditch_in_cell_0)
  _ = play(edit survey, "mark leave mark mark")
  survey.go_to_line(0)
  _ = play(edit survey, ditch_in_cell_0)
  survey.go_to_line(0)
  _ = play(edit survey, "mark 0 0 mark 0 70 mark")

  map = survey.map(0, 5)
  expect csv_of(map) == "0,0,0,0,70 / 1,,,, / 2,90,0,0,0 / 3,,,, / 4,,,, / 5,,,,"
  expect map.owed == [1, 4, 5]
}

test "a map can be asked for during a pass or a wait" {
  var survey = Survey.new([0, 2, 4], 0)
  _ = play(edit survey, ditch_in_cell_0)
  survey.press_mark()
  survey.add_reading(0)
  expect survey.map(0, 1).owed == [1]
  expect play(edit survey, "mark 0 90 mark").cells == [90, 0, 0, 0]

  expect play(edit survey, "mark") fails :wrong_mark_count(1)
  expect csv_of(survey.map(1, 2)) == "1,90,0,0,0 / 2,,,," and survey.map(1, 2).owed == [2]
  expect play(edit survey, ditch_in_cell_0) fails :no_line_chosen
}

test "a flagged repeat leaves its line's good pass in the map" {
  var survey = Survey.new([0, 2, 4], 0)
  _ = play(edit survey, ditch_in_cell_0)
  survey.go_to_line(0)
  expect play(edit survey, "mark 7 mark") fails :wrong_mark_count(2)
  expect csv_of(survey.map(0, 0)) == "0,90,0,0,0" and survey.map(0, 0).owed.is_empty()
}

test "a map has from 1 to 10,000 lines" {
  survey = Survey.new([0, 1], 0)
  highest = u32.max_value()
  expect survey.map(1, 0) fails :lines_backward
  expect survey.map(highest, 0) fails :lines_backward
  expect survey.map(0, 10_000) fails :too_many_lines
  expect survey.map(0, highest) fails :too_many_lines
  expect survey.map(1, 10_000).rows.size == 10_000
  expect survey.map(highest, highest).owed == [4_294_967_295]
}

test "a map's lag is measured whichever line was walked first, and both directions are moved" {
  survey = survey_with_peaks([16, 17, 22, 23], [3, 2, 1, 0])
  map = survey.map(0, 3)
  expect lags_of(map) == (2, 1, 2) and peaks_of(map) == [15, 18, 21, 24]
  for row in map.rows {
    expect row.cells.count(cell => cell is none) == 1
    expect row.cells[if row.line % 2 == 0 { 39 } else { 0 }] is none
  }

  expect lags_of(survey.map(0, 1)) == (none, 0, 1) and peaks_of(survey.map(0, 1)) == [16, 17]
}

test "a map's lag comes from the medians of its own lines" {
  survey = survey_with_peaks([20, 18, 21, 19, 22, 26], [0, 1, 2, 3, 4, 5])
  expect lags_of(survey.map(0, 5)) == (3, 2, 3)
  expect peaks_of(survey.map(0, 5)) == [19, 20, 20, 21, 21, 28]
  expect lags_of(survey.map(2, 5)) == (1, 1, 2) and peaks_of(survey.map(2, 5)) == [21, 20, 22, 27]
  expect lags_of(survey.map(3, 5)) == (-1, 1, 1) and peaks_of(survey.map(3, 5)) == [18, 22, 25]
}

test "no lag is measured across an owed line" {
  expect lags_of(survey_with_peaks([20, 18, 0, 19, 22], [0, 1, 3, 4]).map(0, 4)) == (3, 1, 1)
}

test "a given lag takes the place of any that could be measured, even if it's 0" {
  map = survey_with_peaks([16, 17, 22, 23], [0, 1, 2, 3]).map(0, 3, given_lag: 0)
  expect lags_of(map) == (0, 0, 0) and peaks_of(map) == [16, 17, 22, 23]
}

test "a given lag moves the values, and not the skipped ground" {
  map = survey_with_a_detour().map(0, 1, given_lag: 3)
  expect lags_of(map) == (3, 0, 0) and csv_of(map) == "0,-1,0,,,,,2,3, / 1,,,-4,-3,-2,-1,0,1,2"
}

test "a given lag can't be beyond max_lag, and the lines are checked before it" {
  survey = survey_with_a_detour()
  too_large = each(4, -4, Int.max_value(), Int.min_value())
  expect survey.map(0, 1, given_lag: too_large) fails :lag_too_large
  expect survey.map(1, 0, given_lag: too_large) fails :lines_backward
  expect survey.map(0, 10_000, given_lag: too_large) fails :too_many_lines
}

test "drift during a pass hides the lag, unless the map is flat" {
  steady = survey_with_peaks([16, 17, 22, 23], [3, 2, 1, 0])
  drifted = survey_with_peaks([16, 17, 22, 23], [3, 2, 1, 0], creep: 50)
  expect lags_of(drifted.map(0, 3)) == (none, 0, 0)
  expect drifted.map(0, 3, is_flat: true) == steady.map(0, 3)
}

test "a flat map takes the tilt out of a row with a detour" {
  var survey = Survey.new([0, 6, 8, 14], 0)
  _ = play(edit survey, "mark 0 1 1 1 2 92 mark leave rejoin mark 4 5 5 6 6 7 mark")
  expect csv_of(survey.map(0, 0)) == "0,-4,-3,-3,-3,-2,88,,,0,1,1,2,2,3"
  expect csv_of(survey.map(0, 0, is_flat: true)) == "0,0,1,0,0,0,90,,,0,1,0,1,0,1"
}

test "a flat map moves the rows that are too short to flatten" {
  expect csv_of(survey_with_a_detour().map(0, 1, is_flat: true, given_lag: -3))
    == "0,,-2,-1,,,,,1,2 / 1,-2,-1,0,1,2,3,4,,"
}
