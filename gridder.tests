import ./ground {
  csv_of, ditch, lags_of, peaks_of, play, readings_along, survey_with_peaks, walk, walk_in_order,
}

test "marks have to rise from zero" {
  expect Survey.new([], 0) fails :fewer_than_two
  expect Survey.new([0], 0) fails :fewer_than_two
  expect Survey.new([1, 2], 0) fails :first_not_zero
  expect Survey.new([0, 2, 2], 0) fails :not_rising
  expect Survey.new([0, 3, 2], 0) fails :not_rising
}

test "each span fills its own cells, whatever the pace" {
  var survey = Survey.new([0, 2, 4, 5], 0)
  row = walk(edit survey, [[-9, -7, -3, -1], [0], [5, 6, 7]])
  expect row.line == 0 and row.cells == [-8, -2, 0, 0, 6]
}

test "every other pass is reversed, and meets uneven marks from the far end" {
  var survey = Survey.new([0, 3, 5], 0)
  for line in 0..4 {
    expect survey.current_line() == line
    expect survey.direction() == if line is 0 | 2 { :outward } else { :homeward }

    row = if line is 0 | 2 {
      walk(edit survey, [[-2, -1, 0], [1, 2]])
    } else {
      walk(edit survey, [[2, 1], [0, -1, -2]])
    }

    expect row.line == line and row.cells == [-2, -1, 0, 1, 2]
  }
}

test "readings from before the first mark and after the last are ignored" {
  var survey = Survey.new([0, 2], 0)
  expect play(edit survey, "999 mark 0 1 mark 999").cells == [0, 1]
}

test "a pass with the wrong number of marks is flagged, and its repeat takes its place" {
  var survey = Survey.new([0, 1, 2], 0)
  _ = walk(edit survey, [[0], [1]])

  expect survey.end_pass() fails :wrong_mark_count(0)
  survey.go_to_line(1)
  expect walk(edit survey, []) fails :wrong_mark_count(1)
  survey.go_to_line(1)
  expect walk(edit survey, [[7, 7]]) fails :wrong_mark_count(2)
  survey.go_to_line(1)
  expect walk(edit survey, [[7], [7], [7]]) fails :wrong_mark_count(4)

  survey.go_to_line(1)
  row = walk(edit survey, [[5], [0]])
  expect row.line == 1 and row.cells == [0, 5]
}

test "carrying on after a flag gives no rows" {
  var survey = Survey.new([0, 2, 4], 0)
  expect play(edit survey, "mark 90 0 mark 0 0 mark").cells == [90, 0, 0, 0]
  expect play(edit survey, "mark 0 0 0 0 mark") fails :wrong_mark_count(2)

  // These are lines 2 and 3.
  expect play(edit survey, "mark 90 0 mark 0 0 mark") fails :no_line_chosen
  expect play(edit survey, "mark 0 0 mark 0 90 mark") fails :no_line_chosen
}

test "either flag begins a wait, which outlasts any pass and ends with any line" {
  var survey = Survey.new([0, 1, 2], 0)
  expect not survey.is_waiting_for_line()
  _ = walk(edit survey, [[0], [0]])
  expect play(edit survey, each("mark 0 mark", "mark mark 0 mark")) fails _
  expect survey.is_waiting_for_line()

  for events in ["", "mark 0 mark", "mark mark 0 mark", "mark 0 mark 0 mark"] {
    expect play(edit survey, events) fails :no_line_chosen
    expect survey.is_waiting_for_line() and survey.marks_pressed() == 0
    expect survey.current_line() == 1 and survey.direction() is :homeward
  }

  line = each(u32(0), 1, 2, 9)
  survey.go_to_line(line)
  expect not survey.is_waiting_for_line() and walk(edit survey, [[0], [0]]).line == line
}

test "a double press is flagged even if a missed one makes the count right" {
  var survey = Survey.new([0, 1, 2], 0)
  expect walk(edit survey, [[], [1, 2]]) fails :no_readings_after_mark(1)
  survey.go_to_line(0)
  expect walk(edit survey, [[1, 2], []]) fails :no_readings_after_mark(2)
  expect survey.current_line() == 0
}

test "a detour blanks the whole of its span, whichever way it was walked" {
  var survey = Survey.new([0, 1, 3, 4, 5], 0)
  expect play(edit survey, "mark -1 mark 9 leave 9 rejoin 9 mark 0 mark 1 mark").cells
    == [-1, none, none, 0, 1]
  expect play(edit survey, "mark 1 mark 0 mark 9 leave 9 rejoin 9 mark -1 mark").cells
    == [-1, none, none, 0, 1]
}

test "a detour can pass several marks, with or without readings" {
  var survey = Survey.new([0, 1, 2, 3, 4], 0)
  expect play(edit survey, "mark leave mark mark 9 rejoin mark 0 mark").cells
    == [none, none, none, 0]
}

test "a pass can begin or end off the line, and the next one begins on it" {
  var survey = Survey.new([0, 1, 2], 0)
  expect play(edit survey, "leave mark 9 rejoin mark 0 mark").cells == [none, 0]
  expect play(edit survey, "mark 0 mark leave 9 mark").cells == [none, 0]
  expect play(edit survey, "mark 0 mark 1 mark").cells == [0, 1]
}

test "a line that is blocked from end to end is a blank row" {
  var survey = Survey.new([0, 1, 2], 0)
  expect play(edit survey, "leave mark mark mark").cells == [none, none]
}

test "a detour outside the marks blanks nothing" {
  var survey = Survey.new([0, 2], 0)
  expect play(edit survey, "leave 9 rejoin mark 0 1 mark leave").cells == [0, 1]
}

test "a detour is blank though the walker only pressed rejoin" {
  var survey = Survey.new([0, 1, 2, 3], 0)
  expect play(edit survey, "mark 0 mark 9000 rejoin 1 mark 1 mark").cells == [none, none, 0]
}

test "a detour that goes round the turn is blank in both passes, and in the map" {
  var survey = Survey.new([0, 2, 4, 6], 0)
  expect play(edit survey, "mark 1 2 mark 1 2 mark leave 9000 mark").cells
    == [0, 1, 0, 1, none, none]
  expect play(edit survey, "mark 9000 9000 mark 9000 rejoin 1 mark 1 2 mark").cells
    == [1, 0, none, none, none, none]
  expect csv_of(survey.map(0, 1)) == "0,0,1,0,1,, / 1,1,0,,,,"

  survey.go_to_line(0)
  _ = play(edit survey, "mark 1 2 mark 1 2 mark leave 9000 mark")
  expect play(edit survey, "mark 1 2 mark 3 4 mark 5 6 mark").cells == [3, 2, 1, 0, -1, -2]
}

fn first_row_of(events: Str) -> Text {
  var survey = Survey.new([0, 2, 4, 6, 8, 10], 0)
  _ = play(edit survey, events)
  csv_of(survey.map(0, 0))
}

test "a rejoin with no leave skips back to the last rejoin, or to the start of the pass" {
  expect first_row_of("mark 1 2 mark leave rejoin mark 3 4 mark 9000 rejoin mark 5 6 mark")
    == "0,-1,0,,,,,,,3,4"
  expect first_row_of("mark 1 2 mark 3 4 mark leave rejoin rejoin mark 5 6 mark 7 8 mark")
    == "0,-3,-2,-1,0,,,1,2,3,4"
  expect first_row_of("mark mark 9000 rejoin mark 1 2 mark 3 4 mark 5 6 mark")
    == "0,,,,,-2,-1,0,1,2,3"
  expect first_row_of("mark 1 2 mark leave rejoin mark 3 4 mark 5 6 mark 9000 mark rejoin")
    == "0,0,1,,,,,,,,"
}

test "a mark that is missed on a detour is flagged" {
  var survey = Survey.new([0, 1, 2, 3], 0)
  expect play(edit survey, "mark 0 mark leave rejoin mark") fails :wrong_mark_count(3)
}

test "drift from one pass to the next doesn't show" {
  var survey = Survey.new([0, 4], 0)
  first = walk(edit survey, [[500, 498, 530, 501]])
  second = walk(edit survey, [[-19, 10, -22, -20]])
  expect first.baseline == 500 and second.baseline == -20
  expect first.cells == [0, -2, 30, 1] and second.cells == first.cells
}

test "neither a detour nor a long pause affects the baseline" {
  var survey = Survey.new([0, 2, 3, 9], 0)
  row = play(edit survey, "mark 10 11 mark 70 70 70 70 70 mark leave 900 900 900 900 mark")
  expect row.baseline == 11 and row.cells[..3] == [-1, 0, 59]
}

test "any pass gives the same row at any level" (first: List<i16>, second: List<i16>, level: i16) {
  if first.is_empty() or second.is_empty() { return }

  var steady = Survey.new([0, 3, 7], 0), drifted = Survey.new([0, 3, 7], 0)
  expect walk(edit steady, [first, second].map(span => span.map(value => Reading(value)))).cells
    == walk(
      edit drifted,
      [first, second].map(span => span.map(value => Reading(value) + level)),
    ).cells
}

// Walks a line of 60 cells across a ditch, with a sensor that answers `delay` cells late.
fn Survey.cross_ditch(edit self, center: Int, delay: Int) -> Row {
  peak = if @direction() is :outward { center + delay } else { center - delay }
  walk(edit self, [readings_along(@current_line(), 60, at => max(0, 90 - 30 * (at - peak).abs()))])
}

test "a late sensor lags by twice its delay, in both directions" {
  delay = each(-2..=2)
  var survey = Survey.new([0, 60], 4)
  expect survey.cross_ditch(30, delay).lag is none
  for _ in 0..3 { expect survey.cross_ditch(30, delay).lag == 2 * delay }
}

fn Row.peak(self) -> Int? { @cells.find(90) }

test "a late sensor's ditch comes out straight, but for line 1" {
  delay = each(-2..=2)
  var survey = Survey.new([0, 60], 4)
  for line in 0..6 {
    expect survey.cross_ditch(30, delay).peak() == 30 + if line == 1 { -delay } else { delay }
  }
}

test "a slanting ditch keeps its slant" {
  slant = each(-2..=2)
  delay = each(0..=2)
  var survey = Survey.new([0, 60], 6)
  for line in 0..10 {
    row = survey.cross_ditch(30 + slant * line, delay)
    expect row.peak() == 30 + slant * line + if line == 1 { -delay } else { delay }
  }
}

test "at any slant and max_lag, a row is moved by the walker's own lag or not at all" {
  (slant, delay, max_lag) = (each(-5..=5), each(-2..=2), each(0..=10))
  var survey = Survey.new([0, 60], u32(max_lag))
  for line in 0..6 {
    row = survey.cross_ditch(30 + slant * (line - 2), delay)
    expect row.shift == 0 or row.shift == 2 * delay
    if line is 3 | 5 and slant.abs() + 2 * delay.abs() <= max_lag { expect row.shift == 2 * delay }
  }
}

test "after quiet ground, a ditch's first row is corrected by the last lags that were seen" {
  var survey = Survey.new([0, 60], 4)
  for _ in 0..4 { _ = survey.cross_ditch(30, 1) }
  for _ in 0..3 { expect walk(edit survey, [[5]]).lag is none }

  row = survey.cross_ditch(20, 1)
  expect row.lag is none and row.shift == 2 and row.peak() == 21
}

test "with a max_lag of 0, nothing is moved" {
  var survey = Survey.new([0, 60], 0)
  for _ in 0..4 { expect survey.cross_ditch(30, 1).shift == 0 }
}

test "a flagged line can be left until later" {
  var survey = Survey.new([0, 1, 2], 0)
  expect play(edit survey, "mark 0 mark") fails :wrong_mark_count(2)

  survey.go_to_line(1)
  expect play(edit survey, "mark 5 mark 0 mark") is Row { line: 1, cells: [some(0), some(5)], .. }

  survey.go_to_line(0)
  expect play(edit survey, "mark 0 mark 5 mark") is Row { line: 0, cells: [some(0), some(5)], .. }
}

test "going to a line forgets the pass in progress" {
  var survey = Survey.new([0, 2], 0)
  survey.press_mark()
  survey.leave_line()
  survey.go_to_line(0)
  expect survey.marks_pressed() == 0 and play(edit survey, "mark 0 1 mark").cells == [0, 1]
}

test "lag is measured against the neighboring line's latest row, and not the last one walked" {
  var survey = Survey.new([0, 60], 6)
  for _ in 0..3 { _ = survey.cross_ditch(30, 1) }
  expect survey.cross_ditch(30, 4).lag == 5

  survey.go_to_line(3)
  expect survey.cross_ditch(30, 1) is Row { lag: some(2), shift: 2, .. }
  expect survey.cross_ditch(30, 1).lag == 2

  survey.go_to_line(6)
  expect survey.cross_ditch(30, 1).lag is none
}

test "a ditch is where it was after hundreds of lines, though some passes had a false lag" {
  error = each(-3, 3)
  var survey = Survey.new([0, 60], 6)
  for line in 0..300 {
    // The bad passes go each way in turn. Each spoils its own lag, and the next line's.
    since_bad = (line + 1) % 9
    row = survey.cross_ditch(30, if since_bad == 0 { 1 + error } else { 1 })
    if since_bad >= 3 or since_bad > 0 and line % 2 == 0 { expect row.peak() == 31 }
  }
}

test "a bad pass moves no row once its line has been walked again" {
  var survey = Survey.new([0, 60], 12)
  for _ in 0..3 { _ = survey.cross_ditch(30, 1) }
  expect survey.cross_ditch(30, 9).lag == 10
  expect survey.cross_ditch(30, 1).lag == 10

  survey.go_to_line(3)
  expect survey.cross_ditch(30, 1).peak() == 31
  survey.go_to_line(5)
  expect survey.cross_ditch(30, 1).peak() == 31
}

test "a repeat that drops the only outward lag leaves rows unmoved until there's another" {
  var survey = Survey.new([0, 60], 12)
  for _ in 0..3 { _ = survey.cross_ditch(30, 1) }

  survey.go_to_line(1)
  expect survey.cross_ditch(30, 1) is Row { lag: some(2), shift: 0, .. }
  survey.go_to_line(3)
  expect survey.cross_ditch(30, 1) is Row { lag: some(2), shift: 0, .. }
  _ = survey.cross_ditch(30, 1)
  expect survey.cross_ditch(30, 1) is Row { lag: some(2), shift: 2, .. }
}

// Walks lines of 40 cells from line 0, each with a ditch around its peak.
fn rows_with_peaks(peaks: [Int], max_lag: u32) -> List<Row> {
  walk_in_order(peaks.size, 40, max_lag, (at, line) => ditch(at, peaks[line])).1
}

test "a slant that puts one direction's lag beyond max_lag moves no row" {
  rows = rows_with_peaks([11, 12, 17, 18], 4)
  expect rows.map(row => row.lag) == [none, -1, none, -1]
  expect rows.map(row => row.shift) == [0, 0, 0, 0]
}

test "with a max_lag that covers the slant, line 3 is moved and line 1 isn't" {
  rows = rows_with_peaks([11, 12, 17, 18], 6)
  expect rows.map(row => row.lag) == [none, -1, 5, -1]
  expect rows.map(row => row.shift) == [0, 0, 0, 2]
  expect rows[3].cells.find(300) == 20 and rows[3].cells[..3] == [none, none, 0]
}

test "a slant with no lag moves no row" {
  rows = rows_with_peaks([10, 13, 16, 19], 6)
  expect rows.map(row => row.lag) == [none, -3, 3, -3]
  expect rows.map(row => row.shift) == [0, 0, 0, 0]
}

const ditch_in_cell_0 = "mark 90 0 mark 0 0 mark"

test "a map has each line's latest good pass in order, and owes the lines that have none" {
  var survey = Survey.new([0, 2, 4], 0)
  survey.go_to_line(2)
  _ = play(edit survey, ditch_in_cell_0)
  _ = play(edit survey, "mark leave mark mark")
  survey.go_to_line(0)
  _ = play(edit survey, ditch_in_cell_0)
  survey.go_to_line(0)
  _ = play(edit survey, "mark 0 0 mark 0 70 mark")

  map = survey.map(0, 5)
  expect csv_of(map) == "0,0,0,0,70 / 1,,,, / 2,90,0,0,0 / 3,,,, / 4,,,, / 5,,,,"
  expect map.owed == [1, 4, 5]
}

test "a map can be asked for during a pass or a wait" {
  var survey = Survey.new([0, 2, 4], 0)
  _ = play(edit survey, ditch_in_cell_0)
  survey.press_mark()
  survey.add_reading(0)
  expect survey.map(0, 1).owed == [1]
  expect play(edit survey, "mark 0 90 mark").cells == [90, 0, 0, 0]

  expect play(edit survey, "mark") fails :wrong_mark_count(1)
  expect csv_of(survey.map(1, 2)) == "1,90,0,0,0 / 2,,,," and survey.map(1, 2).owed == [2]
  expect play(edit survey, ditch_in_cell_0) fails :no_line_chosen
}

test "a flagged repeat leaves its line's good pass in the map" {
  var survey = Survey.new([0, 2, 4], 0)
  _ = play(edit survey, ditch_in_cell_0)
  survey.go_to_line(0)
  expect play(edit survey, "mark 7 mark") fails :wrong_mark_count(2)
  expect csv_of(survey.map(0, 0)) == "0,90,0,0,0" and survey.map(0, 0).owed.is_empty()
}

test "a map has from 1 to 10,000 lines" {
  survey = Survey.new([0, 1], 0)
  highest = u32.max_value()
  expect survey.map(1, 0) fails :lines_backward
  expect survey.map(highest, 0) fails :lines_backward
  expect survey.map(0, 10_000) fails :too_many_lines
  expect survey.map(0, highest) fails :too_many_lines
  expect survey.map(1, 10_000).rows.size == 10_000
  expect survey.map(highest, highest).owed == [4_294_967_295]
}

test "a map's lag is measured whichever line was walked first, and both directions are moved" {
  survey = survey_with_peaks([16, 17, 22, 23], [3, 2, 1, 0])
  map = survey.map(0, 3)
  expect lags_of(map) == (2, 1, 2) and peaks_of(map) == [15, 18, 21, 24]
  for row in map.rows {
    expect row.cells.count(cell => cell is none) == 1
    expect row.cells[if row.line % 2 == 0 { 39 } else { 0 }] is none
  }

  expect lags_of(survey.map(0, 1)) == (none, 0, 1) and peaks_of(survey.map(0, 1)) == [16, 17]
}

test "a map's lag comes from the medians of its own lines" {
  survey = survey_with_peaks([20, 18, 21, 19, 22, 26], [0, 1, 2, 3, 4, 5])
  expect lags_of(survey.map(0, 5)) == (3, 2, 3)
  expect peaks_of(survey.map(0, 5)) == [19, 20, 20, 21, 21, 28]
  expect lags_of(survey.map(2, 5)) == (1, 1, 2) and peaks_of(survey.map(2, 5)) == [21, 20, 22, 27]
  expect lags_of(survey.map(3, 5)) == (-1, 1, 1) and peaks_of(survey.map(3, 5)) == [18, 22, 25]
}

test "no lag is measured across an owed line" {
  expect lags_of(survey_with_peaks([20, 18, 0, 19, 22], [0, 1, 3, 4]).map(0, 4)) == (3, 1, 1)
}

test "a given lag takes the place of any that could be measured, even if it's 0" {
  map = survey_with_peaks([16, 17, 22, 23], [0, 1, 2, 3]).map(0, 3, given_lag: 0)
  expect lags_of(map) == (0, 0, 0) and peaks_of(map) == [16, 17, 22, 23]
}

fn survey_with_a_detour() -> Survey {
  var survey = Survey.new([0, 3, 6, 9], 3)
  _ = play(edit survey, "mark 1 2 3 mark leave 99 rejoin mark 4 5 6 mark")
  _ = play(edit survey, "mark 9 8 7 mark 6 5 4 mark 3 2 1 mark")
  survey
}

test "a given lag moves the values, and not the skipped ground" {
  map = survey_with_a_detour().map(0, 1, given_lag: 3)
  expect lags_of(map) == (3, 0, 0) and csv_of(map) == "0,-1,0,,,,,2,3, / 1,,,-4,-3,-2,-1,0,1,2"
}

test "a given lag can't be beyond max_lag, and the lines are checked before it" {
  survey = survey_with_a_detour()
  too_large = each(4, -4, Int.max_value(), Int.min_value())
  expect survey.map(0, 1, given_lag: too_large) fails :lag_too_large
  expect survey.map(1, 0, given_lag: too_large) fails :lines_backward
  expect survey.map(0, 10_000, given_lag: too_large) fails :too_many_lines
}

test "drift during a pass hides the lag, unless the map is flat" {
  steady = survey_with_peaks([16, 17, 22, 23], [3, 2, 1, 0])
  drifted = survey_with_peaks([16, 17, 22, 23], [3, 2, 1, 0], creep: 50)
  expect lags_of(drifted.map(0, 3)) == (none, 0, 0)
  expect drifted.map(0, 3, is_flat: true) == steady.map(0, 3)
}

test "a flat map takes the tilt out of a row with a detour" {
  var survey = Survey.new([0, 6, 8, 14], 0)
  _ = play(edit survey, "mark 0 1 1 1 2 92 mark leave rejoin mark 4 5 5 6 6 7 mark")
  expect csv_of(survey.map(0, 0)) == "0,-4,-3,-3,-3,-2,88,,,0,1,1,2,2,3"
  expect csv_of(survey.map(0, 0, is_flat: true)) == "0,0,1,0,0,0,90,,,0,1,0,1,0,1"
}

test "a flat map moves the rows that are too short to flatten" {
  expect csv_of(survey_with_a_detour().map(0, 1, is_flat: true, given_lag: -3))
    == "0,,-2,-1,,,,,1,2 / 1,-2,-1,0,1,2,3,4,,"
}

fn FieldMap.filling(self) -> (Text, Int) { (csv_of(self), @filled_count) }

fn survey_of_two_slopes() -> Survey {
  var survey = Survey.new([0, 8], 8)
  _ = play(edit survey, "mark 1 2 3 4 5 6 7 8 mark")
  _ = play(edit survey, "mark 80 70 60 50 40 30 20 10 mark")
  survey
}

test "the ends of the rows are filled, but only in a map that asks for it" {
  survey = survey_of_two_slopes()
  expect survey.filled_map(0, 1, given_lag: 2).filling()
    == ("0,-2,-1,0,1,2,3,4,4 / 1,-30,-30,-20,-10,0,10,20,30", 2)
  expect survey.map(0, 1, given_lag: 2).filling()
    == ("0,-2,-1,0,1,2,3,4, / 1,,-30,-20,-10,0,10,20,30", 0)
}

test "an owed line isn't filled" {
  map = survey_of_two_slopes().filled_map(0, 2, given_lag: -5)
  expect map.filling() == ("0,-3,-3,-3,-2,-1,0,1,2 / 1,0,10,20,30,40,40,40,40 / 2,,,,,,,,", 5)
  expect lags_of(map) == (-5, 0, 0) and map.owed == [2]
}

test "a cell that's 4 away from a value isn't filled" {
  expect survey_of_two_slopes().filled_map(0, 1, given_lag: 8).filling()
    == ("0,1,2,3,4,4,4,4, / 1,,-30,-30,-30,-30,-20,-10,0", 6)
}

test "a map that wasn't moved has nothing to fill" {
  map = survey_of_two_slopes().filled_map(0, 1)
  expect map.filling() == ("0,-3,-2,-1,0,1,2,3,4 / 1,-30,-20,-10,0,10,20,30,40", 0)
  expect lags_of(map) == (none, 0, 0)
}

test "a filled map is refused as any other is" {
  survey = survey_of_two_slopes()
  expect survey.filled_map(1, 0, given_lag: 9) fails :lines_backward
  expect survey.filled_map(0, 10_000, given_lag: 9) fails :too_many_lines
  expect survey.filled_map(0, 1, given_lag: 9) fails :lag_too_large
}

test "filling comes after flattening and the move" {
  var survey = Survey.new([0, 12], 4)
  _ = play(edit survey, "mark 0 10 20 30 40 50 60 70 80 90 100 150 mark")
  expect survey.filled_map(0, 0, is_flat: true, given_lag: 4).filling()
    == ("0,0,0,0,0,0,0,0,0,0,40,40,40", 2)
}

test "a filled map keeps the lag that was measured" {
  map = survey_with_peaks([16, 17, 22, 23], [0, 1, 2, 3]).filled_map(0, 3)
  expect lags_of(map) == (2, 1, 2) and peaks_of(map) == [15, 18, 21, 24] and map.filled_count == 4
  for row in map.rows { expect row.cells.count(cell => cell == 0) == 37 }
}

test "skipped ground isn't filled, though the blank that the move leaves beside it is" {
  survey = survey_with_a_detour()
  expect survey.filled_map(0, 0).filling() == ("0,-2,-1,0,,,,1,2,3", 0)
  expect survey.filled_map(0, 1, given_lag: 3).filling()
    == ("0,-1,0,0,,,,2,3,3 / 1,-4,-4,-4,-3,-2,-1,0,1,2", 4)
}

test "the nearest value may be on the far side of a narrow detour" {
  var survey = Survey.new([0, 1, 2, 5], 2)
  _ = play(edit survey, "mark 9 mark leave rejoin mark 1 2 3 mark")
  expect csv_of(survey.map(0, 0, given_lag: 2)) == "0,,,0,1,"
  expect survey.filled_map(0, 0, given_lag: 2).filling() == ("0,0,,0,1,1", 2)
}
