// Checks the row that one pass gives: its marks, flags, detours and baseline.

import ./ground { csv_of, play, walk }

fn first_row_of(events: Str) -> Text {
  var survey = Survey.new([0, 2, 4, 6, 8, 10], 0)
  _ = play(edit survey, events)
  csv_of(survey.map(0, 0))
}

test "marks have to rise from zero" {
  expect Survey.new([], 0) fails :fewer_than_two
  expect Survey.new([0], 0) fails :fewer_than_two
  expect Survey.new([1, 2], 0) fails :first_not_zero
  expect Survey.new([0, 2, 2], 0) fails :not_rising
  expect Survey.new([0, 3, 2], 0) fails :not_rising
}

test "each span fills its own cells, whatever the pace" {
  var survey = Survey.new([0, 2, 4, 5], 0)
  row = walk(edit survey, [[-9, -7, -3, -1], [0], [5, 6, 7]])
  expect row.line == 0 and row.cells == [-8, -2, 0, 0, 6]
}

test "every other pass is reversed, and meets uneven marks from the far end" {
  var survey = Survey.new([0, 3, 5], 0)
  for line in 0..4 {
    expect survey.current_line() == line
    expect survey.direction() == if line is 0 | 2 { :outward } else { :homeward }

    row = if line is 0 | 2 {
      walk(edit survey, [[-2, -1, 0], [1, 2]])
    } else {
      walk(edit survey, [[2, 1], [0, -1, -2]])
    }

    expect row.line == line and row.cells == [-2, -1, 0, 1, 2]
  }
}

test "readings from before the first mark and after the last are ignored" {
  var survey = Survey.new([0, 2], 0)
  expect play(edit survey, "999 mark 0 1 mark 999").cells == [0, 1]
}

test "a pass with the wrong number of marks is flagged, and its repeat takes its place" {
  var survey = Survey.new([0, 1, 2], 0)
  _ = walk(edit survey, [[0], [1]])

  expect survey.end_pass() fails :wrong_mark_count(0)
  survey.go_to_line(1)
  expect walk(edit survey, []) fails :wrong_mark_count(1)
  survey.go_to_line(1)
  expect walk(edit survey, [[7, 7]]) fails :wrong_mark_count(2)
  survey.go_to_line(1)
  expect walk(edit survey, [[7], [7], [7]]) fails :wrong_mark_count(4)

  survey.go_to_line(1)
  row = walk(edit survey, [[5], [0]])
  expect row.line == 1 and row.cells == [0, 5]
}

test "carrying on after a flag gives no rows" {
  var survey = Survey.new([0, 2, 4], 0)
  expect play(edit survey, "mark 90 0 mark 0 0 mark").cells == [90, 0, 0, 0]
  expect play(edit survey, "mark 0 0 0 0 mark") fails :wrong_mark_count(2)

  // These are lines 2 and 3.
  expect play(edit survey, "mark 90 0 mark 0 0 mark") fails :no_line_chosen
  expect play(edit survey, "mark 0 0 mark 0 90 mark") fails :no_line_chosen
}

test "either flag begins a wait, which outlasts any pass and ends with any line" {
  var survey = Survey.new([0, 1, 2], 0)
  expect not survey.is_waiting_for_line()
  _ = walk(edit survey, [[0], [0]])
  expect play(edit survey, each("mark 0 mark", "mark mark 0 mark")) fails _
  expect survey.is_waiting_for_line()

  for events in ["", "mark 0 mark", "mark mark 0 mark", "mark 0 mark 0 mark"] {
    expect play(edit survey, events) fails :no_line_chosen
    expect survey.is_waiting_for_line() and survey.marks_pressed() == 0
    expect survey.current_line() == 1 and survey.direction() is :homeward
  }

  line = each(u32(0), 1, 2, 9)
  survey.go_to_line(line)
  expect not survey.is_waiting_for_line() and walk(edit survey, [[0], [0]]).line == line
}

test "a double press is flagged even if a missed one makes the count right" {
  var survey = Survey.new([0, 1, 2], 0)
  expect walk(edit survey, [[], [1, 2]]) fails :no_readings_after_mark(1)
  survey.go_to_line(0)
  expect walk(edit survey, [[1, 2], []]) fails :no_readings_after_mark(2)
  expect survey.current_line() == 0
}

test "a flagged line can be left until later" {
  var survey = Survey.new([0, 1, 2], 0)
  expect play(edit survey, "mark 0 mark") fails :wrong_mark_count(2)

  survey.go_to_line(1)
  expect play(edit survey, "mark 5 mark 0 mark") is Row { line: 1, cells: [some(0), some(5)], .. }

  survey.go_to_line(0)
  expect play(edit survey, "mark 0 mark 5 mark") is Row { line: 0, cells: [some(0), some(5)], .. }
}

test "going to a line forgets the pass in progress" {
  var survey = Survey.new([0, 2], 0)
  survey.press_mark()
  survey.leave_line()
  survey.go_to_line(0)
  expect survey.marks_pressed() == 0 and play(edit survey, "mark 0 1 mark").cells == [0, 1]
}

test "a detour blanks the whole of its span, whichever way it was walked" {
  var survey = Survey.new([0, 1, 3, 4, 5], 0)
  expect play(edit survey, "mark -1 mark 9 leave 9 rejoin 9 mark 0 mark 1 mark").cells
    == [-1, none, none, 0, 1]
  expect play(edit survey, "mark 1 mark 0 mark 9 leave 9 rejoin 9 mark -1 mark").cells
    == [-1, none, none, 0, 1]
}

test "a detour can pass several marks, with or without readings" {
  var survey = Survey.new([0, 1, 2, 3, 4], 0)
  expect play(edit survey, "mark leave mark mark 9 rejoin mark 0 mark").cells
    == [none, none, none, 0]
}

test "a pass can begin or end off the line, and the next one begins on it" {
  var survey = Survey.new([0, 1, 2], 0)
  expect play(edit survey, "leave mark 9 rejoin mark 0 mark").cells == [none, 0]
  expect play(edit survey, "mark 0 mark leave 9 mark").cells == [none, 0]
  expect play(edit survey, "mark 0 mark 1 mark").cells == [0, 1]
}

test "a line that is blocked from end to end is a blank row" {
  var survey = Survey.new([0, 1, 2], 0)
  expect play(edit survey, "leave mark mark mark").cells == [none, none]
}

test "a detour outside the marks blanks nothing" {
  var survey = Survey.new([0, 2], 0)
  expect play(edit survey, "leave 9 rejoin mark 0 1 mark leave").cells == [0, 1]
}

test "a detour is blank though the walker only pressed rejoin" {
  var survey = Survey.new([0, 1, 2, 3], 0)
  expect play(edit survey, "mark 0 mark 9000 rejoin 1 mark 1 mark").cells == [none, none, 0]
}

test "a detour that goes round the turn is blank in both passes, and in the map" {
  var survey = Survey.new([0, 2, 4, 6], 0)
  expect play(edit survey, "mark 1 2 mark 1 2 mark leave 9000 mark").cells
    == [0, 1, 0, 1, none, none]
  expect play(edit survey, "mark 9000 9000 mark 9000 rejoin 1 mark 1 2 mark").cells
    == [1, 0, none, none, none, none]
  expect csv_of(survey.map(0, 1)) == "0,0,1,0,1,, / 1,1,0,,,,"

  survey.go_to_line(0)
  _ = play(edit survey, "mark 1 2 mark 1 2 mark leave 9000 mark")
  expect play(edit survey, "mark 1 2 mark 3 4 mark 5 6 mark").cells == [3, 2, 1, 0, -1, -2]
}

test "a rejoin with no leave skips back to the last rejoin, or to the start of the pass" {
  expect first_row_of("mark 1 2 mark leave rejoin mark 3 4 mark 9000 rejoin mark 5 6 mark")
    == "0,-1,0,,,,,,,3,4"
  expect first_row_of("mark 1 2 mark 3 4 mark leave rejoin rejoin mark 5 6 mark 7 8 mark")
    == "0,-3,-2,-1,0,,,1,2,3,4"
  expect first_row_of("mark mark 9000 rejoin mark 1 2 mark 3 4 mark 5 6 mark")
    == "0,,,,,-2,-1,0,1,2,3"
  expect first_row_of("mark 1 2 mark leave rejoin mark 3 4 mark 5 6 mark 9000 mark rejoin")
    == "0,0,1,,,,,,,,"
}

test "a mark that is missed on a detour is flagged" {
  var survey = Survey.new([0, 1, 2, 3], 0)
  expect play(edit survey, "mark 0 mark leave rejoin mark") fails :wrong_mark_count(3)
}

test "drift from one pass to the next doesn't show" {
  var survey = Survey.new([0, 4], 0)
  first = walk(edit survey, [[500, 498, 530, 501]])
  second = walk(edit survey, [[-19, 10, -22, -20]])
  expect first.baseline == 500 and second.baseline == -20
  expect first.cells == [0, -2, 30, 1] and second.cells == first.cells
}

test "neither a detour nor a long pause affects the baseline" {
  var survey = Survey.new([0, 2, 3, 9], 0)
  row = play(edit survey, "mark 10 11 mark 70 70 70 70 70 mark leave 900 900 900 900 mark")
  expect row.baseline == 11 and row.cells[..3] == [-1, 0, 59]
}

test "any pass gives the same row at any level" (first: List<i16>, second: List<i16>, level: i16) {
  if first.is_empty() or second.is_empty() { return }

  var steady = Survey.new([0, 3, 7], 0), drifted = Survey.new([0, 3, 7], 0)
  expect walk(edit steady, [first, second].map(span => span.map(value => Reading(value)))).cells
    == walk(
      edit drifted,
      [first, second].map(span => span.map(value => Reading(value) + level)),
    ).cells
}
