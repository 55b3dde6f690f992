// Lays out known ground, walks it and reads back the map, for other tests to use.

import ./gridder { FieldMap, Reading, Row, Survey }

// Presses a mark, and then another after each span's readings.
pub fn walk(edit survey: Survey, spans: [List<Reading>]) -> Row {
  survey.press_mark()
  for span in spans {
    for reading in span { survey.add_reading(reading) }
    survey.press_mark()
  }

  survey.end_pass()
}

// Pushes a pass that's written as the logger's input is, but on one line.
pub fn play(edit survey: Survey, events: Str) -> Row {
  for event in events.words() {
    match event {
      "mark" => survey.press_mark()
      "leave" => survey.leave_line()
      "rejoin" => survey.rejoin_line()
      else => survey.add_reading(Reading(event.to_int() else panic("not an event")))
    }
  }

  survey.end_pass()
}

// A ditch adds 100, 300, 100 around its peak.
pub fn ditch(at: Int, peak: Int) -> Int { max(0, 300 - 200 * (at - peak).abs()) }

// Returns one reading for each cell, in the order that `line` is walked. The instrument drifts by
// `creep` from each reading to the next.
pub fn readings_along(
  line: Int,
  width: u32,
  value_at: fn(Int) -> Int,
  creep: Int = 0,
) -> List<Reading> {
  List.filled_by(width, step => {
    at = if line % 2 == 0 { step } else { Int(width) - 1 - step }
    Reading(value_at(at) + creep * step)
  })
}

// Walks one line after another from line 0. `value_at` takes a cell and its line.
pub fn walk_in_order(
  line_count: Int,
  width: u32,
  max_lag: u32,
  value_at: fn(Int, Int) -> Int,
) -> (Survey, List<Row>) {
  var survey = Survey.new([0, width], max_lag), rows = List<Row>()
  for line in 0..line_count {
    rows.push(walk(edit survey, [readings_along(line, width, at => value_at(at, line))]))
  }

  (survey, rows)
}

// Walks these lines of 40 cells, each with a ditch around its peak.
pub fn survey_with_peaks(peaks: [Int], order: [u32], creep: Int = 0) -> Survey {
  var survey = Survey.new([0, 40], 6)
  for line in order {
    survey.go_to_line(line)
    _ = walk(edit survey, [readings_along(line, 40, at => ditch(at, peaks[line]), creep)])
  }

  survey
}

// Line 0 skips the middle 3 of its 9 cells, and line 1 has them all.
pub fn survey_with_a_detour() -> Survey {
  var survey = Survey.new([0, 3, 6, 9], 3)
  _ = play(edit survey, "mark 1 2 3 mark leave 99 rejoin mark 4 5 6 mark")
  _ = play(edit survey, "mark 9 8 7 mark 6 5 4 mark 3 2 1 mark")
  survey
}

// Writes the rows as the logger does, with " / " between them.
pub fn csv_of(map: FieldMap) -> Text {
  rows = map.rows.map(row => {
    "{row.line}," + row.cells.map(cell => cell.map(value => "{value}") else "").join(",")
  })

  rows.join(" / ")
}

// The cell of each row's first ditch. Ground that isn't level may put its peak `off_by` from 300.
pub fn peaks_of(map: FieldMap, off_by: Int = 0) -> List<Int> {
  map.rows.filter_map(
    row => row.cells.find_where(cell => cell is some(value) and (value - 300).abs() <= off_by)
  )
}

pub fn lags_of(map: FieldMap) -> (Int?, Int, Int) {
  (map.lag, map.outward_lag_count, map.homeward_lag_count)
}
