// Turns the magnetometer readings from a back-and-forth walk into the rows of a map. A claim's
// comment gives the number of the rule in NOTES.md that it keeps.

pub module

must only panic explicitly

part field_map, laws

import ./drift { is_leveled }
import ./events { has_no_readings_after, mark_count }
import ./fill { adds_only_near_copies, blank_count, fill_row, is_filled_from }
import ./lag { Measured, Offset, find_offset, has_both_directions, measure }
import ./map_lag
import ./moves { is_moved, shifted }
import ./pace
import ./pass { Marks, Pass, is_blank_where_skipped, is_ground_of }
import ./recent_lags { correction_from, is_recorded }
import ./tilt

pub type Reading = pace.Reading
pub type Direction = pass.Direction

pub type BadMarks = fewer_than_two | first_not_zero | not_rising

pub data Row {
  // Lines are numbered from 0. A row replaces any earlier one for the same line.
  line: Int,

  // These run from the first mark to the last in every row. A blank cell is none.
  cells: List<Int?>,

  // What was subtracted from each cell. It's none if the whole pass was skipped.
  baseline: Reading?,

  // How many cells later in its walk this pass met the anomalies of the line before. It's none if
  // the two lines share no clear anomaly within `max_lag`, or if a rival ditch that's over half as
  // strong would give another lag.
  lag: Int?,

  // How many cells toward the last mark the values were moved, to correct for lag.
  shift: Int,
}

// Why a pass has to be walked again.
pub type Repeat =
  // Holds how many marks were pressed.
  | wrong_mark_count(Int)

  // Nothing was read between two presses. Holds the first of them, counting from 1.
  | no_readings_after_mark(Int)

  // An earlier pass was flagged, and `go_to_line` hasn't been called since.
  | no_line_chosen

// One field, walked a line at a time.
pub type Survey {
  marks: Marks,
  max_lag: u32,
  line: Size = 0,
  pass: Pass,

  // After a flag, the readings can't show whether the walker went back or carried on.
  is_waiting: Bool = false,

  // The lags between rows that haven't been replaced, oldest first.
  lags: List<Measured> = [],

  // Each line's latest good pass, less its baseline and never moved. Every map is drawn from these,
  // and a new pass's lag is measured against that of the line before.
  good_passes: Map<Int, List<Int?>> = Map(),
}
  claim every _, good_pass in @good_passes { good_pass.size == @width() }
  claim every _, good_pass in @good_passes { drift.is_in_range(good_pass) }
  claim every measured in @lags { measured.lag.abs() <= @max_lag }
  claim every method { @marks == old @marks and @max_lag == old @max_lag }

  // Until a pass ends, nothing that the walker does in it affects the rest of the survey.
  claim every method except [end_pass, go_to_line] {
    identical(self, Survey { ..old self, pass: @pass })
  }

  // Only its own button counts a mark, or begins or ends a detour.
  claim every method except [press_mark, end_pass, go_to_line] {
    @marks_pressed() == old @marks_pressed()
  }
  claim every method except [leave_line, rejoin_line, end_pass, go_to_line] {
    @pass.is_off_line == old @pass.is_off_line
  }

spec fn Survey.width(self) -> Int { @marks[@marks.size - 1] }

// Begins a survey. `marks` gives each mark's distance from the start of line 0, in cells, and is
// the same for every line. So it rises from 0, and ends with the number of cells in a row.
// `max_lag` is the largest lag to look for between neighboring passes, and the furthest that a row
// may be moved, in cells.
export fn Survey.new(marks: [u32], max_lag: u32) -> Survey fails BadMarks {
  claim succeeds
    == (marks.size >= 2
      and marks[0] == 0
      and every end in 1..marks.size { marks[end - 1] < marks[end] })
  claim if marks.size < 2 {
    fails :fewer_than_two
  } else if marks[0] != 0 {
    fails :first_not_zero
  } else {
    succeeds or fails :not_rising
  }

  claim if succeeds {
    result.marks == marks
      and result.max_lag == max_lag
      and result.line == 0
      and not result.is_waiting
  }

  claim if succeeds {
    result.pass.events.is_empty() and result.lags.is_empty() and result.good_passes.is_empty()
  }

  if marks.size < 2 { fail :fewer_than_two }
  if marks[0] != 0 { fail :first_not_zero }
  for index in 1..marks.size {
    if marks[index] <= marks[index - 1] { fail :not_rising }
  }

  Survey { marks: copy marks, max_lag, pass: Pass.new() }
}

// Returns whether a pass has been flagged since `go_to_line` was last called. If so, every pass is
// refused until it's called.
export fn Survey.is_waiting_for_line(self) -> Bool {
  claim result == @is_waiting

  @is_waiting
}

// Returns the line that is being walked, or is to be walked next. While the survey is waiting for a
// line, it's that of the flagged pass.
export fn Survey.current_line(self) -> Int {
  claim result == @line

  @line
}

// Returns the way that the current line has to be walked.
export fn Survey.direction(self) -> Direction {
  claim (result is :outward) == (@line % 2 == 0)

  if @line % 2 == 0 { :outward } else { :homeward }
}

// Returns how many marks have been pressed in this pass so far.
export fn Survey.marks_pressed(self) -> Int {
  claim result == mark_count(@pass.events)

  @pass.mark_count()
}

// Call this for each reading. The instrument has to give them at a steady rate.
export fn Survey.add_reading(edit self, reading: Reading) {
  claim @pass.events == old @pass.events + [:reading(reading)]

  @pass.add_reading(reading)
}

// Call this as the walker passes each mark, including those at both ends of the line.
export fn Survey.press_mark(edit self) {
  claim @pass.events == old @pass.events + [:mark]
  claim @marks_pressed() == old @marks_pressed() + 1

  @pass.press_mark()
}

// Call this when the walker steps off the line to go around an obstacle. Everything from the last
// mark until the first one after `rejoin_line` stays blank. Marks on the way still have to be
// pressed.
export fn Survey.leave_line(edit self) {
  claim @pass.events == old @pass.events + [:leave]
  claim @pass.is_off_line

  @pass.leave_line()
}

// Call this when the walker is back on the line. Each pass begins on the line. If this ends no
// detour that `leave_line` began in this pass, all of the ground since the pass's last
// `rejoin_line`, or else since its start, stays blank up to the next mark.
export fn Survey.rejoin_line(edit self) {
  claim @pass.events == old @pass.events + [:rejoin]
  claim not @pass.is_off_line

  @pass.rejoin_line()
}

// Forgets the pass in progress, and makes `line` the next to be walked. It has to be called after a
// flagged pass, whether the walker repeats that line or carries on. Also use it to walk a line
// again because its row looks wrong, or to resume after the logger has restarted.
export fn Survey.go_to_line(edit self, line: u32) {
  claim @pass.events.is_empty()
  claim identical(self, Survey { ..old self, pass: @pass, line, is_waiting: false })

  @pass = Pass.new()
  @line = line
  @is_waiting = false
}

// Returns the current line's row, and moves on to the next line. If it fails, the pass is
// forgotten, and the survey waits for the walker to choose a line, by `go_to_line`.
export fn Survey.end_pass(edit self) -> Row fails Repeat {
  spec events = old @pass.events
  spec way = if old @line % 2 == 0 { Direction.outward } else { Direction.homeward }
  spec ground = (old @pass).lay_out(old @marks, way)

  // Rule 4. During a wait, every pass is refused. Otherwise just a bad pass is flagged.
  claim if old @is_waiting {
    fails :no_line_chosen
  } else if mark_count(events) != @marks.size {
    fails :wrong_mark_count(count) and count == mark_count(events)
  } else if any mark in 1..@marks.size { has_no_readings_after(events, mark) } {
    fails :no_readings_after_mark(first)
      and 1 <= first < @marks.size
      and every mark in 1..=first { has_no_readings_after(events, mark) == (mark == first) }
  } else {
    succeeds
  }

  // Rule 4. A pass that gives no row leaves no trace but the wait.
  claim @is_waiting == fails
  claim if fails {
    identical(self, Survey { ..old self, pass: @pass, is_waiting: true })
  }

  // Rule 1. Every row has the same number of cells.
  claim if succeeds { result.cells.size == @width() }

  // Rule 2. The ground is what was read between each two marks, spread over their cells.
  claim if succeeds { is_ground_of(ground, events, @marks, way) }

  // Rule 3. Ground that was skipped stays blank, however the row is moved.
  claim if succeeds { is_blank_where_skipped(result.cells, events, @marks, way) }

  // Rules 2 and 5. The good pass is the ground less its median, and the row is that pass, moved.
  claim if succeeds { result.baseline == drift.baseline(ground) }
  claim if succeeds {
    @good_passes.get(result.line) is some(good_pass)
      and is_leveled(good_pass, ground, result.baseline)
      and is_moved(result.cells, good_pass, result.shift)
  }

  // Rule 6. Lag is measured between unmoved rows, and replaces any that the line's old row gave.
  claim if succeeds {
    (old self).has_lag_of(@good_passes[result.line], way, result.lag)
  }

  claim if succeeds { is_recorded(@lags, old @lags, old @line, result.lag) }

  // Rule 6. Only a homeward row is moved, by just what the latest lags call for, and never too far.
  claim if succeeds {
    result.shift == if way is :outward { 0 } else { correction_from(@lags) }
  }

  claim if succeeds {
    result.shift.abs() <= if way is :outward { 0 } else { @max_lag }
  }

  // Rule 7. No row is moved on the evidence of one direction alone.
  claim if succeeds and result.shift != 0 { has_both_directions(@lags) }

  // Rule 8. No other line's good pass changes.
  claim every other: Int {
    other == old @line or @good_passes.get(other) == (old @good_passes).get(other)
  }

  // The next pass begins afresh, on the next line if this one gave a row. Nothing else changes.
  claim @pass.events.is_empty() and @pass.spans.is_empty() and not @pass.is_off_line
  claim if succeeds { result.line == old @line and @line == old @line + 1 }
  claim identical(self, Survey {
    ..old self,
    pass: @pass,
    is_waiting: @is_waiting,
    line: @line,
    lags: @lags,
    good_passes: @good_passes,
  })

  walked = replace(edit @pass, Pass.new())
  if @reason_to_repeat(walked) is some(reason) {
    @is_waiting = true
    fail reason
  }

  raw = walked.lay_out(@marks, @direction())
  baseline = drift.baseline(raw)
  good_pass = drift.subtract(raw, baseline)
  lag = @measure_lag(good_pass)
  recent_lags.record(edit @lags, @line, lag)

  // Outward rows are never moved, so a wrong estimate can't be passed on from row to row.
  shift = if @direction() is :outward { 0 } else { recent_lags.latest(@lags).correction() }
  row = Row { line: @line, cells: shifted(good_pass, shift), baseline, lag, shift }
  @good_passes[@line] = good_pass
  @line += 1
  row
}

fn Survey.reason_to_repeat(self, walked: Pass) -> Repeat? {
  if @is_waiting { return :no_line_chosen }
  if walked.mark_count() != @marks.size { return :wrong_mark_count(walked.mark_count()) }
  if walked.find_empty_span() is some(span) { return :no_readings_after_mark(span + 1) }

  none
}

fn Survey.measure_lag(self, good_pass: [Int?]) -> Offset? {
  proved require good_pass.size == @width()

  measure(try @good_passes.get(@line - 1), good_pass, @line, @max_lag)
}

// Whether `lag` is what the search finds between the line before and this pass of the current line.
spec fn Survey.has_lag_of(self, good_pass: [Int?], way: Direction, lag: Int?) -> Bool {
  require good_pass.size == @width()

  if @good_passes.get(@line - 1) is some(previous)
      and find_offset(previous, good_pass, @max_lag) is some(offset) {
    lag is some(late) and late == if way is :outward { offset } else { -offset }
  } else {
    lag is none
  }
}
