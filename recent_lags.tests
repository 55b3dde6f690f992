// Checks the lags that are found as passes end, and how far they move each row.

import ./gridder { Row, Survey }
import ./ground { ditch, readings_along, walk, walk_in_order }

// Walks a line of 60 cells across a ditch, with a sensor that answers `delay` cells late.
fn Survey.cross_ditch(edit self, center: Int, delay: Int) -> Row {
  peak = if @direction() is :outward { center + delay } else { center - delay }
  walk(edit self, [readings_along(@current_line(), 60, at => max(0, 90 - 30 * (at - peak).abs()))])
}

fn Row.peak(self) -> Int? { @cells.find(90) }

// Walks lines of 40 cells from line 0, each with a ditch around its peak.
fn rows_with_peaks(peaks: [Int], max_lag: u32) -> List<Row> {
  walk_in_order(peaks.size, 40, max_lag, (at, line) => ditch(at, peaks[line])).1
}

test "the correction is the mean of the two lags, and 0 unless both are known" {
  expect Lags {}.correction() == 0
  expect Lags { outward: 3 }.correction() == 0 and Lags { homeward: -3 }.correction() == 0
  expect Lags { outward: 0, homeward: 4 }.correction() == 2
  expect Lags { outward: 6, homeward: -2 }.correction() == 2
  expect Lags { outward: -1, homeward: -2 }.correction() == -1
}

test "a late sensor lags by twice its delay, in both directions" {
  delay = each(-2..=2)
  var survey = Survey.new([0, 60], 4)
  expect survey.cross_ditch(30, delay).lag is none
  for _ in 0..3 { expect survey.cross_ditch(30, delay).lag == 2 * delay }
}

test "a late sensor's ditch comes out straight, but for line 1" {
  delay = each(-2..=2)
  var survey = Survey.new([0, 60], 4)
  for line in 0..6 {
    expect survey.cross_ditch(30, delay).peak() == 30 + if line == 1 { -delay } else { delay }
  }
}

test "a slanting ditch keeps its slant" {
  slant = each(-2..=2)
  delay = each(0..=2)
  var survey = Survey.new([0, 60], 6)
  for line in 0..10 {
    row = survey.cross_ditch(30 + slant * line, delay)
    expect row.peak() == 30 + slant * line + if line == 1 { -delay } else { delay }
  }
}

test "at any slant and max_lag, a row is moved by the walker's own lag or not at all" {
  (slant, delay, max_lag) = (each(-5..=5), each(-2..=2), each(0..=10))
  var survey = Survey.new([0, 60], u32(max_lag))
  for line in 0..6 {
    row = survey.cross_ditch(30 + slant * (line - 2), delay)
    expect row.shift == 0 or row.shift == 2 * delay
    if line is 3 | 5 and slant.abs() + 2 * delay.abs() <= max_lag { expect row.shift == 2 * delay }
  }
}

test "after quiet ground, a ditch's first row is corrected by the last lags that were seen" {
  var survey = Survey.new([0, 60], 4)
  for _ in 0..4 { _ = survey.cross_ditch(30, 1) }
  for _ in 0..3 { expect walk(edit survey, [[5]]).lag is none }

  row = survey.cross_ditch(20, 1)
  expect row.lag is none and row.shift == 2 and row.peak() == 21
}

test "with a max_lag of 0, nothing is moved" {
  var survey = Survey.new([0, 60], 0)
  for _ in 0..4 { expect survey.cross_ditch(30, 1).shift == 0 }
}

test "lag is measured against the neighboring line's latest row, and not the last one walked" {
  var survey = Survey.new([0, 60], 6)
  for _ in 0..3 { _ = survey.cross_ditch(30, 1) }
  expect survey.cross_ditch(30, 4).lag == 5

  survey.go_to_line(3)
  expect survey.cross_ditch(30, 1) is Row { lag: some(2), shift: 2, .. }
  expect survey.cross_ditch(30, 1).lag == 2

  survey.go_to_line(6)
  expect survey.cross_ditch(30, 1).lag is none
}

test "a ditch is where it was after hundreds of lines, though some passes had a false lag" {
  error = each(-3, 3)
  var survey = Survey.new([0, 60], 6)
  for line in 0..300 {
    // The bad passes go each way in turn. Each spoils its own lag, and the next line's.
    since_bad = (line + 1) % 9
    row = survey.cross_ditch(30, if since_bad == 0 { 1 + error } else { 1 })
    if since_bad >= 3 or since_bad > 0 and line % 2 == 0 { expect row.peak() == 31 }
  }
}

test "a bad pass moves no row once its line has been walked again" {
  var survey = Survey.new([0, 60], 12)
  for _ in 0..3 { _ = survey.cross_ditch(30, 1) }
  expect survey.cross_ditch(30, 9).lag == 10
  expect survey.cross_ditch(30, 1).lag == 10

  survey.go_to_line(3)
  expect survey.cross_ditch(30, 1).peak() == 31
  survey.go_to_line(5)
  expect survey.cross_ditch(30, 1).peak() == 31
}

test "a repeat that drops the only outward lag leaves rows unmoved until there's another" {
  var survey = Survey.new([0, 60], 12)
  for _ in 0..3 { _ = survey.cross_ditch(30, 1) }

  survey.go_to_line(1)
  expect survey.cross_ditch(30, 1) is Row { lag: some(2), shift: 0, .. }
  survey.go_to_line(3)
  expect survey.cross_ditch(30, 1) is Row { lag: some(2), shift: 0, .. }
  _ = survey.cross_ditch(30, 1)
  expect survey.cross_ditch(30, 1) is Row { lag: some(2), shift: 2, .. }
}

test "a slant that puts one direction's lag beyond max_lag moves no row" {
  rows = rows_with_peaks([11, 12, 17, 18], 4)
  expect rows.map(row => row.lag) == [none, -1, none, -1]
  expect rows.map(row => row.shift) == [0, 0, 0, 0]
}

test "with a max_lag that covers the slant, line 3 is moved and line 1 isn't" {
  rows = rows_with_peaks([11, 12, 17, 18], 6)
  expect rows.map(row => row.lag) == [none, -1, 5, -1]
  expect rows.map(row => row.shift) == [0, 0, 0, 2]
  expect rows[3].cells.find(300) == 20 and rows[3].cells[..3] == [none, none, 0]
}

test "a slant with no lag moves no row" {
  rows = rows_with_peaks([10, 13, 16, 19], 6)
  expect rows.map(row => row.lag) == [none, -3, 3, -3]
  expect rows.map(row => row.shift) == [0, 0, 0, 0]
}
