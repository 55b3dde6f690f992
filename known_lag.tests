// Walks ground whose true lag is known, and checks the lag that's found.

import random
import ./gridder { Reading, Row, Survey }
import ./ground { ditch, lags_of, peaks_of, walk_in_order }

// These lines have 120 cells, and a `max_lag` of 12.
fn walk_lines(line_count: Int, value_at: fn(Int, Int) -> Int) -> (Survey, List<Row>) {
  walk_in_order(line_count, 120, 12, value_at)
}

fn whole(value: F64) -> Int { value.round().to_int() else panic("too large") }

test "a ditch that turns a corner at the middle line gives the map its true lag" {
  (survey, _) = walk_lines(31, (at, line) => ditch(at, 90 - 4 * (line - 15).abs() - 2 * (line % 2)))
  expect lags_of(survey.map(0, 30)) == (2, 15, 15)
  expect peaks_of(survey.map(0, 30))[..4] == [29, 33, 37, 41]
  expect lags_of(survey.map(0, 29)) == (2, 14, 15)
}

test "a map's lag comes from its pairs of lines once it has five" {
  peaks = [60, 62, 68, 70, 68, 62, 60]
  (survey, rows) = walk_lines(7, (at, line) => ditch(at, peaks[line]))
  expect rows.map(row => row.lag) == [none, -2, 6, -2, -2, 6, -2]
  expect lags_of(survey.map(0, 6)) == (2, 3, 3)
  expect lags_of(survey.map(0, 5)) == (0, 2, 3)
}

test "a slant of a fraction of a cell can leave the median of the pairs a cell out" {
  peaks = [60, 61, 62, 62, 63, 63, 64, 65]
  (survey, _) = walk_lines(8, (at, line) => ditch(at, peaks[line] - 2 * (line % 2)))
  expect lags_of(survey.map(0, 7)) == (3, 3, 4)
}

// A corner spoils the one pair of lines that it lies between.
test "a ditch gives the map its true lag, wherever it turns and whichever way" (seed: u32) {
  var rng = random.new(seed)
  for _ in 0..5 {
    line_count = rng.between(7, 13)
    corner = rng.below(line_count)
    (before, after, lag) = (rng.between(-4, 4), rng.between(-4, 4), rng.between(-6, 6))
    (survey, _) = walk_lines(line_count, (at, line) => {
      slant = if line < corner { before } else { after }
      ditch(at, 60 + slant * (line - corner) - lag * (line % 2))
    })

    expect survey.map(0, u32(line_count - 1), is_flat: rng.chance(0.5)).lag == lag
  }
}

test "two ditches that slant opposite ways give the true lag or none" {
  lag = each(1..=4)
  (survey, rows) = walk_lines(12, (at, line) => {
    late = lag * (line % 2)
    ditch(at, 20 + 4 * line - late) + ditch(at, 115 - 4 * line - late)
  })

  map = survey.map(0, 11)
  expect map.lag is none or map.lag == lag
  expect peaks_of(map)[..4]
    == if map.lag is none {
      [20, 24 - lag, 28, 32 - lag]
    } else {
      [20, 24, 28, 32].map(at => at - lag / 2)
    }

  for row in rows { expect row.shift == 0 or row.shift == lag }
}

test "two ditches that run side by side give their lag" {
  (survey, _) = walk_lines(12, (at, line) => [30, 70].sum(peak => ditch(at, peak - 3 * (line % 2))))
  expect lags_of(survey.map(0, 11)) == (3, 5, 6)
}

test "a ring gives its lag, though its sides slant opposite ways" {
  (survey, _) = walk_lines(30, (at, line) => {
    distance = (F64(at + 2 * (line % 2)) / 4.0 - 15.0).hypot(F64(line) - 15.0)
    whole(500.0 * (-((distance - 8.0) / 0.7).powi(2)).exp())
  })

  expect survey.map(0, 29).lag == 2
}

// The ditches are `gap` cells apart on line 3, so they may meet or cross there.
test "two ditches give no wrong lag, whatever their slants and strengths, even where they cross" {
  (rising, falling) = (each(1..=4), each(1..=4))
  (gap, percent) = each((60, 100), (60, 85), (60, 60), (60, -100), (0, 100))
  (lag, slope) = each((-5, 0), (-1, 3), (0, 0), (1, 0), (2, 3), (4, 0))
  (survey, rows) = walk_lines(7, (cell, line) => {
    at = cell + lag * (line % 2)
    second = ditch(at, 40 + gap - falling * (line - 3))
    slope * at + ditch(at, 40 + rising * (line - 3)) + second * percent / 100
  })

  expect (survey.map(0, 6).lag else lag) == lag
  for row in rows { expect row.shift == 0 or row.shift == lag }
}

test "one ditch gives every line its lag, whatever its width and slant" {
  (half_width, slant, lag) = (each(1, 2, 5, 15), each(-4..=4), each(-7, 0, 1, 4))
  (survey, rows) = walk_lines(4, (at, line) => {
    max(0, 300 - 300 * (at - 60 - slant * line + lag * (line % 2)).abs() / half_width)
  })

  expect rows.map(row => row.lag) == [none, lag - slant, lag + slant, lag - slant]
  expect lags_of(survey.map(0, 3)) == (lag, 1, 2)
}

fn rounded_slope(at: Int, line: Int) -> Int { (at + 3 * line) / 20 }

test "a slope that's read in whole units has no lag" {
  (survey, rows) = walk_lines(30, rounded_slope)
  expect rows.all(row => row.lag is none)
  expect lags_of(survey.map(0, 29, is_flat: each(false, true))) == (none, 0, 0)
}

test "a slope that's read in whole units doesn't outvote a ditch" {
  (survey, _) = walk_lines(30, (at, line) => {
    rounded_slope(at, line) + if 10 <= line <= 15 { ditch(at, 50 - 4 * (line % 2)) } else { 0 }
  })

  map = survey.map(0, 29, is_flat: each(false, true))
  expect lags_of(map) == (4, 2, 3) and peaks_of(map, off_by: 6) == [48, 48, 48, 48, 48, 48]
}

// Flattening rounds too, and so can leave its own steps in noise that's under a unit.
test "no steady slope has a lag, however it's rounded, flattened or broken by detours" (seed: u32) {
  var rng = random.new(seed), survey = Survey.new([0, 40, 50, 120], 12)
  slope = (rng.float() - 0.5) * (10.0).powi(rng.between(-2, 2))
  noise = 0.4 * F64(rng.below(2))
  for line in 0..8 {
    marks = if line % 2 == 0 { [0, 40, 50, 120] } else { [120, 50, 40, 0] }
    level = 1000.0 * rng.float()
    survey.press_mark()
    for end in 1..marks.size {
      if rng.chance(0.15) {
        survey.leave_line()
        survey.rejoin_line()
      }

      length = marks[end] - marks[end - 1]
      count = length.abs() * rng.between(1, 3)
      for step in 0..count {
        at = F64(marks[end - 1]) + F64(length) * (F64(step) + 0.5) / F64(count)
        survey.add_reading(Reading(whole(level + slope * at + noise * rng.float())))
      }

      survey.press_mark()
    }

    expect survey.end_pass().lag is none
  }

  for is_flat in [false, true] { expect lags_of(survey.map(0, 7, is_flat)) == (none, 0, 0) }
}

test "a ditch that's only a few units deep still gives its lag" {
  (depth, lag) = (each(2, 3, -3, 10), each(-3, 0, 4))
  (survey, _) = walk_lines(4, (at, line) => depth * ditch(at, 50 - lag * (line % 2)) / 300)
  expect lags_of(survey.map(0, 3, is_flat: each(false, true))) == (lag, 1, 2)
}
