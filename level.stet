// Follows a rise in the instrument's level from the readings to the baseline. Only proofs use this.

import ./drift
import ./events {
  Event, ends_off_line, has_no_readings_after, mark_count, marks_before_rejoin, readings_after,
  was_off_line_after,
}
import ./pace { Reading, exact_mean, sum_of_pieces }
import ./pass { Direction, Marks, is_ground_of, press_before }

// Whether the presses are the same, and each reading is higher by `rise`.
pub spec fn events_rise(events: [Event], raised: [Event], rise: Int) -> Bool {
  raised.size == events.size and every at, event in events {
    if event is :reading(value) {
      raised[at] is :reading(higher) and higher == value + rise
    } else {
      raised[at] == event
    }
  }
}

pub spec fn readings_rise(readings: [Reading], raised: [Reading], rise: Int) -> Bool {
  raised.size == readings.size and every at, value in readings { raised[at] == value + rise }
}

pub spec fn cell_rises(cell: Reading?, raised: Reading?, rise: Int) -> Bool {
  if cell is some(value) {
    raised is some(higher) and higher == value + rise
  } else {
    raised is none
  }
}

pub spec fn cells_rise(cells: [Reading?], raised: [Reading?], rise: Int) -> Bool {
  raised.size == cells.size and every at, cell in cells { cell_rises(cell, raised[at], rise) }
}

pub proof fn presses_ignore_level(events: [Event], raised: [Event], rise: Int) {
  require events_rise(events, raised, rise)
  claim mark_count(raised) == mark_count(events)
  claim ends_off_line(raised) == ends_off_line(events)
  claim marks_before_rejoin(raised) == marks_before_rejoin(events)
  claim every mark: Int {
    was_off_line_after(raised, mark) == was_off_line_after(events, mark)
  }

  claim every mark: Int {
    readings_rise(readings_after(events, mark), readings_after(raised, mark), rise)
  }

  if events.size > 0 {
    presses_ignore_level(events[..events.size - 1], raised[..raised.size - 1], rise)
  }
}

proof fn pieces_rise(
  readings: [Reading],
  raised: [Reading],
  rise: Int,
  cell_count: Int,
  start: Int,
  end: Int,
) {
  require readings_rise(readings, raised, rise),
    cell_count > 0,
    0 <= start <= end <= cell_count * readings.size
  claim sum_of_pieces(raised, cell_count, start, end)
    == sum_of_pieces(readings, cell_count, start, end) + rise * (end - start)
  decreases end - start

  if end > start {
    pieces_rise(readings, raised, rise, cell_count, start, end - 1)
  }
}

proof fn mean_rises(readings: [Reading], raised: [Reading], rise: Int, cell_count: Int, cell: Int) {
  require readings_rise(readings, raised, rise), not readings.is_empty(), 0 <= cell < cell_count
  claim exact_mean(raised, cell_count, cell) == exact_mean(readings, cell_count, cell) + rise

  pieces_rise(readings, raised, rise, cell_count, cell * readings.size, (cell + 1) * readings.size)
}

// Covers the cells before the mark `end`.
pub proof fn ground_rises(
  ground: [Reading?],
  higher: [Reading?],
  events: [Event],
  raised: [Event],
  marks: Marks,
  way: Direction,
  rise: Int,
  end: Int,
) {
  require events_rise(events, raised, rise), 0 <= end < marks.size
  require is_ground_of(ground, events, marks, way), is_ground_of(higher, raised, marks, way)
  require every mark in 1..marks.size { not has_no_readings_after(events, mark) }
  claim every at in 0..Int(marks[end]) { cell_rises(ground[at], higher[at], rise) }
  decreases end

  if end == 0 { return }

  ground_rises(ground, higher, events, raised, marks, way, rise, end - 1)
  presses_ignore_level(events, raised, rise)
  press = press_before(marks, way, end)
  prove every at in Int(marks[end - 1])..Int(marks[end]) {
    cell_rises(ground[at], higher[at], rise)
  } by {
    if not was_off_line_after(events, press) {
      mean_rises(
        readings_after(events, press),
        readings_after(raised, press),
        rise,
        marks[end] - marks[end - 1],
        if way is :outward { at - marks[end - 1] } else { marks[end] - 1 - at },
      )
    }
  }
}

proof fn values_rise(cells: [Reading?], raised: [Reading?], rise: Int) {
  require cells_rise(cells, raised, rise)
  claim readings_rise(cells.filter_map(cell => cell), raised.filter_map(cell => cell), rise)

  if cells.size > 0 {
    values_rise(cells[..cells.size - 1], raised[..raised.size - 1], rise)
  }
}

// A higher cut, allowing for the rise, has at least as many values below it.
proof fn ranks_rise(values: [Reading], raised: [Reading], rise: Int, low: Reading, high: Reading) {
  require readings_rise(values, raised, rise)
  claim if low + rise < high {
    values.count(value => value <= low) <= raised.count(value => value < high)
  }

  claim if low + rise > high {
    raised.count(value => value <= high) <= values.count(value => value < low)
  }

  if values.size > 0 {
    ranks_rise(values[..values.size - 1], raised[..raised.size - 1], rise, low, high)
  }
}

pub proof fn baseline_rises(cells: [Reading?], raised: [Reading?], rise: Int) {
  require cells_rise(cells, raised, rise)
  claim cell_rises(drift.baseline(cells), drift.baseline(raised), rise)

  values_rise(cells, raised, rise)
  if drift.baseline(cells) is some(low) and drift.baseline(raised) is some(high) {
    ranks_rise(cells.filter_map(cell => cell), raised.filter_map(cell => cell), rise, low, high)
  }
}
