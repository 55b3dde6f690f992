// Records one walk along a line, and lays it out on the map.

import ./events {
  Event, ends_off_line, mark_count, marks_before_rejoin, readings_after, was_off_line_after,
}
import ./pace { Reading }

// An outward pass starts at the first mark, and a homeward one at the last.
pub type Direction = outward | homeward

// Each mark's distance along a row, in cells.
pub type Marks = List<u32>
  where it.size >= 2,
    it[0] == 0,
    every far in 0..it.size {
      every near in 0..far { it[near] < it[far] }
    }

// The ground from one mark to the next. If the walker was off the line for any of it, nothing says
// where its other readings were taken, so all of it is skipped.
pub type Span = walked(List<Reading>) | skipped

// Each press of the mark button opens a span, so the last span lies beyond the end of the line.
pub type Pass {
  pub readonly spans: List<Span> = [],
  pub readonly is_off_line: Bool = false,

  // Every reading and press since the pass began.
  pub readonly events: ProofOnly<List<Event>> = proof_only([]),
}
  claim @spans.size == mark_count(@events)
  claim @is_off_line == ends_off_line(@events)

  // A span is skipped only if the walker was off the line in it. Any other holds just its readings.
  claim every index, span in @spans {
    match span {
      :skipped => was_off_line_after(@events, index + 1)
      :walked(readings) => not was_off_line_after(@events, index + 1)
        and readings == readings_after(@events, index + 1)
    }
  }

  // Nothing is recorded on a detour.
  claim if @is_off_line and @spans.size > 0 { @spans[@spans.size - 1] is :skipped }

  // A span that was skipped stays skipped.
  claim every method {
    @spans.size >= old @spans.size and every index, span in old @spans {
      if span is :skipped { @spans[index] is :skipped }
    }
  }

  // Only a rejoin changes a span that has ended.
  claim every method except [rejoin_line] {
    @spans.size >= old @spans.size and every index, span in old @spans {
      if index < old @spans.size - 1 { @spans[index] == span }
    }
  }

pub fn Pass.new() -> Pass { Pass {} }

pub fn Pass.add_reading(edit self, reading: Reading) {
  @events = proof_only(@events + [:reading(reading)])
  if edit @spans.last() is some(:walked(readings)) { readings.push(reading) }
}

pub fn Pass.press_mark(edit self) {
  @events = proof_only(@events + [:mark])
  @spans.push(if @is_off_line { :skipped } else { :walked([]) })
}

pub fn Pass.leave_line(edit self) {
  @events = proof_only(@events + [:leave])
  @is_off_line = true
  if edit @spans.last() is some(span) { span = :skipped }
}

pub fn Pass.rejoin_line(edit self) {
  spec earlier = @events
  spec rejoined = marks_before_rejoin(earlier)
  prove if not @is_off_line and rejoined > 0 { @spans[rejoined - 1] is :skipped }
  @events = proof_only(@events + [:rejoin])
  @is_off_line = false

  // The walker may not have said when they left, so go back to a span that's known to be skipped.
  // That's this one if they did say, and otherwise the one in which they last rejoined.
  first = @spans.find_last_where(span => span is :skipped) else 0
  for edit span in @spans[first..] { span = :skipped }
}

pub fn Pass.mark_count(self) -> Size { @spans.size }

// Returns the first span between two marks that was walked with no readings.
pub fn Pass.find_empty_span(self) -> Size? {
  @spans.first_items(max(@spans.size - 1, 0)).find_where(span => span is :walked([]))
}

// Returns a value for each cell from the first mark to the last, whichever way the line was walked.
pub fn Pass.lay_out(self, marks: Marks, direction: Direction) -> List<Reading?> {
  require marks.size == @mark_count(), @find_empty_span() is none
  claim is_ground_of(result, @events, marks, direction)

  var cells = List<Reading?>()
  for end in 1..marks.size {
    invariant cells.size == marks[end - 1]

    cell_count = marks[end] - marks[end - 1]
    span = @spans[if direction is :outward { end - 1 } else { marks.size - 1 - end }]
    for cell in 0..Int(cell_count) {
      cells.push(
        span.cell(cell_count, if direction is :outward { cell } else { cell_count - 1 - cell })
      )
    }
  }

  cells
}

// The press, counting from 1, after which the walker crossed the ground between marks `end - 1` and
// `end`.
pub spec fn press_before(marks: Marks, direction: Direction, end: Int) -> Int {
  match direction {
    :outward => end
    :homeward => marks.size - end
  }
}

// Whether each cell holds what the walker read there, or is blank because they were off the line.
pub spec fn is_ground_of(
  cells: [Reading?],
  events: [Event],
  marks: Marks,
  direction: Direction,
) -> Bool {
  cells.size == marks[marks.size - 1] and every end in 1..marks.size {
    every at in Int(marks[end - 1])..Int(marks[end]) {
      press = press_before(marks, direction, end)
      cells_behind = match direction {
        :outward => at - marks[end - 1]
        :homeward => marks[end] - 1 - at
      }

      if was_off_line_after(events, press) {
        cells[at] is none
      } else {
        cells[at] is some(value)
          and value == pace.exact_mean(
            readings_after(events, press),
            marks[end] - marks[end - 1],
            cells_behind,
          )
      }
    }
  }
}

// Whether every span that the walker was off the line in is blank.
pub spec fn is_blank_where_skipped(
  cells: [Int?],
  events: [Event],
  marks: Marks,
  direction: Direction,
) -> Bool {
  cells.size == marks[marks.size - 1] and every end in 1..marks.size {
    if was_off_line_after(events, press_before(marks, direction, end)) {
      every at in Int(marks[end - 1])..Int(marks[end]) { cells[at] is none }
    }
  }
}

// `cell` counts from the end of the span that the walker reached first.
fn Span.cell(self, cell_count: u32, cell: Int) -> Reading? {
  require self is not :walked([]), 0 <= cell < cell_count

  match self {
    :walked(readings) => pace.cell_value(readings, cell_count, cell)
    :skipped => none
  }
}
