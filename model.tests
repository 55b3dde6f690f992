// Compares the library with a slow model of the spec, on any mix of readings and presses.

import ./gridder { Survey }

type Event = reading(i16) | mark | leave | rejoin

type MarkCount = Int where 2 <= it <= 4

// A walk has about the right number of marks, so that good passes are common.
data Walk { first: List<Event>, later: [(i16, Event, Event); 4], mark_count: MarkCount }

fn Walk.events(self) -> List<Event> {
  var events = copy @first.first_items(2)
  for (value, a, b) in @later[..@mark_count] { events.extend([:reading(value), a, b, :mark]) }
  events
}

fn is_off_line_after(events: [Event]) -> Bool {
  events.last_where(event => event is :leave | :rejoin) is some(:leave)
}

// Returns none if the pass has to be repeated.
fn model_row(events: [Event], line: Int) -> List<Int?>? {
  presses = List.filled_by(events.size, at => at).filter(at => events[at] is :mark)
  if presses.size != 3 { return none }

  var cells = List<Int?>()
  for span, width in if line % 2 == 0 { [3, 2] } else { [2, 3] } {
    during = events[presses[span]..presses[span + 1]]
    if is_off_line_after(events[..presses[span]]) or during.has(:leave) {
      cells.grow_by(width, none)
      continue
    }

    var pieces = List<Int>()
    for event in during {
      if event is :reading(value) { pieces.grow_by(width, value) }
    }

    if pieces.is_empty() { return none }

    for share in pieces.chunks(pieces.size / width) {
      cells.push((F64(share.sum()) / F64(share.size) + 0.5).floor().to_int())
    }
  }

  if line % 2 == 1 { cells.reverse() }
  values = cells.filter_map(cell => cell).sorted()
  cells.map(cell => try cell - values[(values.size - 1) / 2])
}

fn push_pass(edit survey: Survey, events: [Event]) -> List<Int?>? {
  for event in events {
    match event {
      :reading(value) => survey.add_reading(value)
      :mark => survey.press_mark()
      :leave => survey.leave_line()
      :rejoin => survey.rejoin_line()
    }
  }

  row = survey.end_pass() catch _ { return none }
  row.cells
}

// These rows are too short to have a lag.
test "a survey agrees with the model" (walks: List<Walk>) {
  var survey = Survey.new([0, 3, 5], 2), line = 0
  for walk in walks {
    expected = model_row(walk.events(), line)
    expect push_pass(edit survey, walk.events()) == expected
    if expected is not none { line += 1 }
    expect survey.current_line() == line
  }
}
