// Says what a pass's readings and presses mean. Only claims use this, so that they can start from
// what the walker did, and not from what the code recorded.

import ./pace { Reading }

pub type Event = reading(Reading) | mark | leave | rejoin

pub spec fn mark_count(events: [Event]) -> Int { events.count(event => event is :mark) }

// Whether the walker has left the line and not rejoined it since.
pub spec fn ends_off_line(events: [Event]) -> Bool {
  last = events.last() else return false
  match last {
    :leave => true
    :rejoin => false
    :reading(_) | :mark => ends_off_line(events[..events.size - 1])
  }
}

// How many marks had been pressed when the walker last rejoined the line, or 0 if they never have.
pub spec fn marks_before_rejoin(events: [Event]) -> Int {
  claim 0 <= result <= mark_count(events)

  last = events.last() else return 0
  if last is :rejoin { mark_count(events) } else { marks_before_rejoin(events[..events.size - 1]) }
}

// Whether the walker may have been off the line at any time from a mark until the next. Marks count
// from 1. If they rejoin without saying that they'd left, they may have been off it ever since they
// last rejoined, or since the pass began.
pub spec fn was_off_line_after(events: [Event], mark: Int) -> Bool {
  claim if mark > mark_count(events) { not result }

  // For a walker who's on the line, the last span to be skipped is the one that they rejoined in.
  claim if mark >= 1 and mark == marks_before_rejoin(events) { result }
  claim if mark > marks_before_rejoin(events) and not ends_off_line(events) { not result }

  last = events.last() else return false
  earlier = events[..events.size - 1]
  mark_count(events) == mark and ends_off_line(events)
    or last is :rejoin
      and not ends_off_line(earlier)
      and marks_before_rejoin(earlier) <= mark <= mark_count(events)
    or was_off_line_after(earlier, mark)
}

// What was read from a mark until the next, in order.
pub spec fn readings_after(events: [Event], mark: Int) -> [Reading] {
  claim if mark > mark_count(events) { result.is_empty() }

  last = events.last() else return []
  earlier = readings_after(events[..events.size - 1], mark)
  if last is :reading(reading) and mark_count(events) == mark {
    earlier + [reading]
  } else {
    earlier
  }
}

// Whether the walker stayed on the line from a mark until the next, and yet nothing was read.
pub spec fn has_no_readings_after(events: [Event], mark: Int) -> Bool {
  not was_off_line_after(events, mark) and readings_after(events, mark).is_empty()
}
