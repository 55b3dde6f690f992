// Says what a pass's readings and presses mean. Only claims use this, so that they can start from
// what the walker did, and not from what the code recorded.

import ./pace { Reading }

pub type Event = reading(Reading) | mark | leave | rejoin

pub spec fn mark_count(events: [Event]) -> Int { events.count(event => event is :mark) }

// Whether the walker has left the line and not rejoined it since.
pub spec fn ends_off_line(events: [Event]) -> Bool {
  last = events.last() else return false
  match last {
    :leave => true
    :rejoin => false
    :reading(_) | :mark => ends_off_line(events[..events.size - 1])
  }
}

// Whether the walker was off the line at any time from a mark until the next. Marks count from 1.
// Rejoining the line shows that they were, even if they never said that they'd left it.
pub spec fn was_off_line_after(events: [Event], mark: Int) -> Bool {
  claim if mark > mark_count(events) { not result }

  last = events.last() else return false
  mark_count(events) == mark and (ends_off_line(events) or last is :rejoin)
    or was_off_line_after(events[..events.size - 1], mark)
}

// What was read from a mark until the next, in order.
pub spec fn readings_after(events: [Event], mark: Int) -> [Reading] {
  claim if mark > mark_count(events) { result.is_empty() }

  last = events.last() else return []
  earlier = readings_after(events[..events.size - 1], mark)
  if last is :reading(reading) and mark_count(events) == mark {
    earlier + [reading]
  } else {
    earlier
  }
}

// Whether the walker stayed on the line from a mark until the next, and yet nothing was read.
pub spec fn has_no_readings_after(events: [Event], mark: Int) -> Bool {
  not was_off_line_after(events, mark) and readings_after(events, mark).is_empty()
}
