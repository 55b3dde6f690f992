// Makes up surveys of ditches, with everything that can happen to a walker, for other tests to use.

import random
import ./events { Event }
import ./gridder { Reading, Repeat, Row, Survey }

// A pass is ended, unless it's given up by going to a line.
pub data Step { events: List<Event>, go_to: u32? = none }

pub type Outcome = row(Row) | repeat(Repeat) | given_up

pub fn take_step(edit survey: Survey, step: Step) -> Outcome {
  for event in step.events {
    match event {
      :reading(value) => survey.add_reading(value)
      :mark => survey.press_mark()
      :leave => survey.leave_line()
      :rejoin => survey.rejoin_line()
    }
  }

  if step.go_to is some(line) {
    survey.go_to_line(line)
    return :given_up
  }

  row = survey.end_pass() catch why { return :repeat(why) }
  :row(row)
}

pub type Field {
  pub readonly marks: List<u32>,
  pub readonly max_lag: u32,
  slant: Int,
  rng: random.Rng,
}

// The marks are uneven, and the rows are long enough to have a lag.
pub fn Field.new(seed: Int) -> Field {
  var rng = random.new(seed), marks: List<u32> = [0]
  while marks[marks.size - 1] < 48 { marks.push(marks[marks.size - 1] + u32(rng.between(3, 18))) }
  max_lag = u32(rng.between(0, 9))
  slant = rng.between(-1, 1)
  Field { marks, max_lag, slant, rng }
}

// Returns what the walker does next, when they've been told to walk `line`. If they've been told to
// choose a line instead, they usually notice.
pub fn Field.next_step(edit self, line: Int, is_waiting: Bool = false) -> Step {
  if is_waiting and @rng.chance(0.7) {
    return Step { events: [], go_to: u32(line + @rng.below(2)) }
  }

  var events = @walk(line)
  if @rng.chance(0.15) {
    events.truncate(@rng.below(events.size))
    return Step { events, go_to: u32(max(0, line + @rng.between(-3, 2))) }
  }

  presses = List.filled_by(events.size, at => at).filter(at => events[at] is :mark)
  if @rng.chance(0.25) {
    // A mark is missed, or pressed twice, or both.
    mistake = @rng.below(3)
    if mistake != 0 { events.insert(presses[@rng.below(presses.size)], :mark) }
    if mistake != 1 { _ = events.remove(presses[@rng.below(presses.size)]) }
  }

  if @rng.chance(0.3) {
    leave = @rng.below(events.size)
    events.insert(min(leave + @rng.below(12), events.size), :rejoin)
    events.insert(leave, :leave)
  }

  Step { events }
}

// Each pass has its own level and delay, and each span its own pace.
fn Field.walk(edit self, line: Int) -> List<Event> {
  way = if line % 2 == 0 { 1 } else { -1 }
  marks = if way == 1 { @marks } else { @marks.reversed() }
  level = @rng.between(-50_000, 50_000)
  delay = @rng.between(-2, 3)

  var events: List<Event> = [:reading(-1), :mark]
  for span in 1..marks.size {
    length = Int(marks[span]) - marks[span - 1]
    count = @rng.between(length.abs() * 2 / 3, length.abs() * 2)
    for step in 0..count {
      at = Int(marks[span - 1]) + length * (2 * step + 1) / (2 * count) - way * delay
      events.push(:reading(Reading(level + @ditches(line, at) + @rng.between(-20, 20))))
    }

    events.push(:mark)
  }

  events + [:reading(1)]
}

// Every seventh line is quiet, so that neither it nor the next has a lag.
fn Field.ditches(self, line: Int, at: Int) -> Int {
  if line % 7 == 5 { return 0 }

  from_ditch = ((at - @slant * line).floor_mod(25) - 12).abs()
  max(0, 900 - 300 * from_ditch)
}
