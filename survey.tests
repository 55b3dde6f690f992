// Walks a field twice, with one thing changed, and checks that nothing else in the map changes.

import random
import ./events { Event }
import ./gridder { Reading, Row, Survey }
import ./walks { Field, Outcome, Step, take_step }

// Returns a new survey of the field, and the steps and outcomes of another that was walked.
fn walk_field(seed: Int) -> (Survey, List<(Step, Outcome)>) {
  var field = Field.new(seed), log = List<(Step, Outcome)>()
  var survey = Survey.new(field.marks, field.max_lag)
  for _ in 0..20 {
    step = field.next_step(survey.current_line(), survey.is_waiting_for_line())
    log.push((step, take_step(edit survey, step)))
  }

  (Survey.new(field.marks, field.max_lag), log)
}

// The same step, with the instrument's level higher by `rise`.
fn raised(step: Step, rise: Reading) -> Step {
  events: List<Event> =
    step.events.map(event => if event is :reading(value) { :reading(value + rise) } else { event })

  Step { ..step, events }
}

test "each pass can have its own level, and only the baselines change" (seed: u32) {
  (fresh, log) = walk_field(seed)
  var survey = fresh, rng = random.new(seed)
  for (step, outcome) in log {
    rise = Reading(rng.between(-2_000_000_000, 2_000_000_000))
    expect take_step(edit survey, raised(step, rise))
      == if outcome is :row(row) {
        :row(Row { ..row, baseline: row.baseline.map(level => level + rise) })
      } else {
        outcome
      }
  }
}

test "without the flagged and refused passes, every row is the same" (seed: u32) {
  (fresh, log) = walk_field(seed)
  var survey = fresh
  for (step, outcome) in log {
    if outcome is not :repeat(_) { expect take_step(edit survey, step) == outcome }
  }
}

// This walker keeps their own count of the lines, and doesn't ask the survey.
test "a row is for the line that was walked, though the walker misses flags" (seed: u32) {
  var field = Field.new(seed), rng = random.new(seed), line = 0
  var survey = Survey.new(field.marks, field.max_lag)
  for _ in 0..16 {
    step = field.next_step(line)
    outcome = take_step(edit survey, step)
    if outcome is :row(row) { expect row.line == line }

    line = if step.go_to is some(chosen) { Int(chosen) } else { line + 1 }
    if outcome is :repeat(_) and rng.chance(0.5) {
      line -= rng.below(2)
      survey.go_to_line(u32(line))
    }
  }
}

test "what is read on a detour changes nothing" (seed: u32, stray: Reading) {
  (fresh, log) = walk_field(seed)
  var survey = fresh
  for (step, outcome) in log {
    var events = List<Event>(), is_off_line = false
    for event in step.events {
      if event is :leave | :rejoin { is_off_line = event is :leave }
      events.push(event)
      if is_off_line { events.push(:reading(stray)) }
    }

    expect take_step(edit survey, Step { ..step, events }) == outcome
  }
}

test "what is read on a detour changes nothing, though its leave was missed" (
  seed: u32,
  stray: Reading,
) {
  (fresh, log) = walk_field(seed)
  var quiet = copy fresh, strayed = fresh
  for (step, _) in log {
    var walked = List<Event>(), events = List<Event>(), is_off_line = false
    for event in step.events {
      if event is :leave | :rejoin { is_off_line = event is :leave }
      if event is not :leave {
        walked.push(event)
        events.push(event)
      }

      if is_off_line { events.push(:reading(stray)) }
    }

    expect take_step(edit strayed, Step { ..step, events })
      == take_step(edit quiet, Step { ..step, events: walked })
  }

  expect strayed.map(0, 20) == quiet.map(0, 20)
}

test "once a line is walked again, what its earlier pass read changes no row" (seed: u32) {
  (fresh, log) = walk_field(seed)
  lines = log.map(((_, outcome)) => if outcome is :row(row) { some(row.line) } else { none })
  for first, line in lines {
    if line is none { continue }

    later = lines[first + 1..].find(line) else continue
    var survey = copy fresh
    for at, (step, outcome) in log {
      events: List<Event> = step.events.map(event => if at == first and event is :reading(_) {
        :reading(0)
      } else {
        event
      })

      changed = take_step(edit survey, Step { ..step, events })
      if at > first + later { expect changed == outcome }
    }
  }
}

test "a map is the same from just its lines' latest good passes, in any order and at any level" (
  seed: u32,
  is_flat: Bool,
) {
  (fresh, log) = walk_field(seed)
  var survey = copy fresh, tidy = fresh, rng = random.new(seed), latest = Map<Int, Step>()
  first = rng.below(3)
  last = first + rng.below(10)
  for (step, _) in log {
    if take_step(edit survey, step) is :row(row) and first <= row.line <= last {
      latest[row.line] = step
    }
  }

  var lines = latest.keys()
  rng.shuffle(edit lines)
  for line in lines {
    rise = Reading(rng.between(-2_000_000_000, 2_000_000_000))
    tidy.go_to_line(u32(line))
    _ = take_step(edit tidy, raised(latest[line], rise))
  }

  expect tidy.map(u32(first), u32(last), is_flat) == survey.map(u32(first), u32(last), is_flat)
}
