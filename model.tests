// Compares the library with a slow model of the spec, on any mix of readings and presses.

import random
import ./events { Event }
import ./gridder { FieldMap, MapRow, Reading, Row, Survey }
import ./ground { ditch, readings_along }
import ./walks { Field, Outcome, Step, take_step }

// The model keeps every good pass as it was before the move, and looks back through them all.
data GoodPass { line: Int, cells: List<Int?>, lag: Int? }

data Model {
  marks: List<u32>,
  max_lag: Int,
  line: Int = 0,
  passes: List<GoodPass> = [],
  last_outcome: Outcome? = none,
}

fn Model.is_waiting(self) -> Bool { @last_outcome is some(:repeat(_)) }

fn Model.take_step(edit self, step: Step) -> Outcome {
  outcome = @work_out(step)
  @last_outcome = outcome
  outcome
}

fn Model.work_out(edit self, step: Step) -> Outcome {
  if step.go_to is some(line) {
    @line = line
    return :given_up
  }

  if @is_waiting() { return :repeat(:no_line_chosen) }

  events = step.events
  presses = List.filled_by(events.size, at => at).filter(at => events[at] is :mark)
  if presses.size != @marks.size { return :repeat(:wrong_mark_count(presses.size)) }

  marks = if @line % 2 == 0 { @marks } else { @marks.reversed() }
  var ground = List<Int?>()
  for span in 0..marks.size - 1 {
    width = (Int(marks[span + 1]) - marks[span]).abs()
    during = events[presses[span]..presses[span + 1]]
    if is_off_line_after(events[..presses[span]])
        or is_off_line_before(events[presses[span + 1]..])
        or during.any(event => event is :leave | :rejoin) {
      ground.grow_by(width, none)
      continue
    }

    var pieces = List<Int>()
    for event in during {
      if event is :reading(value) { pieces.grow_by(width, value) }
    }

    if pieces.is_empty() { return :repeat(:no_readings_after_mark(span + 1)) }

    for share in pieces.chunks(pieces.size / width) {
      ground.push((F64(share.sum()) / F64(share.size) + 0.5).floor().to_int())
    }
  }

  if @line % 2 == 1 { ground.reverse() }
  :row(@add_row(ground))
}

fn is_off_line_after(events: [Event]) -> Bool {
  events.last_where(event => event is :leave | :rejoin) is some(:leave)
}

fn is_off_line_before(events: [Event]) -> Bool {
  events.first_where(event => event is :leave | :rejoin) is some(:rejoin)
}

fn Model.add_row(edit self, ground: [Int?]) -> Row {
  line = @line
  values = ground.filter_map(cell => cell).sorted()
  median = values.get((values.size - 1) / 2)
  cells: List<Int?> = ground.map(cell => try cell - try median)
  lag = @lag_of(cells)
  for edit pass in @passes {
    if pass.line - line is 0 | 1 { pass.lag = none }
  }

  @passes.push(GoodPass { line, cells, lag })
  @line += 1

  latest = [0, 1].filter_map(
    way => @passes.last_where(pass => pass.line % 2 == way and pass.lag is not none)?.lag
  )
  shift = if line % 2 == 0 or latest.size < 2 { 0 } else { latest.sum() / 2 }
  Row { line, cells: move(cells, shift), baseline: median.map(level => Reading(level)), lag, shift }
}

fn move(cells: [Int?], shift: Int) -> List<Int?> {
  var moved = List<Int?>()
  moved.grow_by(cells.size, none)
  for at, cell in cells {
    if cells.get(at + shift) is some(some(_)) { moved[at + shift] = cell }
  }

  moved
}

// The lags are those of a new survey, in which just the map's lines are walked in order.
fn Model.map(self, first: Int, last: Int, is_flat: Bool, given_lag: Int?) -> FieldMap {
  var fresh = Model { marks: @marks, max_lag: @max_lag }, owed = List<Int>()
  for line in first..=last {
    var cells = List<Int?>.filled(@marks[@marks.size - 1], none)
    if @passes.last_where(pass => pass.line == line) is some(pass) {
      cells = if is_flat { flatten(pass.cells) } else { copy pass.cells }
    } else {
      owed.push(line)
    }

    fresh.line = line
    lag = if given_lag is none { fresh.lag_of(cells) } else { none }
    fresh.passes.push(GoodPass { line, cells, lag })
  }

  ways = [0, 1].map(
    way => fresh.passes.filter(pass => pass.line % 2 == way).filter_map(pass => pass.lag)
  )
  medians = ways.filter_map(lags => exact_median(lags))
  sums = fresh.passes.filter_map(
    pass => try pass.lag + try fresh.passes.first_where(next => next.line == pass.line + 1)?.lag
  )
  twice = if sums.size >= 5 {
    exact_median(sums)
  } else if medians.size == 2 {
    some(medians.sum())
  } else {
    none
  }

  lag = given_lag else twice.map(sum => (sum / 2.0).round())?.to_int()
  half = (lag else 0) / 2
  rows = fresh.passes.map(pass => MapRow {
    line: pass.line,
    cells: move(pass.cells, if pass.line % 2 == 0 { -half } else { (lag else 0) - half }),
  })

  FieldMap { rows, owed, lag, outward_lag_count: ways[0].size, homeward_lag_count: ways[1].size }
}

fn Model.fill(self, map: FieldMap) -> FieldMap {
  var filled = copy map
  for index, row in map.rows {
    pass = @passes.last_where(pass => pass.line == row.line) else continue
    places = List.filled_by(row.cells.size, at => at)
    for blank in places.filter(at => row.cells[at] is none and pass.cells[at] is not none) {
      nearest =
        places.filter(at => row.cells[at] is not none).min_by(at => ((at - blank).abs(), at))
      if nearest is some(from) and (from - blank).abs() <= 3 {
        filled.rows[index].cells[blank] = row.cells[from]
        filled.filled_count += 1
      }
    }
  }

  filled
}

fn exact_median(values: [Int]) -> F64? {
  if values.is_empty() { return none }

  var left = values.sorted()
  while left.size > 2 { left = copy left[1..left.size - 1] }
  F64(left.sum()) / F64(left.size)
}

fn lower_median(values: [Int]) -> Int {
  values.filter(value => 2 * values.count(other => other <= value) >= values.size).min()
    else panic("no values")
}

fn flatten(cells: [Int?]) -> List<Int?> {
  places = List.filled_by(cells.size, at => at).filter(at => cells[at] is not none)
  if places.size < 12 { return copy cells }

  thirds = [places.first_items(places.size / 3), places.last_items(places.size / 3)]
  xs = thirds.map(third => lower_median(third))
  ys = thirds.map(third => lower_median(third.filter_map(at => cells[at])))
  level: List<Int?> = List.filled_by(cells.size, at => {
    height = F64(ys[0] * (xs[1] - at) + ys[1] * (at - xs[0])) / F64(xs[1] - xs[0])
    try cells[at] - try (height + 0.5).floor().to_int()
  })

  middle = lower_median(level.filter_map(cell => cell))
  level.map(cell => try cell - middle)
}

data Match {
  lag: Int,
  overlap: F64,
  correlation: F64,
  misfit: F64,
  lined_up: F64,
  is_alike: Bool,
  independent: F64,
}

// The rows are compared in the order that this one was walked, so a late anomaly has a higher
// index.
fn Model.lag_of(self, cells: [Int?]) -> Int? {
  var before = copy (try @passes.last_where(pass => pass.line == @line - 1)).cells, row = copy cells
  if @line % 2 == 1 {
    before.reverse()
    row.reverse()
  }

  first = try @choose(before, row)
  var cut_before = copy before, cut_row = copy row
  for at in -row.size..2 * row.size {
    if before.get(at) is some(some(_)) and row.get(at + first) is some(some(_)) { continue }

    if edit cut_before.get(at) is some(cell) { cell = none }
    if edit cut_row.get(at + first) is some(cell) { cell = none }
  }

  second = try @choose(cut_before, cut_row)
  best = try [first, second]
    .filter_map(lag => match_at(before, row, lag))
    .max_by(each => each.lined_up)?.lag

  places = List
    .filled_by(row.size, at => at)
    .filter(at => before[at] is not none and row.get(at + best) is some(some(_)))
  ours = relief(places.filter_map(at => (at, try before[at])))
  theirs = relief(places.filter_map(at => (at, try row[at + best])))
  if places.all(at => in_common(ours[at], theirs[at]) <= 1.5) { return none }

  strength = places.sum(at => in_common(ours[at], theirs[at]).powi(2))
  for lag in -@max_lag..=@max_lag {
    step = lag - best
    for (one, other, way) in [(ours, theirs, 1), (theirs, ours, -1)] {
      missed = places.sum(at => {
        instead = in_common(one[at], other.get(at + way * step) else 0.0)
        max(0.0, instead - in_common(one[at], other[at])).powi(2)
      })

      if step.abs() >= 2 and 2.0 * missed > strength { return none }
    }
  }

  best
}

// Each place's distance from the least-squares line, from exact sums.
fn relief(points: [(Int, Int)]) -> Map<Int, F64> {
  count = points.size
  (sum_x, sum_y) = (points.sum(point => point.0), points.sum(point => point.1))
  run = count * points.sum(((x, _)) => x * x) - sum_x * sum_x
  rise = count * points.sum(((x, y)) => x * y) - sum_x * sum_y
  Map.of(points, ((x, y)) => {
    (x, F64((count * y - sum_y) * run - (count * x - sum_x) * rise) / F64(count * run))
  })
}

fn in_common(a: F64, b: F64) -> F64 { max(0.0, max(min(a, b), min(-a, -b))) }

fn Model.choose(self, before: [Int?], row: [Int?]) -> Int? {
  lags = List.filled_by(2 * @max_lag + 3, index => index - @max_lag - 1)
  matches = lags.filter_map(lag => match_at(before, row, lag))
  peaks = matches.filter(peak => {
    peak.is_alike and peak.correlation * peak.overlap.sqrt() >= 4.0 and matches.all(other => {
      other.correlation <= peak.correlation
        or matches.any(
          dip => (dip.lag - peak.lag) * (dip.lag - other.lag) < 0 and is_worse(dip, peak)
        )
    })
  })

  nearest_first = peaks.sorted_by(peak => (peak.lag.abs(), -peak.correlation))
  best = try nearest_first.first_where(peak => peaks.all(other => {
    not is_worse(peak, other)
      or (other.lined_up / peak.lined_up - 1.0) * min(peak.overlap, other.overlap).sqrt() <= 1.0
  }))

  // A perfect match leaves no noise to judge.
  beats_noise = best.misfit == 0.0 or best.correlation >= (4.0 / best.independent.sqrt()).tanh()
  beats_another = matches.any(other => is_worse(other, best))
  if best.lag.abs() <= @max_lag and beats_noise and beats_another { best.lag } else { none }
}

fn is_worse(a: Match, b: Match) -> Bool {
  (a.misfit / b.misfit - 1.0) * min(a.overlap, b.overlap).sqrt() > 10.0
}

// Unlike the library's, these sums are exact.
fn match_at(before: [Int?], row: [Int?], lag: Int) -> Match? {
  pairs = List
    .filled_by(row.size, at => at)
    .filter_map(at => (try before[at], try (try row.get(at + lag))))
  count = pairs.size
  (sum_a, sum_b) = (pairs.sum(pair => pair.0), pairs.sum(pair => pair.1))
  if count < 16 { return none }

  spread_a = count * pairs.sum(((a, _)) => a * a) - sum_a * sum_a
  spread_b = count * pairs.sum(((_, b)) => b * b) - sum_b * sum_b
  if spread_a == 0 or spread_b == 0 { return none }

  shared = F64(count * pairs.sum(((a, b)) => a * b) - sum_a * sum_b)
  spread = (F64(spread_a) * F64(spread_b)).sqrt()
  Match {
    lag,
    overlap: F64(count),
    correlation: shared / spread,
    misfit: (spread - shared) / F64(count * count),
    lined_up: shared / F64(count),
    is_alike: max(spread_a, spread_b) <= 16 * min(spread_a, spread_b),
    independent: independent_count(
      pairs.map(((a, b)) => F64(a) / F64(spread_a).sqrt() - F64(b) / F64(spread_b).sqrt())
    ),
  }
}

// How many independent values the noise is worth, once its mean and then its slope are taken out.
fn independent_count(take noise: List<F64>) -> F64 {
  places = List.filled_by(noise.size, at => at)
  for shape in [places.map(_ => 1.0), places.map(at => F64(2 * at + 1 - places.size))] {
    amount = places.sum(at => noise[at] * shape[at]) / shape.sum(value => value * value)
    noise = places.map(at => noise[at] - amount * shape[at])
  }

  roughness =
    places[1..].sum(at => (noise[at] - noise[at - 1]).powi(2)) / noise.sum(value => value * value)
  memory = 1.0 - min(roughness, 2.0) / 2.0
  F64(noise.size) * (2.0 / (1.0 + memory * memory) - 1.0)
}

type MarkCount = Int where 2 <= it <= 4

// A walk has about the right number of marks, so that good passes are common.
data Walk {
  first: List<Event>,
  later: [(i16, Event, Event); 4],
  mark_count: MarkCount,
  misses_flag: Bool,
}

fn Walk.events(self) -> List<Event> {
  var events = copy @first.first_items(2)
  for (value, a, b) in @later[..@mark_count] { events.extend([:reading(value), a, b, :mark]) }
  events
}

fn compare_step(edit survey: Survey, edit model: Model, step: Step) -> Outcome {
  outcome = take_step(edit survey, step)
  expect outcome == model.take_step(step)
  expect survey.current_line() == model.line and survey.is_waiting_for_line() == model.is_waiting()
  outcome
}

// These rows are too short to have a lag.
test "a survey agrees with the model" (walks: List<Walk>) {
  var survey = Survey.new([0, 3, 5], 2), model = Model { marks: [0, 3, 5], max_lag: 2 }
  for walk in walks {
    step = Step { events: walk.events() }
    if model.is_waiting() {
      if walk.misses_flag { _ = compare_step(edit survey, edit model, step) }
      _ = compare_step(edit survey, edit model, Step { events: [], go_to: u32(model.line) })
    }

    _ = compare_step(edit survey, edit model, step)
  }
}

// Walks a made-up field with both the library and the model, and returns how each step ended.
fn compare_on_field(seed: Int) -> List<Outcome> {
  var field = Field.new(seed), outcomes = List<Outcome>()
  var survey = Survey.new(field.marks, field.max_lag)
  var model = Model { marks: field.marks, max_lag: field.max_lag }
  for _ in 0..20 {
    step = field.next_step(model.line, model.is_waiting())
    outcomes.push(compare_step(edit survey, edit model, step))
  }

  outcomes
}

test "a survey with lag, detours, flags and repeats agrees with the model" (seed: u32) {
  _ = compare_on_field(seed)
}

test "the made-up fields have lag together with each other thing" {
  var seen = Map<Text, Int>()
  for seed in 0..200 {
    outcomes = compare_on_field(seed)
    for at, outcome in outcomes {
      :row(row) = outcome else continue
      if row.shift == 0 { continue }

      seen.increment(if row.shift > 0 { "moved out" } else { "moved home" })
      if row.lag is none { seen.increment("by older lags") }
      if row.cells.count(cell => cell is none) > row.shift.abs() { seen.increment("with a detour") }
      if outcomes[at - 1] is :given_up {
        seen.increment(match outcomes[at - 2] {
          :repeat(:wrong_mark_count(_)) => "after a wrong count"
          :repeat(:no_readings_after_mark(_)) => "after an empty span"
          :repeat(:no_line_chosen) => "after a refused pass"
          :given_up | :row(_) => "after going to a line unasked"
        })
      }

      if outcomes[..at].any(earlier => earlier is :row(other) and other.line == row.line) {
        seen.increment("walked again")
      }
    }
  }

  expect seen.size == 9 and seen.all((_, count) => count >= 5)
}

// Asks for a map after each step, as it is and filled, and returns each pair.
fn compare_maps_on_field(seed: Int) -> List<(FieldMap, FieldMap)> {
  var field = Field.new(seed), rng = random.new(seed), maps = List<(FieldMap, FieldMap)>()
  var survey = Survey.new(field.marks, field.max_lag)
  var model = Model { marks: field.marks, max_lag: field.max_lag }
  for _ in 0..20 {
    _ = compare_step(edit survey, edit model, field.next_step(model.line, model.is_waiting()))

    first = rng.below(model.line + 1) / 2
    last = first + rng.below(10)
    is_flat = rng.chance(0.5)
    given_lag = if rng.chance(0.2) {
      some(rng.between(-model.max_lag, model.max_lag))
    } else {
      none
    }

    map = survey.map(u32(first), u32(last), is_flat, given_lag)
    expect map == model.map(first, last, is_flat, given_lag)
    filled = survey.filled_map(u32(first), u32(last), is_flat, given_lag)
    expect filled == model.fill(map)
    maps.push((map, filled))
  }

  maps
}

test "maps of a survey with lag, detours, flags and repeats agree with the model" (seed: u32) {
  _ = compare_maps_on_field(seed)
}

// The made-up fields seldom have five pairs of lags.
test "maps of a wandering ditch agree with the model, with any number of pairs" (seed: u32) {
  var survey = Survey.new([0, 40], 8), model = Model { marks: [0, 40], max_lag: 8 }
  var rng = random.new(seed)
  for line in 0..12 {
    peak = rng.between(15, 25)
    readings: List<Event> =
      readings_along(line, 40, at => ditch(at, peak)).map(value => :reading(value))
    _ = compare_step(edit survey, edit model, Step { events: [Event.mark] + readings + [:mark] })
    expect survey.map(0, u32(line)) == model.map(0, line, false, none)
  }
}

test "the made-up fields give maps with each kind of lag" {
  var seen = Map<Text, Int>()
  for seed in 0..30 {
    for (map, _) in compare_maps_on_field(seed) {
      counts = [map.outward_lag_count, map.homeward_lag_count]
      lag = map.lag else continue
      if counts.sum() == 0 {
        seen.increment("given")
        continue
      }

      seen.increment(if lag > 0 { "late" } else if lag < 0 { "early" } else { "zero" })
      if counts.has(2) { seen.increment("two middles") }
      if not map.owed.is_empty() { seen.increment("with owed lines") }
    }
  }

  expect seen.size == 6 and seen.all((_, count) => count >= 5)
}

test "the made-up fields give holes to fill, both at the ends of rows and beside detours" {
  var seen = Map<Text, Int>()
  for seed in 0..30 {
    for (map, filled) in compare_maps_on_field(seed) {
      for index, row in map.rows {
        cells = filled.rows[index].cells
        for at in 0..cells.size {
          if cells[at] == row.cells[at] { continue }

          if at == 0 { seen.increment("first cell") }
          if at == cells.size - 1 { seen.increment("last cell") }
          if 5 <= at < cells.size - 5 and cells[at - 1] is none { seen.increment("after a detour") }
          if 5 <= at < cells.size - 5 and cells[at + 1] is none {
            seen.increment("before a detour")
          }
        }
      }
    }
  }

  expect seen.size == 4 and seen.all((_, count) => count >= 5)
}
