// Rules that compare two surveys. Each function makes the real calls, and claims that the rule
// held. They're proved for every pair of surveys, and are never run.

part of gridder

import ./level {
  baseline_rises, cell_rises, cells_rise, events_rise, ground_rises, presses_ignore_level,
}

// Ends `pass` as the current line's, and returns none if it's flagged or refused.
fn row_for(edit survey: Survey, pass: Pass) -> Row? {
  survey.pass = pass
  survey.end_pass() catch _ { none }
}

// Rule 6. An outward row depends on its own pass alone, whatever went wrong before it.
fn outward_row_ignores_the_past(take a: Survey, take b: Survey, pass: Pass) -> Bool {
  require a.marks == b.marks, a.line % 2 == 0, b.line % 2 == 0, a.is_waiting == b.is_waiting
  claim result

  row_for(edit a, pass)?.cells == row_for(edit b, pass)?.cells
}

// Rule 4. After a flag, no pass gives a row until the walker chooses a line, however many they
// walk. The survey is then just as if none of them had been walked, and so is every later row.
fn flag_stops_rows_and_leaves_no_trace(
  take survey: Survey,
  flagged: Pass,
  later: [Pass],
  line: u32,
) -> ProofOnly<Bool> {
  claim result

  var untouched = copy survey
  if row_for(edit survey, flagged) is not none { return proof_only(true) }

  spec after_flag = survey
  for pass in later {
    invariant identical(survey, after_flag)

    if row_for(edit survey, pass) is not none { return proof_only(false) }
  }

  survey.go_to_line(line)
  untouched.go_to_line(line)
  proof_only(identical(survey, untouched))
}

// Rule 6. A pass that's walked again straight away might as well never have been walked.
fn replaced_pass_leaves_no_trace(take survey: Survey, line: u32, bad: Pass, good: Pass) -> Bool {
  claim result

  survey.go_to_line(line)
  var redone = copy survey
  _ = row_for(edit redone, bad)
  redone.go_to_line(line)

  row = row_for(edit survey, good)
  redone_row = row_for(edit redone, good)
  if row is none { return redone_row is none }

  row == redone_row and survey.lags == redone.lags and survey.good_passes == redone.good_passes
}

// Rule 6. Errors don't add up. Where lag can be measured, a row depends on its own pass and the two
// before it, and on no earlier row, lag or shift. The two surveys also agree on all that the next
// row uses.
fn row_ignores_all_but_three_passes(
  take a: Survey,
  take b: Survey,
  first: Pass,
  second: Pass,
  third: Pass,
) -> Bool {
  require a.marks == b.marks, a.max_lag == b.max_lag, a.line == b.line, a.is_waiting == b.is_waiting
  claim result

  a_first = row_for(edit a, first)
  b_first = row_for(edit b, first)
  if a_first is none { return b_first is none }

  a_second = row_for(edit a, second)
  b_second = row_for(edit b, second)
  if a_second?.lag is none { return b_second?.lag is none }

  a_third = row_for(edit a, third)
  b_third = row_for(edit b, third)
  if a_third?.lag is none { return b_third?.lag is none }

  a_third == b_third
    and recent_lags.latest(a.lags) == recent_lags.latest(b.lags)
    and a.good_passes.get(a.line - 1) == b.good_passes.get(b.line - 1)
}

// Rule 5. The instrument's level doesn't show. If it's higher by `rise` throughout a pass, only
// that row's baseline changes. The surveys are left identical, so the same goes for each later
// pass.
fn level_changes_only_the_baseline(
  take survey: Survey,
  pass: Pass,
  raised: Pass,
  rise: Int,
) -> ProofOnly<Bool> {
  proved require events_rise(pass.events, raised.events, rise)
  claim result

  var drifted = copy survey
  spec marks = survey.marks
  spec way = survey.direction()
  spec line = survey.line
  steady_row = row_for(edit survey, pass)
  drifted_row = row_for(edit drifted, raised)

  proof presses_ignore_level(pass.events, raised.events, rise)
  prove (steady_row is none) == (drifted_row is none)
  if steady_row is some(row) and drifted_row is some(other) {
    spec ground = pass.lay_out(marks, way)
    spec higher = raised.lay_out(marks, way)
    proof ground_rises(ground, higher, pass.events, raised.events, marks, way, rise, marks.size - 1)
    prove cells_rise(ground, higher, rise)
    proof baseline_rises(ground, higher, rise)
    prove survey.good_passes[line] == drifted.good_passes[line]
    prove row.lag == other.lag
    prove row.shift == other.shift
    prove row.cells == other.cells
    return proof_only(
      identical(survey, drifted)
        and other == Row { ..row, baseline: other.baseline }
        and cell_rises(row.baseline, other.baseline, rise)
    )
  }

  proof_only(identical(survey, drifted) and steady_row is none and drifted_row is none)
}

// Whether the two surveys have the same latest good pass, or none, for each of these lines.
spec fn agree_on(a: Survey, b: Survey, first: Int, last: Int) -> Bool {
  a.marks == b.marks
    and a.max_lag == b.max_lag
    and every line in first..=last { a.good_passes.get(line) == b.good_passes.get(line) }
}

// Rule 8. A map doesn't depend on any other line, on the lags that were found on the way, or on the
// pass or the wait in progress.
fn map_ignores_all_but_its_own_lines(
  a: Survey,
  b: Survey,
  first: u32,
  last: u32,
  is_flat: Bool,
  given_lag: Int?,
) -> Bool {
  proved require agree_on(a, b, first, last)
  claim result

  map_for(a, first, last, is_flat, given_lag) == map_for(b, first, last, is_flat, given_lag)
}

fn filled_map_for(
  survey: Survey,
  first: u32,
  last: u32,
  is_flat: Bool,
  given_lag: Int?,
) -> FieldMap? {
  survey.filled_map(first, last, is_flat, given_lag) catch _ { none }
}

// Rule 8. Nor does a filled map, since the maps agree before they're filled.
fn filled_map_ignores_all_but_its_own_lines(
  a: Survey,
  b: Survey,
  first: u32,
  last: u32,
  is_flat: Bool,
  given_lag: Int?,
) -> Bool {
  proved require agree_on(a, b, first, last)
  claim result

  if map_for(a, first, last, is_flat, given_lag) != map_for(b, first, last, is_flat, given_lag) {
    return false
  }

  a_map = filled_map_for(a, first, last, is_flat, given_lag)
  b_map = filled_map_for(b, first, last, is_flat, given_lag)
  if a_map is some(one) and b_map is some(other) {
    prove one.rows.size == other.rows.size
    prove every at in 0..one.rows.size { one.rows[at].cells == other.rows[at].cells }
    prove one.rows == other.rows
    prove one.filled_count == other.filled_count
  }

  a_map == b_map
}

// Rule 8. What's kept of a good pass doesn't depend on what was walked before it, on its line or
// any other. Nor does a later pass of another line change it, as `end_pass` claims. So two walks
// with the same latest good passes agree on those lines, whatever their order.
fn good_pass_ignores_the_past(take a: Survey, take b: Survey, pass: Pass) -> Bool {
  require a.marks == b.marks, a.line == b.line, not a.is_waiting, not b.is_waiting
  claim result

  line = a.line
  a_row = row_for(edit a, pass)
  b_row = row_for(edit b, pass)
  if a_row is none { return b_row is none }

  a.good_passes.get(line) == b.good_passes.get(line)
}
