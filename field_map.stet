// Draws the finished map, from the latest good pass of each line.

part of gridder

export const max_map_lines = 10_000

pub data MapRow {
  line: Int,

  // These run from the first mark to the last in every row. A blank cell is none.
  cells: List<Int?>,
}

pub data FieldMap {
  // One for each line that was asked for, in order.
  rows: List<MapRow>,

  // The lines that have no good pass, in order. Their rows are blank.
  owed: List<Int>,

  // The lag that the rows were moved to correct, in cells. It's none, and nothing was moved, if no
  // lag was given and either direction had none.
  lag: Int?,

  // How many lags were measured each way. None are if the lag was given.
  outward_lag_count: Int,
  homeward_lag_count: Int,

  // How many cells hold a copy of a nearby value. It's 0 unless the map is from `filled_map`.
  filled_count: Int = 0,
}

// Why a request for a map is refused.
pub type NoMap = lines_backward | too_many_lines | lag_too_large

// Returns the map of the lines from `first` to `last`, including both. It can be asked for at any
// time, and changes nothing in the survey. `is_flat` takes the tilt out of each row first. The lag
// is measured from those lines alone, unless `given_lag` has a value.
export fn Survey.map(
  self,
  first: u32,
  last: u32,
  is_flat: Bool = false,
  given_lag: Int? = none,
) -> FieldMap fails NoMap {
  claim if @refusal_of(first, last, given_lag) is some(reason) { fails reason } else { succeeds }

  // Rule 1. Each line has one row, in order, and they're all of one size.
  claim if succeeds {
    result.rows.size == last - first + 1
      and every at, row in result.rows { row.line == first + at and row.cells.size == @width() }
  }

  // Rules 2 and 5. A row is its line's latest good pass, flattened if asked, and moved by its
  // share.
  claim if succeeds {
    every row in result.rows {
      if @good_passes.get(row.line) is some(good_pass) {
        shift = share_of(result.lag else 0, row.line)
        if is_flat {
          is_moved(row.cells, tilt.flattened(good_pass), shift)
        } else {
          is_moved(row.cells, good_pass, shift)
        }
      }
    }
  }

  // Rule 3. Ground that was skipped, or never walked, stays blank.
  claim if succeeds { @has_walked_all_of(result) }

  // Rule 6. No row is moved too far.
  claim if succeeds and result.lag is some(lag) { lag.abs() <= @max_lag }

  // Rule 7. A given lag is used as it is. Otherwise there's one just if both counts are above 0.
  claim if succeeds {
    if given_lag is not none {
      result.lag == given_lag and result.outward_lag_count == 0 and result.homeward_lag_count == 0
    } else {
      (result.lag is not none) == (result.outward_lag_count > 0 and result.homeward_lag_count > 0)
    }
  }

  // Rule 7. So no row is moved on the evidence of one direction alone.
  claim if succeeds and given_lag is none and result.lag is not none {
    rows = range_list(Int(first), last + 1).map(line => @prepared_row(line, is_flat))
    has_lag(first, rows, @max_lag, 0) and has_lag(first, rows, @max_lag, 1)
  }

  // A line is owed just if it has no good pass.
  claim if succeeds { is_rising(result.owed) }
  claim if succeeds {
    every line: Int {
      result.owed.has(line) == (first <= line <= last and not @good_passes.has(line))
    }
  }

  // Nothing is filled unless that's asked for.
  claim if succeeds { result.filled_count == 0 }

  if first > last { fail :lines_backward }

  count = Int(last) - first + 1
  if count > max_map_lines { fail :too_many_lines }
  if given_lag is some(lag) and not -Int(@max_lag) <= lag <= @max_lag { fail :lag_too_large }

  prepared = List.filled_by(count, at => @prepared_row(first + at, is_flat))
  draw(first, prepared, @marks[@marks.size - 1], @max_lag, given_lag.map(lag => Offset(lag)))
}

// Returns what `map` does, with its small holes closed. Each blank cell takes the nearest value in
// its own row, if that's at most 3 cells away, and of two the one toward the first mark. Ground
// that was skipped stays blank. A filled cell is a copy, and not a reading.
export fn Survey.filled_map(
  self,
  first: u32,
  last: u32,
  is_flat: Bool = false,
  given_lag: Int? = none,
) -> FieldMap fails NoMap {
  spec unfilled = map_for(self, first, last, is_flat, given_lag)

  claim if @refusal_of(first, last, given_lag) is some(reason) { fails reason } else { succeeds }

  // Rule 3. Ground that was skipped, or never walked, stays blank.
  claim if succeeds { @has_walked_all_of(result) }

  // Rules 1 and 10. Only the cells and their count differ from `map`'s.
  claim if succeeds {
    unfilled is some(plain)
      and result == FieldMap { ..plain, rows: result.rows, filled_count: result.filled_count }
      and result.rows.size == plain.rows.size
      and every at, row in result.rows {
        row.line == plain.rows[at].line and row.cells.size == @width()
      }
  }

  // Rule 10. No value is changed, made up, or brought from another row or from over 3 cells away.
  claim if succeeds and unfilled is some(plain) {
    every at, row in result.rows { adds_only_near_copies(row.cells, plain.rows[at].cells) }
  }

  // Each walked row is filled from what it had, and the count is of the blanks that went.
  claim if succeeds and unfilled is some(plain) {
    every at, row in result.rows {
      if @good_passes.get(row.line) is some(good_pass) {
        is_filled_from(row.cells, plain.rows[at].cells, good_pass)
      }
    }
  }

  claim if succeeds and unfilled is some(plain) {
    result.filled_count
      == plain.rows.sum(row => blank_count(row.cells))
        - result.rows.sum(row => blank_count(row.cells))
  }

  var map = @map(first, last, is_flat, given_lag)
  for at, edit row in map.rows {
    invariant 0 <= map.filled_count <= at * Int(u32.max_value())

    if @good_passes.get(row.line) is some(good_pass) {
      map.filled_count += fill_row(edit row.cells, good_pass)
    }
  }

  map
}

// Lets a claim speak of the unfilled map. Returns none if the request is refused.
fn map_for(survey: Survey, first: u32, last: u32, is_flat: Bool, given_lag: Int?) -> FieldMap? {
  survey.map(first, last, is_flat, given_lag) catch _ { none }
}

// The first reason that applies for refusing a map, filled or not.
spec fn Survey.refusal_of(self, first: u32, last: u32, given_lag: Int?) -> NoMap? {
  if first > last {
    :lines_backward
  } else if last - first >= 10_000 {
    :too_many_lines
  } else if given_lag is some(lag) and lag.abs() > @max_lag {
    :lag_too_large
  } else {
    none
  }
}

// Whether the map only has values where its lines' latest good passes do.
spec fn Survey.has_walked_all_of(self, map: FieldMap) -> Bool {
  every row in map.rows {
    every at, cell in row.cells {
      if cell is not none {
        @good_passes.get(row.line) is some(good_pass) and good_pass.get(at) is some(some(_))
      }
    }
  }
}

spec fn is_rising(lines: [Int]) -> Bool {
  every at in 1..lines.size { lines[at - 1] < lines[at] }
}

// How far toward the last mark a line's row belongs. The two directions' moves make up the lag.
spec fn share_of(lag: Int, line: Int) -> Int {
  if line % 2 == 0 { -lag.sign() * (lag.abs() / 2) } else { lag.sign() * ((lag.abs() + 1) / 2) }
}

// Whether some line, even if `parity` is 0 and odd if it's 1, has a lag against the row before it.
spec fn has_lag(first: Int, rows: [List<Int?>?], max_lag: u32, parity: Int) -> Bool {
  any at in 1..rows.size {
    (first + at) % 2 == parity
      and rows[at - 1] is some(previous)
      and rows[at] is some(row)
      and previous.size == row.size <= u32.max_value()
      and find_offset(previous, row, max_lag) is not none
  }
}

// Returns the line's row as it is before the move, or none if the line is owed.
fn Survey.prepared_row(self, line: Int, is_flat: Bool) -> List<Int?>? {
  good_pass = try @good_passes.get(line)
  if is_flat { tilt.flattened(good_pass) } else { copy good_pass }
}

// This isn't given the survey, so nothing but the map's own rows can have a say in it.
fn draw(
  first: u32,
  prepared: [List<Int?>?],
  width: u32,
  max_lag: u32,
  given_lag: Offset?,
) -> FieldMap {
  proved require every row in prepared {
    if row is some(cells) { cells.size == width }
  }

  claim result.rows.size == prepared.size
  claim every at, row in result.rows {
    row.line == first + at
      and if prepared[at] is some(cells) {
        is_moved(row.cells, cells, share_of(result.lag else 0, first + at))
      } else {
        row.cells.size == width and every cell in row.cells { cell is none }
      }
  }

  claim every line: Int {
    result.owed.has(line)
      == (first <= line < first + prepared.size and prepared[line - first] is none)
  }

  claim is_rising(result.owed)
  claim if result.outward_lag_count > 0 { has_lag(first, prepared, max_lag, 0) }
  claim if result.homeward_lag_count > 0 { has_lag(first, prepared, max_lag, 1) }

  lags = if given_lag is none { lags_between(first, prepared, max_lag) } else { List<Measured>() }
  chosen_lag = given_lag else map_lag.choose(lags)

  var rows = List<MapRow>(), owed = List<Int>()
  for at, row in prepared {
    line = first + at
    if row is some(cells) {
      rows.push(MapRow { line, cells: shifted(cells, map_lag.share(chosen_lag else 0, line)) })
    } else {
      rows.push(MapRow { line, cells: List<Int?>.filled(width, none) })
      owed.push(line)
    }
  }

  FieldMap {
    rows,
    owed,
    lag: chosen_lag.map(lag => Int(lag)),
    outward_lag_count: lags.count(measured => measured.line % 2 == 0),
    homeward_lag_count: lags.count(measured => measured.line % 2 == 1),
  }
}

// Measures each row against the one before it.
fn lags_between(first: u32, rows: [List<Int?>?], max_lag: u32) -> List<Measured> {
  proved require every at in 1..rows.size {
    if rows[at - 1] is some(previous) and rows[at] is some(row) { previous.size == row.size }
  }

  claim every measured in result { measured.lag.abs() <= max_lag }
  claim every measured in result {
    first < measured.line < first + rows.size
      and rows[measured.line - first - 1] is some(previous)
      and rows[measured.line - first] is some(row)
      and find_offset(previous, row, max_lag) is not none
  }

  var lags = List<Measured>()
  for at in 1..rows.size {
    previous = rows[at - 1] else continue
    row = rows[at] else continue
    line = first + at
    if measure(previous, row, line, max_lag) is some(lag) { lags.push(Measured { line, lag }) }
  }

  lags
}
