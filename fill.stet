// Closes the small holes that correcting for lag leaves in a row.

// How many cells away a value can be copied from.
const reach = 3

// Gives each blank cell the nearest value that the row had, and returns how many got one. The
// blanks of the row's `good_pass` are the ground that was skipped, which stays blank.
pub fn fill_row(edit cells: List<Int?>, good_pass: [Int?]) -> Size {
  proved require cells.size == good_pass.size
  claim is_filled_from(cells, old cells, good_pass)
  claim result == blank_count(old cells) - blank_count(cells)
  claim result <= cells.size

  // Values come from this copy, so that a filled cell fills no other.
  before = copy cells
  var count = 0
  for at, cell in before {
    if cell is none and good_pass[at] is not none and nearest_value(before, at) is some(value) {
      cells[at] = value
      count += 1
    }
  }

  count
}

pub spec fn blank_count(cells: [Int?]) -> Int { cells.count(cell => cell is none) }

// Whether each blank of walked ground has the first value in order of nearness, and the other cells
// are as they were.
pub spec fn is_filled_from(filled: [Int?], cells: [Int?], good_pass: [Int?]) -> Bool {
  filled.size == cells.size == good_pass.size and every at in 0..cells.size {
    filled[at]
      == if cells[at] is none and good_pass[at] is not none {
        value_at(cells, at - 1)
          else value_at(cells, at + 1)
          else value_at(cells, at - 2)
          else value_at(cells, at + 2)
          else value_at(cells, at - 3)
          else value_at(cells, at + 3)
      } else {
        cells[at]
      }
  }
}

// Whether each cell that had a value keeps it, and any new one is a copy from at most 3 cells away.
pub spec fn adds_only_near_copies(filled: [Int?], cells: [Int?]) -> Bool {
  filled.size == cells.size and every at, cell in filled {
    if cells[at] is not none {
      cell == cells[at]
    } else {
      cell is none or any from in at - 3..=at + 3 { 0 <= from < cells.size and cells[from] == cell }
    }
  }
}

spec fn value_at(cells: [Int?], at: Int) -> Int? {
  if 0 <= at < cells.size { cells[at] } else { none }
}

// Of two that are as near, returns the one toward the first mark.
fn nearest_value(cells: [Int?], at: Size) -> Int? {
  for distance in 1..=reach {
    if cells.get(at - distance) is some(some(value)) { return value }
    if cells.get(at + distance) is some(some(value)) { return value }
  }

  none
}
