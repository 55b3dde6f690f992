// Moves a row along its line, to correct for lag.

import ./lag { Offset }

// Moves the values `shift` cells along the row. A blank cell stays blank, because the obstacle is
// where the marks say it is, and a cell that no value reaches becomes blank.
pub fn shifted(cells: [Int?], shift: Offset) -> List<Int?> {
  claim is_moved(result, cells, shift)

  List.filled_by(cells.size, at => if cells[at] is none { none } else { try cells.get(at - shift) })
}

// Whether each cell has the value from `shift` cells away, if both places were walked.
pub spec fn is_moved(row: [Int?], cells: [Int?], shift: Int) -> Bool {
  row.size == cells.size and every at in 0..row.size {
    row[at]
      == if cells[at] is not none and 0 <= at - shift < cells.size {
        cells[at - shift]
      } else {
        none
      }
  }
}
