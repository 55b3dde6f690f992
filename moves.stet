// Moves a row along its line, to correct for lag.

import ./lag { Offset }

// Moves the values `shift` cells along the row. A blank cell stays blank, because the obstacle is
// where the marks say it is, and a cell that no value reaches becomes blank.
pub fn shifted(cells: [Int?], shift: Offset) -> List<Int?> {
  claim result.size == cells.size
  claim every at in 0..cells.size {
    result[at]
      == if cells[at] is not none and 0 <= at - shift < cells.size {
        cells[at - shift]
      } else {
        none
      }
  }

  List.filled_by(cells.size, at => if cells[at] is none { none } else { try cells.get(at - shift) })
}
