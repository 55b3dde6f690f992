// Corrects for the instrument's drift, by measuring each row from its own baseline.

import ./pace { Reading }

// Returns the median of the cells that aren't blank, or the lower of the middle two. A mean would
// let one horseshoe darken the rest of its row.
pub fn baseline(cells: [Reading?]) -> Reading? {
  var values = cells.filter_map(cell => cell)
  if values.is_empty() { return none }

  values.sort()
  values[(values.size - 1) / 2]
}

pub fn subtract(cells: [Reading?], level: Reading?) -> List<Int?> {
  cells.map(cell => Int(try cell) - Int(try level))
}
