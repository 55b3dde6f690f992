// Corrects for the instrument's drift, by measuring each row from its own baseline.

import ./pace { Reading }

// Returns the median of the cells that aren't blank, or the lower of the middle two. A mean would
// let one horseshoe darken the rest of its row.
pub fn baseline(cells: [Reading?]) -> Reading? {
  claim (result is none) == cells.all(cell => cell is none)
  claim if result is some(level) {
    values = cells.filter_map(cell => cell)
    2 * values.count(value => value < level)
      < values.size
      <= 2 * values.count(value => value <= level)
  }

  values = cells.filter_map(cell => cell)
  if values.is_empty() { none } else { median(values) }
}

// Of two middles, returns the lower.
pub fn median<T: Copy + Ordered>(take values: List<T>) -> T {
  require not values.is_empty()
  claim (old values).has(result)
  claim 2 * (old values).count(value => value < result)
    < (old values).size
    <= 2 * (old values).count(value => value <= result)

  values.sort()
  middle = (values.size - 1) / 2

  // In sorted values, a position says how many are smaller.
  proof rank_in_sorted(values, middle)
  values[middle]
}

proof fn rank_in_sorted<T: Copy + Ordered>(values: [T], at: Int) {
  require values.is_sorted(), 0 <= at < values.size
  claim values.count(value => value < values[at]) <= at < values.count(value => value <= values[at])

  // Nothing from `at` on is smaller, and everything up to it is no larger.
  count_join(values[..at], values[at..], value => value < values[at])
  count_range(values[at..], value => value < values[at])
  count_join(values[..at + 1], values[at + 1..], value => value <= values[at])
}

pub fn subtract(cells: [Reading?], level: Reading?) -> List<Int?> {
  claim is_in_range(result)

  cells.map(cell => Int(try cell) - Int(try level))
}

// Whether each cell is the ground's less `level`, and is blank just where the ground is.
pub spec fn is_leveled(cells: [Int?], ground: [Reading?], level: Reading?) -> Bool {
  cells.size == ground.size and every at in 0..ground.size {
    if ground[at] is some(value) {
      level is some(base) and cells[at] is some(cell) and cell == value - base
    } else {
      cells[at] is none
    }
  }
}

// Whether the values are no further from 0, or from each other, than two readings can be.
pub spec fn is_in_range(cells: [Int?]) -> Bool {
  every cell in cells {
    if cell is some(value) {
      value.abs() <= u32.max_value() and every other in cells {
        if other is some(lower) { value - lower <= u32.max_value() }
      }
    }
  }
}
