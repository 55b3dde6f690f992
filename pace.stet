// Corrects for pace, by spreading however many readings were taken between two marks over the cells
// that lie between them.

// In whatever unit the logger uses, such as hundredths of a nanotesla.
pub type Reading = i32

// Returns one cell of `cell_count`. The readings share the ground equally, and a cell is the mean
// of those that cover it, each weighted by how much of the cell it covers.
pub fn cell_value(readings: [Reading], cell_count: u32, cell: Int) -> Reading {
  require not readings.is_empty(), 0 <= cell < cell_count

  // Spreading never moves an anomaly, or makes it stronger than anything that was read there.
  spec covering =
    readings[cell * readings.size / cell_count..((cell + 1) * readings.size).ceil_div(cell_count)]
  spec lowest = covering.min() else 0
  spec highest = covering.max() else 0
  claim lowest <= result <= highest

  // These units make every reading and every cell a whole number long.
  cell_length = i128(readings.size)
  reading_length = i128(cell_count)
  start = i128(cell) * cell_length
  end = start + cell_length

  var total: i128 = 0, at = start
  while at < end {
    invariant start <= at <= end
    invariant lowest * (at - start) <= total <= highest * (at - start)
    invariant Reading.min_value() * (at - start) <= total <= Reading.max_value() * (at - start)

    index = at / reading_length
    next = min((index + 1) * reading_length, end)
    total += i128(readings[Int(index)]) * (next - at)
    at = next
  }

  // Halves round up on both sides of zero, so that the instrument's level can't affect rounding.
  Reading((2 * total + cell_length).floor_div(2 * cell_length))
}
