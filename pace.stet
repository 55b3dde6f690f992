// Corrects for pace, by spreading however many readings were taken between two marks over the cells
// that lie between them.

// In whatever unit the logger uses, such as hundredths of a nanotesla.
pub type Reading = i32

// Returns one cell of `cell_count`. The readings share the ground equally, and a cell is the mean
// of those that cover it, each weighted by how much of the cell it covers.
pub fn cell_value(readings: [Reading], cell_count: u32, cell: Int) -> Reading {
  require not readings.is_empty(), 0 <= cell < cell_count

  claim result == exact_mean(readings, cell_count, cell)

  // Spreading never moves an anomaly, or makes it stronger than anything that was read there.
  spec covering =
    readings[cell * readings.size / cell_count..((cell + 1) * readings.size).ceil_div(cell_count)]
  spec lowest = covering.min() else 0
  spec highest = covering.max() else 0
  claim lowest <= result <= highest

  // These units make every reading and every cell a whole number long.
  cell_length = i128(readings.size)
  reading_length = i128(cell_count)
  start = i128(cell) * cell_length
  end = start + cell_length

  var total: i128 = 0, at = start
  while at < end {
    invariant start <= at <= end
    invariant total == sum_of_pieces(readings, cell_count, start, at)
    invariant lowest * (at - start) <= total <= highest * (at - start)
    invariant Reading.min_value() * (at - start) <= total <= Reading.max_value() * (at - start)

    index = at / reading_length
    next = min((index + 1) * reading_length, end)
    proof pieces_of_one_reading(readings, cell_count, start, at, next)
    total += i128(readings[Int(index)]) * (next - at)
    at = next
  }

  // Halves round up on both sides of zero, so that the instrument's level can't affect rounding.
  Reading((2 * total + cell_length).floor_div(2 * cell_length))
}

// Cut each reading into `cell_count` pieces, and the pieces divide evenly among the cells. This is
// the mean of one cell's pieces, with a half rounded up.
pub spec fn exact_mean(readings: [Reading], cell_count: Int, cell: Int) -> Int {
  if readings.is_empty() { return 0 }

  total = sum_of_pieces(readings, cell_count, cell * readings.size, (cell + 1) * readings.size)
  (2 * total + readings.size).floor_div(2 * readings.size)
}

pub spec fn sum_of_pieces(readings: [Reading], cell_count: Int, start: Int, end: Int) -> Int {
  decreases end - start

  if end <= start or cell_count <= 0 { return 0 }

  sum_of_pieces(readings, cell_count, start, end - 1)
    + (readings.get((end - 1) / cell_count) else 0)
}

proof fn pieces_of_one_reading(
  readings: [Reading],
  cell_count: Int,
  start: Int,
  at: Int,
  end: Int,
) {
  require cell_count > 0, 0 <= start <= at <= end <= (at / cell_count + 1) * cell_count
  require at / cell_count < readings.size
  claim sum_of_pieces(readings, cell_count, start, end)
    == sum_of_pieces(readings, cell_count, start, at) + readings[at / cell_count] * (end - at)
  decreases end - at

  if end > at {
    pieces_of_one_reading(readings, cell_count, start, at, end - 1)
  }
}
