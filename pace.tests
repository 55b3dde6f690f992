fn spread(readings: [Reading], cell_count: u32) -> List<Reading> {
  List.filled_by(cell_count, cell => cell_value(readings, cell_count, cell))
}

test "one reading for each cell is left as it is" { expect spread([5, -7, 9], 3) == [5, -7, 9] }

test "a slow walker's readings are averaged" {
  expect spread([1, 3, 10, 20, -4, -8], 3) == [2, 15, -6]
}

test "a fast walker's readings each fill several cells" {
  expect spread([4, 8], 4) == [4, 4, 8, 8]
  expect spread([4], 3) == [4, 4, 4]
}

test "a reading that straddles two cells is shared between them" {
  expect spread([0, 30, 90], 2) == [10, 70]
  expect spread([0, 30], 3) == [0, 15, 30]
}

test "halves round up on both sides of zero" { expect spread([1, 2, -1, -2], 2) == [2, -1] }

test "the largest readings don't overflow" {
  extreme = each(Reading.min_value(), Reading.max_value())
  expect spread(List.filled(1000, extreme), 3) == [extreme, extreme, extreme]
}

type CellCount = u32 where 1 <= it <= 12

test "a cell is the mean of its share of the ground" (readings: List<Reading>, count: CellCount) {
  if readings.is_empty() { return }

  // Cut each reading into a piece for each cell, and the pieces divide evenly among the cells.
  pieces = readings.flat_map(reading => List.filled(count, Int(reading)))
  means = pieces.chunks(readings.size).map(cell => (F64(cell.sum()) / F64(cell.size) + 0.5).floor())
  expect spread(readings, count).map(value => F64(value)) == means
}
