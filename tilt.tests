fn slope(size: Int, start: Int, step: Int) -> List<Int?> {
  List.filled_by(size, at => some(start + step * at))
}

test "a row needs 12 values to be flattened, however many cells it has" {
  expect flattened([]) == []
  expect flattened(slope(11, 0, 5) + [none, none]) == slope(11, 0, 5) + [none, none]
  expect flattened(slope(12, 0, 5) + [none]) == slope(12, 0, 0) + [none]
}

test "a steady tilt leaves nothing behind, unless it falls and blanks part two middles" (
  blanks: [Bool; 20],
  step: i16,
) {
  var tilted = slope(32, -700, step), flat = slope(32, 0, 0)
  for at, is_blank in blanks {
    if is_blank {
      tilted[at * 3 / 2] = none
      flat[at * 3 / 2] = none
    }
  }

  places = List.filled_by(32, at => at).filter(at => flat[at] is not none)
  third = places.size / 3
  gaps = [places[..third], places[places.size - third..]].map(
    cells => cells[third / 2] - cells[(third - 1) / 2]
  )
  if step >= 0 or gaps[0] == gaps[1] { expect flattened(tilted) == flat }
}

// The lower middle cell is 1, but the lower middle value was read at cell 10.
test "a falling row keeps some tilt if a detour lies between the two middles of a third" {
  var cells = slope(20, 0, -10)
  for at in 2..10 { cells[at] = none }
  expect flattened(cells).filter_map(cell => cell)
    == [70, 65, 20, 15, 10, 5, 0, -5, -10, -15, -20, -25]
}

test "a horseshoe on level ground stays as it is" {
  var cells = slope(12, 0, 0)
  cells[each(0..12)] = each(-90_000, 90_000)
  expect flattened(cells) == cells
}

test "halves of the line's height go up on both sides of 0" {
  near = Point { at: 1, value: 0 }
  expect [0, 2, 4].map(at => height(near, Point { at: 9, value: 4 }, at)) == [0, 1, 2]
  expect [0, 2, 4].map(at => height(near, Point { at: 9, value: -4 }, at)) == [1, 0, -1]
}

test "the steepest line can be followed to the end of the longest row" {
  most = Int(u32.max_value())
  expect height(Point { at: 1, value: 0 }, Point { at: 9, value: most }, most - 6)
    == (most - 7) / 8 * most
}
