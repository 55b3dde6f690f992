// Corrects for drift during a pass, which tilts its row.

import ./drift { median }

const min_values = 12

data Point { at: Int, value: Int }

// Subtracts the straight line through the row's first and last thirds, and then its new median. A
// row with too few values is left as it is.
pub fn flattened(cells: [Int?]) -> List<Int?> {
  points = List.filled_by(cells.size, at => at).filter_map(at => Point { at, value: try cells[at] })
  if points.size < min_values { return copy cells }

  third = points.size / 3
  near = middle_of(points[..third])
  far = middle_of(points[points.size - third..])
  level: List<Int?> = List.filled_by(cells.size, at => try cells[at] - height(near, far, at))
  baseline = median(level.filter_map(cell => cell))
  level.map(cell => try cell - baseline)
}

// Medians keep a horseshoe or a ditch from tilting the line.
fn middle_of(points: [Point]) -> Point {
  Point { at: points[(points.size - 1) / 2].at, value: median(points.map(point => point.value)) }
}

// Returns the height at a cell of the straight line through two points, with a half rounded up.
fn height(near: Point, far: Point, at: Int) -> Int {
  run = i128(far.at - near.at)
  rise = i128(far.value - near.value) * (at - near.at)
  near.value + Int((2 * rise + run).floor_div(2 * run))
}
