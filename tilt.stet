// Corrects for drift during a pass, which tilts its row.

import ./drift { is_in_range, median }

const min_values = 12

data Point { at: Int, value: Int }

// Subtracts the straight line through the row's first and last thirds, and then its new median. A
// row with too few values is left as it is.
pub fn flattened(cells: [Int?]) -> List<Int?> {
  proved require cells.size <= u32.max_value(), is_in_range(cells)

  // No ground is lost or made up.
  claim result.size == cells.size
  claim every at in 0..cells.size { (result[at] is none) == (cells[at] is none) }

  points = points_of(cells)
  if points.size < min_values { return copy cells }

  third = points.size / 3
  near = middle_of(points[..third])
  far = middle_of(points[points.size - third..])
  level: List<Int?> = List.filled_by(cells.size, at => try cells[at] - height(near, far, at))
  prove every cell in level {
    if cell is some(value) { value.abs() < 1 << 62 }
  }

  baseline = median(level.filter_map(cell => cell))
  prove baseline.abs() < 1 << 62
  level.map(cell => try cell - baseline)
}

fn points_of(cells: [Int?]) -> List<Point> {
  claim every point in result {
    0 <= point.at < cells.size and cells[point.at] == point.value
  }

  claim every far in 0..result.size {
    every near in 0..far { result[far].at - result[near].at >= far - near }
  }

  var points = List<Point>()
  for at, cell in cells {
    if cell is some(value) { points.push(Point { at, value }) }
  }

  points
}

// Medians keep a horseshoe or a ditch from tilting the line.
fn middle_of(points: [Point]) -> Point {
  require not points.is_empty()
  claim points.any(point => point.value == result.value)

  Point { at: points[(points.size - 1) / 2].at, value: median(points.map(point => point.value)) }
}

// Returns the height at a cell of the straight line through two points, with a half rounded up.
fn height(near: Point, far: Point, at: Int) -> Int {
  require 0 <= near.at <= u32.max_value(),
    near.at + 8 <= far.at <= u32.max_value(),
    0 <= at <= u32.max_value()
  proved require near.value.abs() <= u32.max_value(),
    (far.value - near.value).abs() <= u32.max_value()
  claim result.abs() <= 3 << 60

  run = i128(far.at - near.at)
  rise = i128(far.value - near.value) * (at - near.at)
  near.value + Int((2 * rise + run).floor_div(2 * run))
}
