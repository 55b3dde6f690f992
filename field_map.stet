// Draws the finished map, from the latest good pass of each line.

part of gridder

export const max_map_lines = 10_000

pub data MapRow {
  line: Int,

  // These run from the first mark to the last in every row. A blank cell is none.
  cells: List<Int?>,
}

pub data FieldMap {
  // One for each line that was asked for, in order.
  rows: List<MapRow>,

  // The lines that have no good pass, in order. Their rows are blank.
  owed: List<Int>,
}

// Why a request for a map is refused.
pub type NoMap = lines_backward | too_many_lines

// Returns the map of the lines from `first` to `last`, including both. It can be asked for at any
// time, and changes nothing in the survey.
export fn Survey.map(self, first: u32, last: u32) -> FieldMap fails NoMap {
  if first > last { fail :lines_backward }

  count = Int(last) - first + 1
  if count > max_map_lines { fail :too_many_lines }

  unmoved = List.filled_by(count, at => @unmoved_row(first + at))
  draw(first, unmoved, @marks[@marks.size - 1])
}

// Returns none if the line is owed.
fn Survey.unmoved_row(self, line: Int) -> List<Int?>? { copy try @unshifted.get(line) }

// This isn't given the survey, so nothing but the map's own rows can have a say in it.
fn draw(first: u32, unmoved: [List<Int?>?], width: u32) -> FieldMap {
  var rows = List<MapRow>(), owed = List<Int>()
  for at, row in unmoved {
    line = first + at
    if row is some(cells) {
      rows.push(MapRow { line, cells })
    } else {
      rows.push(MapRow { line, cells: List<Int?>.filled(width, none) })
      owed.push(line)
    }
  }

  FieldMap { rows, owed }
}
