// Looks at which anomalies an offset lines up, since a correlation only says how much it does.

import ./lag { Offset }

// Rounding puts a reading up to a half off its slope. A cell's mean is rounded too, and so is the
// line that flattening subtracts.
const most_from_rounding = 1.5

// An anomaly's strength is the sum of its squared heights. Much below this share, noise alone
// would give a faint ditch a rival.
const rival_share = 0.5

// Returns how far each value is above the straight line that fits best, or 0 for a blank.
pub fn heights(values: [F64?]) -> List<F64> {
  points = List.filled_by(values.size, at => at).filter_map(at => (F64(at), try values[at]))
  middle = points.sum(((at, _)) => at) / F64(points.size)
  mean = points.sum(((_, value)) => value) / F64(points.size)
  slope = points.sum(((at, value)) => (at - middle) * value)
    / points.sum(((at, _)) => (at - middle).powi(2))
  List.filled_by(values.size, at => {
    if values[at] is some(value) { value - mean - slope * (F64(at) - middle) } else { 0.0 }
  })
}

// Whether `offset` lines up anything that's higher than the steps of a rounded slope. Both rows are
// heights.
pub fn lines_up_anomaly(row: [F64], other: [F64], offset: Offset) -> Bool {
  lined_up(row, other, offset).any(height => height > most_from_rounding)
}

// Whether another offset within `reach` lines up anomalies of `row` that `offset` misses, and those
// are over half as strong as the ones that it does line up. Both rows are heights.
pub fn has_rival(row: [F64], other: [F64], offset: Offset, reach: Size) -> Bool {
  found = lined_up(row, other, offset)
  needed = rival_share * found.sum(height => height.powi(2))

  // No rival can line up more than is left over, which is usually too little to search for.
  var left_over = 0.0
  for at, height in row { left_over += (height.abs() - found[at]).powi(2) }
  if left_over <= needed { return false }

  for rival in -reach..=reach {
    // One ditch that lies between two cells fits both of their offsets.
    if (rival - offset).abs() <= 1 { continue }

    var missed = 0.0
    for at, height in row {
      missed += max(0.0, shared_height(height, other.get(at + rival)) - found[at]).powi(2)
    }

    if missed > needed { return true }
  }

  false
}

fn lined_up(row: [F64], other: [F64], offset: Offset) -> List<F64> {
  List.filled_by(row.size, at => shared_height(row[at], other.get(at + offset)))
}

// How far two cells both stand out the same way. `other` is none if it's off the row.
fn shared_height(height: F64, other: F64?) -> F64 {
  if other is some(met) and height * met > 0.0 { min(height.abs(), met.abs()) } else { 0.0 }
}
