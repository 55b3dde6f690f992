import random
import ./pace { Reading }

fn row_of(value_at: fn(Int) -> Int) -> List<Int?> { List.filled_by(120, at => some(value_at(at))) }

fn ditch_at(center: Int) -> List<Int?> { row_of(at => max(0, 100 - 25 * (at - center).abs())) }

// Adds up to 15 either way to each cell.
fn noisy(row: [Int?], edit rng: random.Rng) -> List<Int?> {
  row.map(cell => try cell + rng.below(31) - 15)
}

test "a ditch gives its offset, up to the limit and no further" {
  offset = each(-12..=12)
  expect find_offset(ditch_at(50), ditch_at(50 + offset), 6)
    == if offset.abs() <= 6 { some(offset) } else { none }
}

test "a ditch is found through noise, to within a cell" {
  var rng = random.new(1)
  for _ in 0..200 {
    offset = find_offset(noisy(ditch_at(50), edit rng), noisy(ditch_at(47), edit rng), 8)
    expect offset is some(-4..=-2)
  }
}

test "flat, blank and short rows have no offset" {
  expect find_offset(row_of(_ => 3), ditch_at(50), 6) is none
  expect find_offset(ditch_at(50), List.filled_by(120, _ => none), 6) is none
  expect find_offset(ditch_at(7)[..15], ditch_at(8)[..15], 6) is none
}

test "a steady slope has no offset" {
  expect find_offset(row_of(at => 7 * at), row_of(at => 7 * at - 20), 6) is none
}

test "rounding doesn't give a steady slope an offset" {
  slope = each(1, 7, 1_000_003)
  limit = each(u32(6), 60, 200)
  for other in 1..20 {
    // A blank makes the means inexact.
    var row = row_of(at => 333 * other * at - 20)
    expect find_offset(row_of(at => slope * at), row, limit) is none
    row[5 * other] = none
    expect find_offset(row_of(at => slope * at), row, limit) is none
  }
}

test "of evenly spaced furrows, the nearest gives the offset" {
  offset = each(-2..=2)
  previous = row_of(at => if at % 8 == 0 { 64 } else { 0 })
  row = row_of(at => if (at - offset) % 8 == 0 { 64 } else { 0 })
  expect find_offset(previous, row, 12) == offset
}

test "noise doesn't match a furrow with its neighbor" {
  furrows = [0, 2].map(offset => row_of(at => if at % 8 == offset { 200 } else { 0 }))
  var rng = random.new(9)
  for _ in 0..20 {
    expect find_offset(noisy(furrows[0], edit rng), noisy(furrows[1], edit rng), 12) == 2
  }
}

test "a wider limit finds the same offset, for any ditches and furrows" {
  var rng = random.new(each(0..100))
  spacing = rng.between(12, 40)
  furrow = 150 * rng.below(2)
  centers =
    List.filled_by(rng.below(3) + if furrow == 0 { 1 } else { 0 }, _ => rng.between(15, 105))
  offset = rng.between(-4, 4)
  rows = [0, offset].map(moved => row_of(at => {
    ditches = centers.sum(center => max(0, 150 - 50 * (at - moved - center).abs()))
    ditches + if (at - moved).floor_mod(spacing) < 2 { furrow } else { 0 }
  }))

  (previous, row) = (noisy(rows[0], edit rng), noisy(rows[1], edit rng))
  for limit in [u32(5), 12, 30, 200] { expect find_offset(previous, row, limit) == offset }
}

test "a ditch among furrows gives its offset, though some furrow is nearer" {
  offset = each(-12..=12)
  rows = [0, offset].map(
    moved => added(ditch_at(50 + moved), row_of(at => 25 * ((at - moved).floor_mod(8) - 4).abs()))
  )
  var rng = random.new(10)
  expect find_offset(noisy(rows[0], edit rng), noisy(rows[1], edit rng), 12) == offset
}

test "a horseshoe isn't matched with a ditch" {
  horseshoe = row_of(at => max(0, 1500 - 500 * (at - 60).abs()))
  expect find_offset(ditch_at(50), added(ditch_at(52), horseshoe), 12) is none
}

test "noise alone seldom gives an offset, on the flat or on a slope" {
  slope = each(0, 5)
  ground = row_of(at => slope * at)
  var rng = random.new(2), found = 0
  for _ in 0..500 {
    if find_offset(noisy(ground, edit rng), noisy(ground, edit rng), 8) is not none { found += 1 }
  }

  expect found <= 5
}

// Sliding a slope further leaves less of it to compare, which by itself lowers the correlation.
test "a wide limit doesn't make a lag out of noise, on the flat or on a slope" {
  slope = each(0, 1, 5)
  limit = each(u32(20), 30, 60, 200)
  ground = row_of(at => slope * at)
  var rng = random.new(3), found = 0
  for _ in 0..50 {
    if find_offset(noisy(ground, edit rng), noisy(ground, edit rng), limit) is not none {
      found += 1
    }
  }

  expect found <= 1
}

test "noise seldom gives an offset, though each reading fills four cells" {
  var rng = random.new(6), found = 0
  for _ in 0..200 {
    readings = List.filled_by(60, _ => rng.below(31))
    previous = row_of(at => readings[at / 4])
    row = row_of(at => readings[30 + at / 4])
    if find_offset(previous, row, 12) is not none { found += 1 }
  }

  expect found <= 4
}

// Noise from `count` readings, each of which keeps `memory` percent of the one before.
fn smooth_noise(count: Int, memory: Int, edit rng: random.Rng) -> List<Int?> {
  var level = 0
  readings = List.filled_by(count, _ => {
    level = level * memory / 100 + rng.between(-15, 15)
    Reading(level)
  })

  row_of(at => pace.cell_value(readings, 120, at))
}

fn added(row: [Int?], other: [Int?]) -> List<Int?> {
  List.filled_by(row.size, at => try row[at] + try other[at])
}

test "at any pace, and with a sluggish sensor, a ditch gives an offset and noise seldom does" {
  (count, memory) =
    each((13, 0), (23, 0), (37, 0), (61, 0), (61, 50), (120, 50), (120, 80), (300, 90))
  var rng = random.new(7), in_noise = 0, at_ditch = 0
  for _ in 0..200 {
    previous = smooth_noise(count, memory, edit rng)
    row = smooth_noise(count + rng.below(4), memory, edit rng)
    if find_offset(previous, row, 12) is not none { in_noise += 1 }

    ditches = [50, 53].map(center => row_of(at => max(0, 300 - 60 * (at - center).abs())))
    if find_offset(added(previous, ditches[0]), added(row, ditches[1]), 12) is some(2..=4) {
      at_ditch += 1
    }
  }

  expect in_noise <= 4 and at_ditch >= 196
}

test "drift during a pass doesn't hide a ditch" {
  var rng = random.new(8)
  for _ in 0..50 {
    previous = noisy(added(ditch_at(50), row_of(at => at / 8)), edit rng)
    row = noisy(added(ditch_at(53), row_of(at => -at / 8)), edit rng)
    expect find_offset(previous, row, 12) is some(2..=4)
  }
}

test "a ditch is found on a noisy slope" {
  on_slope = [50, 47].map(center => row_of(at => 5 * at + max(0, 100 - 25 * (at - center).abs())))
  var rng = random.new(4)
  for _ in 0..50 {
    offset = find_offset(noisy(on_slope[0], edit rng), noisy(on_slope[1], edit rng), 30)
    expect offset is some(-4..=-2)
  }
}

test "a nail at the end of one row doesn't pull the offset" {
  var row = ditch_at(51)
  row[1] = 350
  expect find_offset(ditch_at(50), row, 6) == 1
}

test "a nail away from the ditch never gives a wrong offset, at an end or beside a blank" {
  offset = each(-4..=4)
  strength = each(150, 200, 350)
  (with_nail, with_blank) = (each(0, 1), each(0, 1))
  for nail in 0..120 {
    if 35 <= nail <= 65 { continue }

    var rows = [ditch_at(50), ditch_at(50 + offset)]
    rows[with_nail][nail] = strength
    for at in 80..90 { rows[with_blank][at] = none }
    found = find_offset(rows[0], rows[1], 6)

    // The strongest nail can leave too poor a match to trust.
    expect found == offset or strength == 350 and found is none
  }
}

test "a ditch that's cut off by the end of the row isn't its own rival" {
  (center, offset) = each((1, 3), (4, -3), (118, -3), (115, 3))
  expect find_offset(ditch_at(center), ditch_at(center + offset), 12) == offset
}

test "blanks are left out of the comparison" {
  var previous = ditch_at(50), row = ditch_at(52)
  for at in 10..30 { (previous[at], row[at + 5]) = (none, none) }
  expect find_offset(previous, row, 6) == 2
}

test "a limit wider than the row is harmless" {
  expect find_offset(ditch_at(50), ditch_at(53), u32.max_value()) == 3
}

// Any two cells correlate perfectly, one way or the other.
test "a sliver of overlap doesn't hide a noisy ditch" {
  var previous = ditch_at(50), row = ditch_at(53)
  for at in 0..120 {
    if not 35 <= at < 65 { (previous[at], row[at]) = (none, none) }
  }

  var rng = random.new(5)
  for _ in 0..50 {
    expect find_offset(noisy(previous, edit rng), noisy(row, edit rng), 30) is some(2..=4)
  }
}
