// Measures the lag between two neighboring rows. A sensor that is carried ahead of the walker, or
// that answers late, puts each anomaly off to one side going out and to the other coming home, so
// ditches look like zips.

// A distance along a row, in cells. No row is longer than this.
pub type Offset = Int where -Int(u32.max_value()) <= it <= u32.max_value()

// The lag of `line` against the line before it.
pub data Measured { line: Size, lag: Offset }

pub spec fn has_both_directions(lags: [Measured]) -> Bool {
  lags.any(measured => measured.line % 2 == 0) and lags.any(measured => measured.line % 2 == 1)
}

// Rows of pure noise correlate by about 1 / sqrt(overlap). A fit has to be this many times that.
const min_significance = 4.0

// Fewer cells can never be significant, but could fit so well by chance as to hide the true offset.
const min_overlap = 16

// On a steady slope every offset fits well. So the best has to beat another by this many times
// what noise would do. On a noisy slope, chance alone puts about 6 between the best and the worst.
const min_contrast = 10.0

// A ditch is about as strong on one line as on the next. A horseshoe has its shape, but not its
// size.
const max_gain = 4.0

// Rounding puts a reading up to a half off its slope. A cell's mean is rounded too, and so is the
// line that flattening subtracts.
const most_from_rounding = 1.5

// An anomaly's strength is the sum of its squared heights. Much below this share, noise alone
// would give a faint ditch a rival.
const rival_share = 0.5

// A correlation this near to 1 is perfect, apart from the error in floating point.
const float_error = 1e-9

// Returns how many cells later in its walk `line` met the anomalies of the line before.
pub fn measure(previous: [Int?], row: [Int?], line: Int, max_lag: u32) -> Offset? {
  require previous.size == row.size

  offset = try find_offset(previous, row, max_lag)
  if line % 2 == 0 { offset } else { -offset }
}

// Returns how many cells further along `row` its anomalies are than they are in `previous`, or none
// if the rows don't show that. To count, an offset has to pass three checks.
// - It's the best fit, within the limit, and neither a slope nor noise could explain it.
// - It lines up something higher than rounding could make.
// - No rival offset lines up other anomalies that are over half as strong.
pub fn find_offset(previous: [Int?], row: [Int?], max_lag: u32) -> Offset? {
  require previous.size == row.size
  claim if result is some(offset) { offset.abs() <= max_lag }
  claim if result is some(offset) { shared_cells(previous, row, offset, row.size) >= 16 }

  offset = try best_offset(previous, row, max_lag)
  overlay = Overlay.new(previous, row, offset)
  if overlay.beats_rounding() and not overlay.has_rival(max_lag) { offset } else { none }
}

// An offset can win just by sliding a nail off the end, or behind a blank. So this searches again
// on only the cells that it compared, and takes whichever of the two lines up more.
fn best_offset(previous: [Int?], row: [Int?], max_lag: u32) -> Offset? {
  require previous.size == row.size

  first = try best_fit(previous, row, max_lag)
  second =
    try best_fit(met_by(previous, row, first.offset), met_by(row, previous, -first.offset), max_lag)
  if fit_at(previous, row, second.offset) is some(fit) and fit.matched() > first.matched() {
    second.offset
  } else {
    first.offset
  }
}

// Returns none unless the fit is within the limit, and neither a slope nor noise could explain it.
fn best_fit(previous: [Int?], row: [Int?], max_lag: u32) -> Fit? {
  require previous.size == row.size
  claim if result is some(fit) {
    fit.offset.abs() <= min(Int(max_lag), row.size)
      and shared_cells(previous, row, fit.offset, row.size) >= min_overlap
  }

  // Looking one cell too far tells a fit at the limit from one that is still improving there.
  reach = min(Int(max_lag) + 1, row.size)
  var fits = List<Fit>()
  for offset in -reach..=reach {
    if fit_at(previous, row, offset) is some(fit) { fits.push(fit) }
  }

  best = try nearest_good_peak(fits)
  if not -Int(max_lag) <= best.offset <= max_lag { return none }
  if not fits.any(other => other.is_clearly_worse(best)) { return none }
  if not beats_smooth_noise(best, pairs_at(previous, row, best.offset)) { return none }

  best
}

// Each way of pairing up the anomalies gives a peak. Lags are small, so this returns the nearest
// that no other beats.
fn nearest_good_peak(fits: [Fit]) -> Fit? {
  claim if result is some(peak) { fits.any(fit => fit.offset == peak.offset) }

  var peaks = List<Fit>()
  for at, fit in fits {
    if fit.is_plausible() and is_peak(fit, fits[..at], fits[at + 1..]) { peaks.push(fit) }
  }

  good = peaks.filter(peak => not peaks.any(other => other.beats(peak)))
  good.min_by(peak => (F64(peak.offset).abs(), -peak.correlation))
}

// On each side of a peak, the fits get clearly worse before any is better. A ripple of noise on its
// flank isn't another.
fn is_peak(fit: Fit, before: [Fit], after: [Fit]) -> Bool {
  left = before.last_where(other => other.is_better(fit) or other.is_clearly_worse(fit))
  right = after.first_where(other => other.is_better(fit) or other.is_clearly_worse(fit))
  not (left is some(other) and other.is_better(fit))
    and not (right is some(other) and other.is_better(fit))
}

// A fast walker's readings each fill several cells, and a sluggish sensor blurs them too. Such
// noise matches by chance far more often. What the rows don't share shows how smooth the noise is,
// and so how many independent cells the overlap is worth (by Bartlett's formula).
fn beats_smooth_noise(fit: Fit, pairs: [(F64, F64)]) -> Bool {
  // Drift during a pass isn't noise, so its slope is taken out.
  noise = heights(pairs.map(((a, b)) => some(b - fit.gain * a)))
  spread = noise.sum(value => value.powi(2))
  if spread == 0.0 or fit.correlation >= 1.0 - float_error { return true }

  var steps = 0.0
  for at in 1..noise.size { steps += (noise[at] - noise[at - 1]).powi(2) }
  smoothness = max(0.0, 1.0 - steps / (2.0 * spread)).powi(2)
  independent_cells = fit.overlap * (1.0 - smoothness) / (1.0 + smoothness)

  // Fisher's transformation lets a nearly perfect match count, even on a few independent cells.
  fit.correlation.atanh() >= min_significance / independent_cells.sqrt()
}

// How well two rows agree when one is slid along the other.
data Fit {
  offset: Int,
  correlation: F64,
  overlap: F64,
  variance: F64,

  // How many times stronger the row's anomalies are than those of the one before.
  gain: F64,
}

// How much of the variance the rows don't share. Sliding a slope leaves less of it to compare, and
// so lowers its correlation, but doesn't change this.
fn Fit.misfit(self) -> F64 { (1.0 - @correlation) * @variance }

// How much of the two rows' anomalies is lined up.
fn Fit.matched(self) -> F64 { @correlation * @variance * @overlap }

// Whether the rows could be showing the same anomalies.
fn Fit.is_plausible(self) -> Bool {
  @correlation >= min_significance / @overlap.sqrt() and 1.0 / max_gain <= @gain <= max_gain
}

// By about what fraction chance alone makes two fits differ.
fn Fit.noise(self, other: Fit) -> F64 { 1.0 / min(@overlap, other.overlap).sqrt() }

fn Fit.is_better(self, than: Fit) -> Bool { @correlation > than.correlation }

fn Fit.is_clearly_worse(self, than: Fit) -> Bool {
  @correlation < 1.0 - float_error
    and @misfit() > than.misfit() * (1.0 + min_contrast * @noise(than))
}

// To fit better isn't enough, since one ditch alone fits almost any other.
fn Fit.beats(self, other: Fit) -> Bool {
  other.is_clearly_worse(self) and @matched() > other.matched() * (1.0 + @noise(other))
}

// Returns Pearson's correlation over the cells that both rows have, or none if those are too few,
// or either row is flat there.
fn fit_at(previous: [Int?], row: [Int?], offset: Int) -> Fit? {
  require previous.size == row.size, -row.size <= offset <= row.size
  claim if result is some(fit) {
    fit.offset == offset and shared_cells(previous, row, offset, row.size) >= min_overlap
  }

  pairs = pairs_at(previous, row, offset)
  if pairs.size < min_overlap { return none }

  overlap = F64(pairs.size)
  mean_a = pairs.sum(((a, _)) => a) / overlap
  mean_b = pairs.sum(((_, b)) => b) / overlap
  spread_a = pairs.sum(((a, _)) => (a - mean_a).powi(2))
  spread_b = pairs.sum(((_, b)) => (b - mean_b).powi(2))
  if spread_a == 0.0 or spread_b == 0.0 { return none }

  shared = pairs.sum(((a, b)) => (a - mean_a) * (b - mean_b))
  spread = (spread_a * spread_b).sqrt()
  gain = (spread_b / spread_a).sqrt()
  Fit { offset, correlation: shared / spread, overlap, variance: spread / overlap, gain }
}

fn pairs_at(previous: [Int?], row: [Int?], offset: Int) -> List<(F64, F64)> {
  require previous.size == row.size, -row.size <= offset <= row.size
  claim result.size == shared_cells(previous, row, offset, row.size)

  var pairs = List<(F64, F64)>()
  for at in max(0, -offset)..min(row.size, row.size - offset) {
    invariant pairs.size == shared_cells(previous, row, offset, at)

    if previous[at] is some(a) and row[at + offset] is some(b) { pairs.push((F64(a), F64(b))) }
  }

  pairs
}

// Counts the cells of `previous`, before `end`, that have a value and meet one in `row`.
spec fn shared_cells(previous: [Int?], row: [Int?], offset: Int, end: Int) -> Int {
  range_list(0, end)
    .count(at => previous.get(at) is some(some(_)) and row.get(at + offset) is some(some(_)))
}

// The heights of two rows, in just the cells that they share at an offset. A fit only says how much
// the offset lines up, and this shows which anomalies those are.
data Overlay { previous: List<F64>, row: List<F64>, offset: Offset }

fn Overlay.new(previous: [Int?], row: [Int?], offset: Offset) -> Overlay {
  Overlay {
    previous: heights(met_by(previous, row, offset).map(cell => F64(try cell))),
    row: heights(met_by(row, previous, -offset).map(cell => F64(try cell))),
    offset,
  }
}

// Whether anything is lined up that's higher than the steps of a rounded slope.
fn Overlay.beats_rounding(self) -> Bool {
  lined_up(@previous, @row, @offset).any(height => height > most_from_rounding)
}

// If two ditches ask for different offsets, the nearer is one ditch's going out and the other's
// coming home, so their slants don't cancel. Both rows are asked, as the ditches may meet in one.
fn Overlay.has_rival(self, max_lag: u32) -> Bool {
  reach = min(Int(max_lag), @row.size)
  has_rival_in(@previous, @row, @offset, reach) or has_rival_in(@row, @previous, -@offset, reach)
}

// Whether another offset within `reach` lines up anomalies of `row` that `offset` misses, and those
// are over half as strong as the ones that it does line up. Both rows are heights.
fn has_rival_in(row: [F64], other: [F64], offset: Offset, reach: Size) -> Bool {
  found = lined_up(row, other, offset)
  needed = rival_share * found.sum(height => height.powi(2))

  // No rival can line up more than is left over, which is usually too little to search for.
  var left_over = 0.0
  for at, height in row { left_over += (height.abs() - found[at]).powi(2) }
  if left_over <= needed { return false }

  for rival in -reach..=reach {
    // One ditch that lies between two cells fits both of their offsets.
    if (rival - offset).abs() <= 1 { continue }

    var missed = 0.0
    for at, height in row {
      missed += max(0.0, shared_height(height, other.get(at + rival)) - found[at]).powi(2)
    }

    if missed > needed { return true }
  }

  false
}

fn lined_up(row: [F64], other: [F64], offset: Offset) -> List<F64> {
  List.filled_by(row.size, at => shared_height(row[at], other.get(at + offset)))
}

// How far two cells both stand out the same way. `other` is none if it's off the row.
fn shared_height(height: F64, other: F64?) -> F64 {
  if other is some(met) and height * met > 0.0 { min(height.abs(), met.abs()) } else { 0.0 }
}

// Blanks each cell that has no value `offset` cells further along in `other`.
fn met_by(cells: [Int?], other: [Int?], offset: Offset) -> List<Int?> {
  List.filled_by(cells.size, at => {
    if other.get(at + offset) is some(some(_)) { cells[at] } else { none }
  })
}

// Returns how far each value is above the straight line that fits best, or 0 for a blank.
fn heights(values: [F64?]) -> List<F64> {
  points = List.filled_by(values.size, at => at).filter_map(at => (F64(at), try values[at]))
  middle = points.sum(((at, _)) => at) / F64(points.size)
  mean = points.sum(((_, value)) => value) / F64(points.size)
  slope = points.sum(((at, value)) => (at - middle) * value)
    / points.sum(((at, _)) => (at - middle).powi(2))
  List.filled_by(values.size, at => {
    if values[at] is some(value) { value - mean - slope * (F64(at) - middle) } else { 0.0 }
  })
}
