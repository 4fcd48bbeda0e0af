// Smooths reference pairs on a square grid whose opposite edges are the same place.
//
// Densities are whole numbers, so sums don't depend on their order, and cells that should tie do.
import ./angles { Angle, Pair, full_turn, half_turn }

// The number of cells along each side. At the limit, a cell is half a pixel of the picture.
pub type Bins = Int where 1 <= it <= 1440

// The Gaussian's standard deviation, in degrees. With 0, the grid is a plain histogram.
pub type Smoothing = F64 where 0.0 <= it <= 180.0

// Row 0 starts at psi = -180, and column 0 at phi = -180.
pub type Grid { pub readonly bins: Bins, pub readonly rows: List<List<Int>> }
  claim is_square(@rows, @bins)

spec fn is_square(rows: [List<Int>], side: Int) -> Bool {
  rows.size == side and every row in rows { row.size == side }
}

// Returns the row or column that holds an angle. A cell includes its lower edge.
pub fn bin_of(angle: Angle, bins: Bins) -> Size {
  claim result < bins
  claim result * full_turn <= (angle + half_turn) * bins < (result + 1) * full_turn

  (angle + half_turn) * bins / full_turn
}

pub fn Grid.density_at(self, pair: Pair) -> Int {
  @rows[bin_of(pair.psi, @bins)][bin_of(pair.phi, @bins)]
}

// Counts the steps between two cells of a ring, going the shorter way around.
fn ring_distance(from: Size, to: Size, size: Size) -> Size {
  require from < size, to < size
  claim result == min((to - from).floor_mod(size), (from - to).floor_mod(size))

  apart = (to - from).abs()
  min(apart, size - apart)
}

// What a reference adds to its own cell in each of the two passes. Weights round to 0 at about five
// standard deviations, and a cell has room for two billion references.
const peak_weight = 65_536

// Returns the weight for each distance, in cells.
fn gaussian_weights(bins: Bins, smoothing: Smoothing) -> List<Int> {
  claim result.size == bins

  List.filled_by(bins, distance => {
    if distance == 0 { return peak_weight }
    deviations = F64(distance) * 360.0 / F64(bins) / smoothing
    (F64(peak_weight) * (-0.5 * deviations * deviations).exp()).round().to_int()
      else panic("a weight is from 0 to the peak")
  })
}

fn smoothed_at(ring: [Int], weights: [Int], at: Size) -> Int {
  require at < ring.size, weights.size == ring.size

  // Every cell of the ring counts, by its distance the shorter way around.
  claim result == range_list(0, ring.size).sum(from => pull(ring, weights, from, at))

  var total = 0
  for from, value in ring { total += value * weights[ring_distance(from, at, ring.size)] }
  total
}

spec fn pull(ring: [Int], weights: [Int], from: Int, to: Int) -> Int {
  steps = min((to - from).floor_mod(max(ring.size, 1)), (from - to).floor_mod(max(ring.size, 1)))
  (ring.get(from) else 0) * (weights.get(steps) else 0)
}

// Smooths along each row, and returns the result with its rows and columns exchanged. So a second
// call smooths the other way, and puts them back.
fn smooth_and_transpose(rows: [List<Int>], weights: [Int]) -> List<List<Int>> {
  proved require is_square(rows, weights.size)
  claim is_square(result, weights.size)

  List.filled_by(rows.size, column => rows.map(row => smoothed_at(row, weights, column)))
}

fn histogram(references: [Pair], bins: Bins) -> List<List<Int>> {
  claim is_square(result, bins)

  var rows = List.filled(bins, List.filled(bins, 0))
  for pair in references { rows[bin_of(pair.psi, bins)][bin_of(pair.phi, bins)] += 1 }
  rows
}

pub fn Grid.new(references: [Pair], bins: Bins, smoothing: Smoothing) -> Grid {
  weights = gaussian_weights(bins, smoothing)
  columns = smooth_and_transpose(histogram(references, bins), weights)
  Grid { bins, rows: smooth_and_transpose(columns, weights) }
}
