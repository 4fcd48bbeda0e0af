// Smooths reference pairs on a square grid whose opposite edges are the same place.
//
// Densities are whole numbers, so sums don't depend on their order, and cells that should tie do.
import ./angles { Angle, Pair, full_turn, half_turn }

part proofs/density

// The number of cells along each side. At the limit, a cell is half a pixel of the picture.
pub type Bins = Int where 1 <= it <= 1440

// The Gaussian's standard deviation, in degrees. With 0, the grid is a plain histogram.
pub type Smoothing = F64 where 0.0 <= it <= 180.0

// Row 0 starts at psi = -180, and column 0 at phi = -180.
pub type Grid { pub readonly bins: Bins, pub readonly rows: List<List<Int>> }
  claim is_square(@rows, @bins)

spec fn is_square(rows: [List<Int>], side: Int) -> Bool {
  rows.size == side and every row in rows { row.size == side }
}

// Returns the row or column that holds an angle. A cell includes its lower edge.
pub fn bin_of(angle: Angle, bins: Bins) -> Size {
  claim result < bins
  claim result * full_turn <= (angle + half_turn) * bins < (result + 1) * full_turn

  (angle + half_turn) * bins / full_turn
}

pub fn Grid.density_at(self, pair: Pair) -> Int {
  @rows[bin_of(pair.psi, @bins)][bin_of(pair.phi, @bins)]
}

// Counts the steps between two cells of a ring, going the shorter way around.
fn ring_distance(from: Size, to: Size, size: Size) -> Size {
  require from < size, to < size
  claim result == min((to - from).floor_mod(size), (from - to).floor_mod(size))

  apart = (to - from).abs()
  min(apart, size - apart)
}

// What a reference adds to its own cell in each of the two passes. Weights round to 0 at about five
// standard deviations, and a cell has room for two billion references.
const peak_weight = 65_536

// Returns what the density at one of the grid's own references would be without that reference.
pub fn Grid.density_from_others(self, reference: Pair) -> Int {
  @density_at(reference) - peak_weight * peak_weight
}

// Returns the weight for each distance, in cells.
fn gaussian_weights(bins: Bins, smoothing: Smoothing) -> List<Int> {
  claim result.size == bins
  claim result[0] == peak_weight

  List.filled_by(bins, distance => {
    if distance == 0 { return peak_weight }
    deviations = F64(distance) * 360.0 / F64(bins) / smoothing
    (F64(peak_weight) * (-0.5 * deviations * deviations).exp()).round().to_int()
      else panic("a weight is from 0 to the peak")
  })
}

fn smoothed_at(ring: [Int], weights: [Int], at: Size) -> Int {
  require at < ring.size, weights.size == ring.size

  // Every cell of the ring counts, by its distance the shorter way around.
  claim result == smoothed(ring, weights, at)

  var total = 0
  for from, value in ring { total += value * weights[ring_distance(from, at, ring.size)] }
  total
}

spec fn smoothed(ring: [Int], weights: [Int], at: Int) -> Int {
  range_list(0, ring.size).sum(from => (ring.get(from) else 0) * weight_between(from, at, weights))
}

// The weight for the distance between two cells of a ring, going the shorter way around.
spec fn weight_between(from: Int, to: Int, weights: [Int]) -> Int {
  size = max(weights.size, 1)
  weights.get(min((to - from).floor_mod(size), (from - to).floor_mod(size))) else 0
}

// Smooths along each row, and returns the result with its rows and columns exchanged. So a second
// call smooths the other way, and puts them back.
fn smooth_and_transpose(rows: [List<Int>], weights: [Int]) -> List<List<Int>> {
  proved require is_square(rows, weights.size)
  claim is_square(result, weights.size)
  claim every row in 0..rows.size {
    every column in 0..rows.size { result[column][row] == smoothed(rows[row], weights, column) }
  }

  List.filled_by(rows.size, column => rows.map(row => smoothed_at(row, weights, column)))
}

spec fn count_in(references: [Pair], bins: Bins, row: Int, column: Int) -> Int {
  references.count(pair => bin_of(pair.psi, bins) == row and bin_of(pair.phi, bins) == column)
}

fn histogram(references: [Pair], bins: Bins) -> List<List<Int>> {
  claim is_square(result, bins)
  claim every row in 0..bins {
    every column in 0..bins {
      result[row][column] == count_in(references, bins, row, column)
    }
  }

  var rows = List.filled(bins, List.filled(bins, 0))
  for at, pair in references {
    invariant every row in 0..bins {
      every column in 0..bins {
        rows[row][column] == count_in(references[..at], bins, row, column)
      }
    }

    rows[bin_of(pair.psi, bins)][bin_of(pair.phi, bins)] += 1
  }

  rows
}

// A cell's density by its definition. Every reference adds to it, by how far apart they are along
// each axis, going the shorter way around.
spec fn direct_sum(references: [Pair], bins: Bins, weights: [Int], row: Int, column: Int) -> Int {
  references.sum(pair => {
    weight_between(bin_of(pair.phi, bins), column, weights)
      * weight_between(bin_of(pair.psi, bins), row, weights)
  })
}

pub fn Grid.new(references: [Pair], bins: Bins, smoothing: Smoothing) -> Grid {
  claim result.bins == bins
  claim every row in 0..bins {
    every column in 0..bins {
      result.rows[row][column]
        == direct_sum(references, bins, gaussian_weights(bins, smoothing), row, column)
    }
  }

  weights = gaussian_weights(bins, smoothing)
  counts = histogram(references, bins)
  columns = smooth_and_transpose(counts, weights)
  prove every row in 0..bins {
    every column in 0..bins {
      smoothed(columns[column], weights, row) == direct_sum(references, bins, weights, row, column)
    }
  } by {
    two_passes(references, bins, weights, counts, columns[column], row, column)
  }

  Grid { bins, rows: smooth_and_transpose(columns, weights) }
}

// Taking a reference's own weight off its cell gives just what a grid of all the others has there.
pub proof fn others_alone(references: [Pair], at: Int, bins: Bins, smoothing: Smoothing) {
  require 0 <= at < references.size
  claim if Grid(references, bins, smoothing) returns whole
      and Grid(references.without(at), bins, smoothing) returns others {
    whole.density_from_others(references[at]) == others.density_at(references[at])
  }

  if gaussian_weights(bins, smoothing) returns weights {
    spec row = bin_of(references[at].psi, bins)
    spec column = bin_of(references[at].phi, bins)
    sum_without(references, at, pair => {
      weight_between(bin_of(pair.phi, bins), column, weights)
        * weight_between(bin_of(pair.psi, bins), row, weights)
    })
  }
}

spec fn are_slid(references: [Pair], slid: [Pair], bins: Bins, right: Int, up: Int) -> Bool {
  slid.size == references.size and every at, pair in references {
    bin_of(slid[at].phi, bins) == (bin_of(pair.phi, bins) + right).floor_mod(bins)
      and bin_of(slid[at].psi, bins) == (bin_of(pair.psi, bins) + up).floor_mod(bins)
  }
}

// No edge is special. Sliding every reference by whole cells, out at one edge and in at the other,
// slides the whole grid with them and changes nothing else.
pub proof fn edges_are_joined(
  references: [Pair],
  slid: [Pair],
  bins: Bins,
  smoothing: Smoothing,
  right: Int,
  up: Int,
) {
  require are_slid(references, slid, bins, right, up)
  claim if Grid(references, bins, smoothing) returns before
      and Grid(slid, bins, smoothing) returns after {
    every row in 0..bins {
      every column in 0..bins {
        after.rows[(row + up).floor_mod(bins)][(column + right).floor_mod(bins)]
          == before.rows[row][column]
      }
    }
  }

  if gaussian_weights(bins, smoothing) returns weights {
    prove every row in 0..bins {
      every column in 0..bins {
        direct_sum(
          slid,
          bins,
          weights,
          (row + up).floor_mod(bins),
          (column + right).floor_mod(bins),
        ) == direct_sum(references, bins, weights, row, column)
      }
    } by {
      sum_slides_around(references, slid, bins, weights, right, up, row, column)
    }
  }
}
