// Why smoothing the rows and then the columns gives each cell's direct sum.
part of density

// If each cell of a ring holds the mass of the items in it, smoothing the ring spreads each item's
// mass separately.
proof fn spreads_each_item<T: Exact>(
  items: [T],
  cell_of: fn(T) -> Int,
  mass: fn(T) -> Int,
  ring: [Int],
  weights: [Int],
  at: Int,
) {
  require every item in items { 0 <= cell_of(item) < ring.size }
  require every cell in 0..ring.size {
    ring[cell] == items.sum(item => if cell_of(item) == cell { mass(item) } else { 0 })
  }

  claim smoothed(ring, weights, at)
    == items.sum(item => mass(item) * weight_between(cell_of(item), at, weights))

  spec cells = range_list(0, ring.size)
  prove every cell in cells {
    (ring.get(cell) else 0) * weight_between(cell, at, weights)
      == items.sum(item => if cell_of(item) == cell {
        mass(item) * weight_between(cell_of(item), at, weights)
      } else {
        0
      })
  } by {
    sum_scaled(
      items,
      weight_between(cell, at, weights),
      item => if cell_of(item) == cell { mass(item) } else { 0 },
      item => if cell_of(item) == cell {
        mass(item) * weight_between(cell_of(item), at, weights)
      } else {
        0
      },
    )
  }

  prove every item in items {
    mass(item) * weight_between(cell_of(item), at, weights)
      == cells.sum(cell => if cell_of(item) == cell {
        mass(item) * weight_between(cell_of(item), at, weights)
      } else {
        0
      })
  } by {
    one_term(ring.size, cell_of(item), mass(item) * weight_between(cell_of(item), at, weights))
  }

  sum_by_rows_or_columns(
    cells,
    items,
    (cell, item) => if cell_of(item) == cell {
      mass(item) * weight_between(cell_of(item), at, weights)
    } else {
      0
    },
    cell => (ring.get(cell) else 0) * weight_between(cell, at, weights),
    item => mass(item) * weight_between(cell_of(item), at, weights),
  )
}

proof fn one_term(size: Int, at: Int, term: Int) {
  require 0 <= at < size
  claim range_list(0, size).sum(cell => if at == cell { term } else { 0 }) == term
}

// `line` is one column after the first pass.
proof fn two_passes(
  references: [Pair],
  bins: Bins,
  weights: [Int],
  counts: [List<Int>],
  line: [Int],
  row: Int,
  column: Int,
) {
  require is_square(counts, bins), line.size == bins
  require every y in 0..bins {
    every x in 0..bins { counts[y][x] == count_in(references, bins, y, x) }
  }

  require every y in 0..bins { line[y] == smoothed(counts[y], weights, column) }
  claim smoothed(line, weights, row) == direct_sum(references, bins, weights, row, column)

  prove every y in 0..bins {
    line[y] == references.sum(pair => if bin_of(pair.psi, bins) == y {
      weight_between(bin_of(pair.phi, bins), column, weights)
    } else {
      0
    })
  } by {
    spreads_each_item(
      references,
      pair => bin_of(pair.phi, bins),
      pair => if bin_of(pair.psi, bins) == y { 1 } else { 0 },
      counts[y],
      weights,
      column,
    )
  }

  spreads_each_item(
    references,
    pair => bin_of(pair.psi, bins),
    pair => weight_between(bin_of(pair.phi, bins), column, weights),
    line,
    weights,
    row,
  )
}

proof fn weight_slides_around(from: Int, to: Int, steps: Int, weights: [Int]) {
  require weights.size > 0
  claim weight_between(
    (from + steps).floor_mod(weights.size),
    (to + steps).floor_mod(weights.size),
    weights,
  ) == weight_between(from, to, weights)

  gap_slides_around(from, to, steps, weights.size)
  gap_slides_around(to, from, steps, weights.size)
}

proof fn gap_slides_around(from: Int, to: Int, steps: Int, size: Int) {
  require size > 0
  claim ((to + steps).floor_mod(size) - (from + steps).floor_mod(size)).floor_mod(size)
    == (to - from).floor_mod(size)
}

proof fn sum_slides_around(
  references: [Pair],
  slid: [Pair],
  bins: Bins,
  weights: [Int],
  right: Int,
  up: Int,
  row: Int,
  column: Int,
) {
  require are_slid(references, slid, bins, right, up), weights.size == bins
  claim direct_sum(
    slid,
    bins,
    weights,
    (row + up).floor_mod(bins),
    (column + right).floor_mod(bins),
  ) == direct_sum(references, bins, weights, row, column)

  if references.last() is some(pair) {
    spec rest = references.size - 1
    sum_slides_around(references[..rest], slid[..rest], bins, weights, right, up, row, column)
    weight_slides_around(bin_of(pair.phi, bins), column, right, weights)
    weight_slides_around(bin_of(pair.psi, bins), row, up, weights)
  }
}
