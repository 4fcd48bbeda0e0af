type FewBins = Int where 1 <= it <= 12
type WholeDegrees = Int where 0 <= it <= 180

// The Gaussian between the centers of two cells, from the nearest of three copies of the plot.
fn model_weight(angle: Angle, cell: Int, bins: Int, smoothing: F64) -> F64 {
  width = 360.0 / F64(bins)
  own = (F64((angle + 18000) * bins) / 36000.0).floor()
  if own == F64(cell) { return 1.0 }
  apart = [-360.0, 0.0, 360.0].map(shift => ((own - F64(cell)) * width + shift).abs())
  nearest = apart.min_by(degrees => degrees) else panic("there are three")
  (-nearest * nearest / (2.0 * smoothing * smoothing)).exp()
}

fn expect_direct_sum(references: [Pair], bins: Bins, smoothing: F64) {
  grid = Grid(references, bins, smoothing)
  for row in 0..bins {
    for column in 0..bins {
      var expected = 0.0
      for pair in references {
        expected += model_weight(pair.phi, column, bins, smoothing)
          * model_weight(pair.psi, row, bins, smoothing)
      }

      // Each of a reference's two weights is rounded by up to half a unit.
      tolerance = F64(references.size) * 1.001 / 65536.0
      expect (F64(grid.rows[row][column]) / 65536.0 / 65536.0 - expected).abs() <= tolerance
    }
  }
}

test "each cell is the sum of a Gaussian from each reference" (
  references: List<Pair>,
  bins: FewBins,
  degrees: WholeDegrees,
) {
  expect_direct_sum(references, bins, F64(degrees))
}

test "that holds on the default grid, for references in its corners and along its edges" {
  corners = [(-18000, -18000), (17999, -18000), (-18000, 17999), (17999, 17999)]
  others = [(-17850, 4000), (17200, -9000), (-6300, 17700), (12000, -17550), (-6300, -4200)]
  expect_direct_sum((corners[..] + others).map(((phi, psi)) => Pair { phi, psi }), 360, 8.0)
}

// The proofs take the weights as given, so this covers the sizes that are too slow to sum directly.
fn expect_gaussian(bins: Bins, smoothing: F64) {
  for distance, weight in gaussian_weights(bins, smoothing)[..bins / 2 + 1] {
    expect (F64(weight) - 65536.0 * model_weight(-18000, distance, bins, smoothing)).abs() <= 0.5001
  }
}

test "the weights are a Gaussian's, for any settings" (bins: Bins, smoothing: Smoothing) {
  expect_gaussian(bins, smoothing)
}

test "the weights are a Gaussian's at the ends of the settings' ranges" {
  expect_gaussian(each(1, 2, 359, 360, 1439, 1440), each(0.0, -0.0, 1e-300, 0.1, 8.0, 180.0))
}

test "sliding the references over the edges slides the density, and changes nothing else" (
  references: List<Pair>,
  right: FewBins,
  up: FewBins,
) {
  slid = references.map(pair => {
    Pair { phi: angles.wrap(pair.phi + right * 3000), psi: angles.wrap(pair.psi + up * 3000) }
  })

  (before, after) = (Grid(references, 12, 40.0), Grid(slid, 12, 40.0))
  for row in 0..12 {
    for column in 0..12 {
      expect after.rows[(row + up) % 12][(column + right) % 12] == before.rows[row][column]
    }
  }
}

test "a reference in one corner reaches the other three, and not the middle" {
  rows = Grid([Pair { phi: 17900, psi: 17900 }], 36, 10.0).rows
  expect rows[35][0] == rows[35][34] and rows[0][35] == rows[34][35] and rows[0][0] == rows[34][34]
  expect rows[35][35] > rows[35][0] > rows[0][0] > 0
  expect rows[18][18] == 0
}

expect bin_of(-18000, 360) == 0
expect bin_of(-1, 360) == 179
expect bin_of(0, 360) == 180
expect bin_of(17999, 360) == 359
