// Finds the reasons not to trust a set of references.
import ./angles { Pair }
import ./classes { Class }
import ./density { Grid }
import ./regions { Percent, Region, Share, whole_share }

// `holds_all` has the smallest share below 100% whose region holds every reference. `too_sparse`
// counts the references that are outliers when each is judged by the others alone.
pub type Warning = in_radians | holds_all(Share) | too_sparse(outliers: Size, total: Size)

pub fn Warning.text(self, class: Class? = none) -> Text {
  heading = if class is some(named) { "Warning ({named.label})" } else { "Warning" }
  "{heading}: {@problem()}"
}

fn Warning.problem(self) -> Text {
  match self {
    :in_radians => {
      "every reference is within 6.3° of zero, so they may be in radians, not degrees"
    }
    :holds_all(share) => {
      "the {regions.share_text(share)} region holds every reference, so there are too "
        + "few of them, too little smoothing or too few bins to place its edge"
    }
    :too_sparse(outliers, total) => {
      "judged by the others alone, {regions.portion_text(outliers, total, "references")} are "
        + "outliers, so there are too few of them or too little smoothing"
    }
  }
}

const radian_limit = 630  // Just over 2π, in an Angle's units.

fn may_be_radians(pair: Pair) -> Bool {
  pair.phi.abs() <= radian_limit and pair.psi.abs() <= radian_limit
}

// A region that has to hold every reference has its edge set by the loneliest one. With only a
// handful, or no smoothing, it shrinks to their own cells, and most residues become outliers.
fn edge_warning(references: [Pair], shaded: [Region]) -> Warning? {
  region = try shaded.first_where(region => region.held == references.size and region.share < 100)
  :holds_all(region.share)
}

// A reference adds to its own cell, so a region holds more of the references than it would of a
// model that's just like them. Taking that weight off shows how such a model would fare.
fn sparse_warning(references: [Pair], grid: Grid, shaded: [Region]) -> Warning? {
  largest = try shaded.last()
  if largest.fills(grid) { return none }

  outliers = references.count(pair => grid.density_from_others(pair) < largest.level)
  left_out = whole_share - largest.share.units
  if outliers * whole_share <= 2 * left_out * references.size { return none }
  if outliers * 1000 <= references.size { return none }
  :too_sparse(outliers, references.size)
}

spec fn has_no_edge(region: Region, references: [Pair], grid: Grid) -> Bool {
  region.share < 100 and every pair in references { region.holds(grid, pair) }
}

// Whether this warning, with these figures, is called for.
pub spec fn is_due(warning: Warning, references: [Pair], grid: Grid, shaded: [Region]) -> Bool {
  match warning {
    :in_radians => every pair in references { -630 <= pair.phi <= 630 and -630 <= pair.psi <= 630 }
    :holds_all(share) => {
      shaded.any(region => region.share == share and has_no_edge(region, references, grid))
        and every region in shaded {
          if has_no_edge(region, references, grid) { share <= region.share }
        }
    }
    :too_sparse(outliers, total) => {
      shaded.last() is some(largest)
        and total == references.size
        and outliers == references.count(pair => grid.density_from_others(pair) < largest.level)
        and outliers * 10_000 > 2 * (10_000 - largest.share.units) * total
        and outliers * 10_000 > 10 * total
        and not shaded.any(region => has_no_edge(region, references, grid))
        and grid.rows.any(row => row.any(value => value < largest.level))
    }
  }
}

// Whether radians come first, and at most one other warning follows.
pub spec fn are_in_order(found: [Warning]) -> Bool {
  found.size <= 1 or (found is [:in_radians, other] and other is not :in_radians)
}

pub fn find(references: [Pair], grid: Grid, shaded: [Region]) -> List<Warning> {
  proved require regions.is_in_order(shaded)
  proved require every region in shaded {
    region.held == references.count(pair => region.holds(grid, pair))
  }

  claim every warning: Warning {
    result.has(warning) == is_due(warning, references, grid, shaded)
  }

  claim are_in_order(result)

  var found = List<Warning>()
  if references.all(may_be_radians) { found.push(:in_radians) }
  too_few = edge_warning(references, shaded) else sparse_warning(references, grid, shaded)
  if too_few is some(warning) { found.push(warning) }
  found
}
