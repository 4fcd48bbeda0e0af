// Finds the reasons not to trust a set of references.
import ./angles { Pair }
import ./regions { Region, Share }

// `holds_all` has the smallest share below 100% whose region holds every reference.
pub type Warning = in_radians | holds_all(Share)

pub fn Warning.text(self) -> Text {
  match self {
    :in_radians => {
      "Warning: every reference is within 6.3° of zero, so they may be in radians, not degrees"
    }
    :holds_all(share) => {
      "Warning: the {regions.share_text(share)} region holds every reference, so there are too "
        + "few of them, too little smoothing or too few bins to place its edge"
    }
  }
}

const radian_limit = 630  // Just over 2π, in an Angle's units.

fn may_be_radians(pair: Pair) -> Bool {
  pair.phi.abs() <= radian_limit and pair.psi.abs() <= radian_limit
}

// A region that has to hold every reference has its edge set by the loneliest one. With only a
// handful, or no smoothing, it shrinks to their own cells, and most residues become outliers.
fn edge_warning(references: [Pair], shaded: [Region]) -> Warning? {
  region = try shaded.first_where(region => region.held == references.size and region.share < 100)
  :holds_all(region.share)
}

// Returns the warnings in the order that they're shown. `shaded` goes from the smallest share to
// the largest.
pub fn find(references: [Pair], shaded: [Region]) -> List<Warning> {
  var found = List<Warning>()
  if references.all(may_be_radians) { found.push(:in_radians) }
  if edge_warning(references, shaded) is some(warning) { found.push(warning) }
  found
}
