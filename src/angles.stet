// Angles on a circle, and the twist about a bond.
import vectors { Vec3 }

pub const hundredths_per_degree = 100
pub const half_turn = 180 * hundredths_per_degree
pub const full_turn = 360 * hundredths_per_degree

// An angle in hundredths of a degree. It's rounded once, here, so the angle that's printed, the one
// that's drawn and the one that's judged are the same number. 180 degrees is written as -180.
pub type Angle = Int where -half_turn <= it < half_turn

// A place on the plot.
pub data Pair { phi: Angle, psi: Angle }

// A position in angstroms.
pub type Point = Vec3<F64>

// Adds or takes away whole turns, until `amount` is at least `-half` and below `half`, which is
// half a turn in the same units.
fn within_half_turn(amount: Int, half: Int) -> Int {
  turned = amount.floor_mod(2 * half)
  if turned < half { turned } else { turned - 2 * half }
}

// Returns the angle that points the same way as this many hundredths of a degree.
pub fn wrap(hundredths: Int) -> Angle {
  claim (result - hundredths).floor_mod(full_turn) == 0

  within_half_turn(hundredths, half_turn)
}

// A float may be on either side of a half such as 1.005. But below a full turn it's within a tenth
// of a trillionth of a degree, so whole trillionths give back up to twelve decimals as written.
const trillionths_per_degree = 1_000_000_000_000
const trillionths_per_hundredth = trillionths_per_degree / hundredths_per_degree

// Brings an angle into the range from -180 to 180 degrees, and only then rounds it, with halves
// away from zero, so that its sign doesn't depend on how it was written.
fn from_trillionths(trillionths: Int) -> Angle {
  in_range = within_half_turn(trillionths, 180 * trillionths_per_degree)
  hundredths = (in_range.abs() + trillionths_per_hundredth / 2) / trillionths_per_hundredth
  wrap(in_range.sign() * hundredths)
}

pub proof fn a_full_turn_changes_nothing(first: Int, second: Int) {
  require second - first == 360 * trillionths_per_degree
  claim from_trillionths(first) == from_trillionths(second)
}

pub fn from_degrees(degrees: F64) -> Angle {
  trillionths = (degrees * F64(trillionths_per_degree)).round().to_int()
  from_trillionths(trillionths else panic("callers check the range"))
}

pub fn to_degrees(angle: Angle) -> F64 { F64(angle) / F64(hundredths_per_degree) }

pub fn text(angle: Angle) -> Text { to_degrees(angle).to_fixed(2) }

// Two bonds within about a degree of a straight line don't define a plane: rounding a coordinate to
// the usual 0.001 angstroms could turn it by degrees.
const least_bend_sine = 0.0175

// Whether the bonds from a to b and from b to c are within about a degree of one line, or one of
// them has no direction.
pub spec fn are_in_line(a: Point, b: Point, c: Point) -> Bool {
  first = (b - a).normalize() else return true
  second = (c - b).normalize() else return true
  first.cross(second).length() < 0.0175
}

// Returns the dihedral angle about the bond from b to c. Following IUPAC, it's positive if, looking
// from b to c, the bond to a turns clockwise to cover the bond to d. Returns none if three atoms in
// a row are in a line.
pub fn dihedral(a: Point, b: Point, c: Point, d: Point) -> Angle? {
  claim (result is none) == (are_in_line(a, b, c) or are_in_line(b, c, d))

  first = try (b - a).normalize()
  axis = try (c - b).normalize()
  last = try (d - c).normalize()
  near_normal = first.cross(axis)
  far_normal = axis.cross(last)
  if near_normal.length() < least_bend_sine or far_normal.length() < least_bend_sine { return none }
  from_degrees(first.dot(far_normal).atan2(near_normal.dot(far_normal)).to_degrees())
}
