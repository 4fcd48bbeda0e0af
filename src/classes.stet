// Sorts residues into the classes that have references of their own.
import ./angles { Angle, Pair, hundredths_per_degree }
import ./backbone { Residue }

// These are in the order of the picture's panels.
pub table Class | label: Str {
  general       | "general"
  glycine       | "glycine"
  ile_val       | "ile-val"
  pre_proline   | "pre-proline"
  trans_proline | "trans-proline"
  cis_proline   | "cis-proline"
}

// A reference pair, and the class of the residue that it came from.
pub data Reference { class: Class, pair: Pair }

// The amino acids that are told apart.
pub type Kind = glycine | proline | ile_val | other

pub fn kind_of(residue: Residue) -> Kind {
  match residue.name.upper_ascii() {
    "GLY" | "G" => :glycine
    "PRO" | "P" => :proline
    "ILE" | "I" | "VAL" | "V" => :ile_val
    else => :other
  }
}

table first_that_fits(kind: Kind, is_cis: Bool, next: Kind) -> Class {
  :glycine | _     | _        => :glycine
  :proline | true  | _        => :cis_proline
  :proline | false | _        => :trans_proline
  _        | _     | :proline => :pre_proline
  :ile_val | _     | _        => :ile_val
  :other   | _     | _        => :general
}

pub fn classify(residue: Residue, omega: Angle?, next: Residue) -> Class {
  // Nothing can put a glycine or a proline in another's class, or another in theirs.
  claim (result is :glycine) == (kind_of(residue) is :glycine)
  claim (result is :cis_proline | :trans_proline) == (kind_of(residue) is :proline)
  claim (result is :cis_proline)
    == (kind_of(residue) is :proline and omega is some(angle) and -9000 < angle < 9000)

  // For the rest, a proline that follows comes first.
  claim (result is :pre_proline)
    == (kind_of(residue) is :ile_val | :other and kind_of(next) is :proline)
  claim (result is :ile_val) == (kind_of(residue) is :ile_val and kind_of(next) is not :proline)

  is_cis = omega is some(twist) and twist.abs() < 90 * hundredths_per_degree
  first_that_fits(kind_of(residue), is_cis, kind_of(next))
}
