// Angles and models for the tests of several modules.
import vectors { vec3 }
import ./angles { Angle, Pair, Point }
import ./backbone { Atoms, Residue }

// Places an atom at the end of a chain of three, by its bond's length, bend and twist.
fn next_atom(atoms: [Point], length: F64, bend_degrees: F64, twist_degrees: F64) -> Point {
  [.., a, b, c] = atoms else panic("a chain starts with three atoms")
  along = (c - b).normalize_or_zero()
  normal = (b - a).cross(along).normalize_or_zero()
  (bend, twist) = (bend_degrees.to_radians(), twist_degrees.to_radians())
  sideways = normal.cross(along) * twist.cos() + normal * twist.sin()
  c + (sideways * bend.sin() - along * bend.cos()) * length
}

// Builds chain A, numbered from 1, with these angles and the usual bond lengths.
pub fn chain_with(pairs: [Pair], omega: Angle = -18000) -> List<Residue> {
  var atoms: List<Point> = [vec3(-0.5, 1.4, 0.0), vec3(0.0, 0.0, 0.0), vec3(1.5, 0.0, 0.0)]
  for at in 1..pairs.size {
    atoms.push(next_atom(atoms, 1.33, 116.0, angles.to_degrees(pairs[at - 1].psi)))
    atoms.push(next_atom(atoms, 1.46, 122.0, angles.to_degrees(omega)))
    atoms.push(next_atom(atoms, 1.52, 111.0, angles.to_degrees(pairs[at].phi)))
  }

  List.filled_by(pairs.size, at => Residue {
    chain: "A",
    number: "{at + 1}",
    name: "ALA",
    atoms: Atoms { n: atoms[3 * at], ca: atoms[3 * at + 1], c: atoms[3 * at + 2] },
  })
}

pub const helix = Pair { phi: -6000, psi: -4500 }
pub const sheet = Pair { phi: -12000, psi: 13000 }
pub const strained = Pair { phi: 7000, psi: -10000 }

pub fn helix_of(size: Size) -> List<Residue> { chain_with(List.filled(size, helix)) }

// One amino acid of each kind that the classes tell apart.
pub type Amino = ala | gly | val | pro

// Puts the residues between two more, so that they all have angles.
pub fn peptide_with(residues: [(Amino, Pair)], omega: Angle = -18000) -> List<Residue> {
  var model = chain_with([helix] + residues.map(residue => residue.1) + [helix], omega)
  for at, (amino, _) in residues { model[at + 1].name = amino.name.upper_ascii() }
  model
}

pub type Damage = intact | lose_n | lose_ca | lose_c | stray_ca | other_chain

pub fn damaged_chain(residues: [(Pair, Damage)]) -> List<Residue> {
  var model = chain_with(residues.map(residue => residue.0))
  for at, edit residue in model {
    match residues[at].1 {
      :intact => {}
      :lose_n => residue.atoms.n = none
      :lose_ca => residue.atoms.ca = none
      :lose_c => residue.atoms.c = none
      :stray_ca => residue.atoms.ca = residue.atoms.c
      :other_chain => residue.chain = "B"
    }
  }

  model
}
