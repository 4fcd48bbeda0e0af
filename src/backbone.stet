// Finds phi and psi for each residue of a model, or the reason that it has none, and its omega.
import ./angles { Angle, Pair, Point }

// The backbone atoms of one residue, in the order that they're bonded.
pub data Atoms { n: Point?, ca: Point?, c: Point? }

// `number` is text because it may have an insertion code, as in 52A. `chain` may be empty.
pub data Residue { chain: Text, number: Text, name: Text, atoms: Atoms }

pub fn Residue.label(self) -> Text {
  if @chain.is_empty() { "{@name} {@number}" } else { "{@chain}:{@name} {@number}" }
}

// The four bonds that phi and psi depend on.
pub table Bond | atoms: Str {
  before       | "the previous C and its N"
  n_to_ca      | "its N and CA"
  ca_to_c      | "its CA and C"
  after        | "its C and the next N"
}

// Why a residue can't be plotted. A change of chain isn't called a start or an end, since a chain's
// rows needn't all be together.
pub type Reason =
  | missing_atoms(Atoms)
  | chain_start
  | chain_end
  | previous_in_other_chain
  | next_in_other_chain
  | previous_lacks_c
  | next_lacks_n
  | broken(Bond, length: F64)
  | in_a_line

pub fn Reason.text(self) -> Text {
  match self {
    :missing_atoms(atoms) => {
      named = [("N", atoms.n), ("CA", atoms.ca), ("C", atoms.c)]
      "missing " + named.filter(atom => atom.1 is none).map(atom => atom.0).join(", ")
    }
    :chain_start => "first in its chain, so it has no phi"
    :chain_end => "last in its chain, so it has no psi"
    :previous_in_other_chain => "the previous residue is in another chain"
    :next_in_other_chain => "the next residue is in another chain"
    :previous_lacks_c => "the previous residue is missing C"
    :next_lacks_n => "the next residue is missing N"
    :broken(bond, length) if length > 1e6 =>
      "chain break: {bond.atoms} are more than a million Å apart"
    :broken(bond, length) => {
      // The length is kept a hundredth clear of its limit, so it can't round to one that's allowed.
      (problem, shown) = if length < shortest_bond {
        ("too close for a bond", min(length, shortest_bond - 0.01))
      } else {
        ("chain break", max(length, longest_bond + 0.01))
      }

      "{problem}: {bond.atoms} are {shown.to_fixed(2)} Å apart"
    }
    :in_a_line => "three of its atoms are in a line, so a twist is undefined"
  }
}

pub type Measurement = measured(Pair) | unusable(Reason)

// Backbone bonds are 1.3 to 1.55 angstroms long, and one missing residue leaves a gap of about 3 or
// more. The lower limit catches placeholder coordinates, and models in nanometers.
const shortest_bond = 1.0
const longest_bond = 2.0

fn is_bond(from: Point, to: Point) -> Bool { shortest_bond <= (to - from).length() <= longest_bond }

fn fault_in(bond: Bond, from: Point, to: Point) -> Reason? {
  if is_bond(from, to) { none } else { :broken(bond, (to - from).length()) }
}

spec fn are_bonded(from: Point?, to: Point?) -> Bool {
  from is some(a) and to is some(b) and 1.0 <= (b - a).length() <= 2.0
}

spec fn is_whole(atoms: Atoms) -> Bool {
  are_bonded(atoms.n, atoms.ca) and are_bonded(atoms.ca, atoms.c)
}

spec fn are_linked(first: Residue, second: Residue) -> Bool {
  first.chain == second.chain and are_bonded(first.atoms.c, second.atoms.n)
}

// Whether the chain runs unbroken from the residue before this one to the residue after it.
pub spec fn is_unbroken_at(model: [Residue], at: Int) -> Bool {
  0 < at < model.size - 1
    and are_linked(model[at - 1], model[at])
    and is_whole(model[at].atoms)
    and are_linked(model[at], model[at + 1])
}

// The five atoms that a residue's angles are defined by, in the order that they're bonded.
spec data Stretch { previous_c: Point?, n: Point?, ca: Point?, c: Point?, next_n: Point? }

// A neighbor in another chain lends no atom.
spec fn stretch_at(model: [Residue], at: Int) -> Stretch {
  require 0 <= at < model.size

  Stretch {
    previous_c: if is_chain_boundary(model, at) { none } else { model[at - 1].atoms.c },
    n: model[at].atoms.n,
    ca: model[at].atoms.ca,
    c: model[at].atoms.c,
    next_n: if is_chain_boundary(model, at + 1) { none } else { model[at + 1].atoms.n },
  }
}

// Whether there's no chain that has both this row and the one before it.
spec fn is_chain_boundary(model: [Residue], at: Int) -> Bool {
  not (0 < at < model.size and model[at - 1].chain == model[at].chain)
}

// Whether these are the residue's own angles: phi about N-CA, and psi about CA-C.
pub spec fn has_angles(model: [Residue], at: Int, pair: Pair) -> Bool {
  0 <= at < model.size
    and stretch_at(model, at) is Stretch {
      previous_c: some(previous_c),
      n: some(n),
      ca: some(ca),
      c: some(c),
      next_n: some(next_n),
    }
    and angles.dihedral(previous_c, n, ca, c) == pair.phi
    and angles.dihedral(n, ca, c, next_n) == pair.psi
}

spec fn is_bad_bond(from: Point?, to: Point?, length: F64) -> Bool {
  from is some(a)
    and to is some(b)
    and identical(length, (b - a).length())
    and not are_bonded(from, to)
}

spec fn is_straight(first: Point?, second: Point?, third: Point?) -> Bool {
  first is some(a) and second is some(b) and third is some(c) and angles.are_in_line(a, b, c)
}

// Whether what a reason says about a residue is true.
pub spec fn has_fault(model: [Residue], at: Int, reason: Reason) -> Bool {
  if not (0 <= at < model.size) { return false }
  Stretch { previous_c, n, ca, c, next_n } = stretch_at(model, at)
  match reason {
    :missing_atoms(atoms) => {
      identical(atoms, model[at].atoms) and (n is none or ca is none or c is none)
    }
    :chain_start => every earlier in 0..at { model[earlier].chain != model[at].chain }
    :chain_end => every later in at + 1..model.size { model[later].chain != model[at].chain }
    :previous_in_other_chain => at > 0 and model[at - 1].chain != model[at].chain
    :next_in_other_chain => at < model.size - 1 and model[at + 1].chain != model[at].chain
    :previous_lacks_c => not is_chain_boundary(model, at) and previous_c is none
    :next_lacks_n => not is_chain_boundary(model, at + 1) and next_n is none
    :broken(:before, length) => is_bad_bond(previous_c, n, length)
    :broken(:n_to_ca, length) => is_bad_bond(n, ca, length)
    :broken(:ca_to_c, length) => is_bad_bond(ca, c, length)
    :broken(:after, length) => is_bad_bond(c, next_n, length)
    :in_a_line =>
      is_straight(previous_c, n, ca) or is_straight(n, ca, c) or is_straight(ca, c, next_n)
  }
}

pub fn measure(model: [Residue], at: Size) -> Measurement {
  require at < model.size

  // No angle is computed across a break.
  claim if result is :measured(_) { is_unbroken_at(model, at) }

  // Where there's no break, only atoms in a line keep a residue off the plot.
  claim if is_unbroken_at(model, at) { result is :measured(_) | :unusable(:in_a_line) }

  // The angles are this residue's own, and the reason for having none is true of it.
  claim if result is :measured(pair) { has_angles(model, at, pair) }
  claim if result is :unusable(reason) { has_fault(model, at, reason) }

  residue = model[at]
  Atoms { n: some(n), ca: some(ca), c: some(c) } =
    residue.atoms else return :unusable(:missing_atoms(residue.atoms))
  if at == 0 { return :unusable(:chain_start) }
  if model[at - 1].chain != residue.chain { return :unusable(:previous_in_other_chain) }
  if at == model.size - 1 { return :unusable(:chain_end) }
  if model[at + 1].chain != residue.chain { return :unusable(:next_in_other_chain) }
  previous_c = model[at - 1].atoms.c else return :unusable(:previous_lacks_c)
  next_n = model[at + 1].atoms.n else return :unusable(:next_lacks_n)

  fault = fault_in(:n_to_ca, n, ca)
    else fault_in(:ca_to_c, ca, c)
    else fault_in(:before, previous_c, n)
    else fault_in(:after, c, next_n)
  if fault is some(reason) { return :unusable(reason) }

  phi = angles.dihedral(previous_c, n, ca, c) else return :unusable(:in_a_line)
  psi = angles.dihedral(n, ca, c, next_n) else return :unusable(:in_a_line)
  :measured(Pair { phi, psi })
}

// Whether the chain runs unbroken from one residue's CA to the next one's.
spec fn is_unbroken_between(previous: Residue, residue: Residue) -> Bool {
  are_bonded(previous.atoms.ca, previous.atoms.c)
    and are_linked(previous, residue)
    and are_bonded(residue.atoms.n, residue.atoms.ca)
}

// Returns the twist about the bond that joins two residues, which is the later one's omega.
pub fn omega_between(previous: Residue, residue: Residue) -> Angle? {
  // It's never computed across a break.
  claim result is none or is_unbroken_between(previous, residue)

  // Anywhere else, it's the twist of these four atoms.
  claim if is_unbroken_between(previous, residue) {
    previous.atoms is Atoms { ca: some(first), c: some(second), .. }
      and residue.atoms is Atoms { n: some(third), ca: some(fourth), .. }
      and result == angles.dihedral(first, second, third, fourth)
  }

  if previous.chain != residue.chain { return none }
  (previous_ca, previous_c) = (try previous.atoms.ca, try previous.atoms.c)
  (n, ca) = (try residue.atoms.n, try residue.atoms.ca)
  is_unbroken = is_bond(previous_ca, previous_c) and is_bond(previous_c, n) and is_bond(n, ca)
  if is_unbroken { angles.dihedral(previous_ca, previous_c, n, ca) } else { none }
}
