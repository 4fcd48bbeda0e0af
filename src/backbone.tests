import vectors { vec3 }
import ./samples { chain_with, helix_of }

const first = "first in its chain, so it has no phi"
const last = "last in its chain, so it has no psi"
const after_other = "the previous residue is in another chain"
const before_other = "the next residue is in another chain"

fn outcomes(model: [Residue]) -> List<Text> {
  List.filled_by(model.size, at => match measure(model, at) {
    :measured(_) => "ok"
    :unusable(reason) => reason.text()
  })
}

test "a chain gives back the angles that it was built with" (pairs: List<Pair>) {
  model = chain_with(pairs)
  for at in 1..pairs.size - 1 { expect measure(model, at) == :measured(pairs[at]) }
}

test "whatever its shape, a chain breaks on both sides of a residue that's left out" (
  pairs: [Pair; 7],
) {
  var model = chain_with(pairs)
  _ = model.remove(3)
  expect measure(model, 1) == :measured(pairs[1])
  expect measure(model, 2) is :unusable(:broken(:after, _))
  expect measure(model, 3) is :unusable(:broken(:before, _))
  expect measure(model, 4) == :measured(pairs[5])
}

test "the ends of a chain have no pair" {
  expect outcomes(helix_of(1)) == [first]
  expect outcomes(helix_of(2)) == [first, last]
  expect outcomes(helix_of(3)) == [first, "ok", last]
}

test "two chains aren't joined, even if they touch" {
  var model = helix_of(6)
  for edit residue in model[3..] { residue.chain = "B" }
  expect outcomes(model) == [first, "ok", before_other, after_other, "ok", last]
}

test "a chain that's interrupted by another's row doesn't start or end there" {
  var model = helix_of(6)
  model.insert(3, Residue { ..model[0], chain: "B" })
  expect outcomes(model) == [first, "ok", before_other, after_other, after_other, "ok", last]
}

test "a jump in the numbering isn't a break if the bond is there" {
  var model = helix_of(3)
  model[2].number = "40"
  expect outcomes(model) == [first, "ok", last]
}

test "a missing atom only costs the residues that need it" {
  var model = helix_of(5)
  model[2].atoms.ca = none
  expect outcomes(model) == [first, "ok", "missing CA", "ok", last]
  model[2].atoms.n = none
  expect outcomes(model) == [first, "the next residue is missing N", "missing N, CA", "ok", last]
  model[2].atoms.c = none
  expect outcomes(model)[3] == "the previous residue is missing C"
}

test "a bond is from 1 to 2 angstroms long" {
  origin = vec3(0.0, 0.0, 0.0)
  expect fault_in(:after, origin, vec3(each(1.0, 2.0), 0.0, 0.0)) is none
  expect fault_in(:after, origin, vec3(2.01, 0.0, 0.0))?.text()
    == "chain break: its C and the next N are 2.01 Å apart"
  expect fault_in(:n_to_ca, origin, vec3(0.15, 0.0, 0.0))?.text()
    == "too close for a bond: its N and CA are 0.15 Å apart"
}

test "a bond that's only just refused isn't shown with a length that's allowed" {
  origin = vec3(0.0, 0.0, 0.0)
  expect fault_in(:after, origin, vec3(2.004, 0.0, 0.0))?.text()
    == "chain break: its C and the next N are 2.01 Å apart"
  expect fault_in(:after, origin, vec3(0.997, 0.0, 0.0))?.text()
    == "too close for a bond: its C and the next N are 0.99 Å apart"
}

// Three residues whose other bonds are 1.5 angstroms long, with a right angle at each atom.
fn chain_with_bond(bond: Bond, length: F64) -> List<Residue> {
  [before, n_to_ca, ca_to_c, after] =
    Bond.all.map(other => if other == bond { length } else { 1.5 }) else panic("there are four")
  var model = helix_of(3)
  model[0].atoms.c = vec3(0.0, 0.0, -before)
  model[1].atoms = Atoms {
    n: vec3(0.0, 0.0, 0.0),
    ca: vec3(n_to_ca, 0.0, 0.0),
    c: vec3(n_to_ca, ca_to_c, 0.0),
  }

  model[2].atoms.n = vec3(n_to_ca, ca_to_c, after)
  model
}

type Millionths = Int where 1 <= it <= 1_000_000

test "a refused bond is shown with the nearest length that would be refused too" (
  excess: Millionths,
) {
  (bond, scale) = (each(Bond.all), each(1e-6, 1e-8, 1e-15))
  length = each(1.0 - F64(excess) * scale, 2.0 + F64(excess) * scale)
  words = outcomes(chain_with_bond(bond, length))[1].words().list()
  [.., number, "Å", "apart"] = words else panic("the bond is refused")
  shown = number.to_float() else panic("a length is a number")
  expect if length < 1.0 { shown < 1.0 } else { shown > 2.0 }
  for hundredths in 0..400 {
    if 100 <= hundredths <= 200 { continue }
    expect (shown - length).abs() <= (F64(hundredths) / 100.0 - length).abs() + 1e-12
  }
}

test "an atom far from the rest of its residue is a break" {
  var model = helix_of(3)
  model[1].atoms.ca = vec3(each(50.0, 1e308), 0.0, 0.0)
  expect measure(model, 1) is :unusable(:broken(:n_to_ca, _))
}

type PowerOfTen = Int where 0 <= it <= 307

test "a break of any size is shown with its length, or as more than a million angstroms" (
  digits: Millionths,
  power: PowerOfTen,
) {
  bond = each(Bond.all)
  length = (3.0 + F64(digits) * 1e-5) * F64(10).powi(each(power, power % 8))
  reason = outcomes(chain_with_bond(bond, length))[1]
  shown = reason.trim_prefix("chain break: {bond.atoms} are ").trim_suffix(" Å apart")
  if length > 1e6 {
    expect shown == "more than a million"
  } else {
    expect shown.to_float() is some(number) and (number - length).abs() < 0.00501
  }
}

test "a million angstroms is the longest length that's shown" {
  (from, to, shown) = each(
    (0.0, 1e6, "1000000.00"),
    (0.0, 1_000_000.001, "more than a million"),
    (-F64.max_value(), F64.max_value(), "more than a million"),
  )
  expect fault_in(:after, vec3(from, from, 0.0), vec3(to, from, 0.0))?.text()
    == "chain break: its C and the next N are {shown} Å apart"
}

test "a straight chain has no twists" {
  var model = helix_of(3)
  for at, edit residue in model {
    x = 4.5 * F64(at)
    residue.atoms = Atoms {
      n: vec3(x, 0.0, 0.0),
      ca: vec3(x + 1.5, 0.0, 0.0),
      c: vec3(x + 3.0, 0.0, 0.0),
    }
  }

  expect measure(model, 1) == :unusable(:in_a_line)
}

test "one straight corner is enough, even if the other twist is defined" {
  var model = helix_of(3)
  Atoms { n: some(n), ca: some(ca), c: some(c) } = model[1].atoms else panic("a helix is whole")
  if each(true, false) { model[0].atoms.c = n + (n - ca) } else { model[2].atoms.n = c + (c - ca) }

  expect measure(model, 1) == :unusable(:in_a_line)
}

test "a chain gives back the omega that it was built with" (pairs: [Pair; 2], omega: Angle) {
  model = chain_with(pairs, omega)
  expect omega_between(model[0], model[1]) == omega
}

test "there's no omega across a gap, or between chains" (pairs: [Pair; 3]) {
  model = chain_with(pairs)
  expect omega_between(model[0], model[2]) is none
  expect omega_between(model[0], Residue { ..model[1], chain: "B" }) is none
}

test "omega needs its four atoms, and no others" {
  var model = helix_of(2)
  model[0].atoms.n = none
  model[1].atoms.c = none
  expect omega_between(model[0], model[1]) == -18000

  match each(0..4) {
    0 => model[0].atoms.ca = none
    1 => model[0].atoms.c = none
    2 => model[1].atoms.n = none
    else => model[1].atoms.ca = none
  }

  expect omega_between(model[0], model[1]) is none
}

test "a stray CA costs the next residue its omega, but not its phi and psi" {
  (length, is_bonded) = each((0.999, false), (1.0, true), (2.0, true), (2.001, false))
  var model = chain_with_bond(:before, 1.5)
  model[0].atoms.ca = vec3(length, 0.0, -1.5)
  expect omega_between(model[0], model[1]) == if is_bonded { some(0) } else { none }
  expect measure(model, 1) is :measured(_)
}

test "there's no omega if three of its atoms are in a line" {
  var model = chain_with_bond(:before, 1.5)
  model[0].atoms.ca = vec3(0.0, 0.0, -3.0)
  expect omega_between(model[0], model[1]) is none
}
