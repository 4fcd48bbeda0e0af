import ./samples

fn class_of(name: Str, omega: Angle?, next_name: Str) -> Class {
  residue = samples.helix_of(1)[0]
  classify(Residue { ..residue, name }, omega, Residue { ..residue, name: next_name })
}

test "a glycine is a glycine, even before a proline" (omega: Angle?) {
  expect class_of(each("GLY", "Gly", "G", "g"), omega, each("ALA", "PRO")) == :glycine
}

test "a proline is cis only if its omega is above -90 degrees and below 90" {
  (name, next) = (each("PRO", "pro", "P", "p"), each("ALA", "PRO"))
  for omega in [-8999, 0, 8999] { expect class_of(name, omega, next) == :cis_proline }
  for omega in [-18000, -9000, 9000, 17999] { expect class_of(name, omega, next) == :trans_proline }
  expect class_of(name, none, next) == :trans_proline
}

test "any other residue before a proline is pre-proline" (omega: Angle?) {
  expect class_of(each("ALA", "ILE", "V"), omega, each("PRO", "Pro", "p")) == :pre_proline
}

test "isoleucine and valine share a class, and the rest are general" (omega: Angle?) {
  next = each("ALA", "GLY", "VAL", "HYP")
  for name in "ILE i Val V".words() { expect class_of(name, omega, next) == :ile_val }
  for name in "ALA LEU MSE HYP GLN PHE".words() { expect class_of(name, omega, next) == :general }
}
