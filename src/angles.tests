import vectors { vec3 }

expect from_degrees(180.0) == from_degrees(-180.0)
expect from_degrees(179.996) == -18000
expect from_degrees(179.994) == 17999
expect from_degrees(300.0) == -6000
expect text(-5) == "-0.05"
expect text(from_degrees(-0.001)) == "0.00"

// Looking up the z axis, x turns clockwise to y.
fn twisted_by(angle: Angle) -> [Point; 4] {
  radians = to_degrees(angle).to_radians()
  [
    vec3(1.3, 0.0, -0.5),
    vec3(0.0, 0.0, 0.0),
    vec3(0.0, 0.0, 1.5),
    vec3(1.2 * radians.cos(), 1.2 * radians.sin(), 2.1),
  ]
}

test "a twist is measured the same from either end" (angle: Angle) {
  [a, b, c, d] = twisted_by(angle)
  expect dihedral(a, b, c, d) == angle
  expect dihedral(d, c, b, a) == angle
}

test "moving and turning the atoms keeps the twist" (angle: Angle, turn: Angle, shift: i16) {
  radians = to_degrees(turn).to_radians()
  (sin, cos) = (radians.sin(), radians.cos())
  [a, b, c, d] = twisted_by(angle).map(p => {
    vec3(p.y + F64(shift), p.z * cos - p.x * sin, p.z * sin + p.x * cos - F64(shift))
  }) else panic("there are four atoms")

  expect dihedral(a, b, c, d) == angle
}

test "a mirror image has the opposite twist" (angle: Angle) {
  [a, b, c, d] = twisted_by(angle).map(p => vec3(-p.x, p.y, p.z)) else panic("there are four atoms")
  expect dihedral(a, b, c, d) == wrap(-angle)
}

test "atoms in a line, or in one place, have no twist" {
  [a, b, c, d] = twisted_by(6000)
  expect dihedral(vec3(0.0, 0.001, -1.4), b, c, d) is none
  expect dihedral(a, b, c, vec3(0.0, 0.0, 3.0)) is none
  expect dihedral(a, b, b, d) is none
}

test "a twist is undefined within a degree of a straight line, and no further" {
  [_, b, c, d] = twisted_by(6000)
  (degrees, twist) = each((0.99, none), (1.01, some(6000)), (178.99, some(6000)), (179.01, none))
  a = vec3(1.4 * degrees.to_radians().sin(), 0.0, -1.4 * degrees.to_radians().cos())
  expect dihedral(a, b, c, d) == twist
  expect dihedral(d, c, b, a) == twist
}
