"""Writes model.csv and references.csv in the current folder. Both are made up.

Usage: python3 generate.py [--classes] [RESIDUES REFERENCES]
"""
import math
import random
import sys

# Each basin has a weight, a center, a spread along each axis, and the slope of psi against phi.
HELIX = (34, -63, -42, 7, 8, -0.6)
TURN = (13, -88, -8, 15, 13, -0.7)
SHEET = (25, -120, 138, 20, 18, -0.3)
POLYPROLINE = (19, -68, 143, 11, 15, -0.2)
BRIDGE = (2, -105, 75, 22, 25, 0)
LEFT_HANDED = (4.5, 62, 32, 10, 11, -1.1)
GLYCINE = (2, 85, 178, 17, 18, 0.4)
EXTENDED = (1.5, -170, 172, 14, 12, 0)
BASINS = [HELIX, TURN, SHEET, POLYPROLINE, BRIDGE, LEFT_HANDED, GLYCINE, EXTENDED]
NAMES = "ALA ARG ASN ASP CYS GLN GLU HIS ILE LEU LYS MET PHE SER THR TRP TYR VAL".split()

# With --classes, each class has basins of its own.
CLASS_BASINS = {
    "general": [HELIX, TURN, SHEET, POLYPROLINE, BRIDGE, LEFT_HANDED],
    "glycine": [(4, -63, -42, 8, 9, -0.6), (6, 82, 5, 15, 11, -0.9), GLYCINE, EXTENDED,
                (2, -80, 172, 14, 16, 0)],
    "ile-val": [(30, -64, -44, 7, 7, -0.4), (6, -105, -30, 15, 20, 0), (40, -112, 128, 20, 12, 0)],
    "pre-proline": [(6, -56, -42, 7, 8, -0.5), SHEET, POLYPROLINE, (4, -135, 78, 10, 12, 0)],
    "trans-proline": [(4, -60, -28, 8, 9, -1), (6, -65, 148, 9, 11, -0.6)],
    "cis-proline": [(2, -88, 0, 7, 10, -0.8), (8, -74, 158, 9, 10, -0.6)],
}

# The model's faults, by position.
STRAINED = {23: (64, -112), 57: (-48, 62), 58: (-152, -96), 101: (72, -58), 133: (12, 96)}
LEFT_OUT = {40, 41, 42}
WITHOUT_CA = {120}
CHAIN_LENGTH = 90


def draw(rng, basins=BASINS):
    [basin] = rng.choices(basins, [basin[0] for basin in basins])
    _, phi, psi, phi_spread, psi_spread, slope = basin
    offset = rng.gauss(0, phi_spread)
    return basin, phi + offset, psi + slope * offset + rng.gauss(0, psi_spread)


def pooled_residues(rng, count):
    """Yields each residue's name, omega, phi and psi. The name is chosen to suit the angles."""
    for _ in range(count):
        basin, phi, psi = draw(rng)
        name = rng.choice(NAMES)
        if basin is GLYCINE or (basin in (LEFT_HANDED, EXTENDED) and rng.random() < 0.5):
            name = "GLY"
        elif basin is POLYPROLINE and rng.random() < 0.3:
            name = "PRO"
        yield name, 180, phi, psi


def class_residues(rng, count):
    """Yields the same, but the angles are chosen to suit the class."""
    names = rng.choices(NAMES + ["GLY", "PRO"] * 2, k=count + 1)
    for name, following in zip(names, names[1:]):
        if name == "GLY":
            kind = "glycine"
        elif name == "PRO":
            kind = "cis-proline" if rng.random() < 0.2 else "trans-proline"
        elif following == "PRO":
            kind = "pre-proline"
        else:
            kind = "ile-val" if name in ("ILE", "VAL") else "general"
        omega = rng.gauss(0 if kind == "cis-proline" else 180, 5)
        yield name, omega, *draw(rng, CLASS_BASINS[kind])[1:]


def cross(a, b):
    return [a[1] * b[2] - a[2] * b[1], a[2] * b[0] - a[0] * b[2], a[0] * b[1] - a[1] * b[0]]


def unit(v):
    return [x / math.hypot(*v) for x in v]


def add_atom(atoms, length, bend, twist):
    a, b, c = atoms[-3:]
    along = unit([y - x for x, y in zip(b, c)])
    normal = unit(cross([y - x for x, y in zip(a, b)], along))
    bend, twist = math.radians(bend), math.radians(twist)
    atoms.append([
        start + length * (math.sin(bend) * (s * math.cos(twist) + n * math.sin(twist))
                          - math.cos(bend) * forward)
        for start, forward, n, s in zip(c, along, normal, cross(normal, along))
    ])


def write_model(out, residues):
    print("chain,number,name,n_x,n_y,n_z,ca_x,ca_y,ca_z,c_x,c_y,c_z", file=out)
    atoms, previous_psi = [[-0.5, 1.4, 0], [0, 0, 0], [1.5, 0, 0]], 140
    for at, (name, omega, phi, psi) in enumerate(residues):
        phi, psi = STRAINED.get(at, (phi, psi))
        add_atom(atoms, 1.33, 116, previous_psi)
        add_atom(atoms, 1.46, 122, omega)
        add_atom(atoms, 1.52, 111, phi)
        previous_psi = psi
        cells = [f"{x:.3f}" for atom in atoms[-3:] for x in atom]
        if at in WITHOUT_CA:
            cells[3:6] = ["", "", ""]
        chain, number = ("A", at + 1) if at < CHAIN_LENGTH else ("B", at + 1 - CHAIN_LENGTH)
        if at not in LEFT_OUT:
            print(chain, number, name, *cells, sep=",", file=out)


def draw_cells(rng, basins):
    return [f"{(angle + 180) % 360 - 180:.1f}" for angle in draw(rng, basins)[1:]]


def write_references(out, rng, count):
    print("phi,psi", file=out)
    for _ in range(count):
        print(*draw_cells(rng, BASINS), sep=",", file=out)


def write_class_references(out, rng, count):
    print("phi,psi,class", file=out)
    for kind, basins in CLASS_BASINS.items():
        for _ in range(count // len(CLASS_BASINS)):
            print(*draw_cells(rng, basins), kind, sep=",", file=out)


by_class = "--classes" in sys.argv
sizes = [int(argument) for argument in sys.argv[1:] if argument != "--classes"]
residues, references = sizes or [180, 9000 if by_class else 10000]
with open("model.csv", "w") as out:
    write_model(out, (class_residues if by_class else pooled_residues)(random.Random(1), residues))
with open("references.csv", "w") as out:
    (write_class_references if by_class else write_references)(out, random.Random(2), references)
