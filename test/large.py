#!/usr/bin/env python3
"""Plots a large model on the finest grid, reads the SVG as XML, and checks it against the inputs."""
import csv
import math
import os
import re
import subprocess
import sys
from pathlib import Path
from xml.etree import ElementTree

from regions import shaded_cells

BINS, SHARES = 1440, [99.5, 80]
generator = Path(__file__).resolve().parent.parent / "examples" / "generate.py"
subprocess.run([sys.executable, generator, "50000", "500000"], check=True)
command = [os.environ["PROGRAM"], "model.csv", "references.csv", "-o", "plot.svg"]
subprocess.run(command + ["--bins", str(BINS), "--shares", ",".join(map(str, SHARES))], check=True)
svg = ElementTree.parse("plot.svg").getroot()
frame = {name: float(svg.find("*[@id='frame']").get(name)) for name in ["x", "y", "width"]}


def rows(path):
    with open(path) as file:
        return list(csv.DictReader(file))


def atom(row, name):
    return [float(row[f"{name}_{axis}"]) for axis in "xyz"] if row[f"{name}_x"] else None


def twist(*atoms):
    """Measures the chord between the projected end bonds, which the program does another way."""
    u, axis, v = ([q - p for p, q in zip(atoms[i], atoms[j])] for i, j in [(1, 0), (1, 2), (2, 3)])
    for bond in u, v:
        along = sum(p * q for p, q in zip(bond, axis)) / math.hypot(*axis) ** 2
        bond[:] = [p - along * q for p, q in zip(bond, axis)]
    chord = math.dist(*([p / math.hypot(*bond) for p in bond] for bond in (u, v)))
    hand = sum(axis[i] * (u[i - 2] * v[i - 1] - u[i - 1] * v[i - 2]) for i in range(3))
    return math.copysign(math.degrees(2 * math.asin(min(chord / 2, 1))), hand)


def cell_of(pair):
    return tuple((round(angle * 100) + 18000) % 36000 * BINS // 36000 for angle in pair)


# Each region holds its share of the references, and hardly more.
regions = shaded_cells(svg, BINS)
references = [cell_of([float(row["phi"]), float(row["psi"])]) for row in rows("references.csv")]
assert len(regions) == len(SHARES)
for share, cells in zip(SHARES, regions):
    held = 100 * sum(cell in cells for cell in references) / len(references)
    assert share <= held < share + 0.01, (share, held)

# A mark is red just when it's off the shading.
marks, outliers = {}, []
for mark in svg.find("*[@id='marks']"):
    name = mark[0].text.split(": ")[0]
    x, y = map(float, re.match(r"translate\((\S+) (\S+)\)", mark.get("transform")).groups())
    scale = 360 / frame["width"]
    assert name not in marks, name
    marks[name] = [(x - frame["x"]) * scale - 180, 180 - (y - frame["y"]) * scale]
    assert (mark.get("class") == "outlier") == (cell_of(marks[name]) not in regions[0]), name
    if mark.get("class") == "outlier":
        outliers.append(name)

# A residue with five bonded atoms is drawn at its angles, and any other is listed.
model, omitted = rows("model.csv"), []
for at, row in enumerate(model):
    name = f"{row['chain']}:{row['name']} {row['number']}"
    before, after = model[at - 1], model[(at + 1) % len(model)]
    atoms = [atom(before, "c"), atom(row, "n"), atom(row, "ca"), atom(row, "c"), atom(after, "n")]
    if (before["chain"] == row["chain"] == after["chain"] and all(atoms)
            and all(math.dist(a, b) < 2 for a, b in zip(atoms, atoms[1:]))):
        for drawn, expected in zip(marks.pop(name), [twist(*atoms[:4]), twist(*atoms[1:])]):
            assert abs((drawn - expected + 180) % 360 - 180) < 0.00501, (name, drawn, expected)
    else:
        omitted.append(name)

listed = [line.text.split(": ")[0] for line in svg.find("*[@id='lists']") if not line.get("class")]
assert not marks and outliers and omitted
assert listed == outliers + omitted
