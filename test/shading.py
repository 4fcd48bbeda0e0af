#!/usr/bin/env python3
"""Works out every shaded cell and the warnings by a direct sum, and compares the built program's."""
import csv
import math
import os
import subprocess
from collections import Counter
from fractions import Fraction
from pathlib import Path
from xml.etree import ElementTree

from regions import shaded_cells

examples = Path(__file__).resolve().parent.parent / "examples"
with open(examples / "references.csv") as file:
    example_pairs = [(row["phi"], row["psi"]) for row in csv.DictReader(file)]


def densities(cells, bins, smoothing):
    """Stamps a Gaussian around each reference, where the program smooths rows and then columns."""
    steps = range(-(bins // 2), (bins + 1) // 2)
    weights = [(step, round(65536 * math.exp(-(step * 360 / bins / smoothing) ** 2 / 2)))
               for step in steps]
    weights = [(step, weight) for step, weight in weights if weight]
    grid = [[0] * bins for _ in range(bins)]
    for (x, y), count in Counter(cells).items():
        across = [((x + step) % bins, weight * count) for step, weight in weights]
        for step, weight in weights:
            row = grid[(y + step) % bins]
            for column, amount in across:
                row[column] += amount * weight
    return grid


def sparse_warning(falling, level):
    """Returns the warning that counts the references the others alone leave below the level."""
    outliers, total = sum(density - 65536 ** 2 < level for density in falling), len(falling)
    hundredths = math.floor(Fraction(10000 * outliers, total) + Fraction(1, 2))
    return (f"Warning: judged by the others alone, {hundredths / 100:.2f}% of the references "
            f"({outliers:,} of {total:,}) are outliers, so there are too few of them or too little "
            "smoothing")


def check(pairs, options, bins, smoothing, shares, is_warned):
    Path("references.csv").write_text("phi,psi\n" + "".join(f"{a},{b}\n" for a, b in pairs))
    command = [os.environ["PROGRAM"], examples / "model.csv", "references.csv", "-o", "plot.svg"]
    command += options.split()
    run = subprocess.run(command, check=True, capture_output=True, encoding="utf-8")
    svg = ElementTree.parse("plot.svg")
    regions = shaded_cells(svg, bins)

    cells = [tuple(math.floor((Fraction(angle) + 180) % 360 * bins / 360) for angle in pair)
             for pair in pairs]
    grid = densities(cells, bins, smoothing)
    falling = sorted((grid[y][x] for x, y in cells), reverse=True)
    levels = [falling[math.ceil(Fraction(share) * len(cells) / 100) - 1] for share in shares]
    assert len(regions) == len(shares)
    for share, level, drawn in zip(shares, levels, reversed(regions)):
        expected = {(x, y) for y, row in enumerate(grid) for x in range(bins) if row[x] >= level}
        assert drawn == expected, (options, share, sorted(drawn ^ expected)[:5])

    warnings = [sparse_warning(falling, levels[-1])] if is_warned else []
    assert run.stderr.splitlines()[1:] == warnings, (options, run.stderr, warnings)
    assert [note.text for note in svg.findall("*[@id='lists']/*[@class='note']")] == warnings

    # The references have to reach all four edges, or this wouldn't test that they're joined.
    assert all(any(grid[edge]) and any(row[edge] for row in grid) for edge in [0, -1])


# The defaults are the ones that README.md gives, and its first example has enough references.
defaults = 360, 8, ["50", "90", "98", "99.8"]
check(example_pairs, "", *defaults, is_warned=False)
check(example_pairs[:1000], "", *defaults, is_warned=True)

few = example_pairs[:300]
check(few, "--bins 1440 --smoothing 3.5 --shares 100,75", 1440, 3.5, ["75", "100"], is_warned=True)
check(few, "--bins 101 --smoothing 180 --shares 0.01,60", 101, 180, ["0.01", "60"], is_warned=False)
