#!/usr/bin/env python3
"""Plots a large model by class, and compares each panel with a plot of its references alone."""
import csv
import os
import subprocess
import sys
from pathlib import Path
from xml.etree import ElementTree

CLASSES = ["general", "glycine", "ile-val", "pre-proline", "trans-proline", "cis-proline"]
SHARES = ["50%", "90%", "98%", "99.8%"]
generator = Path(__file__).resolve().parent.parent / "examples" / "generate.py"
subprocess.run([sys.executable, generator, "--classes", "50000", "180000"], check=True)


def run(references, *options):
    """Returns the listing's rows, the picture and the lines on standard error."""
    command = [os.environ["PROGRAM"], "model.csv", references, *options]
    listing, plot = (
        subprocess.run(command + more, check=True, capture_output=True, encoding="utf-8")
        for more in [["--csv"], []]
    )
    rows = list(csv.DictReader(listing.stdout.splitlines()))
    return rows, ElementTree.fromstring(plot.stdout), plot.stderr.splitlines()


def shading(element):
    return [path.attrib for path in element.findall(".//*[@class='region']")]


def label(row):
    return f"{row['chain']}:{row['name']} {row['number']}"


def describe(row):
    return f"{label(row)}: φ {row['phi']}°, ψ {row['psi']}°"


rows, svg, messages = run("references.csv", "--classes")
panels = svg.findall("*[@class='panel']")
assert [panel[0].text for panel in panels] == CLASSES
ids = [element.get("id") for element in svg.findall(".//*[@id]")]
assert len(ids) == len(set(ids))

header, *references = Path("references.csv").read_text().splitlines()
for kind, panel in zip(CLASSES, panels):
    own_references = [line for line in references if line.endswith(f",{kind}")]
    Path("alone.csv").write_text("\n".join([header] + own_references))
    alone_rows, alone_svg, _ = run("alone.csv")
    assert shading(panel) == shading(alone_svg), kind
    for row, alone in zip(rows, alone_rows, strict=True):
        assert row["class"] != kind or alone.items() <= row.items(), (row, alone)

    own = [row for row in rows if row["class"] == kind]
    marks = [(mark[0].text, mark.get("class")) for mark in panel.find(f"*[@id='{kind}-marks']")]
    assert sorted(marks) == sorted((describe(row), row["status"]) for row in own), kind

    # The model is like its references, so about 0.2% of each class should be named.
    assert sum(row["status"] == "outlier" for row in own) < 0.005 * len(own), kind

outliers = [f"{describe(row)} ({row['class']})" for row in rows if row["status"] == "outlier"]
omitted = [f"{label(row)}: {row['reason']}" for row in rows if row["status"] == "not plotted"]
listed = [line.text for line in svg.find("*[@id='lists']") if not line.get("class")]
assert listed == outliers + omitted


def total(name, count):
    plotted = len(rows) - len(omitted)
    hundredths = (20000 * count + plotted) // (2 * plotted)
    return f"{name}: {hundredths / 100:.2f}% of the plotted residues ({count:,} of {plotted:,})"


totals = [total(f"Within {share}", sum(row["region"] in SHARES[:at + 1] for row in rows))
          for at, share in enumerate(SHARES)]
assert messages[1:] == totals + [total("Outliers", len(outliers))], messages
assert [note.text for note in svg.findall("*[@class='note']")] == messages
