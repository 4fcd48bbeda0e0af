#!/usr/bin/env python3
"""Checks that no row is lost at the sizes that README.md gives, by repeating the examples."""
import os
import re
import subprocess
from pathlib import Path

CHAIN_COPIES, REFERENCE_COPIES = 5650, 1001  # Just over a million residues and ten million pairs.
examples = Path(__file__).resolve().parent.parent / "examples"


def counts(model, references):
    """Returns the numbers of residues, and then of references, in the summary and the legend."""
    command = [os.environ["PROGRAM"], model, references, "--shares", "50,90", "-o", "plot.svg"]
    subprocess.run(command, check=True)
    svg = Path("plot.svg").read_bytes()
    summary = re.search(rb">([\d,]+ residues: .*?)<", svg)[1]
    legend = svg[svg.index(b'<g id="legend">'):svg.index(b'<g id="lists">')]
    found = [
        re.findall(rb"\d[\d,]*", summary) + re.findall(rb"(\d[\d,]*) residues", legend),
        re.findall(rb"(\d[\d,]*) references", legend),
    ]
    residues, pairs = [[int(number.replace(b",", b"")) for number in each] for each in found]
    assert len(residues) == 6 and len(pairs) == 3
    assert svg.count(b"</title></path>") == residues[1]
    return residues, pairs


header, *rows = (examples / "model.csv").read_text().splitlines(keepends=True)
with open("model.csv", "w") as out:
    out.write(header)
    for copy in range(CHAIN_COPIES):
        out.writelines(f"{copy}{row}" for row in rows)  # Each copy has chains of its own.

header, pairs = (examples / "references.csv").read_text().split("\n", 1)
Path("references.csv").write_text(header + "\n" + pairs * REFERENCE_COPIES)

residues, references = counts(examples / "model.csv", examples / "references.csv")
assert residues[0] == len(rows) and references[-1] == pairs.count("\n")
assert counts("model.csv", "references.csv") == (
    [count * CHAIN_COPIES for count in residues],
    [count * REFERENCE_COPIES for count in references],
)
