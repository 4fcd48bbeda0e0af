#!/usr/bin/env python3
"""Checks that no row is lost at the sizes that README.md gives, by repeating the examples."""
import os
import re
import subprocess
from pathlib import Path

CHAIN_COPIES = 5650  # Just over a million residues.
examples = Path(__file__).resolve().parent.parent / "examples"


def counts(model, references, options, panels):
    """Returns the numbers of residues, and then of references, in the summary and the legends."""
    command = [os.environ["PROGRAM"], model, references, "--shares", "50,90", "-o", "plot.svg"]
    subprocess.run(command + options + ["--with-csv"], check=True)
    svg = Path("plot.svg").read_bytes()
    summary = re.search(rb">([\d,]+ residues: .*?)<", svg)[1]
    legend = b"".join(re.findall(rb'legend">.*?</g>', svg, re.DOTALL))
    found = [
        re.findall(rb"\d[\d,]*", summary) + re.findall(rb"(\d[\d,]*) residue", legend),
        re.findall(rb"(\d[\d,]*) references", legend),
    ]
    residues, pairs = [[int(number.replace(b",", b"")) for number in each] for each in found]
    assert len(residues) == 4 + 2 * panels and len(pairs) == 3 * panels
    assert svg.count(b"</title></path>") == residues[1]
    listing = Path("plot.csv").read_bytes()
    assert listing.count(b"\n") == 1 + residues[0] and listing.count(b",outlier,") == residues[2]
    return residues, pairs


def check(folder, reference_copies, options, panels):
    header, *rows = (folder / "model.csv").read_text().splitlines(keepends=True)
    with open("model.csv", "w") as out:
        out.write(header)
        for copy in range(CHAIN_COPIES):
            out.writelines(f"{copy}{row}" for row in rows)  # Each copy has chains of its own.

    header, pairs = (folder / "references.csv").read_text().split("\n", 1)
    Path("references.csv").write_text(header + "\n" + pairs * reference_copies)

    residues, references = counts(folder / "model.csv", folder / "references.csv", options, panels)
    assert residues[0] == len(rows) and sum(references[2::3]) == pairs.count("\n")
    assert counts("model.csv", "references.csv", options, panels) == (
        [count * CHAIN_COPIES for count in residues],
        [count * reference_copies for count in references],
    )


# Each has just over ten million pairs.
check(examples, 1001, [], panels=1)
check(examples / "classes", 1112, ["--classes"], panels=6)
