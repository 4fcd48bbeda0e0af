# Notes

## Open questions
- **Is a jump in the numbering a break?** The spec doesn't say what a break is. Here the atoms
  decide, since some numbering schemes skip numbers along an unbroken chain.
- **Should glycine and proline have references of their own?** Other validation tools give them
  some. The spec has one grid, so every residue is judged by it, and glycines are often named.
- **What is a region's share a share of?** Here it's the reference pairs themselves, and not the
  volume under the smoothed density. Each reference adds to its own cell, so a region holds less of
  a new model than of the references. With residues drawn just as the references are, the 99.8%
  region leaves out 3.6% of them for 500 references, 0.7% for 3,000 and 0.2% for 30,000. Judging
  each reference by the others alone should correct that, but would change rule 4.
- **Should more sets of references get a warning?** There's none for 500 references, for three with
  `--shares 100`, or for angles in radians, which make nearly every residue an outlier. The spec
  gives no least number and no unit.
- **Should rows that aren't adjacent ever be joined?** Here they aren't, so a table that mixes its
  chains' rows, or a cyclic peptide, has residues listed that could have been plotted.

## Rules that must always hold
1. No angle is computed across a break in the chain.
2. Phi and psi have the size and the sign that every other structure program gives them.
3. Opposite edges of the plot are the same place, so a reference near one edge counts at the other.
4. A shaded region holds at least the share of the references that I chose, and no higher density
   level would.
5. A residue is called an outlier exactly when its mark is outside the shading that's drawn.
6. Every residue is either plotted once or listed with a reason, and every outlier is named.
7. My input files are never overwritten or added to.

## Other rules
- Angles are rounded to 0.01° before they're printed, drawn or judged. 180° is written as -180°, and
  is drawn on the left or bottom edge.
- A point on the line between two cells belongs to the one on its right, or above it.
- Cells of equal density are shaded together, so a region may hold more than its share. The legend
  gives the real counts.
- Neighbors are adjacent rows. Rows aren't sorted, and a cyclic peptide's ends aren't joined.
  Where the chain changes, the reason is that the neighbor is in another chain.
- A residue with only one of its two angles isn't plotted, and neither angle is reported. If it has
  several faults, one is given.
- A twist is undefined if three of its atoms are within about 1° of a straight line.
- A whole table is refused, with the line, for a cell that isn't a number, an atom with only some of
  its coordinates, a repeated chain and number (as with alternate conformations), or no rows. So is
  one that repeats a column that's used, or has a stray quote or a row of the wrong length.
- A reference angle of 360° or more, either way, is refused, since programs write 360 or 999 for an
  undefined angle.
- A share is above 0 and up to 100, with at most two decimals. Their order and repeats don't matter.
- There's a warning, in the picture too, if the region for a share below 100% holds every reference.
- Glycine (GLY or G) is a triangle, and proline (PRO or P) is a square.
- An outlier with no room for a label beside it is still named in the list, and by its tooltip.
- The picture is 1,100 pixels wide, unless a long title or name needs more.
- In the CSV, `region` is the smallest share whose region holds the residue.
