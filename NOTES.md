# Notes

## Open questions
- **Should a bond that's exactly at a limit always be allowed?** Lengths are worked out in binary, so
  atoms at x = 2.009 and 4.009 come out a hair over 2 Å apart. They're a break, shown as 2.01 Å.
  Allowing for that would change a verdict.

## Rules that must always hold
1. No angle is computed across a break in the chain.
2. Phi and psi have the size and the sign that every other structure program gives them.
3. Opposite edges of the plot are the same place, so a reference near one edge counts at the other.
4. A shaded region holds at least the share of the references that I chose, and no higher density
   level would.
5. A residue is called an outlier exactly when its mark is outside the shading that's drawn.
6. Every residue is either plotted once or listed with a reason, and every outlier is named.
7. My input files are never overwritten or added to.
8. I'm warned exactly when the rules for warnings say so, with the right counts, and the picture
   shows each warning whole, in the same words as standard error.
9. A warning never changes an angle, a region or a verdict.
10. A bond that's refused for its length is never shown with a length from 1.00 to 2.00 Å.

## Other rules
- Angles are rounded to 0.01° before they're printed, drawn or judged. 180° is written as -180°, and
  is drawn on the left or bottom edge.
- A point on the line between two cells belongs to the one on its right, or above it.
- A share counts the reference pairs themselves, and not the volume under the smoothed density.
- Cells of equal density are shaded together, so a region may hold more than its share. The legend
  gives the real counts.
- Neighbors are adjacent rows. Rows aren't sorted, and a cyclic peptide's ends aren't joined.
  Where the chain changes, the reason is that the neighbor is in another chain.
- A jump in the numbering isn't a break. The atoms decide.
- A refused length that would round to 2.00 Å is printed as 2.01, and one that would round to 1.00 Å
  as 0.99.
- A residue with only one of its two angles isn't plotted, and neither angle is reported. If it has
  several faults, one is given.
- A twist is undefined if three of its atoms are within about 1° of a straight line.
- A whole table is refused, with the line, for a cell that isn't a number, an atom with only some of
  its coordinates, a repeated chain and number (as with alternate conformations), or no rows. So is
  one that repeats a column that's used, or has a stray quote or a row of the wrong length.
- A reference angle of 360° or more, either way, is refused, since programs write 360 or 999 for an
  undefined angle.
- A share is above 0 and up to 100, with at most two decimals. Their order and repeats don't matter.
- Each warning has its own line on standard error, after the summary, and in the picture. None
  changes the exit code.
- The first warning is of radians, if both angles of every reference are within 6.3° of zero, that
  limit included. It goes by the angles as they're judged, so 6.304° and 355° are both within it.
- There's a warning if the region for a share below 100% holds every reference. It names the
  smallest such share, and blames too few references, too little smoothing or too few bins.
- Otherwise, unless the whole plot is shaded, each reference is judged by the others alone. It's an
  outlier if its cell's density, less its own weight, is below the largest region's level as drawn.
  There's a warning if those are more than twice the percentage that the largest share leaves out,
  and more than 0.1% of the references. Its percentage has two decimals, with halves rounded up.
- Glycine (GLY or G) is a triangle, and proline (PRO or P) is a square. The one grid judges both.
- An outlier with no room for a label beside it is still named in the list, and by its tooltip.
- The picture is 1,100 pixels wide, unless a long title, name or warning needs more.
- In the CSV, `region` is the smallest share whose region holds the residue.
