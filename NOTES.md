# Notes

## Rules that must always hold
1. No angle is computed across a break in the chain. That includes omega.
2. Phi, psi and omega have the size and the sign that every other structure program gives them.
3. Opposite edges of the plot are the same place. So a reference near one edge counts at the other,
   and references written 360° apart give the same results.
4. A shaded region holds at least the share of the references that I chose, and no higher density
   level would.
5. A residue is called an outlier exactly when its mark is outside the shading of its own panel.
6. Every residue is either plotted once or listed with a reason, and every outlier is named. No row
   of an accepted table, whether a residue or a reference, is hidden inside another.
7. With `--classes`, a residue is plotted in its own class's panel, and judged by that class's
   references alone. Changing another class's never changes its verdict, or its panel's shading.
8. My input files are never overwritten or added to, whether by a result, a summary, a warning or a
   message about a file. `--with-csv` never saves its CSV over coordinates, even if they were read
   through a pipe.
9. After a successful run with `--with-csv`, the picture and the CSV are, byte for byte, what two
   separate runs would have made.
10. I'm warned exactly when the rules for warnings say so, with the right counts. The picture shows
    each warning whole, in the same words as standard error, and none changes an angle, a region or
    a verdict.
11. A bond that's refused for its length is never shown with a length from 1.00 to 2.00 Å.

## Other rules

### The tables and the options
- A whole table is refused, with the line, for a cell that isn't a number, an atom with only some of
  its coordinates, a repeated chain and number (as with alternate conformations), or no rows. So is
  one that repeats a column that's used, or has a stray quote or a row of the wrong length.
- A line break in a cell is an LF or a CR. It's reported before the row's other mistakes, except for
  a quote that's never closed, or has text after it.
- A reference angle of 360° or more, either way, is refused, since programs write 360 or 999 for an
  undefined angle.
- A reference's angle counts as empty if it's blank. A skipped row's class isn't checked.
- A share is above 0 and up to 100, with at most two decimals. Their order and repeats don't matter.

### Angles and breaks
- Twists are rounded to 0.01° as references are, before they're printed, drawn or judged. 180° is
  written as -180°, and is drawn on the left or bottom edge.
- Rows aren't sorted, and a cyclic peptide's ends aren't joined. Where the chain changes, the reason
  is that the neighbor is in another chain.
- A jump in the numbering isn't a break. The atoms decide.
- A refused length that would round to 2.00 Å is printed as 2.01, and one that would round to 1.00 Å
  as 0.99. One above 1,000,000 Å is given as "more than a million Å".
- A residue with only one of its two angles isn't plotted, and neither angle is reported. If it has
  several faults, one is given.

### Regions
- A point on the line between two cells belongs to the one on its right, or above it.
- A share counts the reference pairs themselves, and not the volume under the smoothed density.
- Cells of equal density are shaded together, so a region may hold more than its share. The legend
  gives the real counts.

### Warnings and totals
- Each warning has its own line. In the picture, they're below the panels and above the lists.
- The warning of radians includes its limit of 6.3°. It goes by the angles as they're judged, so
  6.304° and 355° are both within it.
- If several regions for shares below 100% hold every reference, the warning names the smallest.
- A reference that's judged by the others alone is held to the largest region's level as it's drawn.
- A percentage that's worked out for a warning or a total has two decimals, with halves rounded up.
  Counts have commas, as in 1,234.

### The picture
- Glycine (GLY or G) is a triangle, and proline (PRO or P) is a square.
- An outlier with no room for a label beside it is still named in the list, and by its tooltip.
- The picture is 1,100 pixels wide, or 2,200 with two panels or more, unless a long title, name or
  warning needs more. A class's panel is as large as the single plot, and has its own legend. The
  panels move apart if a legend needs the room.
- A class with references has a panel and warnings even if the model has no such residue. A class
  without any leaves no gap among the panels.
- In the list of outliers, the class follows the angles, in parentheses.

### Saving
- With `--with-csv`, a picture that's named just `.svg` has the CSV `.csv`.
- The CSV's name comes from `-o` as it was typed, even if that's a symbolic link. A symbolic link at
  the CSV's name is followed, as one at the picture's is.
- If a symbolic link makes the CSV and the picture one file, and that's missing or may be replaced,
  the picture is saved and stays, and the CSV counts as one that can't be written. So does a link
  that loops. A link into a folder that can't be entered counts as a file that can't be read.
- The file at the CSV's name is looked at after the inputs are read, and again just before the CSV
  is saved. One that appears in between is kept too, with exit code 2, but the picture stays.
- A run that can't write one of its files gives no summary, totals or warnings.
