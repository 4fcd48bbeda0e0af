# Notes

## Open questions
- **Is a jump in the numbering a break?** The spec doesn't say what a break is. Here the atoms
  decide, since some numbering schemes skip numbers along an unbroken chain.
- **Should glycine and proline have references of their own?** Other validation tools give them
  some. The spec has one grid, so every residue is judged by it, and glycines are often named.
- **What is a region's share a share of?** Here it's the reference pairs themselves, and not the
  volume under the smoothed density.

## Rules that must always hold
1. No angle is computed across a break in the chain.
2. Phi and psi have the size and the sign that every other structure program gives them.
3. Opposite edges of the plot are the same place, so a reference near one edge counts at the other.
4. A shaded region holds at least the share of the references that I chose, and no higher density
   level would.
5. A residue is called an outlier exactly when its mark is outside the shading that's drawn.
6. Every residue is either plotted once or listed with a reason, and every outlier is named.
7. My input files are never overwritten.
