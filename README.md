# rama

Makes a Ramachandran plot of a protein model, as an SVG picture. It computes phi and psi from the
backbone atoms, smooths your reference angles on a grid whose opposite edges are joined, and shades
the densest regions that hold chosen shares of them. A residue off the shading is an outlier, and is
drawn in red and named. A residue that can't be plotted is listed below the plot, with the reason.

    stet build    # writes tmp/main
    tmp/main examples/model.csv examples/references.csv -o tmp/plot.svg
    tmp/main examples/model.csv examples/references.csv --shares 90,98 --smoothing 10 --csv

The examples are made up, by examples/generate.py. Don't judge a real model by those references.

| Option | What it does | Default |
|-|-|-|
| `-o FILE` | Saves the result | It's printed |
| `--csv` | Makes a table of each residue's angles and verdict, in place of the picture | |
| `--title TEXT` | Sets the picture's heading | Ramachandran plot |
| `--shares LIST` | The percentages of the references to shade | 50,90,98,99.8 |
| `--smoothing DEGREES` | The standard deviation of the Gaussian, from 0 to 180 | 8 |
| `--bins N` | The number of cells along each side, from 1 to 1440 | 360 |

A summary goes to standard error. The exit code is 0 even if there are outliers, 1 for a mistake in
a table, 2 for a wrong option or an unreadable file, and 3 if the result couldn't be written.

## The tables
Both have a header, and cells separated by commas, tabs or semicolons. Columns may be in any order,
and extra ones are ignored.

**The model** has a row for each residue, in chain order, with N, CA and C in ångströms. `chain` is
optional, and `number` may have an insertion code. For a missing atom, leave its three cells empty.

    chain,number,name,n_x,n_y,n_z,ca_x,ca_y,ca_z,c_x,c_y,c_z
    A,1,THR,17.047,14.099,3.625,16.967,12.784,4.338,15.685,12.755,5.133
    A,2,THR,15.115,11.555,5.265,13.856,11.469,6.066,14.164,10.785,7.379
    A,3,CYS,13.488,11.241,8.417,,,,12.269,10.431,10.323

The chain breaks where `chain` changes, where an atom is missing, and where two atoms that should be
bonded aren't 1 to 2 Å apart.

**The references** are in degrees, from -180 to 180 or from 0 to below 360. The default shares need
a few thousand. With only a handful, the regions shrink to specks, and the command warns you.

    phi,psi
    -63.1,-42.5
    -120.4,138.0

## What's proved, and what's tested
These are proved, for any residues and references once they've been read:
- Every residue gets one verdict. It's never given angles beside a break, and elsewhere it's only
  left out with the reason that its atoms are in a line.
- Each chosen share has a region that holds at least that share of the references, and no higher
  density level would.
- An outlier is in no region, and any other plotted residue is in the region that it's given.
- The cells that are picked for shading are exactly those in which a residue counts as inside.
- Smoothing one row or column weighs each cell by its distance the shorter way around.

These are only tested:
- The angles' values and signs, on chains built to known angles and on a piece of crambin.
- The Gaussian's weights and the finished grid, against a direct sum, and by sliding the references
  over the edges.
- The SVG's text: that each residue is drawn once or listed, that each outlier is named, and that a
  mark is red just when it's off the shading. test/large.py checks this on 50,000 residues.
- Reading the tables, writing the CSV, placing the labels, and refusing to overwrite an input.

Indexes and overflow are checked at run time where they aren't proved. A million residues and ten
million references take about 4 seconds and 1 GB, or 10 seconds on the finest grid.
