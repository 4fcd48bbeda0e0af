# rama

rama is a command that helps structural biologists check a protein model. It draws the model's
Ramachandran plot as an SVG picture, and names the residues whose shape is unusual.

A protein is a chain of residues, and each has three backbone atoms: N, CA and C. The chain's twist
about a residue's N-CA bond is called phi (φ), and its twist about the CA-C bond is psi (ψ). Real
proteins keep to a few combinations of the two, so a residue far from those may be a mistake.

You give rama the atoms' positions, and a set of references, which are pairs of phi and psi from
structures that you trust. It plots each residue with phi across and psi up. Beneath those marks, it
shades the densest regions that hold chosen shares of the references, after smoothing them on a grid
whose opposite edges are joined. A residue that's off the shading is an outlier.

## Making a plot
From the project's top folder, build the command as tmp/main, and give it a model and references.

    stet build
    tmp/main examples/model.csv examples/references.csv -o tmp/plot.svg

It saves the picture, and prints a summary on standard error, followed by any warnings.

    177 residues: 170 plotted, including 9 outliers, and 7 not plotted

Open tmp/plot.svg in a browser. Each outlier is drawn in red and named. A residue that can't be
plotted, such as one at the end of a chain, is listed below the plot with the reason.

The examples are made up, by examples/generate.py. Don't judge a real model by those references.

## The two input tables
Both have a header, and cells separated by commas, tabs or semicolons. Columns may be in any order,
and extra ones are ignored. A cell may be quoted, but a table is refused if any cell holds a line
break, even in the header or an extra column. Two ditto marks (`"`) would otherwise hide the rows
between them. That refuses a real note of two lines too, so put it on one.

**The model** has a row for each residue, in chain order, with N, CA and C in ångströms. `chain` is
optional, and `number` may have an insertion code. For a missing atom, leave its three cells empty.

    chain,number,name,n_x,n_y,n_z,ca_x,ca_y,ca_z,c_x,c_y,c_z
    A,1,THR,17.047,14.099,3.625,16.967,12.784,4.338,15.685,12.755,5.133
    A,2,THR,15.115,11.555,5.265,13.856,11.469,6.066,14.164,10.785,7.379
    A,3,CYS,13.488,11.241,8.417,,,,12.269,10.431,10.323

Keep each chain's rows together, since a residue's neighbors are the rows above and below it. The
chain breaks where `chain` changes, where an atom is missing, and where two atoms that should be
bonded aren't 1 to 2 Å apart. A residue needs only its own three atoms, the C before them and the N
after them, so a missing CA doesn't cost its neighbors their angles.

**The references** are in degrees, from -180 to 180 or from 0 to below 360. Each is brought into
the range from -180 to 180, and then rounded to 0.01°, with halves away from zero. So -63.005 and
296.995 are both -63.01°. That's exact for up to twelve decimals.

The default options need about ten thousand references or more. With fewer, or with less smoothing,
more ordinary residues are called outliers than the largest share suggests, and with only a handful
the regions shrink to specks.
A row whose phi and psi are both empty is skipped, so the results of `--csv` can be references.

    phi,psi
    -63.1,-42.5
    -120.4,138.0

## Options
| Option | What it does | Default |
|-|-|-|
| `-o FILE` | Saves the result | It's printed |
| `--csv` | Lists each residue's angles and verdict as CSV, in place of the picture | |
| `--with-csv` | Saves that CSV too, beside the picture. It needs `-o`, and can't be used with `--csv` | |
| `--classes` | Judges each class of residue by its own references, in its own panel | |
| `--title TEXT` | Sets the picture's heading | Ramachandran plot |
| `--shares LIST` | The percentages of the references to shade | 50,90,98,99.8 |
| `--smoothing DEGREES` | The standard deviation of the Gaussian, from 0 to 180 | 8 |
| `--bins N` | The number of cells along each side, from 1 to 1440 | 360 |

## The results as CSV
With `--csv`, you get a row for each residue, in the model's order.

    tmp/main examples/model.csv examples/references.csv --csv

Here are its header and three of its rows.

    chain,number,name,phi,psi,status,region,reason
    A,1,ILE,,,not plotted,,"first in its chain, so it has no phi"
    A,2,PHE,-62.46,-51.37,inside,50%,
    A,11,GLY,40.55,159.97,outlier,,

| Column | What it holds |
|-|-|
| `chain`, `number`, `name` | The residue, as the model gives it |
| `phi`, `psi` | Its angles in degrees, from -180 to below 180, if it has both |
| `status` | Its verdict, which is `inside`, `outlier` or `not plotted` |
| `region` | The smallest share whose region holds it, if it's inside |
| `reason` | Why it isn't plotted, if it isn't |
| `class`, `omega` | Its class, and its omega in degrees. Only `--classes` adds these two |

With `--with-csv`, one run makes both results. This saves tmp/plot.svg, and then tmp/plot.csv.

    tmp/main examples/model.csv examples/references.csv -o tmp/plot.svg --with-csv

A final `.svg`, in any letter case, is changed to `.csv`, and any other name has `.csv` added, so
`-o round3.2` gives round3.2.csv. The CSV never takes another name.

## Classes
With `--classes`, each class of residue has its own references, grid, regions, warnings and panel.
This example has all six. Its 1,500 references for each are too few for the default 99.8%.

    tmp/main examples/classes/model.csv examples/classes/references.csv --classes \
      --shares 50,90,98,99.5 -o tmp/classes.svg

Totals then follow the summary, before any warnings.

    177 residues: 170 plotted, including 6 outliers, and 7 not plotted
    Within 50%: 44.71% of the plotted residues (76 of 170)
    Within 90%: 82.35% of the plotted residues (140 of 170)
    Within 98%: 95.29% of the plotted residues (162 of 170)
    Within 99.5%: 96.47% of the plotted residues (164 of 170)
    Outliers: 3.53% of the plotted residues (6 of 170)

In those totals, each residue counts by its own class's regions, and a share includes the smaller
ones. A residue with phi and psi takes the first class that fits, with names in any letter case:

| Class | Residues |
|-|-|
| `glycine` | GLY or G |
| `cis-proline` | PRO or P, with omega above -90° and below 90° |
| `trans-proline` | Any other proline |
| `pre-proline` | Those whose next row is a proline |
| `ile-val` | ILE, I, VAL or V |
| `general` | The rest |

Omega is the twist of the previous CA, the previous C, and the residue's N and CA. There's none if
that previous CA is missing or isn't 1 to 2 Å from its C, or if three of the atoms are in a line.

The references need a `class` column with those names, in any letter case. A residue whose class has
no references isn't plotted. The CSV gains the columns `class` and `omega`.

**To make references from models that you trust,** join their results under one header. A residue
that only lacks references keeps its angles and its class, so one made-up reference is enough to
start. Put your own models in place of the two examples here.

    printf 'phi,psi,class\n-63,-42,general\n' > tmp/seed.csv
    for model in examples/model.csv examples/classes/model.csv; do
      tmp/main "$model" tmp/seed.csv --classes --csv
    done | awk 'NR == 1 || !/^chain,number,/' > tmp/references.csv

Every row with angles counts, whatever its status, so ignore these runs' verdicts and warnings. But
look for messages that begin with `rama:`. A model that's refused is left out of the references, and
the loop goes on without it.

## Warnings
Each is on standard error and in the picture, and none changes an angle, a region or a verdict. With
`--classes`, each is about one class's references, and begins like `Warning (glycine):`.
- **The references may be in radians,** if every angle is within 6.3° of zero. Nothing is converted.
- **A region for a share below 100% holds every reference,** so there are too few of them, too
  little smoothing or too few bins to place its edge.
- **Too many references are outliers when each is judged by the others alone,** that is, with its
  own weight taken off its cell. Sound residues are likely to be called outliers about as often. Too
  many is more than twice what the largest share leaves out, and more than 0.1%. This isn't given
  beside the warning above, or when the whole plot is shaded.

## Exit codes, and the files that are kept
The exit code is 0 even if there are outliers or warnings. It's 1 for a mistake in a table, 2 for a
wrong option, an unreadable file or an output that's one of the inputs or mustn't be replaced, and 3
if a result couldn't be written. If standard error is sent to one of the inputs, as with
`2>> model.csv`, the exit code is 2, and nothing is printed or saved.

`--with-csv` puts its CSV over a file only if that's empty, or is an earlier result: one whose first
line is, byte for byte, a header that `--csv` prints, with or without `--classes`. So a result that
a spreadsheet has saved again with CR LF or a byte-order mark is kept, since it may hold your edits.
Any other file is kept too, even through a link, and so is an input, or a file that can't be read.
With the model in model.csv, `-o model.svg --with-csv` is refused with exit code 2, even if the
model is read through a pipe.

That saves neither file, and nor does a wrong option or a mistake in an input. If the CSV can't be
written, as when a folder or a pipe has its name, the new picture stays, and any CSV beside it may
be an earlier run's.

## Limits
These can affect what a plot tells you:
- Repeated references, as from identical chains, can silence the warning that there are too few. One
  row in degrees can silence the warning of radians.
- Shares are percentages with a decimal point, so `99,8` is two shares, 99% and 8%.
- Very few bins or very much smoothing can pass strained residues with no warning.
- Without `--classes`, one grid judges every residue, so sound glycines are often named, and a
  proline can pass at angles that its ring can't reach.
- Modified residues aren't recognized as their parents, so HYP doesn't count as a proline.
- The totals leave out a class that has no references.
- A proline without omega is taken to be trans, though it may be cis. Its `omega` is empty.
- A bond of exactly 1 or 2 Å may fall on either side of the limit, since lengths are worked out in
  binary. Atoms at x = 2.009 and 4.009 are a break, shown as 2.01 Å.
- Shades may repeat when there are very many shares, from 83 on.

These are about files:
- The tables must be UTF-8.
- Names go into the CSV unchanged, even `=1+1`, which a spreadsheet may run as a formula.
- Two runs at once with the same `-o` can leave one's picture beside the other's CSV.
- The shell's `>` empties a file before the command starts, so it can still empty an input. Save
  with `-o`, which refuses one.
- A file that's read through a pipe isn't known to be an input. So it can still be replaced if `-o`
  itself names it, or by the CSV if it's earlier results that are piped in as references. And `>>`
  or `2>>` can still add to it.
- A wrong option is reported on standard error even if that's one of the inputs, and `--help` is
  printed even if standard output is.

## What's proved, and what's tested
These are proved, for any residues and references once they've been read, and any settings. With
`--classes`, the grid, the regions, the warnings and the references below are each class's own.
- Every residue gets one verdict, and it's never given angles beside a break.
- A residue that's given angles gets the twists about its own N-CA and CA-C bonds. The formula for a
  twist is only tested.
- The reason that a residue has no angles is true of it, down to which bond is wrong and its length.
  Away from a break, the only reason is that three of its atoms are within about 1° of a line.
- Each cell of the grid is a sum over all the references, weighed by their distance along each axis,
  going the shorter way around. Sliding the references over the edges by whole cells slides the grid
  and changes nothing else. That the weights are a Gaussian's is only tested.
- Each chosen share has one region, and there are no others. It holds at least that share of the
  references, no higher density level would, and its count of them is right.
- An outlier is in no region, and any other plotted residue is given the smallest share whose region
  holds it. So if the largest share is 99.8%, a residue is an outlier just when at least 99.8% of
  the references are in denser cells than its own.
- The cells that are picked for shading are exactly those in which a residue counts as inside.
- Each warning is found just when its rule says so, with the right share or counts, and the one of
  radians comes first. Taking a reference's weight off its cell leaves exactly the density that all
  the others give it. The rules above hold with or without a warning.
- Omega is never computed across a break, and is the twist of the right four atoms.
- With `--classes`, each residue with angles gets the first class that fits, by its omega and the
  next row. Which names mean glycine, proline, isoleucine and valine is only tested.
- A class with references has one grid, made from all of them and no others, and a residue is left
  out for lack of references just when it has angles and its class has none. Changing the other
  classes' references changes neither a class's regions nor its residues' verdicts.
- The residues are judged with your shares, smoothing and bins, and by class just with `--classes`.
  Each input file is read whole, and all the references that were found in it are used.
- The command saves only the file that `-o` names and, with `--with-csv`, one CSV.
- No result is saved over an input, or printed into one, as with `>>`. That rests on asking the
  system first whether they're the same file. It doesn't cover another program moving files
  meanwhile, or the `>` and the pipes under Limits.
- No summary, warning or message about a file is printed, and no result is printed or saved, if
  standard error is a regular file that's one of the inputs. That rests on asking the system too,
  and the run goes on if it won't say.
- With `--with-csv`, no run succeeds without saving the CSV of that run's verdicts. It's saved
  after the file that `-o` names, and never over it. Its name and folder are only tested.
- If the system says that a regular file has the CSV's name, that's only replaced once it's been
  read, and found to be empty or to start with a header. Which first lines count as a header is only
  tested, and another program could still change the file between the look and the save.

The proofs stop at the verdicts, the cells and the list of warnings, so all that's read or written
as text is only tested:
- Reading the tables and the options, and that no row is hidden inside another. test/largest.py
  checks that no row is lost among a million residues and ten million references.
- That references written 360° apart are read as one angle, which is tried for every half. It's
  proved only from the point where an angle has become a whole number of trillionths of a degree.
- The picture, which the tests read back by its own axis labels and legend. Each residue is drawn
  once at its angles or listed with its reason, each outlier is named, each place has the color of
  the smallest share that holds it, and a mark is red just when it's off the shading. test/large.py
  checks the marks and the lists for 50,000 residues.
- That the panels are in order and clear of each other, and each residue is drawn in its own.
  test/classes.py compares each panel with a plot of that class's references alone.
- The totals' counts, words and rounding.
- The warnings' words and rounded percentage, and that standard error and the picture both give each
  one whole.
- That a refused bond is never shown with a length from 1.00 to 2.00 Å, or above a million.
- The CSV, which has to agree with the picture, and the placing of the labels.
- The exit codes, and that what's printed or saved by `-o` is the picture, or the CSV with `--csv`.
- That `--with-csv` saves, byte for byte, what two separate runs would, and that a wrong option or a
  mistake in an input saves neither file. After a simulated crash or disk failure, each file is the
  old one or the new one.
- The styles and the layout, against one saved picture without classes, in src/golden/. No test runs
  a browser.

The two formulas that the proofs take as given are tested like this:
- The twists' values and signs, on chains built to known angles, on a piece of crambin, and by
  another formula in test/large.py.
- The Gaussian's weights, for settings across their whole ranges. test/shading.py also works out
  every shaded cell and a warning's counts by a direct sum, with the default options and on the
  finest grid.

Indexes and overflow are checked at run time where they aren't proved. A million residues and ten
million references take 4 to 8 seconds and 1 GB, or 10 to 18 seconds on the finest grid. Six classes
take about as long with the default grid, and about 40 seconds with the finest.

## Finding your way in the code
src/main.stet runs the job. It reads the inputs by tables.stet, judges the residues by survey.stet,
and makes the picture by plot.stet or the CSV by listing.stet. Only user_files.stet touches files.
In the code, a "table" is an input, and the "listing" is the CSV.

A module's tests are beside it. Those of the whole command are in src/main.tests and src/command/,
and the scripts in test/ run the built program. Run both of these before a change lands.

    stet prove --thorough
    stet test --thorough --scripts
