# Reviews

## 2027-01-07, at 356e7cc
I found two small bugs, and no wrong angle, region or verdict. Below, model.csv and references.csv
are copies of those in examples/.

### Bugs
1. **Messages are added to an input, if standard error is sent there.**
   - Input: `rama model.csv references.csv --csv >> references.csv 2>&1`.
   - Right answer: exit code 2, and references.csv unchanged. Rule 7 in NOTES.md says that inputs are
     never "added to".
   - What it did: it exited with 2, but added the line `rama: standard output is one of the input
     files` to references.csv. The next run refuses that table, at line 10002.
   - Likewise, `rama model.csv references.csv -o plot.svg 2>> model.csv` adds the summary to the
     model, which is then refused at line 179. Deleting the added line mends either file.
2. **A hard link between the picture and the table isn't treated as NOTES.md says.**
   - Input: `echo > h.svg; ln h.svg h.csv; rama model.csv references.csv -o h.svg --with-csv`.
   - Right answer, by NOTES.md: exit code 3, since "a link makes the table and the picture one file".
   - What it did: it exited with 0, leaving the picture and the table as two files. That does no
     harm, so it may be the note that's wrong. A symbolic link is tested to give 3.

### For the owner to decide
I saw each of these. They follow from the rules as they stand, but could hurt, the first most of all.
- **`--with-csv` replaces a model that was read through a pipe.**
  `rama <(grep -v ^B, model.csv) references.csv -o model.svg --with-csv` exits with 0, and the
  coordinates in model.csv are gone. The command can't tell that the file was an input, and the
  ticket says to replace it. Should a file that isn't an earlier result be kept?
- **Two lone quotes in an extra column hide the rows between them.** Take the model's first 11
  residues, with tabs, and add a `note` column with a ditto mark, `"`, at residues 4 and 7. That's
  read as one quoted cell, so residues 5 to 7 are neither plotted nor listed. It exits with 0, and
  reports 8 residues and a chain break. References are lost in the same way.
- **The totals leave out a class with no references.** Without the `general` rows of
  examples/classes/, `--classes --shares 99.5` gives "Outliers: 6.25% of the plotted residues (3 of
  48)", though 170 have angles. The summary counts the rest as not plotted, but there's no warning.
- **One row in degrees silences the warning of radians.** With the 10,000 references in radians and
  one row of `-63,-42`, all 170 residues are outliers, and there's no warning of any kind.
- **README.md's recipe for references goes on past a refused model.** Its residues are left out, and
  the one message about it is among the lines that the recipe says to ignore.
- **Two runs at once with the same `-o` can leave one's picture beside the other's table.** Both exit
  with 0. It happened in 24 of 150 tries, with different `--shares`.
- **Two limits that README.md gives, and that you've accepted, still hold.** The shell's `>` empties
  an input. Without the CA before them, both cis prolines in examples/classes/ are judged as trans.

### What I tried
- 500 random runs against a separate Python model, on chains built to known angles, with breaks,
  missing atoms, ties, and angles on the edges and at omega's limits. The angles, classes, verdicts,
  totals, warnings, shaded cells and marks all agreed, and `--with-csv` matched two separate runs.
- About 55 names for `-o`, with odd dots, linked folders, bytes that aren't UTF-8 and the longest
  names. Also links, pipes, folders and a full disk at the table's name, an input moved or linked
  during a run, and piping the command into itself.
- Byte-order marks, line endings, each separator, markup and control characters in names and titles,
  extreme numbers and options, and tables that were doubled, swapped or cut short.
- A million residues, most of them outliers, and ten million references, with `--with-csv`. That took
  6 s, or 32 s with six classes on the finest grid. I also looked at six panels in Chromium.
- What README.md calls proved. In a scratch copy, the claims in src/main.stet were still proved with
  the table saved in place of the picture, and with exit code 0 after a failed write.

## 2027-01-07, at 90b1ccb
I looked where the review above didn't, and found no new bug. Its two bugs are still there. Below,
the large model is from `examples/generate.py 200000 2000000`, so nearly all its residues are sound.

### For the owner to decide
I saw each of these. No rule forbids them, but they could hurt, the first most of all.
- **Repeated references silence the warning that there are too few.** The first 1,000 rows of
  references.csv make 4,503 of the large model's 199,990 plotted residues outliers, or 2.25% where
  0.2% was chosen, and there's a warning. Ten copies of those rows give the same 4,503, and no
  warning. With the first 2,000 rows, four copies silence it. You chose that other references at
  the same angles count, but README.md's recipe makes such copies from a model with identical
  chains, and doesn't caution against that.
- **A decimal comma in `--shares` is read as two shares.** `--shares 99,8` shades 8% and 99%, so the
  large model has 2,315 outliers in place of 691. Likewise, `--shares 0.5,0.9,0.98` is taken as
  percentages, and 169 of model.csv's 170 plotted residues are outliers. Neither gives a warning.
- **Too much smoothing, or too few bins, can pass strained residues in silence.** model.csv has 9
  outliers, of which 5 were strained on purpose. `--bins 6` names only 3, and `--bins 4` or
  `--smoothing 180` only 1, with no warning.
- **A modified proline isn't a proline.** With PRO changed to HYP, hydroxyproline, in
  examples/classes/, all ten that have angles are judged as `general`. That's the rule, but it
  matters for a collagen, and README.md doesn't list it among the limits.
- **One angle can be rounded two ways.** A reference at `-63.005` becomes -63.01°, but `296.995`,
  the same angle, becomes -63.00°, in the next cell. With that phi and a psi of -42 as the only
  reference, a residue at (-62.54°, -41.47°) is an outlier by the first, and inside by the second.
  With 10,000 references to three decimals, writing them from 0 to 360 changed 4 rows of the large
  model's CSV. With two decimals, it changed none.
- **A table that isn't UTF-8 is refused with exit code 2 and no line,** even for one Latin-1 `Å` in
  an extra column. README.md doesn't say that UTF-8 is needed.
- **A name such as `=1+1` goes into the CSV unchanged,** where a spreadsheet may run it as a formula.

### What I tried
- The picture as Chromium paints it. At about 9,000 marks clear of a cell's edge, on grids of 7 to
  1,440 bins, the pixel beneath was white just for the outliers. One of those pictures was 37 MB.
- Every text's measured box in ten pictures, with crowded labels, long titles, 50 shares and six
  panels with warnings. None overlapped or was cut off. With the wider DejaVu Sans forced in place
  of the picture's own fonts, two titles of about 90 characters or more lost their ends.
- Labels for a lone outlier at 144 places, most by an edge or a corner, and for 60 copies of a model.
- A model that was turned, moved far away, mirrored, reversed, sorted as text or given in nanometers.
- 400 tables with shuffled columns, blank lines, and another table quoted inside a cell. The good
  ones gave the same results, and each mistake was reported on the right line. Also 26 ways to write
  a number or a missing value, and other programs' comments, quoting and last lines.
- 100 runs of `--with-csv` that were sent one of four signals at different times, and one under a
  limit on file size. Each file was the old one or the whole new one. Seven of the stopped runs left
  the new picture beside the old table, and seven left an extra file in the folder.
- Closed, full and non-blocking standard streams, pipes that stall for 75 s, a descriptor as `-o`,
  an input through /dev/stdin, file modes, locales, and misspelled or repeated options.
- 4.5 GB of references through a pipe took 7 s, 99 shares of ten million references 11 s, and
  10,000 shares of the example's 2 s.
