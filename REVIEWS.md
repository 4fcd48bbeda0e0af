# Reviews

## 2027-01-07, at 356e7cc
I found two small bugs, and no wrong angle, region or verdict. Below, model.csv and references.csv
are copies of those in examples/.

### Bugs
1. **Messages are added to an input, if standard error is sent there.**
   - Input: `rama model.csv references.csv --csv >> references.csv 2>&1`.
   - Right answer: exit code 2, and references.csv unchanged. Rule 7 in NOTES.md says that inputs are
     never "added to".
   - What it did: it exited with 2, but added the line `rama: standard output is one of the input
     files` to references.csv. The next run refuses that table, at line 10002.
   - Likewise, `rama model.csv references.csv -o plot.svg 2>> model.csv` adds the summary to the
     model, which is then refused at line 179. Deleting the added line mends either file.
2. **A hard link between the picture and the table isn't treated as NOTES.md says.**
   - Input: `echo > h.svg; ln h.svg h.csv; rama model.csv references.csv -o h.svg --with-csv`.
   - Right answer, by NOTES.md: exit code 3, since "a link makes the table and the picture one file".
   - What it did: it exited with 0, leaving the picture and the table as two files. That does no
     harm, so it may be the note that's wrong. A symbolic link is tested to give 3.

### For the owner to decide
I saw each of these. They follow from the rules as they stand, but could hurt, the first most of all.
- **`--with-csv` replaces a model that was read through a pipe.**
  `rama <(grep -v ^B, model.csv) references.csv -o model.svg --with-csv` exits with 0, and the
  coordinates in model.csv are gone. The command can't tell that the file was an input, and the
  ticket says to replace it. Should a file that isn't an earlier result be kept?
- **Two lone quotes in an extra column hide the rows between them.** Take the model's first 11
  residues, with tabs, and add a `note` column with a ditto mark, `"`, at residues 4 and 7. That's
  read as one quoted cell, so residues 5 to 7 are neither plotted nor listed. It exits with 0, and
  reports 8 residues and a chain break. References are lost in the same way.
- **The totals leave out a class with no references.** Without the `general` rows of
  examples/classes/, `--classes --shares 99.5` gives "Outliers: 6.25% of the plotted residues (3 of
  48)", though 170 have angles. The summary counts the rest as not plotted, but there's no warning.
- **One row in degrees silences the warning of radians.** With the 10,000 references in radians and
  one row of `-63,-42`, all 170 residues are outliers, and there's no warning of any kind.
- **README.md's recipe for references goes on past a refused model.** Its residues are left out, and
  the one message about it is among the lines that the recipe says to ignore.
- **Two runs at once with the same `-o` can leave one's picture beside the other's table.** Both exit
  with 0. It happened in 24 of 150 tries, with different `--shares`.
- **Two limits that README.md gives, and that you've accepted, still hold.** The shell's `>` empties
  an input. Without the CA before them, both cis prolines in examples/classes/ are judged as trans.

### What I tried
- 500 random runs against a separate Python model, on chains built to known angles, with breaks,
  missing atoms, ties, and angles on the edges and at omega's limits. The angles, classes, verdicts,
  totals, warnings, shaded cells and marks all agreed, and `--with-csv` matched two separate runs.
- About 55 names for `-o`, with odd dots, linked folders, bytes that aren't UTF-8 and the longest
  names. Also links, pipes, folders and a full disk at the table's name, an input moved or linked
  during a run, and piping the command into itself.
- Byte-order marks, line endings, each separator, markup and control characters in names and titles,
  extreme numbers and options, and tables that were doubled, swapped or cut short.
- A million residues, most of them outliers, and ten million references, with `--with-csv`. That took
  6 s, or 32 s with six classes on the finest grid. I also looked at six panels in Chromium.
- What README.md calls proved. In a scratch copy, the claims in src/main.stet were still proved with
  the table saved in place of the picture, and with exit code 0 after a failed write.
