#!/bin/sh
# Tests what README.md and --help tell a new user.
examples=$(cd "$(dirname "$0")/../examples" && pwd)
. "$(dirname "$0")/checks.sh"

check 'the example has every class, and enough references for its shares'
expect_exit 0 "$PROGRAM" "$examples/classes/model.csv" "$examples/classes/references.csv" \
  --classes --csv --shares 50,90,98,99.5
for class in general glycine ile-val pre-proline trans-proline cis-proline; do
  expect_text out "%,,$class,"
done
[ "$(tail -n 1 err)" = 'Outliers: 3.53% of the plotted residues (6 of 170)' ]

check 'the recipe makes references that hold every residue of the models that they came from'
printf 'phi,psi,class\n-63,-42,general\n' > seed
for trusted in "$examples/model.csv" "$examples/classes/model.csv"; do
  "$PROGRAM" "$trusted" seed --classes --csv
done | awk 'NR == 1 || !/^chain,number,/' > made
expect_exit 0 "$PROGRAM" "$examples/classes/model.csv" made --classes --shares 100
expect_text err 'Within 100%: 100.00% of the plotted residues (170 of 170)'

check 'the help lists the options'
expect_exit 0 "$PROGRAM" --help
expect_text out usage
expect_text out --with-csv
