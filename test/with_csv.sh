#!/bin/sh
# Tests --with-csv with real folders, links and pipes.
. "$(dirname "$0")/checks.sh"

# Checks that the last run refused to replace this copy of the model.
expect_model_kept() {
  expect_text err "rama: $1 isn't an earlier result, so it won't be replaced"
  print_model | cmp - "$1"
}

check 'the listing is saved beside the picture, even outside the working folder'
mkdir here there
expect_exit 0 sh -c 'cd here && "$PROGRAM" ../model ../refs -o ../there/alone.svg'
expect_exit 0 sh -c 'cd here && "$PROGRAM" ../model ../refs -o ../there/both.svg --with-csv'
[ "$(ls -A here)$(ls -A there | tr '\n' ' ')" = 'alone.svg both.csv both.svg ' ]
cmp there/both.svg there/alone.svg
expect_exit 0 "$PROGRAM" model refs --csv
cmp there/both.csv out

check "the listing can't reach an input through a link"
ln -s refs soft.csv
ln model hard.csv
for name in soft hard; do
  expect_exit 2 "$PROGRAM" model refs -o $name.svg --with-csv
  expect_text err "$name.csv is one of the input files"
  [ ! -e $name.svg ]
done
expect_inputs_unchanged

check "a model is kept when it's read through a pipe, and so isn't known to be an input"
cp model piped.csv
expect_exit 2 sh -c 'cat piped.csv | "$PROGRAM" /dev/stdin refs -o piped.svg --with-csv'
expect_model_kept piped.csv
[ ! -e piped.svg ]

check "a link at the listing's name is refused if it leads to coordinates"
cp model coordinates
ln -s coordinates soft.csv
ln coordinates hard.csv
for name in soft hard; do
  expect_exit 2 "$PROGRAM" model refs -o $name.svg --with-csv
  expect_model_kept $name.csv
  [ ! -e $name.svg ]
done

check "a link at the listing's name is followed if it leads to an earlier result"
expect_exit 0 "$PROGRAM" model refs --csv -o expected
head -n 1 expected > earlier
ln -s earlier plot.csv
expect_exit 0 "$PROGRAM" model refs -o plot.svg --with-csv
cmp earlier expected

check 'coordinates that appear during a run are kept'
# The long title makes the picture fill the pipe, so the run waits there until they're in place.
mkfifo late.svg
timeout 60 sh -c 'exec < late.svg; cp model late.csv; cat > /dev/null' &
expect_exit 2 "$PROGRAM" model refs -o late.svg --with-csv --title "$(printf '%0100000d' 0)"
wait
expect_model_kept late.csv

check "the picture stays if the listing is a pipe, can't be looked at, or is linked with it"
expect_exit 0 "$PROGRAM" model refs -o expected
mkfifo pipe.csv
ln -s loop.csv loop.csv
ln -s forward.svg forward.csv
ln -s back.csv back.svg
for name in pipe loop forward back; do
  expect_exit 3 "$PROGRAM" model refs -o $name.svg --with-csv
  expect_text err "rama: $name.csv"
  cmp $name.svg expected
done
