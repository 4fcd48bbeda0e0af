#!/bin/sh
# Tests the output and exit codes of the built program, $PROGRAM. It runs in an empty folder.
set -eu

# Runs a command, saves what it prints in the files out and err, and checks its exit code.
expect_exit() {
  expected_code=$1
  shift
  code=0
  "$@" > out 2> err || code=$?
  if [ "$code" != "$expected_code" ]; then
    echo "$*: expected exit code $expected_code, but got $code: $(cat err)"
    exit 1
  fi
}

expect_text() {
  grep -qF -- "$2" "$1" || { echo "expected '$2' in $1, but got: $(cat "$1")"; exit 1; }
}

printf 'number,name,n_x,n_y,n_z,ca_x,ca_y,ca_z,c_x,c_y,c_z\n1,GLY,0,0,0,,,,2,1,0\n' > model
printf 'phi,psi\n-60,-45\n' > refs
expect_exit 0 "$PROGRAM" model refs
expect_text out 'missing CA'

# A link to an input is an input too.
cp refs original
ln -s refs soft
ln refs hard
expect_exit 2 "$PROGRAM" model refs -o soft
expect_exit 2 "$PROGRAM" model refs -o hard
cmp refs original

# The shell can aim standard output at an input without emptying it first.
expect_exit 2 sh -c '"$PROGRAM" model refs >> refs'
expect_text err 'standard output is one of the input files'
cp model copy
expect_exit 2 sh -c '"$PROGRAM" model refs --csv 1<> model'
cmp refs original
cmp model copy

# It can aim standard error there too, and then nothing is printed or saved, whatever else is wrong.
printf 'phi,psi\n1,x\n' > bad
cp bad bad-copy
ln -s circle circle
for arguments in \
  'model refs -o plot.svg 2>> model' \
  'model refs --csv >> refs 2>&1' \
  'model refs -o plot.svg --with-csv 2<> refs' \
  'model refs -o /dev/stderr 2>> refs' \
  'model refs 2>> soft' \
  'model soft 2>> hard' \
  '/dev/stdin refs < model 2>> model' \
  'model bad 2>> bad' \
  'model bad 2>> model' \
  'missing refs 2>> refs' \
  'model missing 2>> model' \
  'circle refs 2>> refs'
do
  expect_exit 2 sh -c "\"\$PROGRAM\" $arguments"
  cmp out /dev/null
  cmp model copy
  cmp refs original
  cmp bad bad-copy
  [ ! -e plot.svg ]
  [ ! -e plot.csv ]
done

# Any other file still gets the messages, as it does when an input can't be looked at.
expect_exit 2 "$PROGRAM" circle refs
expect_text err 'rama: circle: '

# A table may still be typed at the terminal that the result is printed on.
python3 - <<'END'
import os, pty, subprocess
keyboard, terminal = pty.openpty()
os.write(keyboard, b"phi,psi\n-60,-45\n\x04\x04")
command = [os.environ["PROGRAM"], "model", "/dev/stdin", "--csv"]
subprocess.run(command, stdin=terminal, stdout=terminal, stderr=terminal, check=True, timeout=60)
END

# An output that can't even be looked at is one that can't be written.
ln -s loop loop
expect_exit 3 "$PROGRAM" model refs -o loop
expect_exit 3 "$PROGRAM" model refs -o "$(printf '%0300d' 0)"

# The table is saved beside the picture, even outside the working folder.
mkdir here there
expect_exit 0 sh -c 'cd here && "$PROGRAM" ../model ../refs -o ../there/alone.svg'
expect_exit 0 sh -c 'cd here && "$PROGRAM" ../model ../refs -o ../there/both.svg --with-csv'
[ "$(ls -A here)$(ls -A there | tr '\n' ' ')" = 'alone.svg both.csv both.svg ' ]
cmp there/both.svg there/alone.svg
expect_exit 0 "$PROGRAM" model refs --csv
cmp there/both.csv out

# It can't reach an input through a link.
ln -s refs soft.csv
ln model hard.csv
for name in soft hard; do
  expect_exit 2 "$PROGRAM" model refs -o $name.svg --with-csv
  expect_text err "$name.csv is one of the input files"
  [ ! -e $name.svg ]
done
cmp refs original
cmp model copy

# Nor is a model replaced when it's read through a pipe, and so isn't known to be an input.
cp model piped.csv
expect_exit 2 sh -c 'cat piped.csv | "$PROGRAM" /dev/stdin refs -o piped.svg --with-csv'
expect_text err "piped.csv isn't an earlier result, so it won't be replaced"
[ ! -e piped.svg ]
cmp piped.csv model

# A link at the table's name is judged by the file that it leads to.
ln -s piped.csv soft-copy.csv
ln piped.csv hard-copy.csv
for name in soft-copy hard-copy; do
  expect_exit 2 "$PROGRAM" model refs -o $name.svg --with-csv
  expect_text err "rama: $name.csv isn't an earlier result, so it won't be replaced"
  [ ! -e $name.svg ]
  cmp $name.csv model
done
head -n 1 there/both.csv > earlier
ln -s earlier linked.csv
expect_exit 0 "$PROGRAM" model refs -o linked.svg --with-csv
cmp earlier there/both.csv

# Coordinates that appear during a run are kept too. The long title makes the picture fill the pipe,
# so the run waits there until they're in place.
mkfifo late.svg
timeout 60 sh -c 'exec < late.svg; cp model late.csv; cat > /dev/null' &
expect_exit 2 "$PROGRAM" model refs -o late.svg --with-csv --title "$(printf '%0100000d' 0)"
wait
expect_text err "rama: late.csv isn't an earlier result, so it won't be replaced"
cmp late.csv model

# The picture stays if the table is a pipe or can't be looked at, or if a link either way makes them
# one file.
mkfifo pipe.csv
ln -s loop.csv loop.csv
ln -s forward.svg forward.csv
ln -s back.csv back.svg
for name in pipe loop forward back; do
  expect_exit 3 "$PROGRAM" model refs -o $name.svg --with-csv
  expect_text err "rama: $name.csv"
  cmp $name.svg there/alone.svg
done

expect_exit 2 "$PROGRAM" missing refs
expect_text err 'no such file or folder'

# README.md's example has every class, and enough references for its shares.
example=$(dirname "$0")/../examples/classes
expect_exit 0 "$PROGRAM" "$example/model.csv" "$example/references.csv" --classes --csv \
  --shares 50,90,98,99.5
for class in general glycine ile-val pre-proline trans-proline cis-proline; do
  expect_text out "%,,$class,"
done
[ "$(tail -n 1 err)" = 'Outliers: 3.53% of the plotted residues (6 of 170)' ]

# Its recipe makes references that hold every residue of the models that they came from.
printf 'phi,psi,class\n-63,-42,general\n' > seed
for trusted in "$example/../model.csv" "$example/model.csv"; do
  "$PROGRAM" "$trusted" seed --classes --csv
done | awk 'NR == 1 || !/^chain,number,/' > made
expect_exit 0 "$PROGRAM" "$example/model.csv" made --classes --shares 100
expect_text err 'Within 100%: 100.00% of the plotted residues (170 of 170)'

expect_exit 0 "$PROGRAM" --help
expect_text out usage
expect_text out --with-csv
