#!/bin/sh
# Tests the inputs and the output with real links, redirections and a terminal.
. "$(dirname "$0")/checks.sh"

check 'the picture is printed'
expect_exit 0 "$PROGRAM" model refs
expect_text out 'missing CA'

check "an input that's missing or can't be looked at is reported"
expect_exit 2 "$PROGRAM" missing refs
expect_text err 'no such file or folder'
ln -s loop loop
expect_exit 2 "$PROGRAM" loop refs
expect_text err 'rama: loop: '

check "an output that can't even be looked at is one that can't be written"
ln -s loop loop
expect_exit 3 "$PROGRAM" model refs -o loop
expect_exit 3 "$PROGRAM" model refs -o "$(printf '%0300d' 0)"

check 'a link to an input is an input too'
ln -s refs soft
ln refs hard
expect_exit 2 "$PROGRAM" model refs -o soft
expect_exit 2 "$PROGRAM" model refs -o hard
expect_inputs_unchanged

check 'nothing is printed into an input that the shell opened without emptying it'
expect_exit 2 sh -c '"$PROGRAM" model refs >> refs'
expect_text err 'standard output is one of the input files'
expect_exit 2 sh -c '"$PROGRAM" model refs --csv 1<> model'
expect_inputs_unchanged

check 'if standard error is an input, nothing is printed or saved, whatever else is wrong'
printf 'phi,psi\n1,x\n' > bad
cp bad bad-copy
ln -s refs soft
ln refs hard
ln -s loop loop
for arguments in \
  'model refs -o plot.svg 2>> model' \
  'model refs --csv >> refs 2>&1' \
  'model refs -o plot.svg --with-csv 2<> refs' \
  'model refs -o /dev/stderr 2>> refs' \
  'model refs 2>> soft' \
  'model soft 2>> hard' \
  '/dev/stdin refs < model 2>> model' \
  'model bad 2>> bad' \
  'model bad 2>> model' \
  'missing refs 2>> refs' \
  'model missing 2>> model' \
  'loop refs 2>> refs'
do
  expect_exit 2 sh -c "\"\$PROGRAM\" $arguments"
  cmp out /dev/null
  expect_inputs_unchanged
  cmp bad bad-copy
  [ ! -e plot.svg ]
  [ ! -e plot.csv ]
done

check 'a table may be typed at the terminal that the result is printed on'
python3 - <<'END'
import os, pty, subprocess
keyboard, terminal = pty.openpty()
os.write(keyboard, b"phi,psi\n-60,-45\n\x04\x04")
command = [os.environ["PROGRAM"], "model", "/dev/stdin", "--csv"]
subprocess.run(command, stdin=terminal, stdout=terminal, stderr=terminal, check=True, timeout=60)
END
