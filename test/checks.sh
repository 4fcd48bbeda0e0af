# Helpers for the shell scripts beside this one, which test the built program, $PROGRAM. Each script
# starts in an empty folder.
set -eu
scratch=$PWD

print_model() { printf 'number,name,n_x,n_y,n_z,ca_x,ca_y,ca_z,c_x,c_y,c_z\n1,GLY,0,0,0,,,,2,1,0\n'; }
print_refs() { printf 'phi,psi\n-60,-45\n'; }

# Starts a check in a new folder, which has just the files model and refs. If a script fails, the
# last title that it printed says where.
check() {
  echo "check: $1"
  folder=$(mktemp -d "$scratch/check.XXXXXX")
  cd "$folder"
  print_model > model
  print_refs > refs
}

# Runs a command, saves what it prints in the files out and err, and checks its exit code.
expect_exit() {
  expected_code=$1
  shift
  code=0
  "$@" > out 2> err || code=$?
  if [ "$code" != "$expected_code" ]; then
    echo "$*: expected exit code $expected_code, but got $code: $(cat err)"
    exit 1
  fi
}

expect_text() {
  grep -qF -- "$2" "$1" || { echo "expected '$2' in $1, but got: $(cat "$1")"; exit 1; }
}

expect_inputs_unchanged() {
  print_model | cmp - model
  print_refs | cmp - refs
}
