#!/bin/sh
# Tests the output and exit codes of the built program, $PROGRAM. It runs in an empty folder.
set -eu

# Runs a command, saves what it prints in the files out and err, and checks its exit code.
expect_exit() {
  expected_code=$1
  shift
  code=0
  "$@" > out 2> err || code=$?
  if [ "$code" != "$expected_code" ]; then
    echo "$*: expected exit code $expected_code, but got $code: $(cat err)"
    exit 1
  fi
}

expect_text() {
  grep -qF -- "$2" "$1" || { echo "expected '$2' in $1, but got: $(cat "$1")"; exit 1; }
}

printf '0 10.01\n90 9.99\n180 10.01\n270 9.99\n' > oval
expect_exit 0 "$PROGRAM" oval --tolerance 0.001
expect_text out 'gap            0.0200000002'
expect_text out 'certified by lines 1 (outer), 2 (inner), 3 (outer) and 4 (inner)'

expect_exit 1 "$PROGRAM" oval --tolerance 1e-20
expect_text out 'not certified'

expect_exit 2 "$PROGRAM" missing --tolerance 0.001
expect_text err 'no such file or folder'

printf '0 10\n10 10\n20 10\n30 10\n' > arc
expect_exit 3 "$PROGRAM" - --tolerance 0.001 < arc
expect_text err 'the angles cover too little of the circle'

expect_exit 0 "$PROGRAM" --help
expect_text out usage
expect_text out '--decimals D'
