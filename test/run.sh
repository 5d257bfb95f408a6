#!/bin/sh
# Tests the output and exit codes of the built program, $PROGRAM. It runs in an empty folder.
set -eu

# Runs the program, and checks its exit code and that it printed some text.
check() {
  expected_code=$1
  expected_text=$2
  shift 2
  code=0
  "$PROGRAM" "$@" > out 2>&1 || code=$?
  if [ "$code" != "$expected_code" ] || ! grep -qF -- "$expected_text" out; then
    echo "$*: expected exit code $expected_code and '$expected_text', but got $code:"
    head -20 out
    exit 1
  fi
}

printf 'board\n###\npiece domino\n##\n' > strip
check 0 'But the board totals 3, which is 1 modulo 2.' strip
printf 'piece dot\n#\n' >> strip
check 0 'Possible.' strip
check 1 'Unknown.' --steps 0 strip
check 2 'no such file or folder' missing
check 0 usage --help
