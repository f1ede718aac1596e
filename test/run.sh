#!/bin/sh
# Tests the output and exit codes of the built program, $PROGRAM. It runs in an empty folder.
set -eu

# Runs a command, saves what it prints in the files out and err, and checks its exit code.
expect_exit() {
  expected_code=$1
  shift
  code=0
  "$@" > out 2> err || code=$?
  if [ "$code" != "$expected_code" ]; then
    echo "$*: expected exit code $expected_code, but got $code: $(cat err)"
    exit 1
  fi
}

expect_text() {
  grep -qF -- "$2" "$1" || { echo "expected '$2' in $1, but got: $(cat "$1")"; exit 1; }
}

# Shaking of 0.1 g at resonance is amplified tenfold by 5% damping.
awk 'BEGIN { for (i = 0; i < 8000; i++) print i * 0.005, 0.1 * sin(i * 6.283185307179586 / 200) }' > sine
expect_exit 0 "$PROGRAM" curves sine -T 1
awk 'END { exit !($2 > 0.999 && $2 < 1.001) }' out

expect_exit 2 "$PROGRAM" curves missing
expect_text err 'no such file or folder'

printf '0 0\n0.01 0.3\n0.02 -3.09' | expect_exit 2 "$PROGRAM" curves /dev/stdin
expect_text err '/dev/stdin: line 3: the last number has no line break after it'

expect_exit 0 "$PROGRAM" --help
expect_text out usage
