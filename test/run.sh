#!/bin/sh
# Tests the output and exit codes of the built program, $PROGRAM. It runs in an empty folder.
set -eu

# Runs a command, saves what it prints in the files out and err, and checks its exit code.
expect_exit() {
  expected_code=$1
  shift
  code=0
  "$@" > out 2> err || code=$?
  if [ "$code" != "$expected_code" ]; then
    echo "$*: expected exit code $expected_code, but got $code: $(cat err)"
    exit 1
  fi
}

expect_text() {
  grep -qF -- "$2" "$1" || { echo "expected '$2' in $1, but got: $(cat "$1")"; exit 1; }
}

# Shaking of 0.1 g at resonance is amplified tenfold by 5% damping.
awk 'BEGIN { for (i = 0; i < 8000; i++) print i * 0.005, 0.1 * sin(i * 6.283185307179586 / 200) }' > sine
expect_exit 0 "$PROGRAM" curves sine -T 1
awk 'END { exit !($2 > 0.999 && $2 < 1.001) }' out

expect_exit 2 "$PROGRAM" curves missing
expect_text err 'no such file or folder'

printf '0 0\n0.01 0.3\n0.02 -3.09' | expect_exit 2 "$PROGRAM" curves /dev/stdin
expect_text err '/dev/stdin: line 3: the last number has no line break after it'

expect_exit 0 "$PROGRAM" --help
expect_text out usage

# This is one of the demo's earthquakes, at 50 samples a second. The first period has 68 a cycle.
PYTHONPATH=$(dirname "$0")/../demo python3 -B -c '
import make_quakes
make_quakes.STEP = 0.02
for a in make_quakes.quake(552, 2000): print(f"{a:.7E}")' > quake
expect_exit 0 "$PROGRAM" curves quake --step 0.02 -T 1.3576 -T 2 --ductility 8
diff - out <<'END'
# 2000 samples, 0.02 s apart, damping 0.05
# offset removed -8.6657e-08 g, peak ground acceleration 0.15523 g
period_s     psa_g  psv_m/s    sway_m  sample  time_s  strength_g  reduction  yielded_sway_m  yielded_sample   drift_m  flag
  1.3576  0.051127  0.10833  0.023408     288    5.76    0.005875     8.7025        0.021518             921  0.018434  ok
       2  0.040006  0.12488  0.039751     505    10.1   0.0045312      8.829        0.036019             849  0.030128  ok
END
