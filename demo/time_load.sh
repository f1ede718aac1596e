#!/bin/bash
# Times the jobs that make_load.py wrote, and saves what they print: time_load.sh PROGRAM FOLDER OUT
set -e
TIMEFORMAT='%R s'

echo -n 'curves: ' >&2
time for recording in "$2"/curves/*; do
  for ductility in 2 4 8; do "$1" curves "$recording" --count 500 --ductility $ductility; done
done > "$3"

library=("$2"/library/*)
echo -n 'rank:   ' >&2
time "$1" rank "${library[@]}" --target "$2/target.txt" --top 11 >> "$3"

echo -n 'pairs:  ' >&2
time "$1" rank "${library[@]}" --pairs rotd50 --target "$2/target.txt" --top 11 >> "$3"
