#!/bin/sh
# Runs the built program at the size of real work, and checks the optimized code's answers.
set -e
demo=$(dirname "$0")/../demo

# A recording of five minutes, through 500 buildings.
python3 "$demo/make_quakes.py" long 1 60000
"$PROGRAM" curves long/quake1.AT2 --count 500 --ductility 4 > curves

# Each building's yielded sway is 4 times the sway at which its strength is reached.
awk 'NR > 3 {
  ductility = $9 / ($7 * 9.80665 * ($1 / 6.283185307179586) ^ 2)
  if (ductility < 3.99 || ductility > 4.001 || $12 != "ok") { print "wrong: " $0; bad = 1 }
} END { exit bad || NR != 503 }' curves

# A building's answers don't depend on its lane, or on the buildings beside it.
"$PROGRAM" curves long/quake1.AT2 -T 10 --ductility 4 > alone
test "$(awk 'END { $1 = $1; print }' alone)" = "$(awk 'END { $1 = $1; print }' curves)"

# The most periods that may be asked for.
python3 "$demo/make_quakes.py" brief 1 1000
test "$("$PROGRAM" curves brief/quake1.AT2 --count 100000 --ductility 4 | grep -c ' ok$')" = 100000

# Of 200 recordings, the one whose doubled spectrum is the target comes first.
python3 "$demo/make_quakes.py" many 200 4000
"$PROGRAM" curves many/quake77.AT2 | awk 'NR > 3 { print $1, 2 * $2 }' > target
"$PROGRAM" rank many/* --target target --max-scale 3 > ranking
awk 'NR == 3 { exit !($2 == 2 && $3 == 0 && $5 == "many/quake77.AT2") }' ranking
awk 'NR > 2 && $1 != "#" && ($2 > 3 || $2 < 1 / 3) { bad = 1 } END { exit bad || NR != 202 }' ranking

# With --top, most are judged by estimates, and without it none are. They have to print the same.
"$PROGRAM" rank many/* --target target --max-scale 3 --top 5 > best
test "$(awk '{ $1 = $1; print }' best)" = "$(awk 'NR <= 7 || $1 == "#" { $1 = $1; print }' ranking)"

# The same for long recordings with no damping, where rounding grows most. Each has copies, which
# only rounding tells from the cutoff.
python3 "$demo/make_quakes.py" longer 8 60000
for copy in 1 2 3 4 5 6; do cp -R longer copy$copy; done
library=$(ls copy*/*)
"$PROGRAM" rank $library --target target --damping 0 > ranking
"$PROGRAM" rank $library --target target --damping 0 --top 8 > best
test "$(awk '{ $1 = $1; print }' best)" = "$(awk 'NR <= 10 || $1 == "#" { $1 = $1; print }' ranking)"

# Of 100 pairs, the one whose doubled curve is the target comes first, and --top only cuts the list.
pairs=$(seq -f many/quake%g.AT2 200)
for measure in rotd50:4 rotd100:5; do
  "$PROGRAM" curves many/quake78.AT2 --with many/quake77.AT2 |
    awk -v column=${measure#*:} 'NR > 4 { print $1, 2 * $column }' > both
  "$PROGRAM" rank $pairs --pairs ${measure%:*} --target both --max-scale 3 > ranking
  awk 'NR == 3 { exit !($2 == 2 && $3 == 0 && $5 $6 $7 == "many/quake77.AT2+many/quake78.AT2") }' ranking
  awk 'NR > 2 && $1 != "#" && ($2 > 3 || $2 < 1 / 3) { bad = 1 } END { exit bad || NR != 102 }' ranking
  "$PROGRAM" rank $pairs --pairs ${measure%:*} --target both --max-scale 3 --top 5 > best
  test "$(awk '{ $1 = $1; print }' best)" = "$(awk 'NR <= 7 || $1 == "#" { $1 = $1; print }' ranking)"
done

# The most periods, for a pair. RotD100 is never under RotD50 or a component.
"$PROGRAM" curves brief/quake1.AT2 --with many/quake2.AT2 --count 100000 |
  awk 'NR > 4 && ($5 < $2 || $5 < $3 || $5 < $4) { bad = 1 } END { exit bad || NR != 100004 }'

# A pipe goes to the plain reader, and a file to the vector code.
awk 'NR > 4 { for (i = 1; i <= NF; i++) printf "%.3f,%.6g\n", 0.005 * n++, $i }' long/quake1.AT2 > columns
for file in long/quake1.AT2 columns; do
  test "$(cat $file | "$PROGRAM" curves /dev/stdin)" = "$("$PROGRAM" curves $file)"
done

# Of several files that can't be used, the first is named, whichever core meets one first.
code=0
"$PROGRAM" rank many/* ./many/* ././many/* long/* first second ./././many/* --target target --top 5 2> err || code=$?
test $code = 2
grep -qx 'spectra: first: no such file or folder' err
