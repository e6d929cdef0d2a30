#!/bin/sh
# Rests between recuts, on the example sea with a search.
set -eu
search='"hour": 20, "west_m": 48000, "south_m": 16000, "east_m": 68000, "north_m": 28000'
sed "1s/{/{ \"searches\": [{ $search, \"detection\": 80 }],/" \
  "$(dirname "$0")/../examples/strait.json" > sea.json

for rest in 0 1 10 1000000000; do
  "$PROGRAM" sea.json --box 10x6 --rest $rest --out $rest > calm

  # The map, the chances and the box are the same with any rest.
  sed '1,/^$/d; /^After/d' calm > $rest/advice
  cmp 0/advice $rest/advice
  cmp 0/density.csv $rest/density.csv

  # Recuts are a rest apart, and still follow only a large imbalance.
  awk -F, -v rest=$rest 'NR > 1 && $7 {
    if ($6 <= 50 || (recuts++ && $1 - last <= rest)) bad = 1
    last = $1
  } END { exit bad || !recuts }' $rest/workloads.csv

  "$PROGRAM" sea.json --box 10x6 --rest $rest --loss 20 --crashes 10 --crash 0@15 | cmp calm -
done
grep -q '^Box 1' 0/advice

# The figures that README.md gives.
cost() {
  awk -F, 'NR > 1 { recuts += $7; moved += $8 } NR > 2 && $6 > worst { worst = $6 }
    END { print recuts, moved, worst }' "$1/workloads.csv"
}
[ "$(cost 0)" = '33 51424 79' ]
[ "$(cost 10)" = '14 32255 277' ]

"$PROGRAM" --help | grep -q -- '--rest N  *after a recut'
