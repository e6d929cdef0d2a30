#!/bin/sh
# Runs the built program, $PROGRAM, on the example sea. It starts in an empty folder.
set -eu
sea="$(dirname "$0")/../examples/strait.json"

map_of() { "$PROGRAM" "$sea" "$@" > printed; grep '^[.#x1-9]*$' printed; }

map_of --nodes 1 > alone
grep -q 9 alone
for nodes in 2 7 64; do
  map_of --nodes $nodes > shared
  cmp alone shared
  grep -q 'recut to' printed
done

# Faults change nothing that's printed, not even the workloads.
"$PROGRAM" "$sea" > calm
"$PROGRAM" "$sea" --loss 30 --repeats 10 --late 10 --crashes 20 --crash 0@50 > troubled 2> effort
cmp calm troubled
grep -q ' [1-9][0-9]* restores' effort

# At every step the fates add up, the loads add up, and a recut follows only a large imbalance.
"$PROGRAM" "$sea" --steps 250 --threshold 30 --crashes 5 --out saved > /dev/null
awk -F, 'NR > 1 {
  sum = busiest = 0
  for (i = 9; i <= NF; i++) { sum += $i; if ($i > busiest) busiest = $i }
  if ($1 != NR - 2 || $2 + $3 + $4 != 5000 || sum != $2) bad = 1
  if ($7 && busiest * 6 * 100 <= sum * 130) bad = 1
  recuts += $7
} END { exit bad || NR != 252 || !recuts }' saved/workloads.csv
grep -q '</svg>' saved/search.svg
