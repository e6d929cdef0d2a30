#!/bin/sh
# Runs the built program, $PROGRAM, on the example sea. It starts in an empty folder.
set -eu
sea="$(dirname "$0")/../examples/strait.json"

map_of() { "$PROGRAM" "$sea" "$@" > printed; grep '^[.#x1-9]*$' printed; }

map_of --nodes 1 > alone
grep -q 9 alone
for nodes in 2 7 64; do
  map_of --nodes $nodes > shared
  cmp alone shared
  grep -q 'recut to' printed
done

# Faults change nothing that's printed, not even the workloads.
"$PROGRAM" "$sea" > calm
"$PROGRAM" "$sea" --loss 30 --repeats 10 --late 10 --crashes 20 --crash 0@50 > troubled 2> effort
cmp calm troubled
grep -q ' [1-9][0-9]* restores' effort
