#!/bin/sh
# A large cloud on many nodes, with every kind of fault, gives the map that one node does.
set -eu
sea="$(dirname "$0")/../examples/strait.json"

"$PROGRAM" "$sea" --particles 100000 --nodes 1 --out alone > /dev/null
"$PROGRAM" "$sea" --particles 100000 --nodes 48 --loss 2 --repeats 5 --late 2 --crashes 8 \
  --out shared > /dev/null
cmp alone/density.csv shared/density.csv

# The fates agree at every step, and not only the last.
cut -d, -f1-4 alone/workloads.csv > expected
cut -d, -f1-4 shared/workloads.csv | cmp expected -
