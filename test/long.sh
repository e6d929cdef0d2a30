#!/bin/sh
# Faults cost a long run no more for each step than they do a short one.
set -eu

# The first argument is the faults. They mustn't change what's printed, or take half a minute.
is_quick() {
  faults=$1
  shift
  "$PROGRAM" "$@" > calm
  timeout 30 "$PROGRAM" "$@" $faults > troubled || { echo "too slow, or failed: $faults"; exit 1; }
  cmp calm troubled
}

sed 's/"step_s": 1200/"step_s": 1/' "$(dirname "$0")/../examples/strait.json" > fine.json
is_quick '--loss 20' fine.json --particles 100 --steps 172800

# These have a restore every step or few, from each of its causes, and never a recut. They take a
# second or two, but minutes if a restore or a crash so much as reads each step of the history.
cat > pond.json <<END
{ "cell_m": 1000, "step_s": 1, "turbulence": 0, "currents": [[[0, 0]]],
  "last_seen": { "east_m": 500, "north_m": 500, "radius_m": 0 } }
END
pond='pond.json --particles 1 --steps 400000 --save-every 1'
is_quick '--loss 50' $pond --nodes 2
is_quick '--late 50' $pond --nodes 2
is_quick '--crashes 200000' $pond --nodes 2
is_quick '--crashes 200000' $pond --nodes 1
