#!/bin/sh
# Faults cost a long run no more for each step than they do a short one.
set -eu

# The first argument is the faults. They mustn't change what's printed, or take half a minute.
is_quick() {
  faults=$1
  shift
  "$PROGRAM" "$@" > calm
  timeout 30 "$PROGRAM" "$@" $faults > troubled || { echo "too slow, or failed: $faults"; exit 1; }
  cmp calm troubled
}

sed 's/"step_s": 1200/"step_s": 1/' "$(dirname "$0")/../examples/strait.json" > fine.json
is_quick '--loss 20' fine.json --particles 100 --steps 172800
