#!/bin/sh
# Runs the built program, $PROGRAM, on the example sea. It starts in an empty folder.
set -eu
sea="$(dirname "$0")/../examples/strait.json"

"$PROGRAM" "$sea" > map
grep -q ' afloat, ' map
