#!/bin/sh
# Searches and boxes, on the example sea and on a grid of a million cells.
set -eu
sea="$(dirname "$0")/../examples/strait.json"

# The round that README.md shows: propose a box, enter it as a search, and ask again.
"$PROGRAM" "$sea" --box 10x6 | tail -n 1 > printed
echo 'Box 1: west 48000, south 16000, east 68000, north 28000: 30.9%' | cmp - printed

box='"west_m": 48000, "south_m": 16000, "east_m": 68000, "north_m": 28000'
searched_at() { sed "1s/{/{ \"searches\": [{ \"hour\": $1, $box, \"detection\": 80 }],/" "$sea"; }
searched_at 48 > searched.json
"$PROGRAM" searched.json --box 10x6 | tail -n 3 > printed
cmp - printed <<END
Search 1 at step 144: 24.7% chance of success
Chances now: 72.1% afloat, 27.9% beached, 0.0% out of area
Box 1: west 76000, south 18000, east 96000, north 30000: 34.3%
END

# A search of the shoreline finds the rafts that beached on it.
shore='"west_m": 47500, "south_m": 22000, "east_m": 48500, "north_m": 24000'
sed "1s/{/{ \"searches\": [{ \"hour\": 48, $shore, \"detection\": 100 }],/" "$sea" > shore.json
"$PROGRAM" shore.json | grep '^Search' > printed
echo 'Search 1 at step 144: 10.6% chance of success' | cmp - printed

# The picture's key gives the heaviest beach, which is the likeliest place of all.
"$PROGRAM" "$sea" --box 1x1 --out weighed | grep -q '^Box 1: .*: 14.1%$'
grep -q '>afloat, up to 0.8% a cell<' weighed/search.svg
grep -q '>beached, up to 14.1% a cell<' weighed/search.svg
"$PROGRAM" "$sea" --out counted > /dev/null
grep -q '>beached, up to 705 a cell<' counted/search.svg

# A large cloud on many nodes, with every kind of fault, has the weights that one node gives it.
searched_at 20 > searched.json
advice() { "$PROGRAM" searched.json --particles 50000 --box 10x6 --box 5x3 "$@" | tail -n 4; }
advice --nodes 1 --out alone > expected
advice --nodes 24 --loss 5 --repeats 5 --late 2 --crashes 8 --crash 0@60 --out shared | cmp expected -
cmp alone/density.csv shared/density.csv
grep -q '^Search 1 at step 60: [1-9]' expected

# A box of any size is quick. Adding up each of the middle one's places would take minutes.
awk 'BEGIN {
  row = "[[0,0]"
  for (i = 1; i < 1000; i++) row = row ",[0,0]"
  printf "{ \"cell_m\": 10, \"step_s\": 60, \"turbulence\": 0, \"currents\": [%s]", row
  for (i = 1; i < 1000; i++) printf ",%s]", row
  print "], \"last_seen\": { \"east_m\": 7005, \"north_m\": 2005, \"radius_m\": 0 } }"
}' > wide.json
timeout 30 "$PROGRAM" wide.json --steps 0 --box 500x500 --box 1x1 --box 1000x1000 | tail -n 3 > printed
cmp - printed <<END
Box 1: west 2010, south 2000, east 7010, north 7000: 100.0%
Box 2: west 0, south 9990, east 10, north 10000: 0.0%
Box 3: west 0, south 0, east 10000, north 10000: 0.0%
END
