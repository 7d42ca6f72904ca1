#!/bin/sh
# Makes a few puzzles and a poster at each level, and reads the counts in their keys. The scripts in
# slow/ try 200 seeds, and the largest size.
set -eu
. "$(dirname "$0")/counts.sh"

# $1 is a level, and $2 is its usual number of markers.
check() {
  for seed in 0 1 2 3 4; do
    "$PROGRAM" club --level "$1" --seed "$seed" > /dev/null
    has_counts_in_range "club/key-$seed-$1.svg" "$1" "$2"
  done

  "$PROGRAM" poster --level "$1" --seed 1 --size 70 --markers 26 --fog 60 > /dev/null
  has_counts_in_range "poster/key-1-$1.svg" "$1" 26
}

check easy 4
check medium 8
check hard 6
[ "$(ls club | wc -l)" = 30 ]
