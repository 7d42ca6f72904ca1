#!/bin/sh
# Makes a few puzzles and a poster at each level, and reads the counts in their keys. The scripts in
# slow/ try 200 seeds, and the largest size.
set -eu

# $2 matches a count that's in the level's range, and $3 is its usual number of markers.
check() {
  for seed in 0 1 2 3 4; do
    "$PROGRAM" club --level "$1" --seed "$seed" > /dev/null
    [ "$(grep -cE ">($2) crossings" "club/key-$seed-$1.svg")" = "$3" ]
  done

  "$PROGRAM" poster --level "$1" --seed 1 --size 70 --markers 26 --fog 60 > /dev/null
  [ "$(grep -cE ">($2) crossings" "poster/key-1-$1.svg")" = 26 ]
}

check easy '[2-7]' 4
check medium '[2-9]|1[01]' 8
check hard '[4-9]|1[0-5]' 6
[ "$(ls club | wc -l)" = 30 ]
