#!/bin/sh
# Always guessing one side mustn't pay on finished puzzles, even where most islands are thrown away.
set -eu

# Tries every other seed from $1 to 99. A refusal is fine, but no other failure is.
make_half() {
  first=$1
  shift
  for seed in $(seq "$first" 2 99); do
    "$PROGRAM" "$@" --seed "$seed" > /dev/null 2>&1 || [ $? = 1 ]
  done
}

# Tries 100 seeds with these options. At least $1 of them have to make a puzzle.
check() {
  least=$1 folder=$2
  shift 2
  make_half 0 "$folder" "$@" &
  make_half 1 "$folder" "$@"
  wait $!

  made=$(ls "$folder"/key-*.svg | wc -l)
  ashore=$(cat "$folder"/key-*.svg | grep -c '>ashore</text>')
  all=$(cat "$folder"/key-*.svg | grep -cE '>(ashore|at sea)</text>')
  echo "$*: $made puzzles, with $ashore of $all markers ashore"
  [ "$made" -ge "$least" ]
  [ $((100 * ashore)) -ge $((45 * all)) ]
  [ $((100 * ashore)) -le $((55 * all)) ]
}

# This map has more room for markers at sea, and once put only 40% of them ashore.
check 75 crowded --size 12 --markers 12 --fog 10 &
crowded=$!

# This much fog fits more easily around markers on land, which once put 58% of them ashore.
check 55 foggy --size 12 --markers 8 --fog 60 &
foggy=$!

code=0
wait "$crowded" || code=1
wait "$foggy" || code=1
exit "$code"
