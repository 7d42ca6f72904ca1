#!/bin/sh
# Makes the largest puzzle that the options allow at each level, and reads the counts in its key. Run
# this in an empty folder, with the built program's path in PROGRAM.
set -eu
. "$(dirname "$0")/../test/counts.sh"

check() {
  "$PROGRAM" poster --seed 1 --level "$1" --size 200 --markers 26 --fog 60 > /dev/null
  has_counts_in_range "poster/key-1-$1.svg" "$1" 26
}

check easy &
easy=$!
check medium &
medium=$!
check hard
wait "$easy"
wait "$medium"
