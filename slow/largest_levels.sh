#!/bin/sh
# Makes the largest puzzle that the options allow at each level, and reads the counts in its key. Run
# this in an empty folder, with the built program's path in PROGRAM.
set -eu

check() {
  "$PROGRAM" poster --seed 1 --level "$1" --size 200 --markers 26 --fog 60 > /dev/null
  [ "$(grep -cE ">($2) crossings" "poster/key-1-$1.svg")" = 26 ]
}

check easy '[2-7]' &
easy=$!
check medium '[2-9]|1[01]' &
medium=$!
check hard '[4-9]|1[0-5]'
wait "$easy"
wait "$medium"
