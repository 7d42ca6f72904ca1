#!/bin/sh
# At each level's defaults, every seed from 0 to 199 makes a puzzle within five seconds, and no letter
# leans to a side. Run this in an empty folder, with the built program's path in PROGRAM.
set -eu

# Makes every other seed from $2 to 199.
make_half() {
  for seed in $(seq "$2" 2 199); do
    timeout 5 "$PROGRAM" "$1" --level "$1" --seed "$seed" > /dev/null
  done
}

# Checks that the share of $2 that $1 is, is from $3% to $4%.
is_share() {
  [ $((100 * $1)) -ge $(($3 * $2)) ] && [ $((100 * $1)) -le $(($4 * $2)) ]
}

check() {
  level=$1
  shift
  make_half "$level" 0 &
  make_half "$level" 1
  wait $!

  total=0
  for letter in "$@"; do
    ashore=$(cat "$level"/key-*.svg | grep -A1 ">$letter</text>" | grep -c '>ashore</text>')
    echo "$level: $letter is ashore in $ashore of 200"
    is_share "$ashore" 200 35 65
    total=$((total + ashore))
  done

  is_share "$total" $((200 * $#)) 45 55
}

check easy A B C D
check medium A B C D E F G H
check hard A B C D E F
