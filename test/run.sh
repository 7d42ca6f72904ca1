#!/bin/sh
# Runs the built program, $PROGRAM, in an empty folder.
set -eu

"$PROGRAM" --help | grep -q usage

"$PROGRAM" club --seed 7 > printed
printf 'club/key-7.svg\nclub/puzzle-7.svg\n' | diff - printed
grep -q 'width="210.0mm"' club/puzzle-7.svg
grep -q 'the Key' club/key-7.svg

code=0
"$PROGRAM" club --size 12 --markers 26 2> error || code=$?
[ "$code" = 1 ]
grep -q 'no room' error
