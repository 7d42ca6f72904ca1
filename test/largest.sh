#!/bin/sh
# Makes the largest puzzle that the options allow, and reads its tally and the answers in its key.
set -eu

"$PROGRAM" poster --seed 1 --size 200 --markers 26 --fog 60 --tally > printed
tail -n 1 poster/puzzle-1.svg | grep -q '^</svg>$'

ashore=$(grep -cE '>ashore</text><text[^>]*>[0-9]*[13579] crossing' poster/key-1.svg)
at_sea=$(grep -cE '>at sea</text><text[^>]*>[0-9]*[02468] crossing' poster/key-1.svg)
[ $((ashore + at_sea)) = 26 ]
grep -q ">Check your answers: $ashore of the 26 markers are ashore.<" poster/puzzle-1.svg
