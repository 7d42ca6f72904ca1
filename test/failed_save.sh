#!/bin/sh
# On a real disk, a save that fails leaves both old sheets as they were, and no other file.
set -eu

# Runs the program on the folder again, after the shell command in $1.
fails_cleanly() {
  rm -rf before
  cp -RP club before
  code=0
  (eval "$1"; "$PROGRAM" club --seed 7 --fog 10) 2> error || code=$?
  [ "$code" = 3 ]
  grep -q -- '-7.svg' error
  diff -r before club
}

"$PROGRAM" club --seed 7 > /dev/null
fails_cleanly 'ulimit -f 40'

mv club/key-7.svg club/copy.svg
ln -s copy.svg club/key-7.svg
fails_cleanly true
[ -L club/key-7.svg ]

rm club/key-7.svg
mkdir club/key-7.svg
fails_cleanly true

# A run that can't print its paths fails too, but only once it has replaced the old sheets.
rmdir club/key-7.svg
if [ -c /dev/full ]; then
  code=0
  "$PROGRAM" club --seed 7 --fog 10 > /dev/full 2> error || code=$?
  [ "$code" = 101 ]
  grep -q 'in place of any old ones' error
  grep -q 'fog 10<' club/puzzle-7.svg
fi

# A link, an empty folder or a pipe with the puzzle's name doesn't make a save fail.
for make in 'ln -s copy.svg' mkdir mkfifo; do
  rm club/puzzle-7.svg
  $make club/puzzle-7.svg
  "$PROGRAM" club --seed 7 --size 12 > /dev/null
  grep -q 'size 12' club/puzzle-7.svg
  cmp before/copy.svg club/copy.svg
done
