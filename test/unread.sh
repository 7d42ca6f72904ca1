#!/bin/sh
# A run whose output nobody reads, as with `| true`, still saves both sheets.
set -eu

"$PROGRAM" club --seed 5 > /dev/null
cp -R club before

# The run only starts once the other end of its pipe is closed.
mkfifo closed
{
  read -r _ < closed
  code=0
  "$PROGRAM" club --seed 5 || code=$?
  echo "$code" > code
} | {
  exec <&-
  echo > closed
}

[ "$(cat code)" = 141 ]
diff -r before club
