#!/bin/sh
# Runs the built program, $PROGRAM, in an empty folder.
set -eu

for edition in 0 7 18446744073709551615; do
  "$PROGRAM" --edition $edition --out saved.svg
  "$PROGRAM" --edition $edition > printed.svg
  cmp saved.svg printed.svg
  tail -n 1 saved.svg | grep -q '</svg>'
done

code=0
"$PROGRAM" --edition 18446744073709551616 2> err || code=$?
test $code = 2
