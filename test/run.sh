#!/bin/sh
# Runs the built program, $PROGRAM, in an empty folder.
set -eu

for edition in 0 18446744073709551615; do
  for page in "" --solution; do
    "$PROGRAM" --edition $edition $page --out saved.svg
    "$PROGRAM" --edition $edition $page > printed.svg
    cmp saved.svg printed.svg
    grep -q ">No. $edition<" saved.svg
    tail -n 1 saved.svg | grep -q '</svg>'
  done
  grep -q '>SOLUTION<' saved.svg
done

# The number on a random edition prints it again.
"$PROGRAM" --out random.svg
edition=$(sed -n 's/.*>No\. \([0-9]*\)<.*/\1/p' random.svg)
test "$edition" -ge 1
test "$edition" -le 1000000
"$PROGRAM" --edition "$edition" > again.svg
cmp random.svg again.svg

code=0
"$PROGRAM" --edition 18446744073709551616 2> err || code=$?
test $code = 2

# No folder is made for a page that can't be saved.
code=0
"$PROGRAM" --edition 7 --out missing/page.svg 2> err || code=$?
test $code = 1
test ! -e missing
