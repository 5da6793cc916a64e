#!/bin/sh
# Has Chromium draw some editions, and checks from the pixels that a person could read them.
# EDITIONS can name others. In 185, a beach's name once ran through an arrow. In 27, a
# ripple is just as light as land. In 915847, names are tied to their places. A name such as
# 7-solution is that edition's solution.
set -eu

browser=$(command -v chromium || command -v chromium-browser || command -v google-chrome) || {
  echo "there's no Chromium to draw the pages" > "$SKIP_FILE"
  exit 0
}

# A proof shows only some of the ink, so it says where that ought to be. The map's labels have a
# proof of their own, to show that they keep off its marks.
marks_and_columns='#marks, #rose :is(text, use), #references text, svg > g:not(:has(#marks)) :is(text, use):not(.ground *)'
labels='g:has(> #marks) > text'
land='#frame rect, use[href="#shore"][fill^="#"]'
proof() { sed "s|<title>|<style>svg { visibility: hidden } $1 { visibility: visible }</style>&|"; }
without() { sed "s|<title>|<style>$1 { display: none }</style>&|"; }
editions=${EDITIONS:-$(seq 0 11) 27 185 915847}
cp "$(dirname "$0")/legible.js" .
{
  echo '<!doctype html><script src="legible.js"></script>'
  for edition in $editions; do
    "$PROGRAM" --edition $(echo "$edition" | sed 's/-/ --/') --out "$edition.svg"
    proof "$marks_and_columns" < "$edition.svg" > "$edition-proof.svg"
    proof "$labels" < "$edition.svg" > "$edition-labels.svg"
    proof "$land" < "$edition.svg" > "$edition-land.svg"
    without '#halftone' < "$edition.svg" > "$edition-dotless.svg"
    echo "<div id='$edition'><img src='$edition.svg'><img src='$edition-dotless.svg'>"
    echo "<img src='$edition-proof.svg'><img src='$edition-labels.svg'>"
    echo "<img src='$edition-land.svg'></div>"
  done
} > pages.html

# Chromium's sandbox won't start for root, and it only opens the files above.
sandbox=$([ "$(id -u)" != 0 ] || echo --no-sandbox)
look() {
  timeout 180 "$browser" --headless $sandbox --disable-gpu --disable-dev-shm-usage \
    --user-data-dir="$1" --allow-file-access-from-files --dump-dom "file://$PWD/pages.html" \
    2> browser.log | grep '^edition ' > report
}

# Chromium has been seen to stall, so it gets a second try if it reports nothing at all.
look profile || look second-profile || cat browser.log

for edition in $editions; do echo "edition $edition is legible"; done | diff - report
