#!/bin/sh
# The same check as legible.sh's, on the morning after's pages. In 235, the answer ends on a shore
# that's under a palm. The last four are crowded, and 567 has a line in a close-up.
set -eu

EDITIONS=$(printf '%s-solution ' 7 19 33 78 117 216 235 567 157736 276726 510339) exec "$(dirname "$0")/legible.sh"
