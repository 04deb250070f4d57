#!/bin/sh
# Runs a grid of 1,024 switches and 1,984 links through the loss of its root and random crashes.
set -eu
. "$(dirname "$0")/helpers.sh"

grid 32 > grid
echo "at 500 crash 0" >> grid
expect_exit 0 "$PROGRAM" grid --crashes 20
grep -q '^Settled at tick [0-9]*, as one tree\.$' out

# The 1,023 survivors need 1,022 links, and the far corner is 31 + 30 links from the new root.
[ "$(grep -c ' forwarding$' out)" = 1022 ]
[ "$(awk 'NF == 4 && $1 ~ /^[0-9]+$/ && $2 == 1' out | wc -l)" -eq 1023 ]
grep -Eq '^1023 +1 +61 ' out
