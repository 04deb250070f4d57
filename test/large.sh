#!/bin/sh
# Runs a grid of 1,024 switches and 1,984 links through the loss of its root and random crashes.
set -eu

awk 'BEGIN {
  side = 32
  for (id = 0; id < side * side; id++) {
    print "switch", id
    if (id % side > 0) print "link", id, id - 1
    if (id >= side) print "link", id, id - side
  }
  print "at 500 crash 0"
}' > grid

"$PROGRAM" grid --crashes 20 > out
grep -q '^Settled at tick [0-9]*, as one tree\.$' out

# The 1,023 survivors need 1,022 links, and the far corner is 31 + 30 links from the new root.
[ "$(grep -c ' forwarding$' out)" = 1022 ]
[ "$(awk 'NF == 4 && $1 ~ /^[0-9]+$/ && $2 == 1' out | wc -l)" -eq 1023 ]
grep -Eq '^1023 +1 +61 ' out
