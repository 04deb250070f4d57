#!/bin/sh
# Surveys a 10 by 10 grid whose last event is at tick 100,000. That takes seconds, but would take
# minutes if each of the 280 trials began again from tick 1.
set -eu

awk 'BEGIN {
  side = 10
  for (id = 0; id < side * side; id++) {
    print "switch", id
    if (id % side > 0) print "link", id, id - 1
    if (id >= side) print "link", id, id - side
  }
  print "at 100000 restart 55"
}' > grid

timeout 60 "$PROGRAM" grid --survey > out
grep -q '^Failures: 280 tried, 0 cut off a switch, 0 not settled\.$' out

# The worst is the root's crash, which interrupts every survivor but the new root.
sed -n 5p out | grep -Eq '^crash 0 +98 +[0-9]+  -$'

# With one of its two links gone, the far corner hangs by the other, and by the switch at its end.
echo "at 100000 cut 99 98" >> grid
code=0
timeout 60 "$PROGRAM" grid --survey > out || code=$?
[ "$code" = 4 ]
grep -q '^Failures: 279 tried, 2 cut off a switch, 0 not settled\.$' out
grep -Eq '^crash 89 .*  99$' out
grep -Eq '^cut 99 89 .*  99$' out
