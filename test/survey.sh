#!/bin/sh
# Surveys a 10 by 10 grid whose last event is at tick 100,000. That takes seconds, but would take
# minutes if each of the 280 trials began again from tick 1.
set -eu
. "$(dirname "$0")/helpers.sh"

grid 10 > grid
echo "at 100000 restart 55" >> grid
expect_exit 0 timeout 60 "$PROGRAM" grid --survey
grep -q '^Failures: 280 tried, 0 cut off a switch, 0 not settled\.$' out

# The worst is the root's crash, which interrupts every survivor but the new root.
sed -n 5p out | grep -Eq '^crash 0 +98 +[0-9]+  -$'

# With one of its two links gone, the far corner hangs by the other, and by the switch at its end.
echo "at 100000 cut 99 98" >> grid
expect_exit 4 timeout 60 "$PROGRAM" grid --survey
grep -q '^Failures: 279 tried, 2 cut off a switch, 0 not settled\.$' out
grep -Eq '^crash 89 .*  99$' out
grep -Eq '^cut 99 89 .*  99$' out
