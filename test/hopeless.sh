#!/bin/sh
# Runs large sites whose needed tree wouldn't last. Each is told so within a second or two, but would
# take up to a minute if it were given time for every switch.
set -eu
. "$(dirname "$0")/helpers.sh"

grid 32 > plain
expect_exit 1 timeout 15 "$PROGRAM" plain --hello 100
grep -q '^NOT SETTLED after 660 ticks' out

grid 32 '"loss 0"' '(id % 2 ? "loss 80" : "loss 0")' > radio
expect_exit 1 timeout 15 "$PROGRAM" radio
grep -q '^NOT SETTLED after 660 ticks' out

grid 10 '(id >= side ? "cost 19 loss 100" : "loss 0")' '"loss 0"' > dead_spares
expect_exit 1 timeout 15 "$PROGRAM" dead_spares --survey

# A dead spare is needed after any failure but the cut of one, or a crash in the bottom row.
awk 'function row(name, rest) { printf "%-9s  %s\n", name, rest }
BEGIN {
  unsettled = "          ?       ?  NOT SETTLED"
  harmless = "          0       0  -"
  print "Settled at tick 54, as one tree.\nEach failure is tried alone, at tick 121.\n"
  row("failure", "interrupted  outage  cut off")
  for (id = 0; id < 90; id++) row("crash " id, unsettled)
  for (id = 1; id < 100; id++) row("cut " id " " (id < 10 ? id - 1 : id - 10), unsettled)
  for (id = 90; id < 100; id++) row("crash " id, harmless)
  for (id = 10; id < 100; id++) if (id % 10 > 0) row("cut " id " " (id - 1), harmless)
  print "\nFailures: 280 tried, 0 cut off a switch, 189 not settled."
}' | diff - out
