# Notes

## Open questions about the spec

None.

## Rules that must always hold

These hold for every run, and so for each trial of a survey.

1. Traffic never has a loop to go round, even briefly, whatever is lost, delayed, repeated or crashed.
2. A port forwards only after its neighbor agrees to its current proposal. A delayed agreement to an
   older one counts for nothing, even across a crash.
3. Word of a root that has vanished ages out, even if the survivors keep repeating it to each other.
4. Each connected group settles on its living switch with the lowest identifier as root. Each switch's
   cheapest path to that root then carries traffic, and every other link is blocked at both ends.
5. The installer is never told that a network has settled when it hasn't.
6. Giving up early never changes whether a run is called settled, or the output of one that is.
7. A link's own loss decides the fate of that link's messages, both ways, and of no other link's.

These hold for a survey as a whole.

8. It never hides a weak point: every failure is tried once, and its row, settled or not, names exactly
   the switches that it cuts off.
9. Every row can be reproduced by adding its failure to the layout, at the tick that the survey gives.
   No trial affects another.

## Other rules

- Identifiers run from 0 to 2^63 - 1. Costs and ticks run from 1 to 2^32 - 1, though a run or a trial
  may go on past that tick.
- A layout's lines may end with LF, CR LF or CR.
- A cable from a switch to itself is allowed, and stays blocked.
- Only the complaint about a `link` line with `loss` in it mentions `[loss P]`.
- Events at the same tick happen in the file's order. Restarting a switch that's up turns it off and
  on again. Crashing one that's down, or cutting or mending a link twice, changes nothing.
- A switch that crashes forgets everything but its count of boots.
- Switches aren't told of a cut or a crash, and only notice the silence. Messages that a switch sent
  before it crashed still arrive.
- `--crashes` picks only switches that are up after the layout's last event. Each comes back within
  twice the timeout, so the final tree is the same as without it. It's refused if, at four timeouts for
  each crash, it would run past the last tick that's allowed.
- A run that isn't given up ends once the tree has stayed complete for `delay + timeout + 1` ticks after
  the last event, and the network is at rest.
- A tree that's right but wouldn't last is still shown in the tables.
- An event that changes the tree without breaking it, such as the crash of a leaf, makes a new complete
  tree, and so moves the N of "Settled at tick N". One that leaves it as it was, such as the cut of a
  spare link, doesn't.
- If every switch is down, the run says so. It exits with 0 without `--survey`. With it, there's
  nothing to try and no tree, so it exits with 4.
- In a survey, the hub of a group is its lowest survivor even if that one is left all alone, so the
  switches that are cut off can be the larger part.
