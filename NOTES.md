# Notes

## Open questions about the spec

None.

## Rules that must always hold

1. Traffic never has a loop to go round, even briefly, whatever is lost, delayed, repeated or crashed.
2. A port forwards only after its neighbor agrees to its current proposal. A delayed agreement to an
   older one counts for nothing, even across a crash.
3. Word of a root that has vanished ages out, even if the survivors keep repeating it to each other.
4. Each connected group settles on its living switch with the lowest identifier as root.
5. Once settled, each switch's cheapest path to its root carries traffic, and every other link is
   blocked at both ends.
6. The installer is never told that a network has settled when it hasn't.
7. A survey never hides a weak point: every failure is tried once, and its row, settled or not, names
   exactly the switches that it cuts off.
8. Every row of a survey can be reproduced by adding its failure to the layout at tick T. No trial
   affects another.
9. Rules 1 and 6 hold for each trial of a survey, as for any other run.
10. A link's own loss decides the fate of that link's messages, both ways, and of no other link's.
11. A layout with no `loss` in it gives exactly the output that it gave before links could have one,
    except in these:
    - the row, place and count of a trial that doesn't settle
    - when a run whose needed tree wouldn't last is given up
    - "may keep timing out", and the naming of a needed link that loses everything
    - the refusal of a survey that's sure to be too late
12. Giving up early never changes whether a run is called settled, or the output of one that is.

## Other rules

- A switch keeps one number through a crash, its count of boots. Without it, an agreement from before
  a crash could pass for one to a proposal made after it.
- The age limit for word of a root comes from the layout's size. It's the longest path that the layout
  could have, so no layout is too large for it.
- A tree has to last 100,000 hellos on average to be called settled. So with the default timers, a
  handful of switches is reported as not settled from about `--loss 50`, and a thousand from about 37.
  Each link in use counts at its own loss, and a blocked link doesn't count.
- Loss isn't a cost, so the switches don't avoid a link that loses too much. If the cheapest tree needs
  it, the run or the trial is reported as not settled, even where a better link is spare.
- Giving every link `loss P` prints just what `--loss P` does, whatever `--loss` is.
- Only the complaint about a `link` line with `loss` in it mentions `[loss P]`, because of rule 11.
- If every switch is down, the run says so. It exits with 0 without `--survey`. With it, there's
  nothing to try and no tree, so it exits with 4.
- Late ticks may be slow to reach: one near 2^32 takes half an hour even with five switches.
- Between paths of equal cost, the neighbor with the lowest identifier wins, and then the link that
  comes first in the layout.
- A cable from a switch to itself is allowed, and stays blocked.
- A layout's lines may end with LF, CR LF or CR.
- Identifiers run from 0 to 2^63 - 1. Costs and ticks run from 1 to 2^32 - 1.
- Switches aren't told of a cut or a crash, and only notice the silence. Messages that a switch sent
  before it crashed still arrive.
- Events at the same tick happen in the file's order. Restarting a switch that's up turns it off and
  on again. Crashing one that's down, or cutting or mending a link twice, changes nothing.
- `--crashes` begins after the layout's last event, and picks only switches that are up then. Each
  comes back within twice the timeout, so the final tree is the same as without it. It's refused if,
  at four timeouts for each crash, it would run past the last tick that's allowed.
- A run ends once the tree has stayed complete for `delay + timeout + 1` ticks after the last event,
  and every message that's held or in flight is up to date. It gives up if that isn't in sight after
  10 times as long, plus `4 * (timeout + delay)` ticks for each switch if the needed tree would last.
  A tree that's complete just then is still given its time.
- A tree that's right but wouldn't last is shown, and reported as not settled, with exit code 1.
- "Settled at tick N" tells since when the tree that's shown has been complete. An event that changes
  the tree without breaking it, such as the crash of a leaf, makes a new complete tree. One that
  leaves it as it was, such as the cut of a spare link, doesn't move N.
- The same layout, options and seed always give the same output.
- `--survey` tries each single failure at T, the tick after the plain run ends. It's refused with
  `--trace`, with `--crashes` above 0, or if T is past tick 2^32 - 1. A trial may run on past that tick.
- In a survey, the hub of a group is its lowest survivor even if that one is left all alone, so the
  switches that are cut off can be the larger part.
