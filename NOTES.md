# Notes

## Open questions about the spec

- **May a switch remember anything through a crash?** The spec doesn't say. Here it keeps one number,
  its count of boots. Without it, an agreement from before a crash could pass for one to a proposal
  made after it.
- **May a switch be told how large the network is?** Word of a root ages by one each time that it's
  passed on, and is dropped at a limit that every switch is set up with. The simulator sets that to
  the longest path that the layout could have, so no layout is too large for it.
- **When has a network that loses messages settled?** With any loss at all, every link times out in
  the end, so no tree lasts for ever. Here it has settled if only a timeout could change its tree,
  and on average the next one is at least 100,000 hellos away. So with the default timers, a handful
  of switches is reported as not settled from about `--loss 50`, and a thousand from about 37.
- **Has a network settled if every switch is down?** No group is left without a root, so here the run
  says "Every switch is down." and exits with 0. A script that reads only the exit code would take
  that for a working network. The alternative is to exit with 1.
- **Do runs need to reach very late ticks quickly?** Ticks and timers go up to 2^32 - 1, but each tick
  is simulated, so an event near that limit takes half an hour even with five switches. The
  alternatives are a lower limit, or skipping quiet stretches along with the timeouts that they'd risk.

## Rules that must always hold

1. Traffic never has a loop to go round, even briefly, whatever is lost, delayed, repeated or crashed.
2. A port forwards only after its neighbor agrees to its current proposal. A delayed agreement to an
   older one counts for nothing, even across a crash.
3. Word of a root that has vanished ages out, even if the survivors keep repeating it to each other.
4. Each connected group settles on its living switch with the lowest identifier as root.
5. Once settled, each switch's cheapest path to its root carries traffic, and every other link is
   blocked at both ends.
6. The installer is never told that a network has settled when it hasn't.

## Other rules

- Between paths of equal cost, the neighbor with the lowest identifier wins, and then the link that
  comes first in the layout.
- A cable from a switch to itself is allowed, and stays blocked.
- A layout's lines may end with LF, CR LF or CR.
- Identifiers run from 0 to 2^63 - 1. Costs and ticks run from 1 to 2^32 - 1.
- Switches aren't told of a cut or a crash, and only notice the silence. Messages that a switch sent
  before it crashed still arrive.
- Events at the same tick happen in the file's order. Restarting a switch that's up turns it off and
  on again. Crashing one that's down, or cutting or mending a link twice, changes nothing.
- `--crashes` begins after the layout's last event, and picks only switches that are up then. Each
  comes back within twice the timeout, so the final tree is the same as without it. It's refused if,
  at four timeouts for each crash, it would run past the last tick that's allowed.
- A run ends once the tree has stayed complete for `delay + timeout + 1` ticks after the last event,
  and every message that's held or in flight is up to date. It gives up if that isn't in sight after
  10 times as long, plus `4 * (timeout + delay)` ticks for each switch. If the links in use wouldn't
  last anyway, it gives up at `4 * (hello + delay)` for each switch, where that's sooner.
- A tree that's right but wouldn't last is shown, and reported as not settled, with exit code 1.
- "Settled at tick N" tells since when the tree that's shown has been complete. An event that changes
  the tree without breaking it, such as the crash of a leaf, makes a new complete tree. One that
  leaves it as it was, such as the cut of a spare link, doesn't move N.
- The same layout, options and seed always give the same output.
