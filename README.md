# linktree

Rules by which network switches prune their spare links to a tree, and a simulator to try them in.
The switches elect the lowest identifier as root, keep their cheapest paths to it and block the other
links. You give it a layout. It loses, delays and repeats messages, crashes switches, and shows which
links end up carrying traffic.

## Running it

    stet build                                        # writes tmp/main
    tmp/main layouts/farm.txt                         # what happened, then each switch and link
    tmp/main layouts/farm.txt --trace                 # also each change of a root or a link
    tmp/main layouts/farm.txt --loss 40 --crashes 10 --seed 7

`--help` lists the options. The exit code is 0 if the network settled, 1 if it didn't, 2 for a bad
layout or option, and 3 if the output couldn't be written. A closed pipe ends it quietly with 141.

A layout has one statement on each line, and names only what earlier lines have declared:

    switch 1 2 3            # identifiers; the lowest is elected
    link 1 2                # costs 1
    link 2 3 cost 19
    link 2 3 cost 4         # a second cable between the same switches
    at 100 crash 1          # at tick 100
    at 300 restart 1
    at 500 cut 2 3 cable 2  # `cable N` is only needed where there are several
    at 700 mend 2 3 cable 2

## The rules of a switch

They're in src/switch.stet, which knows nothing of the simulator.

- **Election.** Each switch tells its neighbors its root and its cost. It takes the best offer that
  it holds as its *uplink*, or is root itself if there's none better.
- **Proposals.** Each port proposes that root and cost, and says whether it's the uplink. Any change
  makes a new proposal with a new name, which blocks the port.
- **Agreement.** A neighbor agrees, by that name, if just one end is an uplink and it leads to a lower
  root or a lower cost. Only then does the port forward. A link carries traffic if both ends do.
- **Aging.** A silent neighbor is given up after a timeout. Word of a root gets one older each time
  that it's passed on, and is dropped once it's older than any path could be long.

So recovery from the loss of a root can take time in proportion to the number of switches. With the
default options, a grid of 25 takes about 200 ticks, and one of 1,024 about 4,400, which is two
seconds of simulation. One of 4,900 takes half a minute.

Every tick is simulated, even a quiet one, so five switches take about 5 seconds to reach an event at
tick 10,000,000. A `--delay` of thousands of hellos is slow too, since each tick looks at every message
in flight.

## What "Settled" means

Three things have to hold. If one doesn't, the run says NOT SETTLED.

1. The tree is *complete*: each switch has the right root and uplink, and that link carries traffic.
2. The network is *at rest*: every message that's held or in flight is up to date.
3. The tree will *last*: given the timers, the delay and the loss, a timeout on a link in use is on
   average at least 100,000 hellos away. With no loss, `hello + delay - 1 <= timeout` is enough.

## What's proved

All of it takes each switch's step to change its ports at once, a blocked port to pass no traffic in
or out, the boot count to survive a crash, and messages not to be forged or garbled. It's about steps
that finish: that nothing panics isn't proved.

- **There's never a forwarding loop.** That holds for any layout and after every step, whatever is
  lost, delayed, repeated, reordered, cut or crashed, and however the switches' clocks drift
  (`never_loops` in src/network.stet).
- A port forwards only while it holds a message from its neighbor that agrees to its current proposal
  by name. A changed proposal always gets a later name, even after a crash.
- At each tick, a switch takes the lowest root and the cheapest path on offer, and breaks a tie by the
  lowest neighbor and then the first port. It leaves out word that has timed out or is too old, and
  word that leads straight back through itself.
- **Word of a lost root ages out,** whether the root died or a cut parted a group from it.
  - Until the root is back in reach, the youngest word of it among those who lost it never gets
    younger, whatever happens in whatever order. That counts routes, held messages and those in
    flight (`only_gets_older` in src/aging.stet).
  - In the simulator, all of it is gone after `delay + timeout` ticks for each switch in the layout,
    at any rate of loss, if no event comes in between (`Simulation.wait` in src/simulator.stet).
- **A run is called settled only if its network is at rest.** That's checked at the end of every run.
  What's proved is that the check is made, that a run which doesn't pass it says NOT SETTLED and can't
  exit with 0, and that passing it means all of this:
  - Each switch that's up has the lowest living switch that it can reach as its root. Links that
    carry traffic lead there by a cheapest path, and ties go to the lowest neighbor and then the
    first link (src/tree.stet).
  - Each uplink forwards at both ends, and every other link is blocked at both ends
    (`other_links_are_blocked` in src/rest.stet).
  - It stays that way, with the same routes and the same ports forwarding, until there's an event or
    a link in use is silent for a whole timeout (`stays_at_rest`).
- A run isn't given up until twice the time for word to age out has passed since its last event,
  unless the estimate below says that its links wouldn't last.

## What's only tested

- **That a network does settle.** Random layouts and failures are compared with a plain shortest-path
  search, ties included. A run that doesn't settle says so.
- **That such a silence is rare.** Every run that's called settled has passed an estimate of how often
  it would come (src/conditions.stet), but the estimate isn't proved. It's compared with the breaks
  counted on a simulated link, and settled networks with no loss are run on to see that they hold.
- That the simulated network is the layout's, and that its events happen when the layout says.
- The tick that the verdict names, and the trace. Both are compared with a replay of random runs.
- Reading the layout and the options, the rates of the simulated faults, and the rest of the report.

Random tests also look for loops. Two of them steer toward a ring that only an agreement's name keeps
open, and fail if they never get there.
