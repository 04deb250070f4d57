# linktree

Rules by which network switches prune their spare links to a tree, and a simulator to try them in.
The switches elect the lowest identifier as root, keep their cheapest paths to it and block the other
links. You give it a layout. It loses, delays and repeats messages, crashes switches, and shows which
links end up carrying traffic.

## Running it

    stet build                                        # writes tmp/main
    tmp/main layouts/farm.txt                         # what happened, then each switch and link
    tmp/main layouts/farm.txt --trace                 # also each change of a root or a link
    tmp/main layouts/farm.txt --loss 40 --crashes 10 --seed 7
    tmp/main layouts/farm.txt --survey                # try every single failure

`--help` lists the options. The exit code is 0 if the network settled, 1 if it didn't, 2 for a bad
layout or option, and 3 if the output couldn't be written. A closed pipe ends it quietly with 141. A
survey can also exit with 4, as below.

A layout has one statement on each line, and names only what earlier lines have declared:

    switch 1 2 3            # identifiers; the lowest is elected
    link 1 2                # costs 1
    link 2 3 cost 19
    link 2 3 cost 4         # a second cable between the same switches
    link 1 3 loss 30        # loses 30% of its messages, whatever --loss is
    at 100 crash 1          # at tick 100
    at 300 restart 1
    at 500 cut 2 3 cable 2  # `cable N` is only needed where there are several
    at 700 mend 2 3 cable 2

## Links with their own loss

A `link` line may end with `loss P`, after its cost if it has one:

    switch 1 2 5
    link 1 2 loss 0           # buried cable
    link 2 5 cost 19 loss 30  # a radio hop
    link 5 1                  # follows --loss

P is a whole number from 0 to 100. It's the percent of that link's messages that are lost, in each
direction, and it takes the place of `--loss` there, whether it's higher or lower. Each cable has its
own, and keeps it through cuts, mends and crashes, and in a survey. These messages count among those
"lost at random".

Loss isn't a cost, so the switches don't avoid a lossy link. A blocked link may lose everything, but if
the cheapest tree needs one that loses too much to last, the run says NOT SETTLED. So does a survey's
row for a failure that brings such a link into use. To keep a link spare, give it a higher cost.

## Surveying every single failure

`--survey` tells whether a site survives any one failure, who would lose traffic, and for how long.

First comes the *plain run*: the layout as usual, events and all. If that doesn't settle, it's printed
as usual and nothing is tried. Otherwise T is the tick after it ends. Each of these is then tried alone
at tick T, with no repair: the crash of each switch that's up, and the cut of each link that's
forwarding or blocked. This is a ring of switches 1 to 4, with 5 and then 6 hanging from 3, under
`--loss 0 --repeat 0 --delay 1`. Some rows are left out.

    Settled at tick 7, as one tree.
    Each failure is tried alone, at tick 70.

    failure  interrupted  outage  cut off
    crash 3            0       0  5 6
    cut 1 2            4      61  -
    cut 3 4            0       0  -

    Failures: 12 tried, 4 cut off a switch, 0 not settled.

A living switch's *hub* is the lowest switch still living in the group that it was in before.

- **cut off** lists the living switches that no working links can join to their hubs.
- **interrupted** counts the other living switches that, at the end of some tick from T on, had no path
  of links carrying traffic to their hubs. A re-election can do that too.
- **outage** is the most such ticks, in all, that any one interrupted switch had.

A trial that doesn't settle shows `?` for both numbers, and `NOT SETTLED` in the last column. If it cuts
off switches too, that reads as in `NOT SETTLED, cuts off 5 6`, and it counts in both totals. The worst
come first: those that didn't settle, then the most switches cut off, then the longest outage. Ties go
to crashes before cuts, and then to the layout's order.

To look into a row, paste it into the layout after `at T`, as in `at 70 cut 1 2`. Run that with the same
options and seed, and `--trace` in place of `--survey`. It goes exactly as the trial did.

| Exit code | When |
|-|-|
| 0 | The plain run ends as one tree, every trial settles, and no failure cuts off a switch. |
| 1 | The plain run or a trial doesn't settle. |
| 2 | It's given with `--trace`, or with `--crashes` above 0, or T is past tick 2^32 - 1. |
| 4 | Everything settles, but a failure cuts off a switch, or the plain run doesn't end as one tree. |

If the last event's tick (or 0) plus `delay + timeout + 1` is 2^32 - 1 or more, the survey is refused
at once, whatever the losses, and even if the plain run wouldn't settle.

Each trial goes on from a copy of the plain run, and they share the machine's cores. On four, a grid of
100 whose last event is at tick 100,000 takes about 2 seconds, and a grid of 1,024 half a minute.

## The rules of a switch

They're in src/switch.stet, which knows nothing of the simulator.

- **Election.** Each switch tells its neighbors its root and its cost. It takes the best offer that
  it holds as its *uplink*, or is root itself if there's none better.
- **Proposals.** Each port proposes that root and cost, and says whether it's the uplink. Any change
  makes a new proposal with a new name, which blocks the port.
- **Agreement.** A neighbor agrees, by that name, if just one end is an uplink and it leads to a lower
  root or a lower cost. Only then does the port forward. A link carries traffic if both ends do.
- **Aging.** A silent neighbor is given up after a timeout. Word of a root gets one older each time
  that it's passed on, and is dropped once it's older than any path could be long.

So recovery from the loss of a root can take time in proportion to the number of switches. With the
default options, a grid of 25 takes about 200 ticks, and one of 1,024 about 4,400, which is two
seconds of simulation. One of 4,900 takes half a minute.

Every tick is simulated, even a quiet one, so five switches take about 5 seconds to reach an event at
tick 10,000,000. A `--delay` of thousands of hellos is slow too, since each tick looks at every message
in flight.

## What "Settled" means

Three things have to hold. If one doesn't, the run says NOT SETTLED.

1. The tree is *complete*: each switch has the right root and uplink, and that link carries traffic.
2. The network is *at rest*: every message that's held or in flight is up to date.
3. The tree will *last*: given the timers, the delay and the loss of each link in use, a timeout on one
   of them is on average at least 100,000 hellos away. With no loss, `hello + delay - 1 <= timeout` is
   enough. This is an estimate that errs on the safe side, so with a long delay it can fail a tree that
   would last. The report then says that links "may keep timing out".

The *needed tree* is the one that the switches should end on after the last event, in every group. If
it wouldn't last, the run is given up `10 * (delay + timeout + 1)` ticks after the last event, however
large the site is. It ends sooner if it comes to rest, and a tree that's complete just then is given
its time. Any other run also gets time for each switch. The same goes for a survey's trials.

A run that doesn't settle suggests other timers, unless the needed tree has a link that loses
everything. Then it names the first in the layout: "Link 2-3 loses every message, so no timer can help."

## What's proved

The proofs assume that a switch changes all its ports at once, that a blocked port passes no traffic in
or out, that a switch's count of its boots survives a crash, and that no message is forged or garbled.
They don't rule out a panic, or a run that never settles. Reading the layout and printing the results
are only tested.

- **There's never a forwarding loop.** That holds for any layout and after every step, whatever is
  lost, delayed, repeated, reordered, cut or crashed, and however the switches' clocks drift
  (`never_loops` in src/network.stet).
- A port forwards only while it holds a message from its neighbor that agrees to its current proposal
  by name. A changed proposal always gets a later name, even after a crash.
- At each tick, a switch takes the lowest root and the cheapest path on offer, and breaks a tie by the
  lowest neighbor and then the first port. It leaves out word that has timed out or is too old, and
  word that leads straight back through itself.
- **Word of a lost root ages out,** whether the root died or a cut parted a group from it.
  - Until the root is back in reach, the youngest word of it among those who lost it never gets
    younger, whatever happens in whatever order. That counts routes, held messages and those in
    flight (`only_gets_older` in src/aging.stet).
  - In the simulator, all of it is gone after `delay + timeout` ticks for each switch in the layout,
    at any rate of loss, if no event comes in between (`Simulation.wait` in src/simulator.stet).
- **A run is called settled only if its network is at rest.** That's checked at the end of every run.
  What's proved is that the check is made, that a run which doesn't pass it says NOT SETTLED and can't
  exit with 0, and that passing it means all of this:
  - Each switch that's up has the lowest living switch that it can reach as its root. Links that
    carry traffic lead there by a cheapest path, and ties go to the lowest neighbor and then the
    first link (src/tree.stet).
  - Each uplink forwards at both ends, and every other link is blocked at both ends
    (`other_links_are_blocked` in src/rest.stet).
  - It stays that way, with the same routes and the same ports forwarding, until there's an event or
    either end of a link in use hears nothing new for a whole timeout (`stays_at_rest`).
- After its last event, a run gets at least `10 * (delay + timeout + 1)` ticks before it's given up, and
  `4 * (delay + timeout)` more for each switch unless its needed tree wouldn't last.
- **Giving up early never changes whether a run is called settled** (`is_hopeless` in
  src/simulator.stet). However such a run might come to rest, it would use exactly the links of the
  needed tree (src/needed.stet), and so fail the same estimate.
- **A link's own loss decides whether its messages are lost** (`Simulation.send` in src/simulator.stet).
  A run starts each link with its own loss, or else `--loss`, and nothing that happens changes that.
  In either direction, a message is lost at random exactly when a random number from 0 to 99 is below
  that loss. So none is lost at random at 0, and none gets across at 100. That the messages which
  aren't lost do arrive is only tested.
- **A survey tries every single failure** (`run` in src/survey.stet). Each switch that's up and each
  link that works at the end of the plain run gets exactly one trial, and there are no others.
- **Every trial, settled or not, lists exactly the switches that are cut off** (`are_just_those_cut_off`
  in src/failures.stet). Printing their identifiers, and the totals, are only tested.
- A trial has no forwarding loop, since `never_loops` covers every network. It gets numbers only if it
  passes the same check for being settled as any run, and otherwise its row says NOT SETTLED.
- A survey is refused if its last event and its timers leave no tick for T, whatever the losses. That
  this comes at once, and that no other is refused without a run, is only tested.
- A survey exits with 0 only if the plain run settled with one root, and every trial settled and cut off
  nobody.

## What's only tested

- **That a network does settle.** Random layouts and failures are compared with a plain shortest-path
  search, ties included. A run that doesn't settle says so.
- **That a settled tree lasts.** Every run that's called settled has passed an estimate of how often a
  link in use would time out (src/conditions.stet), but the estimate isn't proved. It's compared with
  the breaks counted on a simulated link, and settled networks with no loss are run on to see that they
  hold.
- That a run whose needed tree wouldn't last ends no later than it should, and which link its report
  names. Random runs are compared with the same search, and large grids are timed.
- That the estimate is given the losses of just the links in use, and that a layout with losses settles
  on the same tree as without them. Random layouts with mixed losses are compared with the same search.
- That `loss P` on every link goes just as `--loss P` does, and that a layout with no `loss` prints
  what it always has, but for the exceptions in rule 11 of NOTES.md.
- That the simulated network is the layout's, and that its events happen when the layout says.
- The tick that the verdict names, and the trace. Both are compared with a replay of random runs.
- That a survey's trial goes as the layout would with that event added, and its `interrupted` and
  `outage`. Each trial of random surveys is compared with the trace of a whole run of its own.
- The order of a survey's rows and of the switches in them, that a failure's name can be pasted, and
  the refusals.
- Reading the layout and the options, the rates of the simulated faults, and the rest of the report.

Random tests also look for loops. Two of them steer toward a ring that only an agreement's name keeps
open, and fail if they never get there.
