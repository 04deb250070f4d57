# linktree

Outdoor network switches are often cabled with spare links, but traffic circles endlessly if all those
links carry it at once. linktree has rules by which the switches avoid that, and a simulator in which an
installer can try a site before cabling it.

The switches elect the one with the lowest identifier as their *root*. Each keeps its cheapest path to
the root and blocks its other links, which leaves a *tree*: one way between any two switches, and no
loop. The simulator loses, delays and repeats their messages, crashes switches and cuts links. It then
shows which links carry traffic. It's proved that there's never a loop, but only tested that the
switches do settle on a tree. The last two sections have the details.

## Running a site

Build the program with `stet build`, which writes tmp/main. Then give it a *layout*: a file that lists a
site's switches, its links and any *events*, such as a crash. Time goes in *ticks*. In one tick, the
messages that are due arrive, and each switch chooses its path and may send new ones. A tick has no set
length in seconds.

    $ cat layouts/farm.txt
    # A ring of five switches round a farm, with a spare link across the yard.
    switch 1 2 3 4 5

    link 1 2 cost 4
    link 2 3 cost 4
    link 3 4 cost 4
    link 4 5 cost 4
    link 5 1 cost 4
    link 2 5 cost 19  # a slow radio link

    at 200 crash 1    # lightning takes the root
    at 500 cut 3 4    # a digger finds a cable

    $ tmp/main layouts/farm.txt
    tick 17: the tree is complete
    tick 200: switch 1 crashes
    tick 200: the tree is broken
    tick 286: the tree is complete
    tick 500: link 3-4 is cut
    tick 500: the tree is broken
    tick 573: the tree is complete

    switch  root  cost  via
    1       down
    2       2        0  -
    3       2        4  2
    4       2       23  5
    5       2       19  2

    link  cost  state
    1-2      4  switch down
    2-3      4  forwarding
    3-4      4  cut
    4-5      4  forwarding
    5-1      4  switch down
    2-5     19  forwarding

    Messages: 2292 sent, 243 lost at random, 207 repeated.
    Settled at tick 573, as one tree.

The report has four parts.

1. The timeline tells what happened. The tree is *complete* when each switch that's up has the right
   root, and its cheapest path there carries traffic. Here that took 86 ticks after switch 1 crashed.
2. The first table gives each switch's root at the end, the total cost of its path there, and the
   neighbor that the path goes by. Switch 4 reaches the new root, 2, by way of 5, for 4 + 19 = 23.
3. The second gives each link's state. A link that's `forwarding` carries traffic, and is said to be
   *in use*. One that's `blocked` is spare. The others are `cut`, or lead to a switch that's down.
4. The last lines count the messages and give the verdict. "Settled at tick 573" says that this tree
   has been complete since that tick, and should last. If a site falls into *groups* with no working
   link between them, each has its own root, and the verdict counts the separate trees.

These options change a run, and `--help` lists them too.

| Option | Default | What it does |
|-|-|-|
| `--loss N` | 10 | Loses this percent of the messages. |
| `--repeat N` | 10 | Delivers this percent of the rest twice. |
| `--delay N` | 5 | Lets a message take up to this many ticks. |
| `--hello N` | 3 | Sets the ticks between *hellos*, the messages that a switch sends when it has no news. |
| `--timeout N` | 60 | Sets the ticks of silence after which a switch gives up on a neighbor. |
| `--crashes N` | 0 | Crashes and restarts a random switch this many times, after the layout's events. |
| `--seed N` | 1 | Picks the random faults. The same layout, options and seed always give the same output. |
| `--trace` | | Adds each change of a root or a link to the timeline. |
| `--survey` | | Tries every single failure, as described below. |

## Writing a layout

A layout has one statement on each line, and names only what earlier lines have declared.

    switch 1 2 3                # identifiers; the lowest is elected
    link 1 2                    # costs 1
    link 2 3 cost 19
    link 2 3 cost 4             # a second cable between the same switches
    link 1 3 cost 19 loss 30    # a radio hop that loses 30% of its messages
    at 100 crash 1              # at tick 100
    at 300 restart 1
    at 500 cut 2 3 cable 2      # `cable N` is only needed where there are several
    at 700 mend 2 3 cable 2

A link's *cost* steers the switches away from it, since each takes the path whose costs add up to the
least. A tie goes to the neighbor with the lowest identifier, and then to the first link in the layout.

A `link` line may end with `loss P`, after its cost if it has one. P is a whole number from 0 to 100.
It's the percent of that link's messages that are lost, in each direction, and it takes the place of
`--loss` there, whether it's higher or lower. Each cable has its own, and keeps it through cuts, mends
and crashes, and in a survey. These messages count among those "lost at random".

Loss isn't a cost, so the switches don't avoid a lossy link. A blocked link may lose everything, but if
the cheapest tree needs one that loses too much, the run doesn't settle, even where a better link is
spare. To keep a link spare, give it a higher cost.

## Surveying every single failure

`--survey` tells whether a site survives any one failure, who would lose traffic, and for how long.

    $ cat layouts/orchard.txt
    # A ring of four switches round an orchard, with a spur out to a pump house and a gate.
    switch 1 2 3 4 5 6

    link 1 2
    link 2 3
    link 3 4
    link 4 1
    link 3 5  # to the pump house
    link 5 6  # on to the gate

    $ tmp/main layouts/orchard.txt --survey
    Settled at tick 13, as one tree.
    Each failure is tried alone, at tick 80.

    failure  interrupted  outage  cut off
    crash 3            0       0  5 6
    cut 3 5            0       0  5 6
    crash 5            0       0  6
    cut 5 6            0       0  6
    crash 1            4      80  -
    cut 1 2            4      65  -
    crash 2            3      64  -
    cut 4 1            1      62  -
    cut 2 3            3      61  -
    crash 4            0       0  -
    crash 6            0       0  -
    cut 3 4            0       0  -

    Failures: 12 tried, 4 cut off a switch, 0 not settled.

A survey begins with the *plain run*, which is the layout as usual, events and all. If that doesn't
settle, it's printed as usual and nothing is tried. Otherwise its verdict is the first line, and the
second gives T, the tick after it ended. Each row is a *trial*, in which one failure happens at tick T
and is never repaired. There's one for the crash of each switch that's up, and one for the cut of each
link that's forwarding or blocked.

The columns tell whether each living switch can reach its *hub*, which is the lowest switch still
living in the group that it was in before the failure.

- **cut off** lists the living switches that no working links can join to their hubs.
- **interrupted** counts the other living switches that, at the end of some tick from T on, had no path
  of links in use to their hubs. A re-election can do that too.
- **outage** is the most such ticks, in all, that any one interrupted switch had.

So in the orchard, the first four rows are weak points, which a spare link from 6 to 4 would remove. A
cut between 1 and 2 only interrupts four switches, for up to 65 ticks, and the last three rows do no harm.

A trial that doesn't settle, as when its failure brings too lossy a link into use, shows `?` for both
numbers and `NOT SETTLED` in the last column. If it cuts off switches too, that reads as in
`NOT SETTLED, cuts off 5 6`, and it counts in both totals. The worst rows come first: those that didn't
settle, then the most switches cut off, then the longest outage. Ties go to crashes before cuts, and then
to the layout's order.

To look into a row, paste its failure into the layout after `at T`, as in `at 80 cut 1 2`. Run that with
the same options and seed, and `--trace` in place of `--survey`. It goes exactly as the trial did.

A survey is refused with `--trace`, with `--crashes` above 0, or if T is past 2^32 - 1, the last tick
that a layout can name. If the last event's tick (or 0) plus `delay + timeout + 1` is 2^32 - 1 or more,
it's refused at once, whatever the losses, and even if the plain run wouldn't settle.

## What "Settled" means

Three things have to hold. If one doesn't, the run or the trial says NOT SETTLED.

1. The tree is complete.
2. The network is *at rest*: every message that a switch holds, or that's in flight, is up to date.
3. The tree will *last*: given the timers, the delay and the loss of each link in use, a timeout on one
   of them is on average at least 100,000 hellos away. With no loss, `hello + delay - 1 <= timeout` is
   enough. With the default timers, a handful of switches fails this from about `--loss 50`, and a
   thousand from about 37. It's an estimate that errs on the safe side, so with a long delay it can fail
   a tree that would last. The report then says that links "may keep timing out".

The *needed tree* is the one that the switches should end on after the last event, in every group. A run
that doesn't settle suggests other timers, unless the needed tree has a link that loses everything. Then
it names the first in the layout: "Link 2-3 loses every message, so no timer can help."

If the needed tree wouldn't last, the run is given up `10 * (delay + timeout + 1)` ticks after the last
event, however large the site is. Any other run gets `4 * (delay + timeout)` more for each switch. A run
ends sooner if it comes to rest, and a tree that's complete at the deadline is given its time. The same
goes for a survey's trials.

## Exit codes

| Code | When |
|-|-|
| 0 | The run settles. In a survey, it also ends as one tree, and every trial settles and cuts off nobody. |
| 1 | The run, or a trial of a survey, doesn't settle. |
| 2 | The layout or an option is bad, or a survey is refused. |
| 3 | The output can't be written. A closed pipe ends the program quietly with 141 instead. |
| 4 | All of a survey settles, but a failure cuts off a switch, or the plain run doesn't end as one tree. |

## How long it takes

Recovery from the loss of a root can take time in proportion to the number of switches. With the default
options, a square grid of 25 takes about 200 ticks, and one of 1,024 about 4,400, which is two seconds of
simulation. One of 4,900 takes half a minute.

Every tick is simulated, even a quiet one, so five switches take about 5 seconds to reach an event at
tick 10,000,000, and half an hour to reach one near 2^32. A `--delay` of thousands of hellos is slow too,
since each tick looks at every message in flight.

A survey's trials go on from copies of the plain run, and share the machine's cores. On four, a grid of
100 whose last event is at tick 100,000 takes about 2 seconds, and a grid of 1,024 half a minute.

## The rules of a switch

The rules are in src/switch.stet, which knows nothing of the simulator. A *port* is one switch's end of a
link, and a switch's *uplink* is the port by which its path leaves for the root.

- **Election.** Each switch tells its neighbors its root and its cost. It takes the best offer that
  it holds for its uplink, or is root itself if there's none better.
- **Proposals.** Each port proposes that root and cost, and says whether it's the uplink. Any change
  makes a new proposal with a new name, which blocks the port.
- **Agreement.** A neighbor agrees, by that name, if just one end is an uplink and it leads to a lower
  root or a lower cost. Only then does the port forward. A link carries traffic if both ends do.
- **Aging.** A silent neighbor is given up after a timeout. *Word* of a root, meaning any offer of a
  path to it, gets one older each time that it's passed on. It's dropped once it's older than any path
  in the layout could be long, so no layout is too large for that limit.

## What's proved

`stet prove` checks that each of these holds for every input.

The proofs assume that a switch changes all its ports at once, that a blocked port passes no traffic in
or out, that a switch's count of its boots survives a crash, and that no message is forged or garbled.
They don't rule out a panic, or a run that never settles. Reading the layout and printing the results
are only tested.

- **There's never a forwarding loop.** That holds for any layout and after every step, whatever is
  lost, delayed, repeated, reordered, cut or crashed, and however the switches' clocks drift
  (`never_loops` in src/network.stet).
- A port forwards only while it holds a message from its neighbor that agrees to its current proposal
  by name. A changed proposal always gets a later name, even after a crash.
- At each tick, a switch takes the lowest root and the cheapest path on offer, and breaks a tie by the
  lowest neighbor and then the first port. It leaves out word that has timed out or is too old, and
  word that leads straight back through itself.
- **Word of a lost root ages out,** whether the root died or a cut parted a group from it.
  - Until the root is back in reach, the youngest word of it among those who lost it never gets
    younger, whatever happens in whatever order. That counts routes, held messages and those in
    flight (`only_gets_older` in src/aging.stet).
  - In the simulator, all of it is gone after `delay + timeout` ticks for each switch in the layout,
    at any rate of loss, if no event comes in between (`Simulation.wait` in src/simulator.stet).
- **A run is called settled only if its network is at rest.** That's checked at the end of every run.
  What's proved is that the check is made, that a run which doesn't pass it says NOT SETTLED and can't
  exit with 0, and that passing it means all of this:
  - Each switch that's up has the lowest living switch that it can reach as its root. Links that
    carry traffic lead there by a cheapest path, and ties go to the lowest neighbor and then the
    first link (src/tree.stet).
  - Each uplink forwards at both ends, and every other link is blocked at both ends
    (`other_links_are_blocked` in src/rest.stet).
  - It stays that way, with the same routes and the same ports forwarding, until there's an event or
    either end of a link in use hears nothing new for a whole timeout (`stays_at_rest`).
- After its last event, a run gets at least `10 * (delay + timeout + 1)` ticks before it's given up, and
  `4 * (delay + timeout)` more for each switch unless its needed tree wouldn't last
  (`has_waited_enough` in src/ending.stet).
- **Giving up early never changes whether a run is called settled** (`is_hopeless` in
  src/ending.stet). However such a run might come to rest, it would use exactly the links of the
  needed tree (src/needed.stet), and so fail the same estimate.
- **A link's own loss decides whether its messages are lost** (`Simulation.send` in src/delivery.stet).
  A run starts each link with its own loss, or else `--loss`, and nothing that happens changes that.
  In either direction, a message is lost at random exactly when a random number from 0 to 99 is below
  that loss. So none is lost at random at 0, and none gets across at 100. That the messages which
  aren't lost do arrive is only tested.
- **A survey tries every single failure** (`run` in src/survey.stet). Each switch that's up and each
  link that works at the end of the plain run gets exactly one trial, and there are no others.
- **Every trial, settled or not, lists exactly the switches that are cut off** (`are_just_those_cut_off`
  in src/failures.stet). Printing their identifiers, and the totals, are only tested.
- A trial has no forwarding loop, since `never_loops` covers every network. It gets numbers only if it
  passes the same check for being settled as any run, and otherwise its row says NOT SETTLED.
- A survey is refused if its last event and its timers leave no tick for T, whatever the losses. That
  this comes at once, and that no other is refused without a run, is only tested.
- A survey exits with 0 only if the plain run settled with one root, and every trial settled and cut off
  nobody.

## What's only tested

`stet test --scripts` tries each of these on chosen or random inputs.

- **A network does settle.** Random layouts and failures are compared with a plain shortest-path
  search, ties included. A run that doesn't settle says so.
- **A settled tree lasts.** Every run that's called settled has passed an estimate of how often a
  link in use would time out (src/conditions.stet), but the estimate isn't proved. It's compared with
  the breaks counted on a simulated link, and settled networks with no loss are run on to see that they
  hold.
- A run ends no later than it should, and its report names the right link. Random runs are compared
  with a replay and with the same search, and large grids are timed.
- The estimate is given the losses of just the links in use, and a layout with losses settles on the
  same tree as without them. Random layouts with mixed losses are compared with the same search.
- A run with `loss P` on every link prints just what it would with `--loss P`.
- The simulated network is the layout's, and its events happen when the layout says.
- The verdict names the right tick, and the trace is true. Both are compared with a replay of random runs.
- A survey's trial goes as the layout would with that event added, and has the right `interrupted` and
  `outage`. Each trial of random surveys is compared with the trace of a whole run of its own.
- A survey's rows and the switches in them are in order, a failure's name can be pasted, and a survey is
  refused when it should be.
- The layout and the options are read correctly, the simulated faults come at their rates, and the rest
  of the report is right. The run and the survey on this page print exactly what's shown.

Random tests also look for loops. Two of them steer toward a ring that only an agreement's name keeps
open, and fail if they never get there.
