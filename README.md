# linktree

Rules by which network switches prune their spare links to a tree, and a simulator to try them in.
The switches elect the lowest identifier as root, keep their cheapest paths to it and block the other
links. You give it a layout. It loses, delays and repeats messages, crashes switches, and shows which
links end up carrying traffic.

## Running it

    stet build                                        # writes tmp/main
    tmp/main layouts/farm.txt                         # what happened, then each switch and link
    tmp/main layouts/farm.txt --trace                 # also each change of a root or a link
    tmp/main layouts/farm.txt --loss 40 --crashes 10 --seed 7

`--help` lists the options. The exit code is 0 if the network settled, 1 if it didn't, 2 for a bad
layout or option, and 3 if the output couldn't be written.

A layout has one statement on each line, and names only what earlier lines have declared:

    switch 1 2 3            # identifiers; the lowest is elected
    link 1 2                # costs 1
    link 2 3 cost 19
    link 2 3 cost 4         # a second cable between the same switches
    at 100 crash 1          # at tick 100
    at 300 restart 1
    at 500 cut 2 3 cable 2  # `cable N` is only needed where there are several
    at 700 mend 2 3 cable 2

## The rules of a switch

They're in src/switch.stet, which knows nothing of the simulator.

- **Election.** Each switch tells its neighbors its root and its cost. It takes the best offer that
  it holds as its *uplink*, or is root itself if there's none better.
- **Proposals.** Each port proposes that root and cost, and says whether it's the uplink. Any change
  makes a new proposal with a new name, which blocks the port.
- **Agreement.** A neighbor agrees, by that name, if just one end is an uplink and it leads to a lower
  root or a lower cost. Only then does the port forward. A link carries traffic if both ends do.
- **Aging.** A silent neighbor is given up after a timeout. Word of a root gets one older each time
  that it's passed on, and is dropped once it's older than any path could be long.

So recovery from the loss of a root can take time in proportion to the number of switches. With the
default options, a grid of 25 takes about 200 ticks, and one of 1,024 about 4,400, which is two
seconds of simulation. One of 4,900 takes half a minute.

## What's proved

- **There's never a forwarding loop.** That holds for any layout and after every step, whatever is
  lost, delayed, repeated, reordered, cut or crashed, and however the switches' clocks drift
  (`never_loops` in src/network.stet). It takes each switch's step to change its ports at once, the
  boot count to survive a crash, and messages not to be forged or garbled.
- A port forwards only while it holds a message from its neighbor that agrees to its current proposal
  by name. A changed proposal always gets a later name, even after a crash.
- At each tick, a switch takes the lowest root and the cheapest path on offer. It leaves out word
  that has timed out or is too old, and word that leads straight back through itself.
- A switch passes on word of another root one older than it heard it, and never past the age limit.
- When a run ends as settled, each switch that's up has the lowest living switch that it can reach as
  its root, and links that carry traffic lead there by a cheapest path (src/tree.stet).

## What's only tested

- **That a network does settle,** which includes word of a dead root being gone in the end. Random
  layouts and failures are compared with a plain shortest-path search, ties included. Each run also
  checks its own result, and says so if it didn't settle, as when nearly every message is lost.
- Reading the layout and the options, the rates of the simulated faults, and the printed report.
