# Reviews

The bugs and questions of both reviews below were settled by the ticket "Five faults when a site
doesn't settle". The estimate stays cautious, as the owner chose, and the report now says "may".

## 2027-01-06, of commit 2f5c71f

I found no loop, wrong tree, wrong verdict or panic. I found two cases of minutes of work where seconds
would do. Times are on four cores.

### What I tried

- About 69,000 random layouts of up to 14 switches, with ties, parallel cables, cables from a switch to
  itself, the largest identifiers and costs, mixed losses, events at the same tick, `--crashes`, and
  timers right at their limit. I replayed each trace to look for a loop, and compared each verdict and
  settled tree with a model of my own. It took the formula for whether a tree lasts from the program.
- About 19,000 surveys of those, with 87,000 trials: their rows, order and exit codes. I pasted each
  settled row into its layout, and worked out `interrupted` and `outage` from that run's trace.
- Bad and odd `loss` values, `loss` in a comment, a byte order mark, control characters, text that
  isn't UTF-8, an empty file, a folder, a symbolic link, a full disk, and the program's own output.
- The crash of the root in a grid of 1,024, a ring of 3,000, a star of 20,000 and a full mesh of 100.
  Each took under 4 seconds. Then grids with links that lose from 30% to 100%, in runs and surveys.

### Bugs, worst first

**1. A site with both good cable and very bad radio takes minutes to be told NOT SETTLED.**

This is a grid of 2,025 in which about a quarter of the links lose 80%, and the rest nothing:

    awk 'BEGIN {
      side = 45
      for (id = 0; id < side * side; id++) {
        print "switch", id
        if (id % side > 0) print "link", id, id - 1, "loss", 0
        if (id >= side) print "link", id, id - side, "loss", (id % 2 ? 80 : 0)
      }
    }' | tmp/main -

It should say NOT SETTLED in seconds, since the cheapest tree needs hundreds of links that can't last.
It says so after **287 s** and 527,160 ticks. With *every* link at 80, which is a worse site, it takes
24 s, and with 30 in place of 80 it settles in 0.2 s. With `side = 32`, the first two are 54 s and 4 s.
README.md warns of such a wait only where a link loses everything, and none does here.

In the case that it does warn of, a survey is slow on a far smaller site. This has 256 switches on a
tree of cable, with spare radio links that are dead:

    awk 'BEGIN {
      side = 16
      for (id = 0; id < side * side; id++) {
        print "switch", id
        if (id % side > 0) print "link", id, id - 1, (id >= side ? "cost 19 loss 100" : "loss 0")
        if (id >= side) print "link", id, id - side, "loss 0"
      }
    }' | tmp/main - --survey

It takes **8 minutes** to report 736 tried and 495 not settled. With 60 in place of 100, the same totals
take 1.3 s. With `side = 10` it's 22 s against 0.2 s.

**2. A survey that should be refused at once takes minutes.** This is minor, as the timeout is extreme.

    printf 'switch 1 2 3 4\nlink 1 2 loss 55\nlink 2 3 loss 60\nlink 3 4 loss 65\n' |
      tmp/main - --survey --timeout 4294967295

NOTES.md says that the refusal "comes at once" if the timers already put T too late and even the
lossiest links would last. Both hold here, but it comes after **217 s**. Two switches with one link at
`loss 60` take 74 s, and at the default loss 2.4 s.

### For the owner to decide

1. **Should a trial that doesn't settle still name the switches that it cuts off?** In a survey of the
   layout below, `crash 2` cuts off switch 4. Its row says only NOT SETTLED, and the total of failures
   that "cut off a switch" is 1, though two do. The survey's ticket asks for just that, and the exit
   code is 1. But rule 7 in NOTES.md says that each row names them, and one bad spare link is now enough
   to hide them.

       switch 1 2 3 4
       link 1 2
       link 2 3
       link 2 4
       link 1 3 cost 19 loss 60

2. **Should NOT SETTLED name the link that's to blame?** With switches 1 to 3, `link 1 2` and
   `link 2 3 loss 100`, the report shows 2-3 as "blocked", like any healthy spare. It then says "Try a
   longer --timeout or a shorter --hello", and neither can help.
3. **Should a lossy spare link hold up the refusal of a survey that's too late?** With switches 1 and 2,
   `link 1 2` and `at 4294967295 crash 1`, a survey is refused at once. Add `link 1 2 loss 60`, and it
   makes the whole plain run first, which NOTES.md allows, and puts at half an hour. I stopped it after
   20 s.

## 2027-01-06, a second review, of commit b6c0c0c

The code is the same as above, so those findings still stand. I found no loop, wrong tree or panic, and
no false "Settled". I found one false NOT SETTLED, and one more slow case. Times are on four cores.

### What I tried

- The formula for whether a tree lasts. I worked out the exact rate of timeouts separately, and checked
  that against the breaks in runs of 10 to 100 million ticks. In 20,000 random settings, the formula
  never put the risk too low. It can put it far too high, which is bug 1.
- Rule 11, against a build from before links had their own loss. In 12,000 random runs, traces, surveys
  and garbled layouts, the output and exit code were the same. For those that weren't garbled, `loss P`
  on every link also matched `--loss P`, and a survey on one core matched one on four.
- 2,000 layouts of 30 to 300 switches, with long chains, huge costs, mixed losses, and up to 25 events,
  many a tick or a timeout apart. All settled on the tree that my own shortest-path search gave.
- Odd and extreme options, a closed input or output, a layout that comes slowly through a pipe, leading
  zeros and Unicode spaces.
- Surveys of rings, trees, rings of rings, two hubs and many separate groups, of up to 1,024 switches.
  Each took under a minute, but for a ring of 1,024, which took 170 s. Then large grids with bad timers.

### Bugs, worst first

**1. With a long delay, a tree that does last is reported as NOT SETTLED.**

    printf 'switch 1 2\nlink 1 2\n' | tmp/main - --delay 70 --repeat 100

It should say Settled and exit with 0, as all three of README.md's conditions hold. The bar is 100,000
hellos between timeouts, and here it's about 2.7 billion. The program exits with 1, and says "NOT SETTLED
... since links in use will keep timing out and breaking this tree". Add `at 100000000 mend 1 2`, and its
own timeline shows that the tree **never breaks** in those 33 million hellos. The verdict is the same.

It doesn't take `--repeat`. With `--delay 70` alone, the tree breaks 30 times in that run, so it beats
the bar 11 times over, and is still NOT SETTLED. So is `layouts/farm.txt --delay 65`, which breaks twice
in 10 million hellos. At the default loss and timers, one link is failed from `--delay 66`, though it
meets the bar up to 84, or up to 132 with `--repeat 100`.

This errs on the safe side, and a comment in the code says that it's meant to. But README.md and NOTES.md
don't say so, and the report states as a fact something that doesn't happen. The owner may prefer to
keep the margin and change the words.

**2. Timers that can't work take minutes to be told NOT SETTLED, on a large site of ordinary links.**

    awk 'BEGIN {
      side = 45
      for (id = 0; id < side * side; id++) {
        print "switch", id
        if (id % side > 0) print "link", id, id - 1
        if (id >= side) print "link", id, id - side
      }
    }' | tmp/main - --hello 100

The user has raised `--hello` and left `--timeout` at 60, so no link can last, and the answer should
come in seconds. It takes **180 s** and 527,160 ticks, and `--delay 100` in its place takes 138 s. With
neither, the grid settles in 0.1 s. With `side = 32`, `--hello 100` takes 32 s, and 65 s with `--survey`,
though no failure is tried. The wait is the one that NOTES.md gives in ticks, but README.md's list of
slow cases leaves it out. It's like the first review's bug 1, but needs no lossy link.
