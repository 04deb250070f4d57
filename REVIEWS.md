# Reviews

## 2027-01-06, of commit 2f5c71f

I found no loop, wrong tree, wrong verdict or panic. I found two cases of minutes of work where seconds
would do. Times are on four cores.

### What I tried

- About 69,000 random layouts of up to 14 switches, with ties, parallel cables, cables from a switch to
  itself, the largest identifiers and costs, mixed losses, events at the same tick, `--crashes`, and
  timers right at their limit. I replayed each trace to look for a loop, and compared each verdict and
  settled tree with a model of my own. It took the formula for whether a tree lasts from the program.
- About 19,000 surveys of those, with 87,000 trials: their rows, order and exit codes. I pasted each
  settled row into its layout, and worked out `interrupted` and `outage` from that run's trace.
- Bad and odd `loss` values, `loss` in a comment, a byte order mark, control characters, text that
  isn't UTF-8, an empty file, a folder, a symbolic link, a full disk, and the program's own output.
- The crash of the root in a grid of 1,024, a ring of 3,000, a star of 20,000 and a full mesh of 100.
  Each took under 4 seconds. Then grids with links that lose from 30% to 100%, in runs and surveys.

### Bugs, worst first

**1. A site with both good cable and very bad radio takes minutes to be told NOT SETTLED.**

This is a grid of 2,025 in which about a quarter of the links lose 80%, and the rest nothing:

    awk 'BEGIN {
      side = 45
      for (id = 0; id < side * side; id++) {
        print "switch", id
        if (id % side > 0) print "link", id, id - 1, "loss", 0
        if (id >= side) print "link", id, id - side, "loss", (id % 2 ? 80 : 0)
      }
    }' | tmp/main -

It should say NOT SETTLED in seconds, since the cheapest tree needs hundreds of links that can't last.
It says so after **287 s** and 527,160 ticks. With *every* link at 80, which is a worse site, it takes
24 s, and with 30 in place of 80 it settles in 0.2 s. With `side = 32`, the first two are 54 s and 4 s.
README.md warns of such a wait only where a link loses everything, and none does here.

In the case that it does warn of, a survey is slow on a far smaller site. This has 256 switches on a
tree of cable, with spare radio links that are dead:

    awk 'BEGIN {
      side = 16
      for (id = 0; id < side * side; id++) {
        print "switch", id
        if (id % side > 0) print "link", id, id - 1, (id >= side ? "cost 19 loss 100" : "loss 0")
        if (id >= side) print "link", id, id - side, "loss 0"
      }
    }' | tmp/main - --survey

It takes **8 minutes** to report 736 tried and 495 not settled. With 60 in place of 100, the same totals
take 1.3 s. With `side = 10` it's 22 s against 0.2 s.

**2. A survey that should be refused at once takes minutes.** This is minor, as the timeout is extreme.

    printf 'switch 1 2 3 4\nlink 1 2 loss 55\nlink 2 3 loss 60\nlink 3 4 loss 65\n' |
      tmp/main - --survey --timeout 4294967295

NOTES.md says that the refusal "comes at once" if the timers already put T too late and even the
lossiest links would last. Both hold here, but it comes after **217 s**. Two switches with one link at
`loss 60` take 74 s, and at the default loss 2.4 s.

### For the owner to decide

1. **Should a trial that doesn't settle still name the switches that it cuts off?** In a survey of the
   layout below, `crash 2` cuts off switch 4. Its row says only NOT SETTLED, and the total of failures
   that "cut off a switch" is 1, though two do. The survey's ticket asks for just that, and the exit
   code is 1. But rule 7 in NOTES.md says that each row names them, and one bad spare link is now enough
   to hide them.

       switch 1 2 3 4
       link 1 2
       link 2 3
       link 2 4
       link 1 3 cost 19 loss 60

2. **Should NOT SETTLED name the link that's to blame?** With switches 1 to 3, `link 1 2` and
   `link 2 3 loss 100`, the report shows 2-3 as "blocked", like any healthy spare. It then says "Try a
   longer --timeout or a shorter --hello", and neither can help.
3. **Should a lossy spare link hold up the refusal of a survey that's too late?** With switches 1 and 2,
   `link 1 2` and `at 4294967295 crash 1`, a survey is refused at once. Add `link 1 2 loss 60`, and it
   makes the whole plain run first, which NOTES.md allows, and puts at half an hour. I stopped it after
   20 s.
