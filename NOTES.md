# Notes

## Open questions about the spec

- **May a switch remember anything through a crash?** The spec doesn't say. Here it keeps one number,
  its count of boots. Without it, an agreement from before a crash could pass for one to a proposal
  made after it.
- **May a switch be told how large the network is?** Word of a root ages by one each time that it's
  passed on, and is dropped at a limit that every switch is set up with. The simulator sets that to
  the longest path that the layout could have, so no layout is too large for it.

## Rules that must always hold

1. Traffic never has a loop to go round, even briefly, whatever is lost, delayed, repeated or crashed.
2. A port forwards only after its neighbor agrees to its current proposal. A delayed agreement to an
   older one counts for nothing, even across a crash.
3. Word of a root that has vanished ages out, even if the survivors keep repeating it to each other.
4. Each connected group settles on its living switch with the lowest identifier as root.
5. Once settled, each switch's cheapest path to its root carries traffic, and every other link is
   blocked.
6. The installer is never told that a network has settled when it hasn't.
