tick 17: the tree is complete
tick 200: switch 1 crashes
tick 200: the tree is broken
tick 286: the tree is complete
tick 500: link 3-4 is cut
tick 500: the tree is broken
tick 573: the tree is complete

switch  root  cost  via
1       down
2       2        0  -
3       2        4  2
4       2       23  5
5       2       19  2

link  cost  state
1-2      4  switch down
2-3      4  forwarding
3-4      4  cut
4-5      4  forwarding
5-1      4  switch down
2-5     19  forwarding

Messages: 2292 sent, 243 lost at random, 207 repeated.
Settled at tick 573, as one tree.
