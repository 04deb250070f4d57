# A ring of five switches round a farm, with a spare link across the yard.
switch 1 2 3 4 5

link 1 2 cost 4
link 2 3 cost 4
link 3 4 cost 4
link 4 5 cost 4
link 5 1 cost 4
link 2 5 cost 19  # a slow radio link

at 200 crash 1    # lightning takes the root
at 500 cut 3 4    # a digger finds a cable
