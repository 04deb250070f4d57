# A ring of four switches round an orchard, with a spur out to a pump house and a gate.
switch 1 2 3 4 5 6

link 1 2
link 2 3
link 3 4
link 4 1
link 3 5  # to the pump house
link 5 6  # on to the gate
