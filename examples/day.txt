# Two foresters redraw Ridge while they're apart.
tablets ann bo
row Ridge Ridge Creek
row Ridge Ridge Creek
row Ridge Ridge Creek

ann: split Ridge a1:b1    # cuts off its top row
ann: plant ann1b
bo: combine Ridge Creek   # without knowing of ann's split
bo: thin bo1 b1:c2

faults loss 40 delay 30 repeat 10 crash 10
sync
bo: show
