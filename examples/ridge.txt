# Three foresters redraw the same ground without hearing from each other.
tablets ann bo cy
row Ridge Ridge Ridge Ridge Creek Creek
row Ridge Ridge Ridge Ridge Creek Creek
row Ridge Ridge Ridge Ridge Creek Creek

ann: split Ridge a1:b3        # west from east
ann: plant ann1b
bo: split Ridge a1:d1         # north from south
cy: combine Ridge Creek
cy: thin cy1
cy: crash

faults loss 40 delay 30 repeat 10 crash 10
sync
bo: show
