# Stands are given names that can be said over the radio, and two foresters pick the same one.
tablets ann bo
row Ridge Ridge Ridge Creek
row Ridge Ridge Ridge Creek

ann: split Ridge a1:a2
ann: name ann1b Oakwood
bo: name Creek Oakwood
sync

bo: name Oakwood@d1 Alders
bo: plant Oakwood
bo: show
