# Work is recorded by the day, one record turns out to be wrong, and the year is added up.
tablets ann bo
row Ridge Ridge Ridge Creek
row Ridge Ridge Ridge Creek

ann: plant Ridge a1:b1 c2 on 2026-04-12
ann: thin Ridge on 2026-09-30    # this was really Creek
bo: split Ridge a1:a2
bo: plant Creek d1
sync

bo: strike ann2
bo: thin Creek on 2026-09-30
sync
ann: ledger 2026
