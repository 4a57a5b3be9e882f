# A season of made-up fieldwork, with a bad radio and failing batteries. Try other seeds.
tablets ann bo cy
row A A A A B B B B C C C C
row A A A A B B B B C C C C
row A A A A B B B B C C C C
row D D D D D D E E E E E E
row D D D D D D E E E E E E
row D D D D D D E E E E E E

faults loss 30 delay 30 repeat 10 crash 5
improvise 30
sync
ann: show
