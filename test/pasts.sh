#!/bin/sh
# However often some ground was redrawn before, competing edits on it merge quickly, and don't slow
# the edits after them. This runs the built program, $PROGRAM.
set -eu
. "$(dirname "$0")/helpers.sh"

cpu_seconds=10  # The slowest script needs about three.

failed=0

# Plays the file called script, and says whether it ended in time.
plays_quickly() {
  (ulimit -t $cpu_seconds; "$PROGRAM" script > out) && return
  echo "$1: failed, or took over $cpu_seconds seconds"
  failed=1
  return 1
}

# Ann cuts up the square and combines it again, into two halves. Then she combines those, while bo
# combines one of them with B. The last argument is a checksum of all that this should print.
check_halves() {
  awk -v past="$1" -v side="$2" -v plantings="$3" "$awk_helpers"'
    function pieces(entry, from, to,    i, names) {
      for (i = from; i < to; i++) names = names " " entry letters(i)
      return names
    }

    BEGIN {
      print "tablets ann bo"
      survey(side + 1, side, side)
      if (past == "strips") {
        cut_columns("ann", side, side)
        print "ann: combine" pieces("ann1", 0, side)
        cut_rows("ann", side, side)
        print "ann: combine" pieces("ann3", 0, side / 2)
        print "ann: combine" pieces("ann3", side / 2, side)
      } else {
        cut_and_combine(side)
        print "ann: split @a1" box(0, 0, side - 1, side / 2 - 1)
      }

      far = at(side - 1, side - 1)
      print "sync\nann: combine @a1" far "\nbo: combine" far " B\nsync"
      for (i = 0; i < plantings; i++) print "ann: plant @a1"
      print "ann: ledger"
    }' > script
  plays_quickly "$1 of $2" || return 0
  [ "$(cksum < out)" = "$4" ] || { echo "$1 of $2: ended with $(tail -n 3 out)"; failed=1; }
}

check_halves strips 100 20 '1279339487 5527'
check_halves strips 300 0 '1929819083 9927'
check_halves cuts 40 10 '1370320213 8582'

# A story has a past, which redraws the square at the top left and the rest of the map, and then an
# ending, in which foresters make edits that compete. This runs the awk statements that write a part
# of one. The square has $side cells a side, and `rest` chooses the stand that's around it.
write() {
  awk -v side="$side" "$awk_helpers"'
    function column_cells(from, to,    x, cells) {
      for (x = from; x < to; x++) cells = cells at(x, 0)
      return cells
    }

    function row_cells(from, to, step,    y, cells) {
      for (y = from; y < to; y += step) cells = cells at(0, y)
      return cells
    }

    # Combines each cell of the square, or each of the others.
    function combine_cells(inside,    x, y) {
      printf "ann: combine"
      for (y = 0; y < whole; y++) {
        for (x = 0; x < whole; x++) if ((x < side && y < side) == inside) printf "%s", at(x, y)
      }
      print ""
    }

    # Cuts columns and then rows of this length, and combines those of the square each time.
    function strip_and_combine(across) {
      cut_columns("ann", across, across)
      print "ann: combine" column_cells(0, side)
      cut_rows("ann", side, across)
      print "ann: combine" row_cells(0, side, 1)
    }

    function halve() { print "ann: split @a1" box(0, 0, last, half - 1) }

    BEGIN {
      whole = side * 3 / 2
      last = side - 1
      half = side / 2
      rest = at(whole - 1, whole - 1)
      '"$1"'
    }'
}

past_strips() {
  write '
    survey(whole, whole, side)
    strip_and_combine(side)'
}

# The strips go right across the map, and some of them make up the rest.
past_leftovers() {
  write '
    survey(whole, whole, whole)
    strip_and_combine(whole)
    print "ann: combine" column_cells(side, whole) row_cells(side, whole, 1)'
}

past_crossed() {
  write '
    survey(whole, whole, whole)
    cut_columns("ann", whole, whole)
    cut_rows("bo", whole, whole)
    print "sync"
    combine_cells(1)
    combine_cells(0)'
}

past_cuts() {
  write '
    survey(whole, whole, side)
    cut_and_combine(side)'
}

ending_halves() {
  write '
    halve()
    print "sync"
    print "ann: combine @a1" at(0, last)
    print "bo: combine" at(0, last) rest'
}

ending_recut() {
  ending_halves
  write 'cut_columns("cy", side, half)'
}

ending_thirds() {
  write '
    halve()
    print "ann: split" at(0, last) box(0, half, half - 1, last)
    print "sync"
    print "ann: combine @a1" at(0, last)
    print "bo: combine @a1" at(last, last) rest'
}

ending_rows() {
  write '
    cut_rows("ann", side, side)
    print "sync"
    print "ann: combine" row_cells(0, side, 1)
    print "bo: combine" row_cells(1, side, 2) rest'
}

ending_alternate() {
  write '
    cut_rows("ann", side, side)
    print "sync"
    print "ann: combine" row_cells(0, side, 2) rest
    print "bo: combine" row_cells(1, side, 2) rest'
}

# After the past and the ending, ann plants twenty times.
story() {
  side=$2
  echo 'tablets ann bo cy'
  "past_$1"
  "ending_$3"
  echo 'sync'
  for _ in $(seq 20); do echo 'ann: plant @a1'; done
  echo 'ann: ledger'
}

for past in 'strips 200' 'leftovers 200' 'crossed 80' 'cuts 36'; do
  for ending in halves recut thirds rows alternate; do
    story $past $ending > script
    plays_quickly "$past, then $ending" || continue
    grep -q '^In all: ' out || { echo "$past, then $ending: no ledger"; failed=1; }
  done
done

exit $failed
