#!/bin/sh
# However three foresters' drawings cross, merging them takes about as long as drawing the map.
# This runs the built program, $PROGRAM, on every pair of some awkward splits.
set -eu
. "$(dirname "$0")/helpers.sh"

side=400
cpu_seconds=10  # Each pair needs about one.

# Prints a script in which ann and bo split the forest in these two ways, while cy combines it with
# the ponds that are scattered through it.
script() {
  awk -v side=$side -v ann="$1" -v bo="$2" "$awk_helpers"'
    function mark(x1, y1, x2, y2) { printf "%s", box(x1, y1, x2, y2) }

    function split_forest(tablet, shape,    last, i, j) {
      last = side - 1
      printf "%s: split Forest", tablet
      if (shape == "half") mark(0, 0, last, side / 2)
      if (shape == "comb_down") mark(0, 0, last, 0)
      if (shape == "comb_across") mark(0, 0, 0, last)
      for (i = 0; i < side; i += 4) {
        if (shape == "columns") mark(i, 0, i + 1, last)
        if (shape == "comb_down") mark(i, 0, i + 1, last - 1)
        if (shape == "comb_across") mark(0, i, last - 1, i + 1)
        if (shape == "clearings") for (j = 0; j < side; j += 4) mark(i + 1, j + 1, i + 1, j + 1)
      }
      print ""
    }

    BEGIN {
      print "tablets ann bo cy"
      for (y = 0; y < side; y++) {
        printf "row"
        for (x = 0; x < side; x++) {
          name = x % 8 == 6 && y % 8 == 6 ? "Pond" x "x" y : "Forest"
          if (name != "Forest") ponds = ponds " " name
          printf " %s", name
        }
        print ""
      }

      split_forest("ann", ann)
      split_forest("bo", bo)
      print "cy: combine Forest" ponds
      print "sync"
      print "ann: show"
    }'
}

failed=0
set -- half clearings columns comb_down comb_across
for first; do
  for second; do
    script "$first" "$second" > script
    if (ulimit -t $cpu_seconds; "$PROGRAM" script > out); then
      cells=$(total_cells out)
      [ "$cells" = $((side * side)) ] || { echo "$first and $second: $cells cells"; failed=1; }
    else
      echo "$first and $second: failed, or took over $cpu_seconds seconds"
      failed=1
    fi
  done
  shift
done

exit $failed
