#!/bin/sh
# Ann makes each of 198 straight cuts through a stand and undoes it, and then she and bo make
# overlapping combinations. Her edits alone can take a minute, so the gate doesn't run this.
#
#     stet build && PROGRAM=tmp/main slow/cuts.sh
set -eu

script() {
  awk '
    function letters(x) { return (x < 26 ? "" : letters(int(x / 26) - 1)) sprintf("%c", 97 + x % 26) }
    function cut(corner) { print "ann: split @a1 a1:" corner }

    BEGIN {
      print "tablets ann bo"
      for (y = 0; y < 100; y++) {
        printf "row"
        for (x = 0; x < 100; x++) printf " A"
        print " B"
      }

      for (i = 1; i < 100; i++) {
        cut(letters(i - 1) 100)
        print "ann: combine @a1 @cv100"
        cut("cv" i)
        print "ann: combine @a1 @cv100"
      }

      cut("cv50")
      print "sync\nann: combine @a1 @cv100\nbo: combine @cv100 B\nsync\nann: ledger"
    }'
}

checksum=$(script | (ulimit -t 180; "$PROGRAM") | cksum)
[ "$checksum" = '2843110120 19131' ] || { echo 'wrong output, or over 180 seconds'; exit 1; }
