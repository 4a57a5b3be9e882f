#!/bin/sh
# Ann makes each of 198 straight cuts through a stand and undoes it, and then she and bo make
# overlapping combinations. Her edits alone can take a minute, so the gate doesn't run this.
#
#     stet build && PROGRAM=tmp/main slow/cuts.sh
set -eu
. "$(dirname "$0")/../test/helpers.sh"

script() {
  awk "$awk_helpers"'BEGIN {
    print "tablets ann bo"
    survey(101, 100, 100)
    cut_and_combine(100)
    print "ann: split @a1 a1:cv50"
    print "sync\nann: combine @a1 @cv100\nbo: combine @cv100 B\nsync\nann: ledger"
  }'
}

checksum=$(script | (ulimit -t 180; "$PROGRAM") | cksum)
[ "$checksum" = '2843110120 19131' ] || { echo 'wrong output, or over 180 seconds'; exit 1; }
