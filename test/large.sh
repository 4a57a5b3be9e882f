#!/bin/sh
# Runs the built program, $PROGRAM, on large maps, a long season and the worst radio.
set -eu
. "$(dirname "$0")/helpers.sh"

# Prints a square survey with this many cells a side, in square stands of the second size.
survey() {
  awk -v side="$1" -v stand="$2" 'BEGIN {
    for (y = 0; y < side; y++) {
      printf "row"
      for (x = 0; x < side; x++) printf " S%dx%d", y / stand, x / stand
      print ""
    }
  }'
}

# Plays the script, ending with a sync. Both tablets have to show the same stands, with this many
# cells in all.
check() {
  cp script both
  printf 'sync\nann: show\nbo: show\n' >> both
  "$PROGRAM" both > out
  awk '/^The map on / { report = $4 ~ /^ann/ ? "ann" : "bo"; next } report { print > report }' out
  sed '/^$/d' ann > ann.lines
  sed '/^$/d' bo | cmp - ann.lines
  cells=$(total_cells ann)
  [ "$cells" = "$1" ] || { echo "expected $1 cells, but the stands have $cells"; exit 1; }
}

# A million cells, with competing splits and a combination.
{
  echo 'tablets ann bo cy'
  survey 1000 500
  echo 'ann: split S0x0 a1:cv500'
  echo 'bo: split S0x0 a1:sf100'
  echo 'cy: combine S0x0 S0x1 S1x0 S1x1'
} > script
check 1000000
[ "$(grep -c '^[0-9]*\. ' ann)" = 4 ]

# The same size, where one forester cuts out 10,000 clearings while another makes one straight cut.
# This takes a few seconds, so the limit on CPU time leaves room for a slow machine.
{
  echo 'tablets ann bo'
  survey 1000 1000
  printf 'ann: split S0x0'
  for first in a b c d e f g h i j k l m n o p q r s t; do
    for last in a f k p u; do printf " $first$last%s" $(seq 5 10 1000); done
  done
  printf '\nbo: split S0x0 a1:all1\n'
} > script
(ulimit -t 30; check 1000000)
[ "$(grep -c '^[0-9]*\. ' ann)" = 10002 ]

# One forester cuts 104 columns and another 104 rows, so that every cell becomes a stand.
{
  echo 'tablets ann bo'
  survey 104 104
  printf 'ann: split S0x0'
  for first in '' a b c; do
    for last in a c e g i k m o q s u w y; do printf ' %s1:%s104' "$first$last" "$first$last"; done
  done
  printf '\nbo: split S0x0'
  for row in $(seq 1 2 104); do printf ' a%s:cz%s' "$row" "$row"; done
  echo
} > script
check 10816
[ "$(grep -c '^[0-9]*\. ' ann)" = 10816 ]

# Before the sync, each has only their own cuts. So `check` does compare two tablets.
printf 'ann: show\nbo: show\n' | cat script - | "$PROGRAM" > out
[ "$(grep -c '^[0-9]*\. ann1[a-z]*: ' out)" = 104 ]
[ "$(grep -c '^[0-9]*\. bo1[a-z]*: ' out)" = 104 ]

# A ledger of a million cells, whose stands were redrawn by someone who hadn't seen the work.
{
  echo 'tablets ann bo'
  survey 1000 1000
  echo 'ann: plant S0x0 a1:all600 on 2026-04-12'
  echo 'ann: thin S0x0 a401:all900 on 2026-09-01'
  echo 'ann: thin S0x0 on 2026-09-02'
  echo 'ann: strike ann3'
  echo 'bo: split S0x0 a1:all500'
  echo 'sync'
  echo 'bo: ledger 2026'
} | "$PROGRAM" | sed '1,/^The ledger/d' > out
cmp out - <<'END'
1. bo1a: 500,000 cells, 500,000 treated (500,000 planted, 100,000 thinned)
2. bo1b: 500,000 cells, 400,000 treated (100,000 planted, 400,000 thinned)
In all: 1,000,000 cells, 900,000 treated (600,000 planted, 500,000 thinned)
   ann1: ann planted S0x0 on 2026-04-12 (600,000 cells)
   ann2: ann thinned S0x0 on 2026-09-01 (500,000 cells)

END

# One record is struck and restored 3,000 times. This takes under a second, so long as each restore
# doesn't go through every strike.
{
  echo 'tablets ann'
  survey 1 1
  echo 'ann: plant S0x0'
  for _ in $(seq 3000); do printf 'ann: strike ann1\nann: restore ann1\n'; done
  printf 'ann: strike ann1\nann: show\n'
} > script
(ulimit -t 10; "$PROGRAM" script > out)
grep -q 'ann planted S0x0 (struck by ann6002)$' out

# Two foresters give one name to the halves of a million cells, after naming each five times.
{
  echo 'tablets ann bo'
  survey 1000 1000
  echo 'ann: split S0x0 a1:all500'
  echo 'sync'
  for round in $(seq 5); do printf 'ann: name @a1 Top%s\nbo: name @a501 Foot%s\n' $round $round; done
  printf 'ann: name Top5 Oak\nbo: name Foot5 Oak\n'
} > script
check 1000000
[ "$(grep '^[0-9]*\. ' ann | cut -d: -f1 | tr '\n' ' ')" = '1. Oak@a1 2. Oak@a501 ' ]
[ "$(grep -c '^   name .* 500,000 of 500,000 ' ann)" = 12 ]

# Each of 1,600 stands is given a name. This takes a few seconds, so long as no stand goes through
# every naming.
{
  echo 'tablets ann bo'
  survey 40 1
  for y in $(seq 0 39); do
    for x in $(seq 0 39); do echo "ann: name S${y}x$x Wood${y}x$x"; done
  done
} > script
(ulimit -t 30; check 1600)
[ "$(grep -c '^[0-9]*\. Wood' ann)" = 1600 ]

# A long season.
{
  echo 'tablets ann bo cy dee eve'
  survey 50 10
  echo 'faults loss 30 delay 30 repeat 10 crash 5'
  echo 'improvise 1000'
} > script
check 2500

# Nearly everything goes wrong, but a sync still ends.
{
  echo 'tablets ann bo'
  survey 4 2
  echo 'improvise 20'
  echo 'faults loss 99 delay 99 repeat 99 crash 99'
} > script
check 16
