#!/bin/sh
# Tests the output and exit codes of the built program, $PROGRAM. It runs in an empty folder.
set -eu

# Runs a command, saves what it prints in the files out and err, and checks its exit code.
expect_exit() {
  expected_code=$1
  shift
  code=0
  "$@" > out 2> err || code=$?
  if [ "$code" != "$expected_code" ]; then
    echo "$*: expected exit code $expected_code, but got $code: $(cat err)"
    exit 1
  fi
}

expect_text() {
  grep -qF -- "$2" "$1" || { echo "expected '$2' in $1, but got: $(cat "$1")"; exit 1; }
}

cat > script <<'END'
tablets ann bo
row A A B
ann: split A a1
bo: combine A B
bo: plant bo1
faults loss 50 crash 20
sync
ann: show
END
expect_exit 0 "$PROGRAM" script --seed 7
expect_text out '1 │1^ │2^   ^ │'
expect_text out '2. ann1b+bo1@b1: 2 cells, 2 treated'

echo 'ann: thin B' >> script
expect_exit 1 "$PROGRAM" < script
expect_text err "line 9: there's no stand called B"

printf '\377' > script
expect_exit 2 "$PROGRAM" script
expect_text err "isn't UTF-8"

# Output that can't be written isn't passed over in silence.
if [ -w /dev/full ]; then
  printf 'tablets ann\nrow A\nann: show\n' > script
  expect_exit 3 sh -c '"$PROGRAM" script > /dev/full'
  expect_text err 'the output is incomplete'
  expect_exit 3 sh -c '"$PROGRAM" --help > /dev/full'
  expect_text err 'the output is incomplete'
fi
