#!/bin/sh
# Tests the output and exit codes of the built program, $PROGRAM. It runs in an empty folder.
set -eu

# Runs a command, saves what it prints in the files out and err, and checks its exit code.
expect_exit() {
  expected_code=$1
  shift
  code=0
  "$@" > out 2> err || code=$?
  if [ "$code" != "$expected_code" ]; then
    echo "$*: expected exit code $expected_code, but got $code: $(cat err)"
    exit 1
  fi
}

expect_text() {
  grep -qF -- "$2" "$1" || { echo "expected '$2' in $1, but got: $(cat "$1")"; exit 1; }
}

expect_exit 0 "$PROGRAM" make hunt --need 8 --seed 1
expect_text out 'Any 8 will restore it'
[ "$(ls hunt | wc -l)" -eq 12 ]

expect_exit 2 "$PROGRAM" make hunt
expect_text err "isn't empty"

expect_exit 1 "$PROGRAM" check hunt/0[1-7].shadow
expect_exit 0 "$PROGRAM" check hunt/0[2-9].shadow
head -c 5000 hunt/01.shadow > torn.shadow
expect_exit 3 "$PROGRAM" check torn.shadow
expect_text err 'torn.shadow is damaged'

# A pipe can only be read once, and a device can't be replaced.
expect_exit 0 "$PROGRAM" peel hunt/0[1-8].shadow
mv out whole
cat hunt/01.shadow | expect_exit 0 "$PROGRAM" peel /dev/stdin hunt/0[2-8].shadow --out /dev/null
cmp out whole

# A pipe that isn't a shadow is refused long before its end, which may never come.
{ head -c 50000000 /dev/zero && touch drained; } | expect_exit 3 "$PROGRAM" check /dev/stdin
expect_text err "isn't a shadow file"
[ ! -e drained ] || { echo "check read all 50 MB of a pipe that isn't a shadow"; exit 1; }

# Output that's lost is reported, as a file that can't be written is.
to_full_disk() { "$PROGRAM" "$@" > /dev/full; }
expect_exit 2 to_full_disk check hunt/*
expect_text err 'the disk is full'
expect_exit 2 to_full_disk make unheard
expect_text err 'the disk is full'

# There may be more shadows than files that can be open at once.
(
  ulimit -n 100
  export STET_CORES=4
  expect_exit 0 "$PROGRAM" make many --width 200 --height 200 --shadows 300 --need 2
  [ "$(ls -A many | wc -l)" -eq 300 ]
  expect_exit 0 "$PROGRAM" peel many/*
  expect_text out 'you have 300 of 300 shadows'
)

expect_exit 0 "$PROGRAM" --help
expect_text out usage
