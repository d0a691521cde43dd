#!/bin/sh
# Tests the output and exit codes of the built program, $PROGRAM. It runs in an empty folder.
set -eu

# Runs a command, saves what it prints in the files out and err, and checks its exit code.
expect_exit() {
  expected_code=$1
  shift
  code=0
  "$@" > out 2> err || code=$?
  if [ "$code" != "$expected_code" ]; then
    echo "$*: expected exit code $expected_code, but got $code: $(cat err)"
    exit 1
  fi
}

expect_text() {
  grep -qF -- "$2" "$1" || { echo "expected '$2' in $1, but got: $(cat "$1")"; exit 1; }
}

seq 1 20000 > old.bin
{ seq 1 5000; echo 'a new line'; seq 5001 20000; } > new.bin

expect_exit 0 "$PROGRAM" plan old.bin new.bin update.plan
expect_text out 'the image matches the target'
test "$(wc -c < update.plan)" -lt 400

expect_exit 0 "$PROGRAM" run old.bin update.plan -o patched.bin
cmp patched.bin new.bin

expect_exit 0 "$PROGRAM" show update.plan
expect_text out 'stash sector 26 in spare 0'

tr 7 8 < old.bin > other.bin
expect_exit 1 "$PROGRAM" run other.bin update.plan
expect_text err 'refused before any erase'

expect_exit 2 "$PROGRAM" plan missing.bin new.bin update.plan
expect_text err 'no such file or folder'

# These files are sparse, so they take no room. A plan can have 2 GiB, and not a byte more.
for size in 42949672960 2147483649; do
  truncate -s $size huge.plan
  expect_exit 2 "$PROGRAM" show huge.plan
  expect_text err "it's too large"
  expect_exit 2 "$PROGRAM" run old.bin huge.plan
  expect_text err "it's too large"
done

truncate -s 2147483648 huge.plan
expect_exit 1 "$PROGRAM" show huge.plan
expect_text err "it isn't a plan"

expect_exit 0 "$PROGRAM" --help
expect_text out usage
