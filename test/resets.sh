#!/bin/sh
# Times the resets of the built program, $PROGRAM, on a chip with small pages.
set -eu

# Inserts 10 bytes in an image of $1 bytes. Each command has $2 seconds to make $3 resets.
check() {
  head -c "$1" /dev/urandom > old.bin
  { head -c 100 old.bin; printf 'ten bytes!'; tail -c +101 old.bin; } > new.bin
  for command in 'plan old.bin new.bin update.plan --sector-size 2048' 'run old.bin update.plan'; do
    timeout "$2" "$PROGRAM" $command --page-size 8 > out ||
      { echo "$command: failed, or took over $2 s, on $1 bytes"; exit 1; }
    grep -qF "the image matches the target after $3 resets" out ||
      { echo "$command: expected $3 resets, but got: $(cat out)"; exit 1; }
  done
}

check 524288 10 531,253
check 1048576 20 1,060,408
