#!/bin/sh
# Runs the built program, $PROGRAM, on images of a satellite's size, and on much larger ones.
set -eu

# Writes an old image of $1 bytes, and a new one in which a tenth is moved and a line is added.
make_images() {
  seq 1 "$1" | head -c "$1" > old.bin
  tenth=$(($1 / 10))
  { tail -c "$tenth" old.bin; echo 'a new line'; head -c $(($1 - tenth - 11)) old.bin; } > new.bin
}

make_images 1048576
"$PROGRAM" plan old.bin new.bin update.plan > out
grep -q 'matches the target after [0-9,]* resets' out
test "$(wc -c < update.plan)" -lt $((1048576 / 8))

make_images 67108864
"$PROGRAM" plan old.bin new.bin update.plan --no-resets > out
"$PROGRAM" run old.bin update.plan --no-resets -o patched.bin > out
cmp patched.bin new.bin
test "$(wc -c < update.plan)" -lt $((67108864 / 8))
