#!/bin/sh
# Runs the built program, $PROGRAM, on the largest image. It needs about 13 GB of memory, and 3 GB
# of room in the working folder.
set -eu

size=1073741824
head -c $size /dev/urandom > old.bin
{ echo 'a new line'; head -c $((size - 11)) old.bin; } > new.bin

"$PROGRAM" plan old.bin new.bin update.plan --no-resets
"$PROGRAM" run old.bin update.plan --no-resets -o patched.bin
cmp patched.bin new.bin

echo >> new.bin
code=0
"$PROGRAM" plan old.bin new.bin update.plan --no-resets || code=$?
test $code = 2
