#!/bin/sh
# Runs the built program, $PROGRAM, on the largest image. It needs about 14 GB of memory, and 5 GB
# of room in the working folder.
set -eu

size=1073741824
head -c $size /dev/urandom > old.bin
{ echo 'a new line'; head -c $((size - 11)) old.bin; } > new.bin

"$PROGRAM" plan old.bin new.bin update.plan --no-resets
"$PROGRAM" run old.bin update.plan --no-resets -o patched.bin
cmp patched.bin new.bin

# The largest chip is nearly all image, in sectors of two sizes.
printf '%s\n' 'image 4 16384' 'image 8189 131072' 'spare 1 131072' 'journal 1 65536' \
  'upload 1 131072' > chip.map
head -c 1073414144 old.bin > old_part.bin
head -c 1073414144 new.bin > new_part.bin
"$PROGRAM" plan old_part.bin new_part.bin update.plan --chip chip.map --no-resets
"$PROGRAM" run old_part.bin update.plan --chip chip.map --no-resets -o patched.bin
cmp patched.bin new_part.bin

# Here nearly half of the chip is spares. The upload takes all but two, which are left to stash in.
printf '%s\n' 'image 4095 131072' 'spare 4095 131072' 'journal 1 65536' 'upload 1 65536' > chip.map
head -c 536739840 old.bin > old_part.bin
{ head -c 262144 new.bin; head -c 536477696 /dev/urandom; } > new_part.bin
"$PROGRAM" plan old_part.bin new_part.bin update.plan --chip chip.map --spill --no-resets
"$PROGRAM" run old_part.bin update.plan --chip chip.map --spill --no-resets -o patched.bin
cmp patched.bin new_part.bin

echo >> new.bin
code=0
"$PROGRAM" plan old.bin new.bin update.plan --no-resets || code=$?
test $code = 2
