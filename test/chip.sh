#!/bin/sh
# Runs the built program, $PROGRAM, with the map of a real chip, and with one at the limits.
set -eu

# Inserts 10 bytes near the start of an image of $1 bytes.
make_images() {
  head -c "$1" /dev/urandom > old.bin
  { head -c 100 old.bin; printf 'ten bytes!'; tail -c +101 old.bin; } > new.bin
}

cat > stm32.map <<MAP
keep    2 16384   # bootloader
journal 1 16384
keep    1 16384   # settings
image   1 65536
image   5 131072
spare   1 131072
upload  1 131072
MAP

make_images 614400
timeout 10 "$PROGRAM" plan old.bin new.bin update.plan --chip stm32.map > out
grep -qF '1 sector of 65,536 bytes, 5 sectors of 131,072 bytes, 1 spare' out
grep -q 'matches the target after [0-9,]* resets' out
test "$(wc -c < update.plan)" -lt 500
timeout 10 "$PROGRAM" run old.bin update.plan --chip stm32.map -o patched.bin > out
cmp patched.bin new.bin

# 8 KB is deleted before a mask of 0s and 1s.
head -c 700000 /dev/urandom | LC_ALL=C tr '\000-\377' '[\000*128][\001*128]' > new.bin
{ seq 9999 | head -c 8192; cat new.bin; } > old.bin
timeout 10 "$PROGRAM" plan old.bin new.bin update.plan --chip stm32.map > out
test "$(wc -c < update.plan)" = 137

# A first load of 200 KB needs the spare too.
: > empty.bin
head -c 204800 /dev/urandom > first.bin
timeout 10 "$PROGRAM" plan empty.bin first.bin update.plan --chip stm32.map --spill > out
grep -qx 'spill      73,8[0-9][0-9] bytes in 1 spare' out
timeout 10 "$PROGRAM" run empty.bin update.plan --chip stm32.map --spill -o patched.bin > out
cmp patched.bin first.bin

# This update would stash in the spare, but its upload needs that.
make_images 65526
head -c 140000 /dev/urandom >> new.bin
timeout 10 "$PROGRAM" plan old.bin new.bin update.plan --chip stm32.map --spill > out
grep -qF '2 sectors of 131,072 bytes, 0 spares' out
timeout 10 "$PROGRAM" run old.bin update.plan --chip stm32.map --spill -o patched.bin > out
cmp patched.bin new.bin

# This one has no room, and then gets just what it asked for.
head -c 123000 /dev/urandom >> new.bin
if timeout 10 "$PROGRAM" plan old.bin new.bin update.plan --chip stm32.map --spill 2> err; then
  exit 1
fi
needed=$(tr -d , < err | sed -n 's/.*upload needs \([0-9]*\) bytes and has 262144$/\1/p')
{ cat stm32.map; echo "upload 1 $((needed - 262144))"; } > roomier.map
timeout 10 "$PROGRAM" plan old.bin new.bin update.plan --chip roomier.map --spill > out

# This chip has just 1 GiB and 1,048,576 sectors, and each of the image's is a group of its own.
{
  yes "$(printf 'image 1 15\nimage 1 17')" | head -n 1048572
  printf 'spare 1 17\njournal 1 2097152\nupload 1 16777216\nkeep 1 1038090287\n'
} > largest.map

make_images 16777142
"$PROGRAM" plan old.bin new.bin update.plan --chip largest.map --no-resets > out
"$PROGRAM" run old.bin update.plan --chip largest.map --no-resets -o patched.bin > out
cmp patched.bin new.bin
