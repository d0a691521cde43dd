# Reviews

## 2027-01-07, at c5ab3e7
Two bugs. Neither breaks the spec's three rules: no plan erased bytes that it needed, made a wrong
image in flash, or took a wrong start.

### What was tried
- 4,000 generated pairs of images, on maps with one sector size or several, and with the upload's
  room at each edge of a spill. A separate reader and flash model carried out about 14,000 plans
  from `--spill`, and checked the image, the spares, and the printed spill and journal sizes.
- Starting images with a flipped bit, and plans that were cut, doubled, or altered and given a
  right checksum. None caused a panic or a wrong image.
- Odd maps, links to an input, pipes as inputs and outputs, and the same image twice.
- Time: repetitive and shuffled images of 4 MB, spills that plan again many times, and the STM32F405
  with 4-byte pages (10 s). slow/largest.sh passes, in 7 minutes.
  Planning 1 GiB takes 140 s of that.

### Bugs
**1. An image or a plan that's saved to standard output is corrupted, with exit code 0.** With
README.md's old.bin, new.bin and update.plan:

    slotless run old.bin update.plan -o /dev/stdout | cat > patched.bin

patched.bin should be new.bin byte for byte, or else the command should refuse that output, as it
does `-`. It exits with 0, prints no warning, and patched.bin has 13,961 bytes for new.bin's 13,904:
it ends in the line "simulated the image matches the target after 453 resets". The same happens with
`> patched.bin`. Piped on into `plan old.bin /dev/stdin again.plan`, it gives a plan that installs
that line as part of the firmware.

Likewise `plan old.bin new.bin /dev/stdout` exits with 0, but its summary follows the plan's bytes,
so `run` and `show` refuse what it wrote: "its checksum is wrong".

**2. `plan --spill` can say "no room" when a plan with no stashes fits.**

    printf ABCDE > old.bin
    printf ADE > new.bin
    printf 'journal 1 64\nimage 1 16\nspare 1 16\nupload 1 68\n' > chip.map
    slotless plan old.bin new.bin update.plan --chip chip.map --spill

It should save a plan, since README.md says that it "finds a plan that fits if one with no stashes
would". One does: `plan --sector-size 16 --spares 0` makes 84 bytes, and `run --chip chip.map
--spill` carries that out. The program exits with 1: "no room: upload needs 85 bytes and has 84".

This happened for 21 of the 4,000 pairs, when the room was only just enough for that plan.
The widest miss was 36 bytes. NOTES.md's rule that planning stops at the first plan that's too large
allows it, so the two pages disagree.

### Known gaps, for the owner to decide
Each is named in README.md or NOTES.md, and was tried.
- **Only the ground checks that a stash won't erase a spilled upload.** On the STM32F405 map, take a
  65,526-byte image, insert 10 bytes and add 140,000. Planned without the `upload` line, that's
  140,118 bytes, and stashes in the only spare. `run --spill` refuses it. But `bootloader.install`
  is never told the upload's size, so a bootloader that's copied from it would erase the end of its
  own plan. The radio and the bootloader also have to agree that a spill takes the last spares.
- **"No room" can ask for far too little.** With 263,000 bytes added instead, `plan --spill` says
  that the upload needs 263,122 bytes. Given just that much, it says that it needs 328,644.
- **`run` accepts a plan that wipes the firmware.** `plan` won't make one, but one that was made by
  hand "matches the target", and `-o` saves an empty file. Only the link's signing would stop it.
- **A forged plan can exhaust memory.** `show` took 1,695 MB for 64 MB of one-byte literals. That's
  26 times its size, where README.md says about 18.

## 2027-01-07, at 3c7bd0a
Two more bugs, both in the upload's size. Each ends in "no room" for an update that fits with room
to spare. Neither breaks the spec's three rules, and the two bugs above are still open.

### What was tried
- Uploads whose best size is known: insertions, deletions, rotations and shuffles of code, tables
  and repeated content, with 0 to 64 spares. Also four builds of a C program, each to each. Real
  code gave no surprises.
- `show`, and the least count of resets, against a separate reader for 1,500 plans. 3,000 altered
  maps against README.md's rules. All agreed.
- Outputs that are links, folders, full disks or over a file size limit, and odd names and numbers.
  A save that was cut short left the old file. Plans are the same on one, two and four cores.
- Time: unrelated images of up to 16 MB, with few byte values, took at most 6 s to plan.

### Bugs
**1. A table with few byte values isn't found once it has moved by a few KB.** Here the only change
is that 8 KB is deleted before a mask of 0s and 1s. chip.map is README.md's STM32F405.

    python3 -c 'import random as r; r.seed(1)
    open("new.bin", "wb").write(bytes(r.getrandbits(1) for _ in range(700000)))'
    { seq 9999 | head -c 8192; cat new.bin; } > old.bin
    slotless plan old.bin new.bin update.plan --chip chip.map

It should save a plan of about 137 bytes, since the spec asks it to find reusable ranges and keep
the upload small, and the new image is one range of the old. Random bytes give that size, and the
same steps with these images' digests make new.bin under `run --chip`. The program exits with 1: "no
room: upload needs 160,326 bytes and has 131,072". With `--spill` it uploads 215,416 bytes.

With no map, 400 KB of 32-bit integers from 0 to 3 takes 62 KB for that deletion, and floats that
are -1, 0 or 1 take 55 KB, where 485 bytes would do. README.md warns only that the order of the
sectors may not be the best.

**2. If an image holds the same content twice, a spare can make the upload many times larger.**

    head -c 100000 /dev/urandom > part
    cat part part > new.bin
    { head -c 65536 /dev/urandom; cat new.bin; } > old.bin
    printf 'journal 1 2048\nimage 32 16384\nspare 1 16384\nupload 1 2048\n' > chip.map
    slotless plan old.bin new.bin update.plan --chip chip.map

It should save a plan with no literal bytes and no stashes, since everything just moves down by four
sectors. `--sector-size 16384 --spares 0` makes one of 190 bytes, which `run --chip chip.map`
carries out. The program exits with 1: "no room: upload needs 3,595 bytes and has 2,048".

Having no spares isn't safe either. With a part of 200,000 bytes, `--spares 0` uploads 55,636 bytes,
though `run` carries out a 232-byte plan that was made by hand.

This also widens the last review's second bug, from 36 bytes to 13 KB. With a part of 156,627 bytes,
88,679 before it, and sectors of 1,024 (1 journal, 512 image, 1 spare, 8 upload), `plan --spill`
says "needs 22,467 bytes and has 9,216". The plan with no stashes has 3,133, and runs on that map.
So README.md's "if the room is tight" says too little.

### Known gaps, for the owner to decide
No new one could hurt a user. One message is wrong, though: an image of just 1 GiB with
`--sector-size 1056` is within README.md's limits, but is refused as "over 1 GiB". Only its slot is.
