# Notes

## Open questions about the spec
- Does the bound on an upload's size (see README.md) cover a version whose length changes, as from
  "1.9" to "1.10"? That's taken as a second insertion, so it isn't covered.

## Rules that must always hold
1. No step erases bytes that a later step still needs, unless they've been saved elsewhere in flash.
2. The finished image matches the target byte for byte, after any resets.
3. A plan is refused before any erase if the starting image is wrong, whatever journal another plan
   has left. The starting image is what's in flash when the plan begins. A later boot of that same
   plan isn't a start but comes under rule 4, and is refused unless it would still make the target.
4. A reset never strands the satellite: the next boot carries on from the step that was cut short.
5. A plan that was damaged on its way up is refused before any erase.
6. A plan uses no more spare sectors than the satellite has, and never stashes in the image's area.
7. `plan` never saves a plan that would leave the image's area wholly blank.
8. Each simulated reset leaves the flash just as it would be if every boot had made all of its
   checks. The boot that a satellite runs makes all of them.
9. Whatever the plan and the resets, no byte of a `keep` or `upload` sector ever changes.
10. A plan that doesn't fit the chip's map is never saved by `plan`, and is refused by `run` before
    any erase.
11. A spare holds a stash or the upload, never both. One that the upload runs on into is an `upload`
    sector for that update, under rule 9.
12. What `plan --spill` saves, `run --spill` carries out with the same map and old image.
13. When a command exits with 0, what it saved is exactly the plan or the image.
14. When `plan --spill` says that the upload lacks room, adding the difference to the `upload`
    sectors gives it enough.

These hold with a map or without one, and with sectors of one size or of several.

## Other rules
- The slot is the fewest sectors from the area's start that hold the longer image, with any blank
  bytes that its file ends in. A plan is refused unless its sectors are the area's first ones.
- A spill takes the map's last spares, and the stashes use its first ones. `plan` plans again with
  the spares that are left, and `run` refuses a plan that asks for more as a misfit.
- A sector is stashed only if it's no larger than a spare.
- Of the plans that `plan` makes for the same spares, it keeps the one with the smallest upload,
  even if that has more stashes and so needs a longer journal.
- `plan` makes the same plan however much room the journal and the upload have. It doesn't trade
  stashes for literal bytes to make one fit, except with `--spill` when the upload lacks room.
- With `--spill`, a plan that's larger than the `upload` sectors and all the spares together is
  followed by the one with no spares, and by none in between. The journal's room is checked for the
  last plan that was made, so a short journal alone never makes `plan` drop its stashes. Once the
  upload has the room that it asked for, the plan may have stashes, and lack room in the journal.
- A plan needs all the spares that its header asks for, even if it was made by hand and uses fewer.
- A slot has just one spelling. An "SLP2" plan is malformed if it has fewer than two groups, an
  empty one, or two neighbors of the same size.
- A map's lines may end in CR LF, and its comments may be in any encoding. Its roles are in lower
  case, and its numbers are just digits. If it lacks both `image` and `journal`, the error names
  `image`.
- A map is read before the images and the plan, so a wrong one is reported first. `run` checks that
  the plan fits before it opens the starting image.
- Bytes past an image's end have to be blank (0xff), to the end of that area, or the starting image
  counts as wrong. They're blank after the update too: a plan that would leave anything else past
  its new image's size is refused before any erase.
- Blank bytes at an image's very end don't matter, since flash can't tell them from the padding. So
  a plan whose size is changed only over such bytes is the plan for that longer or shorter image,
  and `run -o` saves that many.
- `run` takes a starting image that ends in any number of blank bytes, such as a dump of the area.
- Flash that already holds the new image is refused as a wrong start, unless its journal shows that
  this very plan has begun. Another plan between the same two images doesn't count.
- A plan that has begun carries on over flash that something else has changed, if it would still
  make the target.
- Once an update has changed the slot, no other plan from the same old image can finish it.
- A sector that's the same in both images is never erased.
- The spares are used in turn, to spread their wear. A plan needs only as many as it uses.
- The same images and options always give the same plan, and the same simulated resets.
- `plan` reads both images before it looks for a blank one, so a file that's missing or over 1 GiB
  is reported first. A lack of room comes after both. `run` and `show` take a saved plan even if its
  image is blank.
- A command refuses to write over one of its inputs, and the map is one of those.
- An output that's standard output is refused before any file is read. If standard output goes to
  /dev/null, any name for that is allowed, even /dev/stdout. If it's any terminal, /dev/tty is
  refused.
