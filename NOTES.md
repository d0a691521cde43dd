# Notes

## Rules that must always hold
1. No step erases bytes that a later step still needs, unless they've been saved elsewhere in flash.
2. The finished image matches the target byte for byte, after any resets.
3. A plan is refused before any erase if the starting image is wrong, whatever journal another plan
   has left. The starting image is what's in flash when the plan begins. A later boot of that same
   plan isn't a start but comes under rule 4, and is refused unless it would still make the target.
4. A reset never strands the satellite: the next boot carries on from the step that was cut short.
5. A plan that was damaged on its way up is refused before any erase.
6. A plan uses no more spare sectors than the satellite has, and never stashes in the image's area.
7. `plan` never saves a plan that would leave the image's area wholly blank.
8. Each simulated reset leaves the flash just as it would be if every boot had made all of its
   checks. The boot that a satellite runs makes all of them.
9. Whatever the plan and the resets, no byte of a `keep` or `upload` sector ever changes.
10. A plan that doesn't fit the chip's map is never saved by `plan`, and is refused by `run` before
    any erase.
11. A spare holds a stash or a spilled upload, never both, so one that the upload runs on into is an
    `upload` sector under rule 9. What `plan --spill` saves, `run --spill` carries out with the same
    map and old image. If it says instead that the upload lacks room, adding the difference to the
    `upload` sectors gives it enough.
12. When a command exits with 0, what it saved is exactly the plan or the image.

## Other rules
- Flash can't tell the blank bytes (0xff) at an image's end from those that follow it. So a starting
  image may end in any number of them, and a plan whose size is changed only over such bytes is the
  plan for that longer or shorter image, which `run -o` saves. A plan that would leave anything else
  past its new image's size is refused before any erase. The slot does count the blank bytes that
  the files given to `plan` end in.
- Of the plans that `plan` makes for the same spares, it keeps the one with the smallest upload,
  even if that needs a longer journal. Without `--spill`, the room in the journal and the `upload`
  sectors never changes which plan it makes.
- With `--spill`, a plan that's larger than the `upload` sectors and all the spares together is
  followed by the one with no spares, and by none in between. The journal's room is checked for the
  last plan that was made. So once the upload has the room that it asked for, the plan may have
  stashes, and lack room in the journal.
- A plan needs all the spares that its header asks for, even if it was made by hand and uses fewer.
- A slot has just one spelling. An "SLP2" plan is malformed if it has fewer than two groups, an
  empty one, or two neighbors of the same size.
- A map's lines may end in CR LF, and its comments may be in any encoding. Its roles are in lower
  case, and its numbers are just digits. If it lacks both `image` and `journal`, the error names
  `image`.
- Once the slot no longer holds the old image, only the plan that its journal names can finish the
  update, even if the slot already holds the new image. That plan carries on over flash that
  something else has changed, if it would still make the target.
- The same images and options always give the same simulated resets.
- A command reports the first fault that it finds. It checks its output before it reads any file,
  and reads the map next. `plan` then reads both images, looks for a blank new one, and checks the
  room. `run` reads the plan, and checks that it fits before it opens the starting image.
