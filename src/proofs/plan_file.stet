// The format, for proofs. Each part has a spec function that gives its bytes, and its writer claims
// to append those. Its reader claims that if they come next, it returns what was written and moves
// past them.
part of plan_file

spec fn body_bytes(header: Header, steps: [Step]) -> [u8] {
  header_bytes(header) + steps_bytes(steps, header.layout, 0, 0, 0)
}

// The bytes are these steps, written from a point where no stash is waiting for its rewrite.
spec fn has_steps(bytes: [u8], steps: [Step], layout: Layout, previous: Int, shift: Int) -> Bool {
  is_writable(steps, layout) and bytes == steps_bytes(steps, layout, previous, 0, shift)
}

spec fn header_bytes(header: Header) -> [u8] {
  layout_bytes(header.layout)
    + unsigned(header.spare_count)
    + unsigned(header.new_size)
    + header.old_digest[..]
    + header.new_digest[..]
}

spec fn layout_bytes(layout: Layout) -> [u8] {
  count = layout.groups.size
  start = if count == 1 { uniform_magic.bytes } else { mixed_magic.bytes + unsigned(count) }
  start + layout.groups.flat_map(group_bytes)
}

spec fn group_bytes(group: Group) -> [u8] { unsigned(group.size) + unsigned(group.count) }

// `previous`, `stash` and `shift` are what the steps before these have left.
spec fn steps_bytes(steps: [Step], layout: Layout, previous: Int, stash: Int, shift: Int) -> [u8] {
  step = steps.first() else return []
  match step {
    :stash(_, spare) => steps_bytes(steps[1..], layout, previous, 1 + spare, shift)
    :rewrite(sector, pieces) => {
      start = layout.start_of(sector)
      next_shift = shift_after_all(pieces, layout, start, shift)
      signed(sector - previous)
        + unsigned(stash)
        + pieces_bytes(pieces, layout, start, shift)
        + steps_bytes(steps[1..], layout, sector, 0, next_shift)
    }
  }
}

// `offset` is where the first piece goes in the new image.
spec fn pieces_bytes(pieces: [Piece], layout: Layout, offset: Int, shift: Int) -> [u8] {
  piece = pieces.first() else return []
  next_shift = shift_after(piece, layout, offset, shift)
  piece_bytes(piece, layout, offset, shift)
    + pieces_bytes(pieces[1..], layout, offset + piece.length(), next_shift)
}

spec fn piece_bytes(piece: Piece, layout: Layout, offset: Int, shift: Int) -> [u8] {
  tag = 4 * (piece.length() - 1)
  change = shift_after(piece, layout, offset, shift) - shift
  match piece {
    :literal(bytes) => unsigned(tag) + bytes
    :fill(byte, _) => unsigned(tag + 1) + [byte]
    :reuse(_, _, _) => if change == 0 {
      unsigned(tag + 2)
    } else {
      unsigned(tag + 3) + signed(change)
    }
  }
}

spec fn shift_after_all(pieces: [Piece], layout: Layout, offset: Int, shift: Int) -> Int {
  piece = pieces.first() else return shift
  next_shift = shift_after(piece, layout, offset, shift)
  shift_after_all(pieces[1..], layout, offset + piece.length(), next_shift)
}

spec fn shift_after(piece: Piece, layout: Layout, offset: Int, shift: Int) -> Int {
  if piece is :reuse(sector, at, _) { layout.start_of(sector) + at - offset } else { shift }
}

spec fn unsigned(number: Int) -> [u8] { leb128.encoding(max(number, 0)) }

spec fn signed(number: Int) -> [u8] {
  unsigned(if number < 0 { -2 * number - 1 } else { 2 * number })
}

spec fn with_checksum(body: [u8]) -> [u8] {
  sum = crc.crc32_of(0, body)
  body + [u8.wrap(sum), u8.wrap(sum >> 8), u8.wrap(sum >> 16), u8.wrap(sum >> 24)]
}
