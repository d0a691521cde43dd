// The format, for proofs. Each part has a spec function that gives its bytes, and its writer claims
// to append those. Its reader claims that if they come next, it returns what was written and moves
// past them.
part of plan_file

spec fn body_bytes(header: Header, steps: [Step]) -> [u8] {
  header_bytes(header) + steps_bytes(steps, header.sector_size, 0, 0, 0)
}

// The bytes are these steps, written from a point where no stash is waiting for its rewrite.
spec fn has_steps(bytes: [u8], steps: [Step], sector_size: Int, previous: Int, shift: Int) -> Bool {
  is_writable(steps, sector_size) and bytes == steps_bytes(steps, sector_size, previous, 0, shift)
}

spec fn header_bytes(header: Header) -> [u8] {
  magic.bytes
    + unsigned(header.sector_size)
    + unsigned(header.sector_count)
    + unsigned(header.spare_count)
    + unsigned(header.new_size)
    + header.old_digest[..]
    + header.new_digest[..]
}

// `previous`, `stash` and `shift` are what the steps before these have left.
spec fn steps_bytes(
  steps: [Step],
  sector_size: Int,
  previous: Int,
  stash: Int,
  shift: Int,
) -> [u8] {
  step = steps.first() else return []
  match step {
    :stash(_, spare) => steps_bytes(steps[1..], sector_size, previous, 1 + spare, shift)
    :rewrite(sector, pieces) => {
      start = sector * sector_size
      next_shift = shift_after_all(pieces, sector_size, start, shift)
      signed(sector - previous)
        + unsigned(stash)
        + pieces_bytes(pieces, sector_size, start, shift)
        + steps_bytes(steps[1..], sector_size, sector, 0, next_shift)
    }
  }
}

// `offset` is where the first piece goes in the new image.
spec fn pieces_bytes(pieces: [Piece], sector_size: Int, offset: Int, shift: Int) -> [u8] {
  piece = pieces.first() else return []
  next_shift = shift_after(piece, sector_size, offset, shift)
  piece_bytes(piece, sector_size, offset, shift)
    + pieces_bytes(pieces[1..], sector_size, offset + piece.length(), next_shift)
}

spec fn piece_bytes(piece: Piece, sector_size: Int, offset: Int, shift: Int) -> [u8] {
  tag = 4 * (piece.length() - 1)
  change = shift_after(piece, sector_size, offset, shift) - shift
  match piece {
    :literal(bytes) => unsigned(tag) + bytes
    :fill(byte, _) => unsigned(tag + 1) + [byte]
    :reuse(_, _, _) => if change == 0 {
      unsigned(tag + 2)
    } else {
      unsigned(tag + 3) + signed(change)
    }
  }
}

spec fn shift_after_all(pieces: [Piece], sector_size: Int, offset: Int, shift: Int) -> Int {
  piece = pieces.first() else return shift
  next_shift = shift_after(piece, sector_size, offset, shift)
  shift_after_all(pieces[1..], sector_size, offset + piece.length(), next_shift)
}

spec fn shift_after(piece: Piece, sector_size: Int, offset: Int, shift: Int) -> Int {
  if piece is :reuse(sector, at, _) { sector * sector_size + at - offset } else { shift }
}

spec fn unsigned(number: Int) -> [u8] { leb128.encoding(max(number, 0)) }

spec fn signed(number: Int) -> [u8] {
  unsigned(if number < 0 { -2 * number - 1 } else { 2 * number })
}

spec fn with_checksum(body: [u8]) -> [u8] {
  sum = crc.crc32_of(0, body)
  body + [u8.wrap(sum), u8.wrap(sum >> 8), u8.wrap(sum >> 16), u8.wrap(sum >> 24)]
}
