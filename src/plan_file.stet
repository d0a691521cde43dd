// The bytes that are uploaded. Numbers are LEB128 varints, and signed ones are zigzag encoded.
//
//   "SLP1"
//   the sector size, the slot's sectors, the spare sectors, and the new image's size
//   the SHA-256 of the old slot, and of the new one
//   for each sector that's rewritten, in order:
//     its number, less that of the one before (signed)
//     0, or 1 + the spare that it's stashed in first
//     pieces, until the sector is full
//   the CRC-32 of all of the above, low byte first
//
// A piece begins with 4 * (length - 1) + its kind. A reused range is given by its shift, which is
// its offset in the old image less its offset in the new one, and is 0 at the start of a plan.
//
//   0  a literal, followed by its bytes
//   1  a fill, followed by its byte
//   2  a reused range with the same shift as the last one
//   3  a reused range, followed by the change in shift (signed)
part proofs/plan_file

import crc
import cursor { Cursor }
import leb128
import ./plans { Count, Digest, Header, Length, Piece, Plan, SectorSize, Step }

const magic = "SLP1"
const checksum_size = 4

type Kind = literal | fill | same_shift | new_shift
type Shift = Int where -2 * plans.max_slot_size <= it <= plans.max_slot_size

pub type Damaged = not_a_plan | bad_checksum | malformed(Size) | unsound(plans.Unsound)

Damaged is Shown {
  fn text(self) -> LogLine {
    match self {
      :not_a_plan => "it isn't a plan"
      :bad_checksum => "the plan is damaged or incomplete: its checksum is wrong"
      :malformed(offset) => "the plan is malformed at byte {offset}"
      :unsound(reason) => "the plan is unsafe: {reason}"
    }
  }
}

pub fn encode(plan: Plan) -> List<u8> {
  claim result == file_bytes(plan.header, plan.steps)
  claim never panics

  write(plan.header, plan.steps)
}

// This is for `Plan.of`, which needs the file's digest before there's a plan.
pub fn write(header: Header, steps: [Step]) -> List<u8> {
  proved require is_writable(steps, header.sector_size)
  claim result == file_bytes(header, steps)

  var out = List<u8>()
  put_header(edit out, header)
  put_steps(edit out, steps, header.sector_size)
  out.put_le32(crc.crc32(0, out))
  out
}

pub spec fn file_bytes(header: Header, steps: [Step]) -> [u8] {
  opaque
  with_checksum(body_bytes(header, steps))
}

// The format has no way to write steps that break these rules, which every plan keeps.
pub spec fn is_writable(steps: [Step], sector_size: Int) -> Bool {
  every index in 0..steps.size {
    match steps[index] {
      :stash(sector, spare) => spare < plans.max_slot_size
        and index + 1 < steps.size
        and plans.rewrites(steps[index + 1], sector)
      :rewrite(sector, pieces) =>
        (sector + 1) * sector_size <= plans.max_slot_size and fill_sector(pieces, sector_size)
    }
  }
}

spec fn fill_sector(pieces: [Piece], sector_size: Int) -> Bool {
  pieces.sum(piece => piece.length()) == sector_size
    and every piece in pieces { is_in_slot(piece, sector_size) }
}

spec fn is_in_slot(piece: Piece, sector_size: Int) -> Bool {
  :reuse(sector, at, _) = piece else return true
  at < sector_size and sector * sector_size + at <= plans.max_slot_size
}

fn put_header(edit out: List<u8>, header: Header) {
  claim out == old out + header_bytes(header)

  out.extend(magic)
  leb128.put(edit out, u64(header.sector_size))
  leb128.put(edit out, u64(header.sector_count))
  leb128.put(edit out, u64(header.spare_count))
  leb128.put(edit out, u64(header.new_size))
  out.extend(header.old_digest)
  out.extend(header.new_digest)
}

fn put_steps(edit out: List<u8>, steps: [Step], sector_size: SectorSize) {
  proved require is_writable(steps, sector_size)
  claim out == old out + steps_bytes(steps, sector_size, 0, 0, 0)

  var previous: Count = 0, stash: Size = 0, shift: Shift = 0
  for index, step in steps {
    invariant out + steps_bytes(steps[index..], sector_size, previous, stash, shift)
      == old out + steps_bytes(steps, sector_size, 0, 0, 0)

    match step {
      :stash(_, spare) => stash = 1 + spare
      :rewrite(sector, pieces) => {
        put_offset(edit out, sector - previous)
        leb128.put(edit out, u64(stash))
        put_pieces(edit out, pieces, sector * sector_size, sector_size, edit shift)
        (previous, stash) = (sector, 0)
      }
    }
  }
}

fn put_pieces(
  edit out: List<u8>,
  pieces: [Piece],
  start: Size,
  sector_size: SectorSize,
  edit shift: Shift,
) {
  proved require start + sector_size <= plans.max_slot_size and fill_sector(pieces, sector_size)
  claim out == old out + pieces_bytes(pieces, sector_size, start, old shift)
  claim shift == shift_after_all(pieces, sector_size, start, old shift)

  var offset = start
  for index, piece in pieces {
    invariant offset == start + pieces[..index].sum(each => each.length())
    invariant shift_after_all(pieces[index..], sector_size, offset, shift)
      == shift_after_all(pieces, sector_size, start, old shift)

    // What's been written, followed by what's left to write, is the whole sector's bytes.
    invariant out + pieces_bytes(pieces[index..], sector_size, offset, shift)
      == old out + pieces_bytes(pieces, sector_size, start, old shift)

    put_piece(edit out, piece, offset, sector_size, edit shift)
    offset += piece.length()
  }
}

fn put_piece(
  edit out: List<u8>,
  piece: Piece,
  offset: Count,
  sector_size: SectorSize,
  edit shift: Shift,
) {
  proved require is_in_slot(piece, sector_size)
  claim out == old out + piece_bytes(piece, sector_size, offset, old shift)
  claim shift == shift_after(piece, sector_size, offset, old shift)

  match piece {
    :literal(bytes) => {
      put_tag(edit out, :literal, bytes.size)
      out.extend(bytes)
    }
    :fill(byte, size) => {
      put_tag(edit out, :fill, size)
      out.push(byte)
    }
    :reuse(sector, at, size) => {
      change = sector * sector_size + at - offset - shift
      put_tag(edit out, if change == 0 { :same_shift } else { :new_shift }, size)
      if change != 0 { put_offset(edit out, change) }
      shift += change
    }
  }
}

fn put_offset(edit out: List<u8>, difference: Int) {
  claim out == old out + signed(difference)

  leb128.put_zigzag(edit out, difference)
}

fn put_tag(edit out: List<u8>, kind: Kind, length: Length) {
  leb128.put(edit out, u64(4 * (length - 1) + Int(kind)))
}

pub fn decode(bytes: [u8]) -> Plan fails Damaged {
  claim if succeeds {
    bytes.le32(bytes.size - checksum_size) == crc.crc32(0, bytes[..bytes.size - checksum_size])
  }

  // Every plan's file is accepted, and gives that plan.
  claim every plan: Plan {
    if bytes == file_bytes(plan.header, plan.steps) { succeeds and result == plan }
  }

  claim never panics
  claim terminates

  if not bytes.starts_with(magic) { fail :not_a_plan }
  body = bytes.slice(0, bytes.size - checksum_size) else fail :bad_checksum
  if bytes.le32(body.size) != crc.crc32(0, body) { fail :bad_checksum }

  var input = cursor.new(body)
  read_plan(edit input) catch e {
    fail match e {
      cursor.Error(error) => Damaged.malformed(error.offset)
      OutOfRange(_) => Damaged.malformed(input.position())
      plans.Unsound(reason) => Damaged.unsound(reason)
    }
  }
}

// The plan that's read from an upload is the plan that was written to it.
pub proof fn reads_back(plan: Plan) { claim decode(encode(plan)) == plan }

type OutOfRange {}

fn read_plan(edit input: Cursor) -> Plan {
  claim every plan: Plan {
    if old input.rest == body_bytes(plan.header, plan.steps) { succeeds and result == plan }
  }

  header = read_header(edit input)
  Plan.of(header, read_steps(edit input, header.sector_size))
}

fn read_header(edit input: Cursor) -> Header {
  claim every header: Header, after: List<u8> {
    if old input.rest == header_bytes(header) + after {
      succeeds and result == header and input.rest == after
    }
  }

  _ = input.bytes(magic.size)
  Header {
    sector_size: SectorSize.of(read_size(edit input)) else fail OutOfRange {},
    sector_count: read_count(edit input),
    spare_count: read_count(edit input),
    new_size: read_count(edit input),
    old_digest: read_digest(edit input),
    new_digest: read_digest(edit input),
  }
}

fn read_steps(edit input: Cursor, sector_size: SectorSize) -> List<Step> {
  claim every written: List<Step> {
    if has_steps(old input.rest, written, sector_size, 0, 0) { succeeds and result == written }
  }

  var steps = List<Step>(), sector: Count = 0, shift: Shift = 0
  while not input.is_at_end() {
    decreases input.remaining()
    invariant every written: List<Step> {
      if has_steps(old input.rest, written, sector_size, 0, 0) {
        steps.is_prefix_of(written)
          and has_steps(input.rest, written[steps.size..], sector_size, sector, shift)
      }
    }

    sector = read_offset(edit input, sector)
    if Count.of(read_count(edit input) - 1) is some(spare) { steps.push(:stash(sector, spare)) }
    start = Count.of(sector * sector_size) else fail OutOfRange {}
    steps.push(:rewrite(sector, read_pieces(edit input, start, sector_size, edit shift)))
  }

  steps
}

fn read_pieces(
  edit input: Cursor,
  start: Count,
  sector_size: SectorSize,
  edit shift: Shift,
) -> List<Piece> {
  claim input.remaining() <= old input.remaining()
  claim every written: List<Piece>, after: List<u8> {
    if fill_sector(written, sector_size)
        and old input.rest == pieces_bytes(written, sector_size, start, old shift) + after {
      succeeds
        and result == written
        and input.rest == after
        and shift == shift_after_all(written, sector_size, start, old shift)
    }
  }

  var pieces = List<Piece>(), filled = 0
  while filled < sector_size {
    invariant 0 <= filled <= sector_size and filled == pieces.sum(piece => piece.length())
    invariant every written: List<Piece>, after: List<u8> {
      if fill_sector(written, sector_size)
          and old input.rest == pieces_bytes(written, sector_size, start, old shift) + after {
        pieces.is_prefix_of(written)
          and input.rest
            == pieces_bytes(written[pieces.size..], sector_size, start + filled, shift) + after
          and shift_after_all(written[pieces.size..], sector_size, start + filled, shift)
            == shift_after_all(written, sector_size, start, old shift)
      }
    }

    piece = read_piece(edit input, start + filled, sector_size - filled, sector_size, edit shift)
    filled += piece.length()
    pieces.push(piece)
  }

  pieces
}

// `room` is how much of the sector is left to fill.
fn read_piece(
  edit input: Cursor,
  offset: Size,
  room: Length,
  sector_size: SectorSize,
  edit shift: Shift,
) -> Piece {
  require offset <= 2 * plans.max_slot_size
  claim if succeeds { result.length() <= room }
  claim every written: Piece, after: List<u8> {
    if written.length() <= room
        and is_in_slot(written, sector_size)
        and old input.rest == piece_bytes(written, sector_size, offset, old shift) + after {
      succeeds
        and result == written
        and input.rest == after
        and shift == shift_after(written, sector_size, offset, old shift)
    }
  }

  tag = read_size(edit input)
  length = tag / 4 + 1
  if length > room { fail OutOfRange {} }

  kind = Kind.all[tag % 4]
  match kind {
    :literal => :literal(copy input.bytes(length))
    :fill => :fill(input.u8(), length)
    :same_shift | :new_shift => {
      expected = offset + shift
      source = if kind == :new_shift {
        read_offset(edit input, expected)
      } else {
        Count.of(expected) else fail OutOfRange {}
      }

      shift = source - offset
      :reuse(source / sector_size, source % sector_size, length)
    }
  }
}

fn read_size(edit input: Cursor) -> Size {
  claim every written: Size, after: List<u8> {
    if old input.rest == unsigned(written) + after {
      succeeds and result == written and input.rest == after
    }
  }

  input.varint_size()
}

fn read_count(edit input: Cursor) -> Count {
  claim every written: Count, after: List<u8> {
    if old input.rest == unsigned(written) + after {
      succeeds and result == written and input.rest == after
    }
  }

  Count.of(read_size(edit input)) else fail OutOfRange {}
}

// Reads a number that's written as its difference from `base`.
fn read_offset(edit input: Cursor, base: Int) -> Count {
  proved require -2 * plans.max_slot_size <= base <= 3 * plans.max_slot_size
  claim every written: Count, after: List<u8> {
    if old input.rest == signed(written - base) + after {
      succeeds and result == written and input.rest == after
    }
  }

  sum = base.checked_add(input.zigzag_varint()) else fail OutOfRange {}
  Count.of(sum) else fail OutOfRange {}
}

fn read_digest(edit input: Cursor) -> Digest {
  claim every written: Digest, after: List<u8> {
    if old input.rest == written[..] + after {
      succeeds and result == written and input.rest == after
    }
  }

  var digest = [u8(0); 32]
  digest.copy_from(input.bytes(32))
  digest
}
