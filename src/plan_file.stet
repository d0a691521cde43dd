// The bytes that are uploaded. Numbers are LEB128 varints, and signed ones are zigzag encoded.
//
//   if the slot's sectors have one size: "SLP1", that size, and the number of sectors
//   or else: "SLP2", the number of groups, and each group's sector size and number of sectors
//   the spare sectors, and the new image's size
//   the SHA-256 of the old slot, and of the new one
//   for each sector that's rewritten, in order:
//     its number, less that of the one before (signed)
//     0, or 1 + the spare that it's stashed in first
//     pieces, until the sector is full
//   the CRC-32 of all of the above, low byte first
//
// A group is all the adjacent sectors of one size.
//
// A piece begins with 4 * (length - 1) + its kind. A reused range is given by its shift, which is
// its offset in the old image less its offset in the new one, and is 0 at the start of a plan.
//
//   0  a literal, followed by its bytes
//   1  a fill, followed by its byte
//   2  a reused range with the same shift as the last one
//   3  a reused range, followed by the change in shift (signed)
part proofs/plan_file

import crc
import cursor { Cursor }
import leb128
import ./layouts { Group, Layout, Position }
import ./plans { Count, Digest, Header, Length, Piece, Plan, SectorSize, Step }

const uniform_magic = "SLP1"
const mixed_magic = "SLP2"
const checksum_size = 4

type Kind = literal | fill | same_shift | new_shift
type Shift = Int where -2 * plans.max_slot_size <= it <= plans.max_slot_size

pub type Damaged = not_a_plan | bad_checksum | malformed(Size) | unsound(plans.Unsound)

Damaged is Shown {
  fn text(self) -> LogLine {
    match self {
      :not_a_plan => "it isn't a plan"
      :bad_checksum => "the plan is damaged or incomplete: its checksum is wrong"
      :malformed(offset) => "the plan is malformed at byte {offset}"
      :unsound(reason) => "the plan is unsafe: {reason}"
    }
  }
}

pub fn encode(plan: Plan) -> List<u8> {
  claim result == file_bytes(plan.header, plan.steps)
  claim never panics

  write(plan.header, plan.steps)
}

// This is for `Plan.of`, which needs the file's digest before there's a plan.
pub fn write(header: Header, steps: [Step]) -> List<u8> {
  proved require is_writable(steps, header.layout)
  claim result == file_bytes(header, steps)

  var out = List<u8>()
  put_header(edit out, header)
  put_steps(edit out, steps, header.layout)
  out.put_le32(crc.crc32(0, out))
  out
}

pub spec fn file_bytes(header: Header, steps: [Step]) -> [u8] {
  opaque
  with_checksum(body_bytes(header, steps))
}

// The format has no way to write steps that break these rules, which every plan keeps.
pub spec fn is_writable(steps: [Step], layout: Layout) -> Bool {
  every index in 0..steps.size {
    match steps[index] {
      :stash(sector, spare) => spare < plans.max_slot_size
        and index + 1 < steps.size
        and plans.rewrites(steps[index + 1], sector)
      :rewrite(sector, pieces) =>
        layout.end_of(sector) <= plans.max_slot_size and fill_sector(pieces, sector, layout)
    }
  }
}

spec fn fill_sector(pieces: [Piece], sector: Count, layout: Layout) -> Bool {
  pieces.sum(piece => piece.length()) == layout.size_of(sector)
    and every piece in pieces { is_in_slot(piece, layout) }
}

spec fn is_in_slot(piece: Piece, layout: Layout) -> Bool {
  :reuse(sector, at, _) = piece else return true
  at < layout.size_of(sector) and layout.start_of(sector) + at <= plans.max_slot_size
}

fn put_header(edit out: List<u8>, header: Header) {
  claim out == old out + header_bytes(header)

  put_layout(edit out, header.layout)
  leb128.put(edit out, u64(header.spare_count))
  leb128.put(edit out, u64(header.new_size))
  out.extend(header.old_digest)
  out.extend(header.new_digest)
}

fn put_layout(edit out: List<u8>, layout: Layout) {
  claim out == old out + layout_bytes(layout)

  if layout.groups.size == 1 {
    out.extend(uniform_magic)
  } else {
    out.extend(mixed_magic)
    leb128.put(edit out, u64(layout.groups.size))
  }

  for group in layout.groups {
    leb128.put(edit out, u64(group.size))
    leb128.put(edit out, u64(group.count))
  }
}

fn put_steps(edit out: List<u8>, steps: [Step], layout: Layout) {
  proved require is_writable(steps, layout)
  claim out == old out + steps_bytes(steps, layout, 0, 0, 0)

  var previous: Count = 0, stash: Size = 0, shift: Shift = 0
  for index, step in steps {
    invariant out + steps_bytes(steps[index..], layout, previous, stash, shift)
      == old out + steps_bytes(steps, layout, 0, 0, 0)

    match step {
      :stash(_, spare) => stash = 1 + spare
      :rewrite(sector, pieces) => {
        put_offset(edit out, sector - previous)
        leb128.put(edit out, u64(stash))
        put_pieces(edit out, pieces, sector, layout, edit shift)
        (previous, stash) = (sector, 0)
      }
    }
  }
}

fn put_pieces(
  edit out: List<u8>,
  pieces: [Piece],
  sector: Count,
  layout: Layout,
  edit shift: Shift,
) {
  proved require layout.end_of(sector) <= plans.max_slot_size
    and fill_sector(pieces, sector, layout)
  claim out == old out + pieces_bytes(pieces, layout, layout.start_of(sector), old shift)
  claim shift == shift_after_all(pieces, layout, layout.start_of(sector), old shift)

  start = layout.start_of(sector)
  var offset = start
  for index, piece in pieces {
    invariant offset == start + pieces[..index].sum(each => each.length())
    invariant shift_after_all(pieces[index..], layout, offset, shift)
      == shift_after_all(pieces, layout, layout.start_of(sector), old shift)

    // What's been written, followed by what's left to write, is the whole sector's bytes.
    invariant out + pieces_bytes(pieces[index..], layout, offset, shift)
      == old out + pieces_bytes(pieces, layout, layout.start_of(sector), old shift)

    put_piece(edit out, piece, offset, layout, edit shift)
    offset += piece.length()
  }
}

fn put_piece(edit out: List<u8>, piece: Piece, offset: Count, layout: Layout, edit shift: Shift) {
  proved require is_in_slot(piece, layout)
  claim out == old out + piece_bytes(piece, layout, offset, old shift)
  claim shift == shift_after(piece, layout, offset, old shift)

  match piece {
    :literal(bytes) => {
      put_tag(edit out, :literal, bytes.size)
      out.extend(bytes)
    }
    :fill(byte, size) => {
      put_tag(edit out, :fill, size)
      out.push(byte)
    }
    :reuse(sector, at, size) => {
      change = layout.start_of(sector) + at - offset - shift
      put_tag(edit out, if change == 0 { :same_shift } else { :new_shift }, size)
      if change != 0 { put_offset(edit out, change) }
      shift += change
    }
  }
}

fn put_offset(edit out: List<u8>, difference: Int) {
  claim out == old out + signed(difference)

  leb128.put_zigzag(edit out, difference)
}

fn put_tag(edit out: List<u8>, kind: Kind, length: Length) {
  leb128.put(edit out, u64(4 * (length - 1) + Int(kind)))
}

pub fn decode(bytes: [u8]) -> Plan fails Damaged {
  claim if succeeds {
    bytes.le32(bytes.size - checksum_size) == crc.crc32(0, bytes[..bytes.size - checksum_size])
  }

  // Every plan's file is accepted, and gives that plan.
  claim every plan: Plan {
    if bytes == file_bytes(plan.header, plan.steps) { succeeds and result == plan }
  }

  claim never panics
  claim terminates

  if not (bytes.starts_with(uniform_magic) or bytes.starts_with(mixed_magic)) { fail :not_a_plan }
  body = bytes.slice(0, bytes.size - checksum_size) else fail :bad_checksum
  if bytes.le32(body.size) != crc.crc32(0, body) { fail :bad_checksum }

  var input = cursor.new(body)
  read_plan(edit input) catch e {
    fail match e {
      cursor.Error(error) => Damaged.malformed(error.offset)
      OutOfRange(_) => Damaged.malformed(input.position())
      plans.Unsound(reason) => Damaged.unsound(reason)
    }
  }
}

// The plan that's read from an upload is the plan that was written to it.
pub proof fn reads_back(plan: Plan) { claim decode(encode(plan)) == plan }

type OutOfRange {}

fn read_plan(edit input: Cursor) -> Plan {
  claim every plan: Plan {
    if old input.rest == body_bytes(plan.header, plan.steps) { succeeds and result == plan }
  }

  header = read_header(edit input)
  Plan.of(header, read_steps(edit input, header.layout))
}

fn read_header(edit input: Cursor) -> Header {
  claim every header: Header, after: List<u8> {
    if old input.rest == header_bytes(header) + after {
      succeeds and result == header and input.rest == after
    }
  }

  Header {
    layout: read_layout(edit input),
    spare_count: read_count(edit input),
    new_size: read_count(edit input),
    old_digest: read_digest(edit input),
    new_digest: read_digest(edit input),
  }
}

fn read_layout(edit input: Cursor) -> Layout {
  claim every layout: Layout, after: List<u8> {
    if old input.rest == layout_bytes(layout) + after {
      succeeds and result == layout and input.rest == after
    }
  }

  var count: Count = 1
  if input.bytes(mixed_magic.size) == mixed_magic.bytes {
    count = read_count(edit input)
    if not 2 <= count <= plans.max_sector_count { fail OutOfRange {} }
  }

  Layout.of(read_groups(edit input, count)) else fail OutOfRange {}
}

fn read_groups(edit input: Cursor, count: Count) -> List<Group> {
  claim every written: List<Group>, after: List<u8> {
    if written.size == count and old input.rest == written.flat_map(group_bytes) + after {
      succeeds and result == written and input.rest == after
    }
  }

  var groups = List<Group>()
  for index in 0..count {
    invariant every written: List<Group>, after: List<u8> {
      if written.size == count and old input.rest == written.flat_map(group_bytes) + after {
        groups == written[..index] and input.rest == written[index..].flat_map(group_bytes) + after
      }
    }

    size = SectorSize.of(read_size(edit input)) else fail OutOfRange {}
    groups.push(Group { size, count: read_count(edit input) })
  }

  groups
}

fn read_steps(edit input: Cursor, layout: Layout) -> List<Step> {
  claim every written: List<Step> {
    if has_steps(old input.rest, written, layout, 0, 0) { succeeds and result == written }
  }

  var steps = List<Step>(), sector: Count = 0, shift: Shift = 0
  while not input.is_at_end() {
    decreases input.remaining()
    invariant every written: List<Step> {
      if has_steps(old input.rest, written, layout, 0, 0) {
        steps.is_prefix_of(written)
          and has_steps(input.rest, written[steps.size..], layout, sector, shift)
      }
    }

    sector = read_offset(edit input, sector)
    if Count.of(read_count(edit input) - 1) is some(spare) { steps.push(:stash(sector, spare)) }
    if layout.start_of(sector) > plans.max_slot_size { fail OutOfRange {} }
    steps.push(:rewrite(sector, read_pieces(edit input, sector, layout, edit shift)))
  }

  steps
}

fn read_pieces(
  edit input: Cursor,
  sector: Count,
  layout: Layout,
  edit shift: Shift,
) -> List<Piece> {
  proved require layout.start_of(sector) <= plans.max_slot_size
  claim input.remaining() <= old input.remaining()
  claim every written: List<Piece>, after: List<u8> {
    if fill_sector(written, sector, layout)
        and old input.rest
          == pieces_bytes(written, layout, layout.start_of(sector), old shift) + after {
      succeeds
        and result == written
        and input.rest == after
        and shift == shift_after_all(written, layout, layout.start_of(sector), old shift)
    }
  }

  (start, sector_size) = (layout.start_of(sector), layout.size_of(sector))
  var pieces = List<Piece>(), filled = 0
  while filled < sector_size {
    invariant 0 <= filled <= sector_size and filled == pieces.sum(piece => piece.length())
    invariant every written: List<Piece>, after: List<u8> {
      if fill_sector(written, sector, layout)
          and old input.rest
            == pieces_bytes(written, layout, layout.start_of(sector), old shift) + after {
        pieces.is_prefix_of(written)
          and input.rest
            == pieces_bytes(written[pieces.size..], layout, start + filled, shift) + after
          and shift_after_all(written[pieces.size..], layout, start + filled, shift)
            == shift_after_all(written, layout, layout.start_of(sector), old shift)
      }
    }

    piece = read_piece(edit input, start + filled, sector_size - filled, layout, edit shift)
    filled += piece.length()
    pieces.push(piece)
  }

  pieces
}

// `room` is how much of the sector is left to fill.
fn read_piece(
  edit input: Cursor,
  offset: Size,
  room: Length,
  layout: Layout,
  edit shift: Shift,
) -> Piece {
  require offset <= 2 * plans.max_slot_size
  claim if succeeds { result.length() <= room }
  claim every written: Piece, after: List<u8> {
    if written.length() <= room
        and is_in_slot(written, layout)
        and old input.rest == piece_bytes(written, layout, offset, old shift) + after {
      succeeds
        and result == written
        and input.rest == after
        and shift == shift_after(written, layout, offset, old shift)
    }
  }

  tag = read_size(edit input)
  length = tag / 4 + 1
  if length > room { fail OutOfRange {} }

  kind = Kind.all[tag % 4]
  match kind {
    :literal => :literal(copy input.bytes(length))
    :fill => :fill(input.u8(), length)
    :same_shift | :new_shift => {
      expected = offset + shift
      source = if kind == :new_shift {
        read_offset(edit input, expected)
      } else {
        Count.of(expected) else fail OutOfRange {}
      }

      shift = source - offset
      Position { sector, at } = layout.locate(source)
      :reuse(sector, at, length)
    }
  }
}

fn read_size(edit input: Cursor) -> Size {
  claim every written: Size, after: List<u8> {
    if old input.rest == unsigned(written) + after {
      succeeds and result == written and input.rest == after
    }
  }

  input.varint_size()
}

fn read_count(edit input: Cursor) -> Count {
  claim every written: Count, after: List<u8> {
    if old input.rest == unsigned(written) + after {
      succeeds and result == written and input.rest == after
    }
  }

  Count.of(read_size(edit input)) else fail OutOfRange {}
}

// Reads a number that's written as its difference from `base`.
fn read_offset(edit input: Cursor, base: Int) -> Count {
  proved require -2 * plans.max_slot_size <= base <= 3 * plans.max_slot_size
  claim every written: Count, after: List<u8> {
    if old input.rest == signed(written - base) + after {
      succeeds and result == written and input.rest == after
    }
  }

  sum = base.checked_add(input.zigzag_varint()) else fail OutOfRange {}
  Count.of(sum) else fail OutOfRange {}
}

fn read_digest(edit input: Cursor) -> Digest {
  claim every written: Digest, after: List<u8> {
    if old input.rest == written[..] + after {
      succeeds and result == written and input.rest == after
    }
  }

  var digest = [u8(0); 32]
  digest.copy_from(input.bytes(32))
  digest
}
