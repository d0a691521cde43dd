// The bytes that are uploaded. Numbers are LEB128 varints, and signed ones are zigzag encoded.
//
//   "SLP1"
//   the sector size, the slot's sectors, the spare sectors, and the new image's size
//   the SHA-256 of the old slot, and of the new one
//   for each sector that's rewritten, in order:
//     its number, less that of the one before (signed)
//     0, or 1 + the spare that it's stashed in first
//     pieces, until the sector is full
//   the CRC-32 of all of the above, low byte first
//
// A piece begins with 4 * (length - 1) + its kind. A reused range is given by its shift, which is
// its offset in the old image less its offset in the new one, and is 0 at the start of a plan.
//
//   0  a literal, followed by its bytes
//   1  a fill, followed by its byte
//   2  a reused range with the same shift as the last one
//   3  a reused range, followed by the change in shift (signed)
import crc
import cursor { Cursor }
import leb128
import ./plans { Count, Digest, Header, Length, Piece, Plan, SectorSize, Step }

const magic = "SLP1"
const checksum_size = 4

type Kind = literal | fill | same_shift | new_shift
type Shift = Int where -2 * plans.max_slot_size <= it <= plans.max_slot_size

pub type Damaged = not_a_plan | bad_checksum | malformed(Size) | unsound(plans.Unsound)

Damaged is Shown {
  fn text(self) -> LogLine {
    match self {
      :not_a_plan => "it isn't a plan"
      :bad_checksum => "the plan is damaged or incomplete: its checksum is wrong"
      :malformed(offset) => "the plan is malformed at byte {offset}"
      :unsound(reason) => "the plan is unsafe: {reason}"
    }
  }
}

pub fn encode(plan: Plan) -> List<u8> { write(plan.header, plan.steps) }

// This is for `Plan.of`, which needs the file's digest before there's a plan.
pub fn write(header: Header, steps: [Step]) -> List<u8> {
  proved require is_writable(header, steps)

  var out = copy magic.bytes
  for number in [header.sector_size, header.sector_count, header.spare_count, header.new_size] {
    leb128.put(edit out, u64(number))
  }

  out.extend(header.old_digest)
  out.extend(header.new_digest)

  var previous: Count = 0, stash = 0, shift: Shift = 0
  for step in steps {
    match step {
      :stash(_, spare) => stash = 1 + spare
      :rewrite(sector, pieces) => {
        leb128.put_zigzag(edit out, sector - previous)
        leb128.put(edit out, u64(stash))
        put_pieces(edit out, pieces, sector * header.sector_size, header.sector_size, edit shift)
        (previous, stash) = (sector, 0)
      }
    }
  }

  out.put_le32(crc.crc32(0, out))
  out
}

// The format has no way to write steps that break these rules, which every plan keeps.
pub spec fn is_writable(header: Header, steps: [Step]) -> Bool {
  every index in 0..steps.size {
    match steps[index] {
      :stash(sector, spare) => spare < plans.max_slot_size
        and index + 1 < steps.size
        and plans.rewrites(steps[index + 1], sector)
      :rewrite(sector, pieces) => (sector + 1) * header.sector_size <= plans.max_slot_size
        and fill_sector(pieces, header.sector_size)
    }
  }
}

spec fn fill_sector(pieces: [Piece], sector_size: Int) -> Bool {
  pieces.sum(piece => piece.length()) == sector_size
    and every piece in pieces { is_in_slot(piece, sector_size) }
}

spec fn is_in_slot(piece: Piece, sector_size: Int) -> Bool {
  :reuse(sector, at, _) = piece else return true
  at < sector_size and sector * sector_size + at <= plans.max_slot_size
}

fn put_pieces(
  edit out: List<u8>,
  pieces: [Piece],
  start: Size,
  sector_size: SectorSize,
  edit shift: Shift,
) {
  proved require start + sector_size <= plans.max_slot_size and fill_sector(pieces, sector_size)

  var offset = start
  for index, piece in pieces {
    invariant offset == start + pieces[..index].sum(each => each.length())

    match piece {
      :literal(bytes) => {
        put_tag(edit out, :literal, bytes.size)
        out.extend(bytes)
      }
      :fill(byte, size) => {
        put_tag(edit out, :fill, size)
        out.push(byte)
      }
      :reuse(sector, at, size) => {
        change = sector * sector_size + at - offset - shift
        put_tag(edit out, if change == 0 { :same_shift } else { :new_shift }, size)
        if change != 0 { leb128.put_zigzag(edit out, change) }
        shift += change
      }
    }

    offset += piece.length()
  }
}

fn put_tag(edit out: List<u8>, kind: Kind, length: Length) {
  leb128.put(edit out, u64(4 * (length - 1) + Int(kind)))
}

pub fn decode(bytes: [u8]) -> Plan fails Damaged {
  claim if succeeds {
    bytes.le32(bytes.size - checksum_size) == crc.crc32(0, bytes[..bytes.size - checksum_size])
  }

  claim never panics

  if not bytes.starts_with(magic) { fail :not_a_plan }
  body = bytes.slice(0, bytes.size - checksum_size) else fail :bad_checksum
  if bytes.le32(body.size) != crc.crc32(0, body) { fail :bad_checksum }

  var input = cursor.new(body)
  read_plan(edit input) catch e {
    fail match e {
      cursor.Error(error) => Damaged.malformed(error.offset)
      OutOfRange(_) => Damaged.malformed(input.position())
      plans.Unsound(reason) => Damaged.unsound(reason)
    }
  }
}

type OutOfRange {}

fn read_plan(edit input: Cursor) -> Plan {
  _ = input.bytes(magic.size)
  header = Header {
    sector_size: SectorSize.of(input.varint_size()) else fail OutOfRange {},
    sector_count: read_count(edit input),
    spare_count: read_count(edit input),
    new_size: read_count(edit input),
    old_digest: read_digest(edit input),
    new_digest: read_digest(edit input),
  }

  var steps = List<Step>(), sector: Count = 0, shift: Shift = 0
  while not input.is_at_end() {
    sector = read_offset(edit input, sector)
    if Count.of(read_count(edit input) - 1) is some(spare) { steps.push(:stash(sector, spare)) }
    start = Count.of(sector * header.sector_size) else fail OutOfRange {}
    steps.push(:rewrite(sector, read_pieces(edit input, start, header.sector_size, edit shift)))
  }

  Plan.of(header, steps)
}

fn read_pieces(
  edit input: Cursor,
  start: Count,
  sector_size: SectorSize,
  edit shift: Shift,
) -> List<Piece> {
  var pieces = List<Piece>(), filled = 0
  while filled < sector_size {
    tag = input.varint_size()
    length = tag / 4 + 1
    if length > sector_size - filled { fail OutOfRange {} }

    kind = Kind.all[tag % 4]
    pieces.push(match kind {
      :literal => :literal(copy input.bytes(length))
      :fill => :fill(input.u8(), length)
      :same_shift | :new_shift => {
        expected = start + filled + shift
        source = if kind == :new_shift {
          read_offset(edit input, expected)
        } else {
          Count.of(expected) else fail OutOfRange {}
        }

        shift = source - start - filled
        :reuse(source / sector_size, source % sector_size, length)
      }
    })

    filled += length
  }

  pieces
}

fn read_count(edit input: Cursor) -> Count { Count.of(input.varint_size()) else fail OutOfRange {} }

// Reads a number that's written as its difference from `base`.
fn read_offset(edit input: Cursor, base: Int) -> Count {
  sum = base.checked_add(input.zigzag_varint()) else fail OutOfRange {}
  Count.of(sum) else fail OutOfRange {}
}

fn read_digest(edit input: Cursor) -> Digest {
  var digest = [u8(0); 32]
  digest.copy_from(input.bytes(32))
  digest
}
