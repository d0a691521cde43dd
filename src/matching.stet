// Finds ranges of the old image that a new sector can reuse.
//
// Most of a rebuilt image is old code that has moved, with a changed address every few dozen bytes.
// So the search keeps to its last shift, which is the cheapest to upload, until another is better.
import leb128
import ./layouts { Layout, Position }
import ./plans { Piece }

// A range that's shorter than this costs as much to name as to upload.
const seed_size = 6

// How many places with the same seed are tried, on each side of the expected one.
const search_width = 24

// A range this long at the last shift is taken without a search.
const long_enough = 32

// A piece's own tag, and that of the literal that has to start again after it.
pub const piece_cost = 2

// The offsets in the old image, grouped by the hash of the seed that starts there.
pub type Index {
  image: [u8],
  layout: Layout,
  hash_bits: Int where 1 <= it <= 32,
  group_starts: List<u32>,
  offsets: List<u32>,  // ascending within each group
}

// `size` bytes of the new sector, from `at`, equal those at `source` in the old image.
data Match { at: Int, source: Int, size: Int }

pub fn Index.new(image: [u8], take layout: Layout) -> Index {
  require image.size <= plans.max_slot_size, image.size == layout.slot_size()

  // This is a counting sort, which fills each group from its end.
  hash_bits = max(u64(image.size).bit_width() - 1, 1)
  var group_starts = List.filled((1 << hash_bits) + 1, u32(0))
  for at in 0..image.size {
    if seed_hash(image, at, hash_bits) is some(hash) { group_starts[hash] += 1 }
  }

  for group in 1..group_starts.size { group_starts[group] += group_starts[group - 1] }
  var offsets = List.filled(group_starts[1 << hash_bits], u32(0))
  for at in reverse 0..image.size {
    hash = seed_hash(image, at, hash_bits) else continue
    group_starts[hash] -= 1
    offsets[group_starts[hash]] = u32(at)
  }

  Index { image, layout, hash_bits, group_starts, offsets }
}

// There's no seed in the last few bytes, or in a run of one byte, which a fill does better.
inline fn seed_hash(bytes: [u8], at: Int, hash_bits: Int) -> Int? {
  word = try bytes.le64(at)
  seed = word <<% (64 - 8 * seed_size)
  if seed == ((word & 0xff) *% 0x0101_0101_0101_0101) <<% (64 - 8 * seed_size) { return none }
  Int((seed *% 0x9e37_79b9_7f4a_7c15) >> (64 - hash_bits))
}

// Returns pieces that make up `bytes`, which will be sector number `sector`. They reuse only the
// old sectors that `can_read` allows.
pub fn Index.pieces(self, sector: Size, bytes: [u8], can_read: fn(Int) -> Bool) -> List<Piece> {
  var pieces = List<Piece>(), covered = 0, at = 0

  // The old offset that lines up with the start of `bytes`, at the last shift.
  var origin = @layout.start_of(sector)
  while at < bytes.size {
    var best = Match {
      at,
      source: origin + at,
      size: @match_size(bytes[at..], origin + at, can_read),
    }

    if best.size < long_enough and @search(bytes, covered, at, origin, can_read) is some(found) {
      best = found
    }

    // A fill is preferred, since it doesn't depend on an old sector.
    run = 1 + bytes[at + 1..].common_prefix(bytes[at..]).size
    if run > piece_cost + 1 and run >= best.size {
      add_literal(edit pieces, bytes[covered..at])
      pieces.push(:fill(bytes[at], run))
      covered = at + run
    } else if best.size > piece_cost {
      add_literal(edit pieces, bytes[covered..best.at])
      @add_reuse(edit pieces, best)
      (covered, origin) = (best.at + best.size, best.source - best.at)
    }

    at = max(at + 1, covered)
  }

  add_literal(edit pieces, bytes[covered..])
  pieces
}

// Looks for a range at another shift that includes `at`, starts no earlier than `covered`, and
// saves more than the change of shift costs.
fn Index.search(
  self,
  bytes: [u8],
  covered: Int,
  at: Int,
  origin: Int,
  can_read: fn(Int) -> Bool,
) -> Match? {
  hash = try seed_hash(bytes, at, @hash_bits)
  group = @offsets[@group_starts[hash]..@group_starts[hash + 1]]
  middle = group.partition_point(offset => Int(offset) < origin + at)

  var best: Match? = none, best_saving = 0
  for offset in group[max(middle - search_width, 0)..min(middle + search_width, group.size)] {
    source = Int(offset)
    if @image.load_le32(source) != bytes.load_le32(at) { continue }
    ahead = @match_size(bytes[at..], source, can_read)
    if ahead < seed_size { continue }

    sector_start = source - @layout.locate(source).at
    behind = bytes[covered..at].common_suffix(@image[sector_start..source]).size
    saving = behind + ahead - piece_cost - signed_varint_size(source - at - origin)
    if saving > best_saving {
      best = Match { at: at - behind, source: source - behind, size: behind + ahead }
      best_saving = saving
    }
  }

  found = try best
  if best_saving > @saving_at(bytes, found, origin, can_read) { found } else { none }
}

// What the last shift would save on the bytes that `rival` covers.
fn Index.saving_at(self, bytes: [u8], rival: Match, origin: Int, can_read: fn(Int) -> Bool) -> Int {
  end = rival.at + rival.size
  var saving = 0, at = rival.at
  while at < end {
    size = @match_size(bytes[at..], origin + at, can_read)

    // A range that runs on past the rival would be cut by it, and cost a change of shift to rejoin.
    saving += if at + size > end + piece_cost {
      end - at + piece_cost
    } else {
      max(size - piece_cost, 0)
    }

    at += size + 1
  }

  saving
}

// How many of `wanted`'s first bytes can be read from `source` on.
inline fn Index.match_size(self, wanted: [u8], source: Int, can_read: fn(Int) -> Bool) -> Int {
  var size = 0
  while size < wanted.size and @image.get(source + size) == wanted[size] {
    sector = @layout.locate(source + size).sector
    if not can_read(sector) { break }
    size += wanted[size..].common_prefix(@image[source + size..@layout.end_of(sector)]).size
  }

  size
}

// A range that crosses into the next old sector becomes two pieces.
fn Index.add_reuse(self, edit pieces: List<Piece>, range: Match) {
  end = range.source + range.size
  var source = range.source
  while source < end {
    Position { sector, at } = @layout.locate(source)
    size = min(end - source, @layout.size_of(sector) - at)
    pieces.push(:reuse(sector, at, size))
    source += size
  }
}

fn add_literal(edit pieces: List<Piece>, bytes: [u8]) {
  if bytes.size > 0 { pieces.push(:literal(copy bytes)) }
}

fn signed_varint_size(n: Int) -> Int { leb128.zigzag(n).bit_width().ceil_div(7) }
