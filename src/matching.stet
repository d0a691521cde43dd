// Finds ranges of the old image that a new sector can reuse, by either of two methods. A range's
// shift is its offset in the old image less its offset in the new one.
//
// A search suits a rebuilt image, which is mostly old code that has moved, with a changed address
// every few dozen bytes. It keeps to its last shift, which is the cheapest to upload, until another
// is better. But where the same bytes recur, as in a mask or a second copy, it can't tell which of
// them moved.
//
// A splice suits an image in which one range was inserted or deleted. It's told the shift, so it
// works whatever the image holds.
import ./costs { piece_overhead, shift_change_size, shortest_fill, tag_size }
import ./flash
import ./layouts { Layout, Position }
import ./plans { Count, Piece }

// A range that's shorter than this costs as much to name as to upload.
const seed_size = 6

// How many places with the same seed are tried, on each side of the expected one.
const search_width = 24

// A range this long at the last shift is taken without a search.
const long_enough = 32

// Ranges are either searched for, or taken to have stayed or to have moved by one shift.
pub type Method = search | splice(shift: Int)

// The offsets in the old image, grouped by the hash of the seed that starts there.
pub type Index {
  image: List<u8>,
  pub readonly layout: Layout,
  hash_bits: Int where 1 <= it <= 32,
  group_starts: List<u32>,
  offsets: List<u32>,  // ascending within each group
}

// `size` bytes of the new sector, from `at`, equal those at `source` in the old image.
data Match { at: Int, source: Int, size: Int }

pub fn Index.new(take image: List<u8>, take layout: Layout) -> Index {
  require image.size <= plans.max_slot_size, image.size == layout.slot_size()

  // This is a counting sort, which fills each group from its end.
  hash_bits = max(u64(image.size).bit_width() - 1, 1)
  var group_starts = List.filled((1 << hash_bits) + 1, u32(0))
  for at in 0..image.size {
    if seed_hash(image, at, hash_bits) is some(hash) { group_starts[hash] += 1 }
  }

  for group in 1..group_starts.size { group_starts[group] += group_starts[group - 1] }
  var offsets = List.filled(group_starts[1 << hash_bits], u32(0))
  for at in reverse 0..image.size {
    hash = seed_hash(image, at, hash_bits) else continue
    group_starts[hash] -= 1
    offsets[group_starts[hash]] = u32(at)
  }

  Index { image, layout, hash_bits, group_starts, offsets }
}

// There's no seed in the last few bytes, or in a run of one byte, which a fill does better.
inline fn seed_hash(bytes: [u8], at: Int, hash_bits: Int) -> Int? {
  word = try bytes.le64(at)
  seed = word <<% (64 - 8 * seed_size)
  if seed == ((word & 0xff) *% 0x0101_0101_0101_0101) <<% (64 - 8 * seed_size) { return none }
  Int((seed *% 0x9e37_79b9_7f4a_7c15) >> (64 - hash_bits))
}

// Returns pieces that make up a sector of the new slot. They reuse only the old sectors that
// `can_read` allows.
pub fn Method.pieces(
  self,
  index: Index,
  new_slot: [u8],
  sector: Count,
  can_read: fn(Int) -> Bool,
) -> List<Piece> {
  bytes = index.layout.bytes_of(new_slot, sector)
  match self {
    :search => index.searched_pieces(sector, bytes, can_read)
    :splice(shift) => index.spliced_pieces(sector, bytes, shift, can_read)
  }
}

// Searches the whole old image for `bytes`, which will be sector number `sector`.
fn Index.searched_pieces(
  self,
  sector: Size,
  bytes: [u8],
  can_read: fn(Int) -> Bool,
) -> List<Piece> {
  var pieces = List<Piece>(), covered = 0, at = 0

  // The old offset that lines up with the start of `bytes`, at the last shift.
  var origin = @layout.start_of(sector)
  while at < bytes.size {
    var best = Match {
      at,
      source: origin + at,
      size: @match_size(bytes[at..], origin + at, can_read),
    }

    if best.size < long_enough and @search(bytes, covered, at, origin, can_read) is some(found) {
      best = found
    }

    // A fill is preferred, since it doesn't depend on an old sector.
    run = run_size(bytes[at..])
    if run >= shortest_fill and run >= best.size {
      add_literal(edit pieces, bytes[covered..at])
      pieces.push(:fill(bytes[at], run))
      covered = at + run
    } else if best.size > piece_overhead {
      add_literal(edit pieces, bytes[covered..best.at])
      @add_reuse(edit pieces, best)
      (covered, origin) = (best.at + best.size, best.source - best.at)
    }

    at = max(at + 1, covered)
  }

  add_literal(edit pieces, bytes[covered..])
  pieces
}

// Looks for a range at another shift that includes `at`, starts no earlier than `covered`, and
// saves more than the change of shift costs.
fn Index.search(
  self,
  bytes: [u8],
  covered: Int,
  at: Int,
  origin: Int,
  can_read: fn(Int) -> Bool,
) -> Match? {
  hash = try seed_hash(bytes, at, @hash_bits)
  group = @offsets[@group_starts[hash]..@group_starts[hash + 1]]
  middle = group.partition_point(offset => Int(offset) < origin + at)

  var best: Match? = none, best_saving = 0
  for offset in group[max(middle - search_width, 0)..min(middle + search_width, group.size)] {
    source = Int(offset)
    if @image.load_le32(source) != bytes.load_le32(at) { continue }
    ahead = @match_size(bytes[at..], source, can_read)
    if ahead < seed_size { continue }

    behind = @size_behind(bytes[covered..at], source)
    saving = behind + ahead - piece_overhead - shift_change_size(source - at - origin)
    if saving > best_saving {
      best = Match { at: at - behind, source: source - behind, size: behind + ahead }
      best_saving = saving
    }
  }

  found = try best
  if best_saving > @saving_at(bytes, found, origin, can_read) { found } else { none }
}

// What the last shift would save on the bytes that `rival` covers.
fn Index.saving_at(self, bytes: [u8], rival: Match, origin: Int, can_read: fn(Int) -> Bool) -> Int {
  end = rival.at + rival.size
  var saving = 0, at = rival.at
  while at < end {
    size = @match_size(bytes[at..], origin + at, can_read)

    // A range that runs on past the rival would be cut by it, and cost a change of shift to rejoin.
    saving += if at + size > end + piece_overhead {
      end - at + piece_overhead
    } else {
      max(size - piece_overhead, 0)
    }

    at += size + 1
  }

  saving
}

// If one range was inserted or deleted, what follows it has moved as far as the image's end has.
// That's the end of its file, unless the file is padded with blank bytes.
pub fn splice_shifts(old_image: [u8], new_image: [u8]) -> List<Int> {
  var shifts: List<Int> = [old_image.size - new_image.size]
  shifts.push_unique(unpadded_size(old_image) - unpadded_size(new_image))
  shifts
}

fn unpadded_size(image: [u8]) -> Size {
  last = image.find_last_where(byte => byte != flash.blank) else return 0
  last + 1
}

// Reuses only the bytes that stayed where they were, and those that are `shift` further on in the
// old image.
fn Index.spliced_pieces(
  self,
  sector: Size,
  bytes: [u8],
  shift: Int,
  can_read: fn(Int) -> Bool,
) -> List<Piece> {
  start = @layout.start_of(sector)
  detour_cost = 2 * shift_change_size(shift)  // to change to the other shift, and back
  var pieces = List<Piece>(), covered = 0, at = 0, last_shift = shift
  while at < bytes.size {
    last = @match_around(bytes, covered, at, start + at + last_shift, can_read)
    other = @match_around(bytes, covered, at, start + at + shift - last_shift, can_read)
    best = if other.size > max(last.size, piece_overhead) + detour_cost { other } else { last }

    if best.size > piece_overhead and @beats_fill(best, run_around(bytes, covered, at), sector) {
      add_uploaded(edit pieces, bytes[covered..best.at])
      @add_reuse(edit pieces, best)
      (covered, last_shift) = (best.at + best.size, best.source - best.at - start)
      at = covered
    } else {
      // A range that begins inside a run is found from the run's last byte.
      at += max(run_size(bytes[at..]) - 1, 1)
    }
  }

  add_uploaded(edit pieces, bytes[covered..])
  pieces
}

// The range in which `at` lines up with `source`, and which starts no earlier than `covered`.
inline fn Index.match_around(
  self,
  bytes: [u8],
  covered: Int,
  at: Int,
  source: Int,
  can_read: fn(Int) -> Bool,
) -> Match {
  ahead = @match_size(bytes[at..], source, can_read)
  behind = if ahead > 0 { @size_behind(bytes[covered..at], source) } else { 0 }
  Match { at: at - behind, source: source - behind, size: behind + ahead }
}

// How many of `wanted`'s last bytes come just before `source`, in its old sector.
inline fn Index.size_behind(self, wanted: [u8], source: Int) -> Int {
  wanted.common_suffix(@image[source - @layout.locate(source).at..source]).size
}

// Whether `range` should make part of `sector`, where a run of one byte could be filled instead.
fn Index.beats_fill(self, range: Match, run: Int, sector: Size) -> Bool {
  if run < shortest_fill or range.size > run { return true }

  // The one byte that a single piece saves isn't worth a stash.
  source = @layout.locate(range.source).sector
  first = min(range.size, @layout.end_of(source) - range.source)
  if first == range.size and source == sector { return false }

  // What the range leaves of the run would be a literal.
  second_tag = if first < range.size { tag_size(range.size - first) } else { 0 }
  tag_size(first) + second_tag + run - range.size <= tag_size(run)
}

// How many of `wanted`'s first bytes can be read from `source` on.
inline fn Index.match_size(self, wanted: [u8], source: Int, can_read: fn(Int) -> Bool) -> Int {
  var size = 0
  while size < wanted.size and @image.get(source + size) == wanted[size] {
    sector = @layout.locate(source + size).sector
    if not can_read(sector) { break }
    size += wanted[size..].common_prefix(@image[source + size..@layout.end_of(sector)]).size
  }

  size
}

// A range that crosses into the next old sector becomes two pieces.
fn Index.add_reuse(self, edit pieces: List<Piece>, range: Match) {
  end = range.source + range.size
  var source = range.source
  while source < end {
    Position { sector, at } = @layout.locate(source)
    size = min(end - source, @layout.size_of(sector) - at)
    pieces.push(:reuse(sector, at, size))
    source += size
  }
}

// Adds bytes that aren't reused, as fills where that's shorter and otherwise as literals.
fn add_uploaded(edit pieces: List<Piece>, bytes: [u8]) {
  var covered = 0, at = 0
  while at < bytes.size {
    run = run_size(bytes[at..])
    if run >= shortest_fill {
      add_literal(edit pieces, bytes[covered..at])
      pieces.push(:fill(bytes[at], run))
      covered = at + run
    }

    at += run
  }

  add_literal(edit pieces, bytes[covered..])
}

fn add_literal(edit pieces: List<Piece>, bytes: [u8]) {
  if bytes.size > 0 { pieces.push(:literal(copy bytes)) }
}

// How many times the first byte comes in a row.
inline fn run_size(bytes: [u8]) -> Int { 1 + bytes[1..].common_prefix(bytes).size }

// The size of the run that includes `at`, and starts no earlier than `covered`.
fn run_around(bytes: [u8], covered: Int, at: Int) -> Int {
  bytes[covered..at].common_suffix(bytes[covered..at + 1]).size + run_size(bytes[at..])
}
