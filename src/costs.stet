// What the parts of a plan take in its file, in bytes, for the planner's estimates. They follow the
// format at the top of plan_file.stet.
import leb128
import ./plans { Piece }

// A small number takes one byte, whether it's a tag, a sector or a spare.
const least_number_size = 1

// A fill's tag is followed by its byte.
const fill_byte_size = 1

// What it costs to interrupt a literal with a piece: that piece's own tag, and the tag of the
// literal that has to start again after it.
pub const piece_overhead = 2 * least_number_size

// The shortest run of one byte that costs less as a fill than inside a literal.
pub const shortest_fill = piece_overhead + fill_byte_size + 1

// A tag has two bits for the piece's kind, and the rest for its length.
pub fn tag_size(length: Int) -> Int { varint_size(u64(4 * length - 1)) }

// A range whose shift is the same as the last one's takes nothing after its tag.
pub fn shift_change_size(change: Int) -> Int { varint_size(leb128.zigzag(change)) }

// What a rewrite would take if each of its numbers were small, and its shift never changed.
pub fn least_rewrite_size(pieces: [Piece]) -> Int {
  sector_and_spare = 2 * least_number_size
  sector_and_spare + pieces.sum(piece => match piece {
    :literal(bytes) => least_number_size + bytes.size
    :fill(_, _) => least_number_size + fill_byte_size
    :reuse(_, _, _) => least_number_size
  })
}

// A varint has seven bits in each byte. This gives the number 0 no bytes at all.
fn varint_size(number: u64) -> Int { number.bit_width().ceil_div(7) }
