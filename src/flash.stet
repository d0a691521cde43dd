// A simulated NOR flash chip, whose power can be cut in the middle of any operation.
//
// The chip is a list of blocks. Erasing a block sets all of its bytes to 0xff, and a byte can be
// programmed only while it's blank. No operation reaches past its block, so they're listed by role
// and not by address: the image's area, the spare sectors, those that an update has to leave alone,
// and last the journal.
import random

pub const blank: u8 = 0xff

// How far an operation gets when the power fails during it.
pub type Tear = not_begun | first_bytes | some_bits | all_done

// The power fails during the operation that follows `after` whole ones.
pub data Cut { after: Size, tear: Tear }

pub data PowerLost {}

pub type Chip {
  pub readonly blocks: List<List<u8>>,
  pub readonly image_sectors: Size,  // the size of the image's area
  pub readonly spare_sectors: Size,
  pub readonly page_size: Size,  // the most that one operation can program
  power: Power,
} where page_size > 0

type Power { cut: Cut?, rng: random.Rng }

// What `size` bytes of blank flash hold once the image has been written to them.
pub fn padded(image: [u8], size: Size) -> List<u8> {
  require image.size <= size
  claim result == with_blanks(image, size)

  var bytes = copy image
  bytes.grow_to(size, blank)
  bytes
}

pub spec fn with_blanks(image: [u8], size: Int) -> [u8] {
  image + repeated_byte(blank, max(size - image.size, 0))
}

pub spec fn is_blank_from(bytes: [u8], start: Int) -> Bool {
  every i in max(start, 0)..bytes.size { bytes[i] == blank }
}

// This has no early exit, so that it's compiled to vector instructions. Every boot runs it.
pub fn is_blank(bytes: [u8]) -> Bool {
  claim result == is_blank_from(bytes, 0)

  var common = blank
  for byte in bytes { common &= byte }

  common == blank
}

pub fn Chip.new(
  take blocks: List<List<u8>>,
  image_sectors: Size,
  spare_sectors: Size,
  page_size: Size,
) -> Chip {
  require page_size > 0

  // With a fixed seed, the same cuts always tear the same bytes and bits.
  power = Power { cut: none, rng: random.new(0) }
  Chip { blocks, image_sectors, spare_sectors, page_size, power }
}

// The sectors that a map calls `keep` or `upload`.
pub spec fn Chip.is_reserved(self, block: Int) -> Bool {
  @image_sectors + @spare_sectors <= block < @blocks.size - 1
}

pub spec fn has_same_reserved(before: Chip, after: Chip) -> Bool {
  has_same_roles(before, after) and every block in 0..before.blocks.size {
    if before.is_reserved(block) { after.blocks[block] == before.blocks[block] }
  }
}

pub spec fn has_same_roles(before: Chip, after: Chip) -> Bool {
  after.image_sectors == before.image_sectors
    and after.spare_sectors == before.spare_sectors
    and after.blocks.size == before.blocks.size
}

pub fn Chip.schedule(edit self, cut: Cut?) {
  claim @has_steady_power() == (cut is none)

  @power.cut = cut
}

pub spec fn Chip.has_steady_power(self) -> Bool { @power.cut is none }

// The claims below promise nothing about the bytes that a torn operation was writing, so what's
// proved from them holds for any tear, and not just for those that are simulated.
pub spec fn differs_only_in(before: Chip, after: Chip, block: Int) -> Bool {
  has_same_roles(before, after) and every i in 0..before.blocks.size {
    after.blocks[i].size == before.blocks[i].size
      and (i == block or after.blocks[i] == before.blocks[i])
  }
}

pub fn Chip.erase(edit self, block: Size) fails PowerLost {
  require block < @blocks.size
  claim differs_only_in(old self, self, block)
  claim if succeeds {
    every byte in @blocks[block] { byte == blank }
  }

  claim if old @has_steady_power() { succeeds and @has_steady_power() }

  if @power.next_tear() is some(tear) {
    erased = List.filled(@blocks[block].size, blank)
    @power.write_torn(edit @blocks[block], erased, tear)
    fail PowerLost {}
  }

  @blocks[block].fill(blank)
}

// The bytes have to be blank, since a real chip would silently store the wrong ones.
pub fn Chip.program(edit self, block: Size, at: Size, bytes: [u8]) fails PowerLost {
  require block < @blocks.size, at + bytes.size <= @blocks[block].size
  require bytes.size <= @page_size
  proved require every i in at..at + bytes.size { @blocks[block][i] == blank }
  claim differs_only_in(old self, self, block)
  claim every i in 0..@blocks[block].size {
    if i < at or i >= at + bytes.size { @blocks[block][i] == (old @blocks)[block][i] }
  }

  claim if succeeds { @blocks[block][at..at + bytes.size] == bytes }
  claim if old @has_steady_power() { succeeds and @has_steady_power() }

  if @power.next_tear() is some(tear) {
    @power.write_torn(edit @blocks[block][at..at + bytes.size], bytes, tear)
    fail PowerLost {}
  }

  @blocks[block][at..at + bytes.size].copy_from(bytes)
}

// Erases a block, and programs its first bytes a page at a time.
pub fn Chip.replace(edit self, block: Size, bytes: [u8]) fails PowerLost {
  require block < @blocks.size, bytes.size <= @blocks[block].size
  claim differs_only_in(old self, self, block)
  claim if succeeds { @blocks[block][..bytes.size] == bytes }
  claim if succeeds {
    every i in bytes.size..@blocks[block].size { @blocks[block][i] == blank }
  }

  claim if old @has_steady_power() { succeeds and @has_steady_power() }

  @erase(block)
  var at = 0
  while at < bytes.size {
    // The bytes before `at` are written, and the rest are still blank.
    invariant every i in 0..at { @blocks[block][i] == bytes[i] }
    invariant every i in at..@blocks[block].size { @blocks[block][i] == blank }

    end = min(at + @page_size, bytes.size)
    @program(block, at, bytes[at..end])
    at = end
  }
}

// Counts one operation, and says how it's torn if the power fails during it.
fn Power.next_tear(edit self) -> Tear? {
  cut = try @cut
  if cut.after == 0 {
    @cut = none
    return cut.tear
  }

  @cut = Cut { ..cut, after: cut.after - 1 }
  none
}

// Changes `cells` part of the way to `wanted`.
fn Power.write_torn(edit self, edit cells: [u8], wanted: [u8], tear: Tear) {
  require cells.size == wanted.size

  match tear {
    :not_begun => {}
    :first_bytes => {
      count = @rng.below(cells.size + 1)
      cells[..count].copy_from(wanted[..count])
    }
    :some_bits => for i in 0..cells.size {
      cells[i] ^= (cells[i] ^ wanted[i]) & u8.wrap(@rng.next())
    }
    :all_done => cells.copy_from(wanted)
  }
}
