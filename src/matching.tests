import random
import ./samples { noise }

fn index_of(image: [u8]) -> Index { Index.new(image, Layout.uniform(64, image.size / 64)) }

fn pieces_for(bytes: [u8]) -> List<Piece> {
  index_of(noise(256)).searched_pieces(0, bytes, _ => true)
}

test "moved bytes are reused, in a piece for each old sector" {
  expect pieces_for(noise(256)[100..164]) == [:reuse(1, 36, 28), :reuse(2, 0, 36)]
}

test "a range is reused across sectors of several sizes" {
  layout = samples.layout([(16, 2), (112, 2)])
  expect Index.new(noise(256), layout).searched_pieces(3, noise(256)[10..122], _ => true)
    == [:reuse(0, 10, 6), :reuse(1, 0, 16), :reuse(2, 0, 90)]
}

test "a changed address is a literal between two reused ranges" {
  var bytes = copy noise(256)[128..192]
  bytes[10..12].copy_from([1, 2])
  expect pieces_for(bytes) == [:reuse(2, 0, 10), :literal([1, 2]), :reuse(2, 12, 52)]
}

test "a run of one byte is a fill, even if the old image has it" {
  blank = List.filled(64, u8(0xff))
  expect index_of(blank).searched_pieces(0, blank, _ => true) == [:fill(0xff, 64)]
}

test "a sector that can't be read is replaced by another copy, or else by a literal" {
  sector = noise(64)
  image = sector + sector
  index = index_of(image)
  expect index.searched_pieces(0, sector, _ => true) == [:reuse(0, 0, 64)]
  expect index.searched_pieces(0, sector, source => source == 1) == [:reuse(1, 0, 64)]
  expect index.searched_pieces(0, sector, _ => false) == [:literal(sector)]
}

test "a short match elsewhere doesn't draw the search from its shift" {
  var image = noise(256), bytes = copy image[..64]
  bytes[20] ^= 1
  image[200..209].copy_from(bytes[20..29])
  expect index_of(image).searched_pieces(0, bytes, _ => true)
    == [:reuse(0, 0, 20), :literal([bytes[20]]), :reuse(0, 21, 43)]
}

test "a splice reuses what stayed and what moved, and uploads what's between" {
  image = noise(256)
  bytes = concat([image[64..84], [1, 2, 0, 0, 0, 0, 0, 3], image[84..120]])
  expect index_of(image).spliced_pieces(1, bytes, -8, _ => true)
    == [:reuse(1, 0, 20), :literal([1, 2]), :fill(0, 5), :literal([3]), :reuse(1, 20, 36)]
}

test "a splice fills a run unless reusing it is shorter, and doesn't stash just for that" {
  zeros = List.filled(256, u8(0))
  index = index_of(zeros)
  expect index.spliced_pieces(0, zeros[..64], 64, _ => true) == [:reuse(1, 0, 64)]
  expect index.spliced_pieces(0, zeros[..64], 96, _ => true)
    == [:reuse(1, 32, 32), :reuse(2, 0, 32)]
  expect index.spliced_pieces(0, zeros[..64], each(0, 80), _ => true) == [:fill(0, 64)]
}

test "a splice reuses all but the first byte of a run, if that's shorter than a fill" {
  bytes = concat([[1], List.filled(33, u8(0))])
  index = Index.new(concat([noise(32), bytes, [2, 3]]), Layout.uniform(34, 2))
  expect index.spliced_pieces(0, bytes, 32, source => source == 1)
    == [:literal([1, 0]), :reuse(1, 0, 32)]
}

type SmallSize = Int where 1 <= it <= 100

// With few distinct bytes, there are runs and chance matches everywhere.
test "the pieces make the sector, from sectors that can be read" (
  seed: u32,
  sector_size: SmallSize,
  readable: [Bool; 5],
  is_splice: Bool,
) {
  var rng = random.new(seed)
  alphabet = 1 + rng.below(4)
  image = List.filled_by(5 * sector_size, _ => u8(rng.below(alphabet)))
  from = rng.below(4 * sector_size + 1)
  bytes = image[from..from + sector_size].map(byte => if rng.chance(0.1) { byte ^ 1 } else { byte })

  (index, sector) = (Index.new(image, Layout.uniform(sector_size, 5)), rng.below(5))
  pieces = if is_splice {
    index.spliced_pieces(sector, bytes, from - sector * sector_size, source => readable[source])
  } else {
    index.searched_pieces(sector, bytes, source => readable[source])
  }

  var made = List<u8>()
  for piece in pieces {
    match piece {
      :reuse(source, at, size) => {
        expect readable[source]
        made.extend(image.chunk(source, sector_size)[at..at + size])
      }
      :literal(literal) => made.extend(literal)
      :fill(byte, size) => made.grow_by(size, byte)
    }
  }

  expect made == bytes
}
