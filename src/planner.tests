import random
import ./samples { noise }
import ./simulation

const sector = 256

// Makes a plan, and checks that what's uploaded makes the new image whatever resets there are.
fn checked(
  old_image: [u8],
  new_image: [u8],
  spare_count: Count,
  sector_size: SectorSize = sector,
) -> Plan {
  made = plan_for_sector_size(old_image, new_image, sector_size, spare_count)
  expect plan_for_sector_size(old_image, new_image, sector_size, spare_count) == made
  check(made, old_image, new_image, Spares { count: spare_count, size: sector_size })
}

fn checked_in(old_image: [u8], new_image: [u8], layout: Layout, spares: Spares) -> Plan {
  made = plan_for_slot(old_image, new_image, layout, spares)
  expect plan_for_slot(old_image, new_image, layout, spares) == made
  check(made, old_image, new_image, spares)
}

fn check(made: Plan, old_image: [u8], new_image: [u8], spares: Spares) -> Plan {
  plan = plan_file.decode(plan_file.encode(made))
  expect plan.header == made.header and plan.steps == made.steps
  expect plan.header.spare_count <= spares.count
  expect simulation.run_with_resets(plan, old_image, page_size: 64, map: none).image == new_image

  // It erases just the sectors that differ, once each, and uses every spare that it asks for.
  var rewritten = List<Int>(), used = Set<Int>()
  for step in plan.steps {
    match step {
      :rewrite(number, _) => rewritten.push(number)
      :stash(number, spare) => {
        expect plan.header.layout.size_of(number) <= spares.size
        used.add(spare)
      }
    }
  }

  expect rewritten.sorted() == differing_sectors(old_image, new_image, plan.header.layout)
  expect used.size == plan.header.spare_count
  plan
}

fn differing_sectors(one: [u8], other: [u8], layout: Layout) -> List<Int> {
  var sectors = List<Int>()
  for at in 0..max(one.size, other.size) {
    if (one.get(at) else 0xff) != (other.get(at) else 0xff) {
      sectors.push_unique(layout.locate(at).sector)
    }
  }

  sectors
}

fn literal_size(plan: Plan) -> Int {
  plan.steps.sum(step => match step {
    :rewrite(_, pieces) =>
      pieces.sum(piece => if piece is :literal(bytes) { bytes.size } else { 0 })
    :stash(_, _) => 0
  })
}

fn stash_count(plan: Plan) -> Int { plan.steps.count(step => step is :stash(_, _)) }

fn shuffled(image: [u8], order: [Int]) -> List<u8> {
  order.flat_map(number => copy image.chunk(number, sector))
}

test "only the sectors that change are erased" {
  image = noise(8 * sector)
  expect checked(image, image, 1).steps == []

  var changed = copy image
  changed[3 * sector + 10] ^= 1
  plan = checked(image, changed, 1)
  expect plan.steps.size == 2 and literal_size(plan) == 1
}

test "an insertion uploads just what's inserted, and a deletion nothing" {
  image = noise(8 * sector)
  longer = concat([image[..300], noise(40, seed: 2), image[300..]])
  expect literal_size(checked(image, longer, 1)) == 40
  expect literal_size(checked(longer, image, 1)) == 0
}

test "a move by whole sectors needs no stash" {
  image = noise(8 * sector)
  plan = checked(image, noise(sector, seed: 2) + image, 0)
  expect literal_size(plan) == sector and stash_count(plan) == 0
}

test "a cycle is broken by one stash, or with no spare by one literal sector" {
  image = noise(6 * sector)
  rotated = shuffled(image, [1, 2, 3, 4, 5, 0])
  stashed = checked(image, rotated, 1)
  expect literal_size(stashed) == 0 and stash_count(stashed) == 1
  expect literal_size(checked(image, rotated, 0)) == sector
}

test "a part that moves past the rest costs no more than uploading it" {
  image = noise(256 * sector)
  part = image.size / 10
  cut = each(part, image.size - part)
  plan = plan_for_sector_size(image, concat([image[cut..], image[..cut]]), sector, 1)
  expect literal_size(plan) <= part
}

test "one spare serves many swaps" {
  image = noise(8 * sector)
  plan = checked(image, shuffled(image, [7, 6, 5, 4, 3, 2, 1, 0]), 1)
  expect literal_size(plan) == 0 and stash_count(plan) == 4
}

test "swaps that share a few bytes upload those, and not whole sectors" {
  image = noise(8 * sector)
  var swapped = shuffled(image, [7, 6, 5, 4, 3, 2, 1, 0])
  for number in 0..8 {
    swapped.chunk(number, sector)[..10].copy_from(image.chunk((number + 3) % 8, sector)[50..60])
  }

  expect literal_size(checked(image, swapped, 1)) <= 8 * 10
}

test "a cycle is broken for nothing if the bytes are in another sector too" {
  image = shuffled(noise(2 * sector), [0, 1, 0, 1])
  expect literal_size(checked(image, shuffled(image, [1, 0, 0, 1]), 0)) == 0
}

test "a swap between a large sector and small ones stashes just what fits in a spare" {
  image = noise(4 * sector)
  swapped = shuffled(image, [2, 3, 0, 1])
  layout = samples.layout(each([(sector, 2), (2 * sector, 1)], [(2 * sector, 1), (sector, 2)]))
  expect literal_size(checked_in(image, swapped, layout, Spares { count: 1, size: 2 * sector }))
    == 0
  expect literal_size(checked_in(image, swapped, layout, Spares { count: 2, size: sector })) == 0

  too_small = checked_in(image, swapped, layout, Spares { count: 2, size: sector - 1 })
  expect literal_size(too_small) == 2 * sector and too_small.header.spare_count == 0
}

test "an image that holds the same content twice just moves down" {
  (part, spare_count, upload_size): (Size, Count, Size) = each((100_000, 1, 172), (200_000, 0, 232))
  image = noise(part) + noise(part)
  plan = plan_for_sector_size(noise(65_536, seed: 2) + image, image, 16_384, spare_count)
  expect plan_file.encode(plan).size == upload_size
  expect literal_size(plan) == 0 and stash_count(plan) == 0
}

test "a mask of 0s and 1s is found after it has moved by 8 KB" {
  mask = noise(700_000).map(byte => byte & 1)
  map = chip_map.parse(samples.stm32_map)
  plan = plan_for_slot(noise(8192, seed: 2) + mask, mask, map.area, map.spares)
  expect plan_file.encode(plan).size == 137
}

test "a mask is found in files that are padded to one size, or whose checksum ends in a blank" {
  mask = noise(64 * sector).map(byte => byte & 1)
  (old_end, new_end): (Size, Size) = each((0, 16 * sector), (999, 0))
  old_image = concat([noise(16 * sector, seed: 2), mask, List.filled(old_end, u8(0xff))])
  expect literal_size(
    plan_for_sector_size(old_image, mask + List.filled(new_end, u8(0xff)), sector, 0)
  ) == 0

  plan = plan_for_sector_size(
    concat([noise(16 * sector, seed: 2), mask, [7]]),
    concat([mask, [0xff]]),
    sector,
    0,
  )
  expect literal_size(plan) == 0
}

test "a sector's last few bytes are worth a stash with two spares, whatever is next to it" {
  // Every other sector can be a fill.
  var image = noise(100 * sector)
  if each(false, true) {
    for pair in 0..50 { image.chunk(2 * pair + 1, sector).fill(u8(pair)) }
  }

  old_image = noise(sector - 5, seed: 2) + image
  expect stash_count(plan_for_sector_size(old_image, image, sector, 1)) == 0
  expect literal_size(plan_for_sector_size(old_image, image, sector, 2)) == 0
}

test "either image may be empty, or end in blank bytes" {
  images: List<List<u8>> = [[], [0xff], [1], [1, 0xff], noise(sector + 1)]
  _ = checked(images[each(0..5)], images[each(0..5)], each(0, 1))
}

test "too many sectors are refused" {
  expect plan_for_sector_size(
    [],
    List.filled(plans.max_sector_count + 1, u8(0)),
    1,
    1,
  ) fails TooLarge {}
}

type Offset = Int where 0 <= it < 400
type SmallSize = Int where 1 <= it <= 64
type SpareCount = Int where 0 <= it <= 3

type Edit =
  | insert(Offset, SmallSize)
  | delete(Offset, SmallSize)
  | move(Offset, Offset)
  | repeat(Offset, SmallSize)
  | blank(Offset, SmallSize)

fn apply(edit image: List<u8>, change: Edit) {
  match change {
    :insert(at, size) =>
      image = concat([image.first_items(at), noise(size, seed: at), image[min(at, image.size)..]])
    :delete(at, size) => image.remove_range(min(at, image.size), min(at + size, image.size))
    :move(from, by) => {
      edit rest = image[min(from, image.size)..]
      rest.rotate_left(min(by, rest.size))
    }
    :repeat(at, size) => image = concat([image.first_items(at).last_items(size), image])
    :blank(at, size) => image.first_items(at).last_items(size).fill(0xff)
  }
}

test "whatever the edits, the plan makes the new image after any resets" (
  edits: [Edit; 4],
  sector_size: SmallSize,
  spare_count: SpareCount,
) {
  image = noise(min(12 * sector_size, 400))
  var edited = copy image
  for change in edits { apply(edit edited, change) }
  _ = checked(image, edited, spare_count, sector_size)
}

test "whatever the edits, the plan makes the new image on sectors of several sizes" (
  edits: [Edit; 4],
  sizes: [SmallSize; 6],
  spare_count: SpareCount,
  spare_size: SmallSize,
) {
  image = noise(min(2 * sizes.sum(), 400))
  var edited = copy image
  for change in edits { apply(edit edited, change) }

  // The last group is large enough for whatever the edits add.
  var groups = sizes.map(size => (Int(size), 2))
  groups.dedup_by(((size, _)) => size)
  groups.push((65, max(image.size, edited.size).ceil_div(65)))
  spares = Spares { count: spare_count, size: spare_size }
  _ = checked_in(image, edited, samples.layout(groups), spares)
}

type Contents = mask | sparse | small_ints | floats | twice | periodic | records | stairs

// `unit` is the size of whatever repeats.
fn contents(kind: Contents, size: Size, unit: SectorSize) -> List<u8> {
  bytes = noise(size, seed: 3)
  floats: [u32; 3] = [0xbf80_0000, 0, 0x3f80_0000]
  List.filled_by(size, at => match kind {
    :mask => bytes[at] & 1
    :sparse => u8(if bytes[at] < 4 { 1 } else { 0 })
    :small_ints => if at % 4 == 0 { bytes[at] % 4 } else { 0 }
    :floats => floats[bytes[at / 4] % 3].le_bytes()[at % 4]
    :twice => bytes[at % size.ceil_div(2)]
    :periodic => bytes[at % unit]
    :records => bytes[if at % unit == 0 { at } else { at % unit }]
    :stairs => bytes[at / unit]
  })
}

// One range is inserted or deleted at `at`, and the first and last bytes of the rest are changed.
data Splice { is_insertion: Bool, at: Size, version_size: Size, checksum_size: Size }

// Returns the old image and the new one.
fn Splice.images(self, rest: [u8], range: [u8]) -> (List<u8>, List<u8>) {
  var changed = copy rest
  for edit byte in changed[..@version_size] { byte ^= 1 }
  for edit byte in changed[rest.size - @checksum_size..] { byte ^= 1 }
  if @is_insertion {
    (copy rest, concat([changed[..@at], range, changed[@at..]]))
  } else {
    (concat([rest[..@at], range, rest[@at..]]), changed)
  }
}

fn upload_size(images: (List<u8>, List<u8>), area: Layout, spares: Spares) -> Size {
  (old_image, new_image) = images
  plan = plan_for_slot(
    old_image,
    new_image,
    area.shortened_to(max(old_image.size, new_image.size)),
    spares,
  )
  expect simulation.run_once(plan, old_image, page_size: 256, map: none).image == new_image
  plan_file.encode(plan).size
}

fn pick(edit rng: random.Rng, choices: [Int]) -> Int { choices[rng.below(choices.size)] }

test "one range that's inserted or deleted costs about what it does in random bytes" (
  kind: Contents,
  is_insertion: Bool,
  seed: u32,
) {
  var rng = random.new(seed)
  size = pick(edit rng, [16, 64, 100, 256])
  area = samples.layout(if rng.chance(0.7) { [(size, 999)] } else { [(size, 9), (4 * size, 999)] })
  spares = Spares { count: rng.below(3), size: pick(edit rng, [size, 4 * size]) }

  // A shift that's near a whole number of sectors leaves just a few bytes in some pieces.
  rest_size = 100 + rng.below(200 * size)
  range_size = size * rng.below(9) + pick(edit rng, [1, size - 1, size, 1 + rng.below(size)])
  (version_size, checksum_size) = (pick(edit rng, [0, 4, 32]), pick(edit rng, [0, 4, 32]))
  most = rest_size - version_size - checksum_size
  at = version_size + pick(edit rng, [0, most, rng.below(most), rng.below(most)])
  splice = Splice { is_insertion, at, version_size, checksum_size }

  unit = pick(edit rng, [size, 1 + rng.below(3 * size)])
  bytes = contents(kind, rest_size + range_size, unit)
  range = if rng.chance(0.5) { copy bytes[rest_size..] } else { noise(range_size, seed: 2) }
  usual = upload_size(splice.images(noise(rest_size), noise(range_size, seed: 2)), area, spares)
  expect upload_size(splice.images(bytes[..rest_size], range), area, spares)
    <= usual + usual / 10 + 100
}
