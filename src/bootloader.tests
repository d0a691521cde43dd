import ./flash { Cut, Tear, blank }
import ./layouts { Layout }
import ./plan_file
import ./planner
import ./plans { Header }
import ./samples

// The spare and the journal hold leftovers.
fn chip_with(image: [u8]) -> Chip {
  var blocks = image.chunks(4).map(sector => copy sector)
  blocks.push(List.filled(4, u8(0x55)))
  blocks.push(List.filled(40, u8(0x55)))
  Chip.new(blocks, image_sectors: image.size / 4, spare_sectors: 1, page_size: 2)
}

fn image_of(chip: Chip) -> List<u8> { chip.blocks[..chip.image_sectors].flatten() }

// Beginning the journal takes 17 operations, and each of the five steps takes 4.
const operation_count = 37

test "it installs the new image, and a later boot leaves that alone" {
  var chip = chip_with(samples.old_image)
  install(edit chip, samples.plan())
  expect image_of(chip) == samples.new_image.bytes

  chip.schedule(Cut { after: 0, tear: :some_bits })
  install(edit chip, samples.plan())
}

test "the journal is the SHA-256 of the upload, and then a mark for each step" {
  var chip = chip_with(samples.old_image)
  install(edit chip, samples.plan())
  upload = plan_file.encode(samples.plan())
  expect chip.blocks[5] == concat([sha256.sha256(upload), [0, 0, 0, 0, 0], [0xff, 0xff, 0xff]])
}

test "it finishes after any two resets" {
  plan = samples.plan()
  tear = each(Tear.all)
  for first in 0..operation_count {
    for second in 0..operation_count {
      var chip = chip_with(samples.old_image)
      chip.schedule(Cut { after: first, tear })
      expect install(edit chip, plan) fails PowerLost {}
      chip.schedule(Cut { after: second, tear })
      install(edit chip, plan) catch PowerLost {} { install(edit chip, plan) }
      expect image_of(chip) == samples.new_image.bytes
    }
  }
}

test "after a reset it repeats no step that was done" {
  var chip = chip_with(samples.old_image)
  chip.schedule(Cut { after: operation_count - 2, tear: :some_bits })
  expect install(edit chip, samples.plan()) fails PowerLost {}
  chip.schedule(Cut { after: 4, tear: :some_bits })
  install(edit chip, samples.plan())
}

fn expect_refusal(take chip: Chip, plan: Plan, reason: Refusal) {
  var booted = copy chip
  expect install(edit booted, plan) fails Refusal(given) and given == reason
  expect booted.blocks == chip.blocks
}

test "one wrong bit is refused, even in a byte that the plan doesn't read" {
  var image = copy samples.old_image.bytes
  image[each(0..16)] ^= 1
  expect_refusal(chip_with(image), samples.plan(), :wrong_image)
}

test "an image that only begins with the right one is refused" {
  expect_refusal(chip_with(concat([samples.old_image, "qrst"])), samples.plan(), :wrong_image)
}

test "steps that make some other image are refused" {
  plan = Plan.of(samples.header(), samples.steps()[..3])
  expect_refusal(chip_with(samples.old_image), plan, :wrong_result)
}

test "a plan is refused if its size leaves out any of the image" {
  plan = Plan.of(Header { ..samples.header(), new_size: each(0..16) }, samples.steps())
  expect_refusal(chip_with(samples.old_image), plan, :wrong_result)
}

test "only blank bytes may follow the image, in a sector that's rewritten or one that isn't" {
  var old_slot = List.filled(16, blank), new_slot = List.filled(16, blank)
  last = each(0..16)
  new_slot[last] = 'x'
  old_slot[8..].copy_from(new_slot[8..])
  header = Header {
    ..samples.header(),
    new_size: each(0..=16),
    old_digest: sha256.sha256(old_slot),
    new_digest: sha256.sha256(new_slot),
  }

  plan =
    Plan.of(header, List.filled_by(2, at => :rewrite(at, [:literal(copy new_slot.chunk(at, 4))])))
  var chip = chip_with(old_slot)
  if last >= header.new_size { return expect_refusal(chip, plan, :wrong_result) }
  install(edit chip, plan)
  expect image_of(chip) == new_slot
}

test "the room past the slot doesn't stand in for a spare, nor a spare for room" {
  blocks = chip_with(flash.padded(samples.old_image, 20)).blocks
  image_sectors = each(3, 6)
  chip = Chip.new(blocks, image_sectors, spare_sectors: 6 - image_sectors, page_size: 2)
  expect_refusal(chip, samples.plan(), :wrong_chip)
}

test "a reserved sector doesn't stand in for a spare" {
  chip = Chip.new(chip_with(samples.old_image).blocks, 4, spare_sectors: 0, page_size: 2)
  expect_refusal(chip, samples.plan(), :wrong_chip)
}

test "a spare and the room past the slot may be larger, and reserved sectors never change" {
  var blocks = samples.old_image.bytes.chunks(4).map(sector => copy sector)
  blocks.push(List.filled(9, blank))
  for size in [7, 4, 40, 40] { blocks.push(List.filled(size, u8(0x55))) }

  var chip = Chip.new(copy blocks, image_sectors: 5, spare_sectors: 1, page_size: 2)
  chip.schedule(Cut { after: each(0..operation_count), tear: each(Tear.all) })
  expect install(edit chip, samples.plan()) fails PowerLost {}
  expect chip.blocks[6..8] == blocks[6..8]
  install(edit chip, samples.plan())
  expect chip.blocks[6..8] == blocks[6..8]
  expect image_of(chip) == flash.padded(samples.new_image, 25)
}

test "a chip with other sectors, too few or too small spares, or too short a journal is refused" {
  var blocks = copy chip_with(samples.old_image).blocks
  match each(0..4) {
    0 => blocks[1].push(0)
    1 => _ = blocks.remove(4)
    2 => blocks[4].truncate(3)
    else => blocks[5].truncate(36)
  }

  expect_refusal(Chip.new(blocks, 4, 1, 2), samples.plan(), :wrong_chip)
}

// A chip whose slot was written by other means after an update had done some operations.
fn reflashed(image: [u8], operations: Size) -> Chip {
  var chip = chip_with(samples.old_image)
  chip.schedule(Cut { after: operations, tear: :all_done })
  expect install(edit chip, samples.plan()) fails PowerLost {}
  for sector in 0..4 { chip.replace(sector, image.chunk(sector, 4)) }
  chip
}

test "a journal that's left over doesn't vouch for a wrong image" {
  chip = reflashed("ABCDEFGHIJKLmnop", each(0..operation_count))
  expect_refusal(chip, samples.plan(), :wrong_image)
}

test "a journal that's left over doesn't stop the right image from being updated" {
  var chip = reflashed(samples.old_image, each(0..operation_count))
  install(edit chip, samples.plan())
  expect image_of(chip) == samples.new_image.bytes
}

// A plan from the sample's old image that reads none of it, so its steps work on any flash.
fn literal_plan(image: [u8]) -> Plan {
  header = Header { ..samples.header(), new_digest: sha256.sha256(image) }
  Plan.of(header, List.filled_by(4, at => :rewrite(at, [:literal(copy image.chunk(at, 4))])))
}

// The sample's target is among these, since two plans can differ in just their steps.
const other_targets: List<Text> = [samples.new_image, "efghabcd??ijMNOP", "ABCDEFGHIJKLMNOP"]

test "a plan doesn't carry on from the journal of another that began from the same image" {
  target = other_targets[each(0..3)]
  var plans = [samples.plan(), literal_plan(target)]
  if each(false, true) { plans.reverse() }
  [first, second] = plans
  tear = each(Tear.all)

  // The last of these cuts comes too late, so the first plan finishes.
  for after in 0..=operation_count {
    var chip = chip_with(samples.old_image)
    chip.schedule(Cut { after, tear })
    install(edit chip, first) catch PowerLost {} {}
    chip.schedule(none)

    if image_of(chip) == samples.old_image.bytes {
      install(edit chip, second)
      expect sha256.sha256(image_of(chip)) == second.header.new_digest
    } else {
      expect_refusal(chip, second, :wrong_image)
      install(edit chip, first)
      expect sha256.sha256(image_of(chip)) == first.header.new_digest
    }
  }
}

test "one update follows another, and the first can be made again after a rollback" {
  rollback = Plan.of(
    Header {
      ..samples.header(),
      old_digest: samples.header().new_digest,
      new_digest: samples.header().old_digest,
    },
    literal_plan(samples.old_image).steps,
  )

  var chip = chip_with(samples.old_image)
  for _ in 0..2 {
    install(edit chip, samples.plan())
    expect image_of(chip) == samples.new_image.bytes
    install(edit chip, rollback)
    expect image_of(chip) == samples.old_image.bytes
  }
}

test "an image can grow into the room that an earlier update didn't need" {
  var chip = chip_with(flash.padded(samples.old_image, 20))
  install(edit chip, samples.plan())

  longer = concat([samples.new_image, "qrst"])
  header = Header {
    ..samples.header(),
    layout: Layout.uniform(4, 5),
    new_size: 20,
    old_digest: sha256.sha256(flash.padded(samples.new_image, 20)),
    new_digest: sha256.sha256(longer),
  }

  install(edit chip, Plan.of(header, [:rewrite(4, [:literal(copy "qrst".bytes)])]))
  expect image_of(chip) == longer
}

// The satellite of the tests below has room for four of the planner's sectors, and two spares.
const area_size = 64

type ImageSize = Int where 0 <= it <= area_size
type Release { size: ImageSize, rotation: ImageSize, reset_after: u8, tear: Tear }

// Releases are rotations of the same bytes, so that their plans need stashes.
fn Release.image(self) -> List<u8> {
  var image = samples.noise(@size)
  image.rotate_left(min(@rotation, @size))
  image
}

fn satellite_with(image: [u8]) -> Chip {
  var blocks = flash.padded(image, area_size).chunks(16).map(sector => copy sector)
  blocks.grow_by(3, List.filled(16, u8(0x55)))
  blocks[6].grow_to(40, 0x55)
  Chip.new(blocks, image_sectors: 4, spare_sectors: 2, page_size: 8)
}

test "one satellite takes any run of releases, and holds just the latest" (releases: [Release; 4]) {
  var chip = satellite_with([]), installed = List<u8>()
  for release in releases {
    plan = planner.plan_for_sector_size(installed, release.image(), sector_size: 16, spare_count: 2)
    chip.schedule(Cut { after: release.reset_after % 40, tear: release.tear })
    install(edit chip, plan) catch PowerLost {} { install(edit chip, plan) }
    installed = release.image()
    expect image_of(chip) == flash.padded(installed, area_size)
  }
}

test "one wrong bit anywhere in the image's area is refused" (from: Release, to: Release) {
  plan = planner.plan_for_sector_size(from.image(), to.image(), sector_size: 16, spare_count: 2)
  for at in 0..area_size {
    var area = flash.padded(from.image(), area_size)
    area[at] ^= 1
    expect_refusal(satellite_with(area), plan, :wrong_image)
  }
}

test "sectors of several sizes have to be the chip's, size for size" {
  var blocks = ["ab", "cd", "efghijkl", "mnop", "12345678", "12"].map(sector => copy sector.bytes)
  blocks.push(List.filled(37, u8(0x55)))
  var chip = Chip.new(copy blocks, image_sectors: 4, spare_sectors: 2, page_size: 2)
  expect_refusal(copy chip, samples.plan(), :wrong_chip)
  install(edit chip, samples.mixed_plan())
  expect image_of(chip) == samples.new_image.bytes

  first = each(1, 2, 4)
  blocks.swap(first, first + 1)
  expect_refusal(Chip.new(blocks, 4, 2, 2), samples.mixed_plan(), :wrong_chip)
}
