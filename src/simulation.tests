import ./planner
import ./samples

test "with and without resets, it makes the new image" {
  page_size: PageSize = each(1, 3, 256)
  expect run_once(samples.plan(), samples.old_image, page_size, map: none)
    == Outcome { image: copy samples.new_image.bytes, resets: 0 }
  expect run_with_resets(samples.plan(), samples.old_image, page_size, map: none).image
    == samples.new_image.bytes
}

test "with no map, sectors of several sizes get a chip that just fits" {
  chip = load(samples.mixed_plan(), samples.old_image, 2, map: none)
  expect chip.blocks.map(block => block.size) == [2, 2, 8, 4, 8, 2, 37]
  expect run_with_resets(samples.mixed_plan(), samples.old_image, 2, map: none).image
    == samples.new_image.bytes
  expect_same_as_whole_boots(chip, samples.mixed_plan(), each(Tear.all))
}

test "every operation is torn" {
  // Beginning the journal is an erase and 16 pages. A step is an erase, two pages and a mark.
  var chip = load(samples.plan(), samples.old_image, 2, map: none)
  expect reset_every_operation(edit chip, samples.plan(), :all_done) == 17 + 5 * 4

  // If a mark isn't begun, the boot that makes it goes on, and is reset in the next step's erase.
  chip = load(samples.plan(), samples.old_image, 2, map: none)
  expect reset_every_operation(edit chip, samples.plan(), :not_begun) == 17 + 5 * (4 + 1)
}

// The slow model, in which every boot makes all of its checks.
fn reset_with_whole_boots(edit chip: Chip, plan: Plan, tear: Tear) -> Int {
  var resets = 0, cut = Cut { after: 0, tear }
  loop {
    before = journal.steps_done(chip, plan)
    chip.schedule(cut)
    bootloader.install(edit chip, plan) catch PowerLost {} {
      resets += 1
      cut.after = if journal.steps_done(chip, plan) == before { cut.after + 1 } else { 0 }
      continue
    }

    return resets
  }
}

fn expect_same_as_whole_boots(take chip: Chip, plan: Plan, tear: Tear) {
  var model = copy chip
  expect reset_every_operation(edit chip, plan, tear)
    == reset_with_whole_boots(edit model, plan, tear)
  expect chip.blocks == model.blocks
}

type Small = Int where 1 <= it <= 40

test "the resets and the flash are those that whole boots would give" (
  rotation: Small,
  sector_size: Small,
  page_size: Small,
  has_spare: Bool,
  tear: Tear,
) {
  image = samples.noise(100)
  rotated = concat([image[rotation..], "new", image[..rotation]])
  plan = planner.plan_for_sector_size(
    image,
    rotated,
    sector_size,
    spare_count: if has_spare { 1 } else { 0 },
  )
  expect_same_as_whole_boots(load(plan, image, page_size, map: none), plan, tear)
}

test "a journal that's left over from the same plan doesn't excuse the checks" {
  var chip = load(samples.plan(), samples.old_image, 2, map: none)
  bootloader.install(edit chip, samples.plan())
  for sector in 0..4 {
    chip.replace(sector, samples.old_image.bytes.chunk(sector, 4))
  }

  expect_same_as_whole_boots(copy chip, samples.plan(), each(Tear.all))

  chip.replace(3, "MNOP")
  expect reset_every_operation(edit chip, samples.plan(), :all_done) fails :wrong_image
}

test "a wrong, short or long image is refused" {
  image = each("Abcdefghijklmnop", "abcdefghijklmno", "abcdefghijklmnopq", "", samples.new_image)
  expect run_with_resets(samples.plan(), image, 256, map: none) fails :wrong_image
}

test "any number of blanks may follow the image, and nothing else" {
  var dump = flash.padded(samples.old_image, 16 + each(1..=9))
  expect run_with_resets(samples.plan(), dump, 256, map: none).image == samples.new_image.bytes
  dump[dump.size - 1] = 0xfe
  expect run_with_resets(samples.plan(), dump, 256, map: none) fails :wrong_image
}

const small_map = """
  keep 2 50
  spare 3 10
  upload 1 200
  image 2 2
  image 1 8
  image 2 4
  image 1 30
  keep 1 8
  journal 1 60
  """

test "with a map, the whole chip is there, with noise outside the image's area" {
  chip = load(samples.mixed_plan(), samples.old_image, 2, chip_map.parse(small_map))
  expect chip.blocks.map(block => block.size) == [2, 2, 8, 4, 4, 30, 10, 10, 10, 50, 50, 200, 8, 60]
  expect chip.blocks[..6].flatten() == flash.padded(samples.old_image, 50)
  expect chip.blocks[6..].all(block => Set.of(block).size > block.size / 2)
}

test "on a mapped chip, no reset changes a keep or upload sector, or the rest of the area" {
  start = load(samples.mixed_plan(), samples.old_image, 2, chip_map.parse(small_map))
  tear = each(Tear.all)
  expect_same_as_whole_boots(copy start, samples.mixed_plan(), tear)

  var chip = copy start
  _ = reset_every_operation(edit chip, samples.mixed_plan(), tear)
  expect chip.blocks[9..13] == start.blocks[9..13]
  expect chip.blocks[..6].flatten() == flash.padded(samples.new_image, 50)
}

test "no reset changes the spare that an upload has spilled into" {
  start = load(samples.mixed_plan(), samples.old_image, 2, chip_map.parse(small_map).spilled(210))
  expect start.blocks.map(block => block.size)[6..] == [10, 10, 10, 50, 50, 200, 8, 60]
  expect start.spare_sectors == 2

  var chip = copy start
  _ = reset_every_operation(edit chip, samples.mixed_plan(), each(Tear.all))
  expect chip.blocks[8..13] == start.blocks[8..13]
}

test "on a mapped chip, only blanks may follow the image, within the area or past it" {
  map = chip_map.parse(small_map)
  var dump = flash.padded(samples.old_image, each(17, 50, 51))
  expect run_with_resets(samples.mixed_plan(), dump, 256, map).image == samples.new_image.bytes
  dump[dump.size - 1] = 0xfe
  expect run_with_resets(samples.mixed_plan(), dump, 256, map) fails :wrong_image
}
