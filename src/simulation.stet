// Runs a plan on simulated flash, and resets the satellite during every erase and program.
import parallel
import random
import ./bootloader { Refusal }
import ./chip_map { ChipMap }
import ./flash { Chip, Cut, PowerLost, Tear, is_blank_from, with_blanks }
import ./journal
import ./layouts { Layout }
import ./plans { Plan }

pub type PageSize = Int where 1 <= it <= plans.max_slot_size, "has to be from 1 to 1073741824"

pub data Outcome { image: List<u8>, resets: Size }

// With a map, that whole chip is simulated. With none, it's a chip that just fits the plan.
pub spec fn is_runnable(map: ChipMap?, plan: Plan) -> Bool {
  if map is some(given) { given.fits_sectors_and_journal(plan) } else { true }
}

// Installs the plan once, with no resets.
pub fn run_once(plan: Plan, image: [u8], page_size: PageSize, map: ChipMap?) -> Outcome
    fails Refusal {
  proved require is_runnable(map, plan)
  claim if succeeds {
    plan.header.is_new_image(result.image) and result.resets == 0
  }

  claim (fails :wrong_image) == not plan.header.is_old_image(image)
  claim never fails :wrong_chip
  claim if load(plan, image, page_size, map) returns chip {
    succeeds == bootloader.is_accepted(chip, plan)
  }

  claim never panics
  claim terminates

  var chip = load(plan, image, page_size, map)
  bootloader.install(edit chip, plan) catch PowerLost {} { panic("no cut was scheduled") }
  Outcome { image: read_image(chip, plan), resets: 0 }
}

// Installs the plan once for each kind of tear, and returns the image that they all make.
pub fn run_with_resets(plan: Plan, image: [u8], page_size: PageSize, map: ChipMap?) -> Outcome
    fails Refusal {
  proved require is_runnable(map, plan)
  claim if succeeds { plan.header.is_new_image(result.image) }
  claim (fails :wrong_image) == not plan.header.is_old_image(image)
  claim never fails :wrong_chip

  // The resets never change whether the plan is accepted, or what it makes.
  claim if fails { not (run_once(plan, image, page_size, map) returns _) }
  claim if succeeds {
    run_once(plan, image, page_size, map) returns once and result.image == once.image
  }

  var total = run_once(plan, image, page_size, map)
  outcomes = parallel.map(Tear.all, tear => run_torn(plan, image, page_size, map, tear)) catch _ {
    panic("resets made an accepted plan be refused")  // `run_torn` is proved not to.
  }

  for outcome in outcomes {
    if outcome.image != total.image { panic("resets changed the finished image") }
    total.resets += outcome.resets
  }

  total
}

fn run_torn(plan: Plan, image: [u8], page_size: PageSize, map: ChipMap?, tear: Tear) -> Outcome
    fails Refusal {
  proved require is_runnable(map, plan)
  claim if succeeds { plan.header.is_new_image(result.image) }
  claim if run_once(plan, image, page_size, map) returns _ { succeeds }

  var chip = load(plan, image, page_size, map)
  resets = reset_every_operation(edit chip, plan, tear)
  Outcome { image: read_image(chip, plan), resets }
}

// Each boot gets one operation further into the step than the last did, so every operation is torn,
// and every retry starts from what a torn one left. Returns the number of resets.
fn reset_every_operation(edit chip: Chip, plan: Plan, tear: Tear) -> Size fails Refusal {
  require journal.is_long_enough(chip, plan)
  claim if bootloader.is_accepted(old chip, plan) { succeeds }
  claim if succeeds { bootloader.is_new_slot(bootloader.slot(chip, plan), plan) }

  claim if succeeds { bootloader.fits_blocks_and_journal(chip, plan) }
  claim if succeeds { boot.calls.size == result + 1 }

  // However many resets there are, no byte of a `keep` or `upload` sector changes.
  claim flash.has_same_reserved(old chip, chip)

  // Once the update has been found to be under way, no reset costs a hash of the whole image.
  claim before bootloader.preview(_, _, _) { bootloader.resume_point never returned some(_) }

  var resets: Size = 0, operations: Size = 0, is_checked = false
  loop {
    invariant if bootloader.is_accepted(old chip, plan) { bootloader.is_accepted(chip, plan) }

    // The checks are made before each boot until they first pass, and then they always would.
    invariant if is_checked { bootloader.is_resumable(chip, plan) }
    invariant if not is_checked { bootloader.resume_point never returned some(_) }

    if not is_checked { is_checked = bootloader.can_resume(chip, plan) }
    done = journal.steps_done(chip, plan)
    chip.schedule(Cut { after: operations, tear })
    boot(edit chip, plan, is_checked) catch PowerLost {} {
      resets += 1
      operations = if journal.steps_done(chip, plan) == done { operations + 1 } else { 0 }
      continue
    }

    return resets
  }
}

// A whole boot hashes the image, which takes far longer than its erases and writes. But once the
// checks have found the update under way, they pass after every reset, so they aren't made again.
fn boot(edit chip: Chip, plan: Plan, is_checked: Bool) fails Refusal | PowerLost {
  proved require if is_checked { bootloader.is_resumable(chip, plan) }

  // It leaves the chip just as a boot that made all of its checks would.
  claim same as bootloader.install

  claim if is_checked { bootloader.is_resumable(chip, plan) }
  claim flash.has_same_reserved(old chip, chip)
  claim if bootloader.is_accepted(old chip, plan) {
    bootloader.is_accepted(chip, plan) and not (fails Refusal(_))
  }

  if is_checked { bootloader.resume(edit chip, plan) } else { bootloader.install(edit chip, plan) }
}

// All that's outside the image's area starts with noise in it, as if left by an earlier update. A
// dump of flash may go on past the slot. That part is checked as the bootloader would check it, but
// adds nothing to the chip, where it could be a billion tiny sectors.
fn load(plan: Plan, image: [u8], page_size: PageSize, map: ChipMap?) -> Chip fails Refusal {
  proved require is_runnable(map, plan)
  claim if is_blank_from(image, plan.header.slot_size()) { succeeds } else { fails :wrong_image }
  claim if succeeds {
    bootloader.fits_blocks_and_journal(result, plan)
      and bootloader.is_blank_past_slot(result, plan)
      and bootloader.slot(result, plan)
        == with_blanks(image.first_items(plan.header.slot_size()), plan.header.slot_size())
      and not journal.names(result.blocks, plan.digest)
      and result.has_steady_power()
  }

  claim if succeeds and map is some(given) { is_whole_chip(result, given) }

  header = plan.header
  in_slot = image.first_items(header.slot_size())
  if not flash.is_blank(image[in_slot.size..]) { fail :wrong_image }

  sizes = if map is some(given) { BlockSizes.of(given) } else { BlockSizes.just_for(plan) }
  var blocks = load_area(flash.padded(in_slot, header.slot_size()), header.layout, sizes.area)
  var rng = random.new(0)
  blocks.append(noisy_blocks(sizes.spares, edit rng))
  blocks.append(noisy_blocks(sizes.reserved, edit rng))

  // The noise must never say that this plan has begun, or its starting image wouldn't be checked.
  var record = rng.bytes(sizes.journal)
  record[0] = ~plan.digest[0]
  blocks.push(record)
  Chip.new(blocks, sizes.area.sector_count(), sizes.spares.size, page_size)
}

// The chip has each sector of the map, in its role and at its size.
spec fn is_whole_chip(chip: Chip, map: ChipMap) -> Bool {
  first_reserved = chip.image_sectors + chip.spare_sectors
  chip.image_sectors == map.area.sector_count()
    and chip.spare_sectors == map.spares.count
    and chip.blocks.size == first_reserved + map.reserved.size + 1
    and have_sizes(chip.blocks[..chip.image_sectors], map.area)
    and every block in chip.image_sectors..first_reserved {
      chip.blocks[block].size == map.spares.size
    }
    and every index, size in map.reserved { chip.blocks[first_reserved + index].size == size }
    and chip.blocks[chip.blocks.size - 1].size == map.journal_size
}

// The slot's sectors, and then blank ones to the end of the area.
fn load_area(slot: [u8], layout: Layout, area: Layout) -> List<List<u8>> {
  proved require slot.size == layout.slot_size()
  proved require layout.sector_count() <= area.sector_count() <= plans.max_sector_count
  proved require every sector in 0..layout.sector_count() {
    layout.size_of(sector) == area.size_of(sector)
  }

  claim result.size == area.sector_count() and have_sizes(result, area)
  claim result[..layout.sector_count()].flat_map(block => block) == slot
  claim every sector in layout.sector_count()..result.size { is_blank_from(result[sector], 0) }

  var blocks = List<List<u8>>()
  for sector in 0..layout.sector_count() {
    invariant blocks.size == sector and have_sizes(blocks, area)
    invariant blocks.flat_map(block => block) == slot[..layout.start_of(sector)]

    blocks.push(copy layout.bytes_of(slot, sector))
  }

  for sector in layout.sector_count()..area.sector_count() {
    blocks.push(List.filled(area.size_of(sector), flash.blank))
  }

  blocks
}

fn noisy_blocks(sizes: [Size], edit rng: random.Rng) -> List<List<u8>> {
  claim result.size == sizes.size and every index, size in sizes { result[index].size == size }

  var blocks = List<List<u8>>()
  for size in sizes { blocks.push(rng.bytes(size)) }
  blocks
}

// The sectors of a simulated chip.
data BlockSizes { area: Layout, spares: List<Size>, reserved: List<Size>, journal: Size }

fn BlockSizes.of(map: ChipMap) -> BlockSizes {
  BlockSizes {
    area: map.area,
    spares: List.filled(map.spares.count, Size(map.spares.size)),
    reserved: map.reserved.map(size => Size(size)),
    journal: map.journal_size,
  }
}

fn BlockSizes.just_for(plan: Plan) -> BlockSizes {
  BlockSizes {
    area: plan.header.layout,
    spares: largest_stashes(plan),
    reserved: [],
    journal: journal.size_needed(plan),
  }
}

// The room that each spare needs. If all had the most that any needs, a plan of a few bytes could
// ask for a million huge ones.
fn largest_stashes(plan: Plan) -> List<Size> {
  claim result.size == plan.header.spare_count
  claim every step in plan.steps {
    if step is :stash(sector, spare) { plan.header.layout.size_of(sector) <= result[spare] }
  }

  var sizes = List.filled(plan.header.spare_count, Size(0))
  for step in plan.steps {
    :stash(sector, spare) = step else continue
    sizes[spare] = max(sizes[spare], plan.header.layout.size_of(sector))
  }

  sizes
}

fn read_image(chip: Chip, plan: Plan) -> List<u8> {
  proved require bootloader.fits_blocks_and_journal(chip, plan)
  proved require bootloader.is_new_slot(bootloader.slot(chip, plan), plan)
  claim plan.header.is_new_image(result)

  // Only blank bytes are cut off.
  claim with_blanks(result, plan.header.slot_size()) == bootloader.slot(chip, plan)

  var image = chip.blocks[..plan.header.sector_count()].flatten()
  proof sectors_add_up(chip.blocks[..plan.header.sector_count()], plan.header.layout)
  image.truncate(plan.header.new_size)
  image
}

spec fn have_sizes(sectors: [List<u8>], layout: Layout) -> Bool {
  sectors.size <= plans.max_sector_count
    and every sector in 0..sectors.size { sectors[sector].size == layout.size_of(sector) }
}

proof fn sectors_add_up(sectors: [List<u8>], layout: Layout) {
  require have_sizes(sectors, layout)
  claim sectors.flat_map(sector => sector).size == layout.start_of(sectors.size)
}
