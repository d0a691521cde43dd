// Runs a plan on simulated flash, and resets the satellite during every erase and program.
import parallel
import random
import ./bootloader { Refusal }
import ./flash { Chip, Cut, PowerLost, Tear }
import ./journal
import ./plans { Plan }

pub type PageSize = Int where 1 <= it <= plans.max_slot_size, "has to be from 1 to 1073741824"

pub data Outcome { image: List<u8>, resets: Size }

// Installs the plan once, with no resets.
pub fn run_once(plan: Plan, image: [u8], page_size: PageSize) -> Outcome fails Refusal {
  var chip = load(plan, image, page_size)
  bootloader.install(edit chip, plan) catch PowerLost {} { panic("no cut was scheduled") }
  Outcome { image: read_image(chip, plan), resets: 0 }
}

// Installs the plan once for each kind of tear, and returns the image that they all make.
pub fn run_with_resets(plan: Plan, image: [u8], page_size: PageSize) -> Outcome fails Refusal {
  var total = run_once(plan, image, page_size)
  outcomes = parallel.map(Tear.all, tear => {
    var chip = load(plan, image, page_size)
    resets = reset_every_operation(edit chip, plan, tear)
    Outcome { image: read_image(chip, plan), resets }
  })

  for outcome in outcomes {
    if outcome.image != total.image { panic("resets changed the finished image") }
    total.resets += outcome.resets
  }

  total
}

// Each boot gets one operation further into the step than the last did, so every operation is torn,
// and every retry starts from what a torn one left. Returns the number of resets.
fn reset_every_operation(edit chip: Chip, plan: Plan, tear: Tear) -> Size fails Refusal {
  require journal.fits(chip, plan)
  claim if bootloader.is_accepted(old chip.blocks, plan) { succeeds }
  claim if succeeds {
    bootloader.is_new_slot(bootloader.slot(chip.blocks, plan), plan)
  }

  var resets: Size = 0, operations: Size = 0
  loop {
    done = journal.steps_done(chip, plan)
    chip.schedule(Cut { after: operations, tear })
    bootloader.install(edit chip, plan) catch PowerLost {} {
      resets += 1
      operations = if journal.steps_done(chip, plan) == done { operations + 1 } else { 0 }
      continue
    }

    return resets
  }
}

// The spares and the journal start with noise in them, as if left by an earlier update.
fn load(plan: Plan, image: [u8], page_size: PageSize) -> Chip fails Refusal {
  header = plan.header
  if image.size > header.slot_size() { fail :wrong_image }

  slot = flash.padded(image, header.slot_size())
  var blocks = slot.chunks(header.sector_size).map(sector => copy sector), rng = random.new(0)
  for _ in 0..header.spare_count { blocks.push(rng.bytes(header.sector_size)) }
  blocks.push(rng.bytes(journal.size_needed(plan)))
  Chip.new(blocks, page_size)
}

fn read_image(chip: Chip, plan: Plan) -> List<u8> {
  var image = chip.blocks[..plan.header.sector_count].flatten()
  image.truncate(plan.header.new_size)
  image
}
