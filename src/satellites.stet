// The satellite that a command is asked about, and whether an update has room there.
import ./bootloader { Refusal }
import ./chip_map { ChipMap, NoRoom, Spill }
import ./plans { Plan }
import ./simulation { Outcome, PageSize }

pub type Satellite =
  | unmapped           // its chip just fits whatever plan it's sent
  | mapped(ChipMap)    // an upload has to fit in the `upload` sectors
  | spilling(ChipMap)  // an upload may run on into the spares

// There's room for the plan's sectors, its journal and its upload.
pub spec fn Satellite.fits_whole_update(self, plan: Plan, upload_size: Int) -> Bool {
  match self {
    :unmapped => true
    :mapped(map) => map.fits_sectors_and_journal(plan) and map.fits_upload(upload_size)
    :spilling(map) => map.fits_sectors_and_journal(plan) and map.fits_spill(plan, upload_size)
  }
}

// The chip as the bootloader finds it, once the radio has written the upload.
pub fn Satellite.after_upload(self, upload_size: Size) -> ChipMap? {
  claim (result is none) == (self is :unmapped)
  claim if self is :mapped(map) { result == map }
  claim every plan: Plan {
    if result is some(chip) {
      (chip.fits_sectors_and_journal(plan) and chip.fits_upload(upload_size))
        == @fits_whole_update(plan, upload_size)
    }
  }

  claim never panics

  match self {
    :unmapped => none
    :mapped(map) => map
    :spilling(map) => map.spilled(upload_size)
  }
}

pub fn Satellite.spill_of(self, upload_size: Size) -> Spill? {
  if self is :spilling(map) { map.spill_of(upload_size) } else { none }
}

// This is for a plan that was made for this satellite, whose sectors are sure to fit.
pub fn Satellite.check_journal_and_upload(self, plan: Plan, upload_size: Size) fails NoRoom {
  if @after_upload(upload_size) is some(chip) { chip.check_journal_and_upload(plan, upload_size) }
}

// A plan that has been uploaded, and the chip as that left it.
pub type Delivery { pub readonly plan: Plan, pub readonly chip: ChipMap? }
  claim simulation.is_runnable(@chip, @plan)

// Takes a plan however it was made, and refuses it unless the whole update fits.
pub fn Satellite.receive(self, take plan: Plan, upload_size: Size) -> Delivery fails Refusal {
  claim if @fits_whole_update(old plan, upload_size) { succeeds } else { fails :wrong_chip }
  claim if succeeds {
    result.plan == old plan and result.chip == @after_upload(upload_size)
  }

  chip = @after_upload(upload_size)
  if chip is some(map) {
    if not map.can_fit_sectors_and_journal(plan) { fail :wrong_chip }
    if not map.can_fit_upload(upload_size) { fail :wrong_chip }
  }

  Delivery { plan, chip }
}

// Carries out the plan on simulated flash that holds the image.
pub fn Delivery.carry_out(self, image: [u8], page_size: PageSize, no_resets: Bool) -> Outcome
    fails Refusal {
  claim if succeeds {
    @plan.header.is_old_image(image) and @plan.header.is_new_image(result.image)
  }

  claim (fails :wrong_image) == not @plan.header.is_old_image(image)
  claim never fails :wrong_chip
  claim if succeeds { simulation.run_with_resets called == not no_resets }
  claim if succeeds {
    simulation.run_once(@plan, image, page_size, @chip) returns once and result.image == once.image
  }

  if no_resets {
    simulation.run_once(@plan, image, page_size, @chip)
  } else {
    simulation.run_with_resets(@plan, image, page_size, @chip)
  }
}
